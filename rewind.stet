// Works out which boxes a scroll or a drag moves in each layout that still shows. It starts from
// the latest tree and undoes the changes of parent, visiting just the boxes that each affects.

import ./cast { Cast, position_in }
import ./gesture { Gesture }
import ./lineage { Lineage }
import ./share { Share }
import ./timeline { Window }

// A box in the tree that's being rewound. Its children are all that it has had so far.
data Branch { has_key: Bool, share: Share, parent: Int? = none, children: List<Int> = [] }

// Returns a share for each box, given which of them the gesture reaches in the latest tree.
internal fn shares(
  gesture: Gesture,
  cast: Cast,
  reached: [Bool],
  lineage: Lineage,
  window: ProofOnly<Window>,
) -> List<Share> {
  proved require reached.size == cast.size
  proved require lineage.is_current(window)
  proved require if cast.position(gesture.key) is some(own) {
    reached[own] == (gesture.kind is :drag)
  }

  claim result.size == cast.size
  claim if lineage.has_no_flights() {
    every share in result { share.turn_count() == 0 }
  }

  claim every at, share in result {
    share.is_moved_last == reached[at] and share.is_current(window)
  }

  // The key's own box has the same share in every layout.
  claim if cast.position(gesture.key) is some(own) { result[own].turn_count() == 0 }

  var tree = List<Branch>()
  for key, actor in cast {
    invariant every i, branch in tree { branch.share.is_moved_last == reached[i] }
    invariant tree.size == cast.size - _rest.size()
    invariant every i, branch in tree {
      branch.has_key == (cast.key_at(i) == gesture.key) and branch.share.turn_count() == 0
    }

    at = tree.size
    tree.push(Branch { has_key: key == gesture.key, share: Share(reached[at]) })
    attach(edit tree, at, actor.parent.map(parent => position_in(cast, parent)))
  }

  // A key that faded out and came back is two boxes. Earlier changes mean the one that's restored.
  var restored = Map<Text, Int>()
  for left, change in reverse lineage.changes {
    invariant every i in 0..left {
      lineage.changes[i].is_gone or has_no_turn_before(tree, lineage.changes[i].at)
    }

    invariant if lineage.has_no_flights() {
      every branch in tree { branch.share.turn_count() == 0 }
    }

    invariant every i in 0..cast.size { tree[i].share.is_moved_last == reached[i] }
    invariant if cast.position(gesture.key) is some(own) { tree[own].is_own_box_of(gesture) }

    if change.is_gone {
      restored[change.key] = tree.size
      tree.push(Branch { has_key: change.key == gesture.key, share: Share(false) })
    }

    at = position_of(change.key, restored, cast)
    attach(edit tree, at, change.old_parent.map(parent => position_of(parent, restored, cast)))
    if change.is_gone {
      tree[at].share = Share(is_moved(tree, at, gesture))
    } else {
      update_shares(edit tree, at, gesture, change.at, window)
    }
  }

  tree[..cast.size].map(branch => branch.share)
}

fn position_of(key: Str, restored: Map<Text, Int>, cast: Cast) -> Int {
  restored.get(key) else position_in(cast, key)
}

fn attach(edit tree: List<Branch>, at: Int, parent: Int?) {
  claim tree.size == old tree.size
  claim every i, branch in tree {
    identical(branch.share, (old tree)[i].share) and branch.has_key == (old tree)[i].has_key
  }

  tree[at].parent = parent
  if parent is some(outer) { tree[outer].children.push(at) }
}

// Gives a box, and those inside it, the shares that they had before `time`.
fn update_shares(
  edit tree: List<Branch>,
  top: Int,
  gesture: Gesture,
  time: Duration,
  window: ProofOnly<Window>,
) {
  proved require is_current(tree, window) and window.has(time)
  proved require has_no_turn_before(tree, time)
  claim has_no_turn_before(tree, time)
  claim tree.size == old tree.size and is_current(tree, window)
  claim every i, branch in tree {
    branch.share.is_moved_last == (old tree)[i].share.is_moved_last
  }

  claim every i, was in old tree {
    if was.is_own_box_of(gesture) { tree[i].is_own_box_of(gesture) }
  }

  var pending: List<Int> = [top]
  while pending.pop() is some(at) {
    was_moved = is_moved(tree, at, gesture)
    if was_moved == tree[at].share.is_moved_first() { continue }
    tree[at].share.set_before(time, was_moved)
    pending.extend(tree[at].children)
  }
}

// A box goes as far as its parent, since it's either inside it in the layout or riding with it. But
// the key's own box never does, as it may be riding with one that an earlier box of that key held.
fn is_moved(tree: [Branch], at: Int, gesture: Gesture) -> Bool {
  if tree[at].has_key { return gesture.kind is :drag }
  parent = tree[tree[at].parent else return false]
  parent.has_key or parent.share.is_moved_first()
}

spec fn is_current(tree: [Branch], window: Window) -> Bool {
  every branch in tree { branch.share.is_current(window) }
}

spec fn has_no_turn_before(tree: [Branch], time: Duration) -> Bool {
  every branch in tree { branch.share.has_no_turn_before(time) }
}

// The box has the gesture's key, and in every layout a drag moves it and a scroll doesn't.
spec fn Branch.is_own_box_of(self, gesture: Gesture) -> Bool {
  @has_key and @share.turn_count() == 0 and @share.is_moved_last == (gesture.kind is :drag)
}
