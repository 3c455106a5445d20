// Works out how much of a scroll or a drag each box gets in each layout that still shows. It starts
// from the latest tree and undoes the changes of parent, visiting just the boxes that each affects.

import ./cast { Cast, position_in }
import ./gesture { Gesture }
import ./lineage { Change }
import ./share { Share }

// A box in the tree that's being rewound. Its children are all that it has had so far.
data Branch { has_key: Bool, parent: Int?, children: List<Int>, share: Share }

// Returns a share for each box, given which of them the gesture reaches in the latest tree.
internal fn shares(
  gesture: Gesture,
  cast: Cast,
  reached: [Bool],
  changes: [Change],
) -> List<Share> {
  var tree = List<Branch>()
  for key, actor in cast {
    at = tree.size
    share = Share(if reached[at] { 1.0 } else { 0.0 })
    tree.push(Branch { has_key: key == gesture.key, parent: none, children: [], share })
    attach(edit tree, at, actor.parent.map(parent => position_in(cast, parent)))
  }

  for change in reverse changes {
    at = position_in(cast, change.key)
    attach(edit tree, at, change.old_parent.map(parent => position_in(cast, parent)))
    update_shares(edit tree, at, gesture, change.at)
  }

  tree.map(branch => branch.share)
}

fn attach(edit tree: List<Branch>, at: Int, parent: Int?) {
  tree[at].parent = parent
  if parent is some(outer) { tree[outer].children.push(at) }
}

// Gives a box, and those inside it, the shares that they had before `time`.
fn update_shares(edit tree: List<Branch>, top: Int, gesture: Gesture, time: Duration) {
  var pending: List<Int> = [top]
  while pending.pop() is some(at) {
    times = inherited_times(tree, at, gesture)
    if times == tree[at].share.earliest() { continue }
    tree[at].share.set_before(time, times)
    pending.extend(tree[at].children)
  }
}

// A box goes as far as its parent, since it's either inside it in the layout or riding with it.
fn inherited_times(tree: [Branch], at: Int, gesture: Gesture) -> F64 {
  if gesture.kind is :drag and tree[at].has_key { return 1.0 }
  parent = tree[tree[at].parent else return 0.0]
  is_scrolled = gesture.kind is :scroll and parent.has_key
  parent.share.earliest() + if is_scrolled { 1.0 } else { 0.0 }
}
