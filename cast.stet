// The boxes that are on the page: those of the latest layout, and those that are still fading out.

part proofs/cast

import ./actor { Actor }
import ./layout { Layout }
import ./timeline { Timeline, Window }

// The actors by key, in tree order: each is followed by its descendants, and then its next sibling.
internal type Cast = Map<Text, Actor>

// Returns a layout's boxes, with nothing under way.
internal fn resting_cast(first: Layout) -> Cast {
  var cast = Cast()
  for key, slot in first.slots {
    // Each box so far is in its own slot.
    invariant every k, actor in cast { first.slots.get(k) is some(its) and actor.is_bound_for(its) }

    cast[key] = Actor.resting_in(slot)
  }

  cast
}

// Returns the boxes that are on the page just after a new layout arrives.
internal fn recast(before: Cast, layout: Layout, timeline: Timeline) -> Cast {
  proved require lists_parents_first(before) and is_current(before, timeline.window())
  proved require is_joined(before)
  claim lists_parents_first(result)
  claim is_recast(before, result, layout, timeline)
  claim is_bound_for(result, layout)
  claim is_current(result, timeline.window()) and is_joined(result)
  claim if parents_outlast(before) { parents_outlast(result) }

  after = paired(before, layout, timeline)
  if after.size == layout.slots.size { return after }  // Nothing is leaving, so it's in order.
  sorted_by_rank(after, tree_ranks(after, sibling_order(before, after)))
}

// Returns the layout's boxes in its order, and then those that are leaving in their old order.
fn paired(before: Cast, layout: Layout, timeline: Timeline) -> Cast {
  proved require lists_parents_first(before) and is_current(before, timeline.window())
  proved require is_joined(before)
  claim lists_parents_first(result)
  claim is_recast(before, result, layout, timeline)
  claim is_bound_for(result, layout)
  claim is_current(result, timeline.window()) and is_joined(result)
  claim if parents_outlast(before) { parents_outlast(result) }

  var after = Cast()
  for key, slot in layout.slots {
    invariant lists_parents_first(after)
    invariant is_current(after, timeline.window()) and is_joined(after)

    invariant every k: Text { after.has(k) == (layout.slots.has(k) and not _rest.has(k)) }
    invariant every k, actor in after {
      follows(before, k, actor, layout, timeline) and has_goal(layout, k, actor)
    }

    after[key] = if before.get(key) is some(actor) {
      actor.moved_to(slot, timeline)
    } else {
      Actor.entering(slot, parent_in(after, slot.parent), timeline)
    }
  }

  for key, actor in before {
    invariant every k, each in after {
      if not layout.slots.has(k) {
        before.get(k) is some(was) and each.is_dropped_from(was, timeline)
      }
    }

    invariant lists_parents_first(after)
    invariant is_current(after, timeline.window()) and is_joined(after)

    invariant every k: Text {
      after.has(k) == (layout.slots.has(k) or (before.has(k) and not _rest.has(k)))
    }

    invariant every k, each in after {
      follows(before, k, each, layout, timeline) and has_goal(layout, k, each)
    }

    if layout.slots.has(key) { continue }
    after[key] =
      actor.leaving(parent_in(before, actor.parent), parent_in(after, actor.parent), timeline)
  }

  after
}

// Drops the changes that are over, and the boxes that have faded out. This has to be called
// whenever the timeline advances.
internal fn drop_finished(edit cast: Cast, timeline: Timeline) {
  proved require lists_parents_first(cast) and parents_outlast(cast)
  claim lists_parents_first(cast) and parents_outlast(cast)
  claim every key, was in old cast { cast.has(key) or was.is_gone_by(timeline) }
  claim every key, actor in cast {
    (old cast).get(key) is some(was) and actor.continues(was, timeline) and not actor.is_gone()
  }

  for _, edit actor in cast { actor.drop_finished(timeline) }
  spec advanced = cast
  prove every key, was in old cast {
    advanced.get(key) is some(actor) and actor.continues(was, timeline)
  }

  prove every at in 0..cast.size {
    cast.key_at(at) == (old cast).key_at(at)
      and cast.value_at(at).parent == (old cast).value_at(at).parent
  }

  prove parents_outlast(advanced)
  prove lists_parents_first(advanced) and lists_no_parent_late(advanced)
  cast.retain((_, actor) => not actor.is_gone())
  prove every key, actor in advanced {
    if not actor.is_gone() { identical(cast.get(key), actor) }
  }

  prove every key, actor in cast { identical(advanced.get(key), actor) and not actor.is_gone() }
  proof parents_go_last(advanced, cast)
  prove lists_no_parent_late(cast)
}

internal fn is_at_rest(cast: Cast) -> Bool { cast.all((_, actor) => actor.is_at_rest()) }

// `==` alone ignores a Map's order, which here is the drawing order.
internal fn is_same(a: Cast, b: Cast) -> Bool { a == b and a.keys() == b.keys() }

fn parent_in(cast: Cast, parent: Str?) -> read Actor? {
  from cast

  cast.value_at(position_in(cast, try parent))
}

internal fn position_in(cast: Cast, key: Str) -> Int {
  cast.position(key) else panic("a box doesn't stay on the page longer than its parent")
}

// Lists the positions in `after`, so that any two siblings are in drawing order. A box that's
// leaving goes just over the nearest one that was under it and is staying, so that it doesn't pop
// in front of its neighbors or behind them.
fn sibling_order(before: Cast, after: Cast) -> List<Int> {
  proved require every key, _ in before { after.has(key) }
  claim lists_each_once(result, after.size)

  var anchors = List.filled_by(after.size, at => at), last_staying = Map<Text?, Int>()
  for key, was in before {
    at = position_in(after, key)
    actor = after.value_at(at)
    if actor.is_leaving() {
      anchors[at] = last_staying.get(was.parent) else -1
    } else if actor.parent == was.parent {
      last_staying[was.parent] = at
    }
  }

  // The sort is stable, and `after` ends with the boxes that are leaving, in their old order.
  var order = List.filled_by(after.size, at => at)
  order.sort_by_int(at => anchors[at])
  order
}

// Returns each box's position in tree order.
fn tree_ranks(cast: Cast, siblings: [Int]) -> Map<Text, Int> {
  proved require lists_parents_first(cast) and lists_each_once(siblings, cast.size)
  claim ranks_parents_first(cast, result)

  // These are stacks, with the first to be drawn on top.
  var pending = List<Int>(), children = List.filled(cast.size, List<Int>())
  for done, at in reverse siblings {
    invariant children.size == cast.size
    invariant every i: Int {
      pending.count_of(i) == if is_child(cast, i, none) { siblings[done..].count_of(i) } else { 0 }
    }

    invariant every parent_at in 0..cast.size {
      every i: Int {
        children[parent_at].count_of(i)
          == if is_child(cast, i, cast.key_at(parent_at)) {
            siblings[done..].count_of(i)
          } else {
            0
          }
      }
    }

    if cast.value_at(at).parent is some(parent) {
      children[position_in(cast, parent)].push(at)
    } else {
      pending.push(at)
    }
  }

  var ranks = Map<Text, Int>()
  for rank in 0..cast.size {
    invariant ranks.size == rank
    invariant every key, given in ranks { given < rank and is_ranked(cast, ranks, key) }
    invariant every i: Int { pending.count_of(i) == Int(is_ready(cast, ranks, i)) }

    prove pending.size > 0 by {
      if pending.size == 0 { none_ready_means_all_ranked(cast, ranks) }
    }

    at = pending.pop() else panic("every box descends from a root")
    ranks[cast.key_at(at)] = rank
    pending.extend(children[at])
  }

  proof pigeonhole(ranks.keys(), key => key, cast.keys())
  ranks
}

fn sorted_by_rank(take cast: Cast, ranks: Map<Text, Int>) -> Cast {
  proved require ranks_parents_first(cast, ranks)
  claim every key: Text { identical(result.get(key), (old cast).get(key)) }
  claim lists_parents_first(result)

  var entries = cast.into_list()
  entries.sort_by_int(((key, _)) => ranks[key])
  spec listed = entries
  prove listed.all_distinct(entry => entry.0)

  // `Map.of_pairs` would do the same, but doesn't claim to keep the order.
  var sorted = Cast()
  sorted.reserve(entries.size)
  for done, (key, actor) in take entries {
    invariant sorted.size == done
    invariant every at in 0..done {
      sorted.key_at(at) == listed[at].0 and identical(sorted.value_at(at), listed[at].1)
    }

    sorted.put(key, actor)
  }

  prove every j in 0..sorted.size {
    every i in 0..j { ranks[sorted.key_at(i)] <= ranks[sorted.key_at(j)] }
  }

  sorted
}

// The page has every box that it had or that the layout has, and no others.
internal spec fn is_recast(before: Cast, after: Cast, layout: Layout, timeline: Timeline) -> Bool {
  (every key: Text { after.has(key) == (before.has(key) or layout.slots.has(key)) })
    and every key, actor in after { follows(before, key, actor, layout, timeline) }
}

// A box that was on the page looks as it did, and a new one doesn't show yet. Only a change of
// parent lifts a box, only another rectangle moves a still one, and nothing brings one to rest.
spec fn follows(before: Cast, key: Text, actor: Actor, layout: Layout, timeline: Timeline) -> Bool {
  if before.get(key) is some(was) {
    actor.looks_like(was, timeline)
      and actor.flies_on(was, timeline.now)
      and (was.is_at_rest() or not actor.is_at_rest())
      and (actor.has_no_moves()
        or not was.has_no_moves()
        or layout.slots.get(key)?.rect != was.target())
      and actor.is_lifted()
        == (was.is_lifted() or (layout.slots.get(key) is some(slot) and slot.parent != was.parent))
  } else {
    actor.opacity_at(timeline) == 0.0 and not actor.is_lifted()
  }
}

// Each of the layout's boxes is on its way to its slot, and any other box is leaving.
internal spec fn is_bound_for(cast: Cast, layout: Layout) -> Bool {
  (every key, _ in layout.slots { cast.has(key) })
    and every key, actor in cast { has_goal(layout, key, actor) }
}

spec fn has_goal(layout: Layout, key: Text, actor: Actor) -> Bool {
  if layout.slots.get(key) is some(slot) { actor.is_bound_for(slot) } else { actor.is_leaving() }
}

// The page has no box that has faded out, and no change that began outside the window.
internal spec fn is_current(cast: Cast, window: Window) -> Bool {
  every _, actor in cast { actor.is_current(window) and not actor.is_gone() }
}

// Each box's parent is on the page, and comes before it.
internal spec fn lists_parents_first(cast: Cast) -> Bool {
  every at in 0..cast.size {
    if cast.value_at(at).parent is some(parent) { cast.position(parent) is some(i) and i < at }
  }
}

// The page has no new box, and no box that's newly lifted.
internal spec fn lifts_nothing(before: Cast, after: Cast) -> Bool {
  every key, actor in after {
    before.get(key) is some(was) and (was.is_lifted() or not actor.is_lifted())
  }
}

internal spec fn is_joined(cast: Cast) -> Bool {
  every _, actor in cast { actor.is_joined() }
}

internal spec fn is_grounded(cast: Cast) -> Bool {
  every _, actor in cast { not actor.is_lifted() }
}

// No box will stay on the page longer than its parent.
internal spec fn parents_outlast(cast: Cast) -> Bool {
  every _, actor in cast {
    if actor.parent is some(key) { cast.get(key) is some(parent) and parent.outlasts(actor) }
  }
}

// The two pages have the same boxes in the same order, and only their x and y may differ.
internal spec fn differs_only_in_places(cast: Cast, was: Cast) -> Bool {
  cast.size == was.size and every at in 0..cast.size {
    cast.key_at(at) == was.key_at(at) and cast.value_at(at).differs_only_in_place(was.value_at(at))
  }
}
