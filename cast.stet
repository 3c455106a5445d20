// The boxes that are on the page: those of the latest layout, and those that are still fading out.

import ./actor { Actor }
import ./layout { Layout }
import ./timeline { Timeline }

// The actors by key, in tree order: each is followed by its descendants, and then its next sibling.
internal type Cast = Map<Text, Actor>

// Pairs the boxes on the page with those of a new layout.
internal fn recast(before: Cast, layout: Layout, timeline: Timeline) -> Cast {
  var after = Cast()
  for key, slot in layout.slots {
    after[key] = if before.get(key) is some(actor) {
      actor.moved_to(slot, timeline)
    } else {
      Actor.entering(slot, parent_in(after, slot.parent), timeline)
    }
  }

  for key, actor in before {
    if layout.slots.has(key) { continue }
    after[key] =
      actor.leaving(parent_in(before, actor.parent), parent_in(after, actor.parent), timeline)
  }

  if after.size == layout.slots.size { return after }
  sorted_by_rank(after, tree_ranks(after, sibling_order(before, after)))
}

fn parent_in(cast: Cast, parent: Str?) -> read Actor? {
  from cast

  cast.value_at(position_in(cast, try parent))
}

internal fn position_in(cast: Cast, key: Str) -> Int {
  cast.position(key) else panic("a box doesn't stay on the page longer than its parent")
}

// Lists the positions in `after`, so that any two siblings are in drawing order. A box that's
// leaving goes just over the nearest one that was under it and is staying, so that it doesn't pop
// in front of its neighbors or behind them.
fn sibling_order(before: Cast, after: Cast) -> List<Int> {
  var anchors = List.filled_by(after.size, at => at), last_staying = Map<Text?, Int>()
  for key, was in before {
    at = position_in(after, key)
    actor = after.value_at(at)
    if actor.is_leaving() {
      anchors[at] = last_staying.get(was.parent) else -1
    } else if actor.parent == was.parent {
      last_staying[was.parent] = at
    }
  }

  // The sort is stable, and `after` ends with the boxes that are leaving, in their old order.
  var order = List.filled_by(after.size, at => at)
  order.sort_by_int(at => anchors[at])
  order
}

// Returns each box's position in tree order.
fn tree_ranks(cast: Cast, siblings: [Int]) -> List<Int> {
  // These are stacks, with the first to be drawn on top.
  var pending = List<Int>(), children = List.filled(cast.size, List<Int>())
  for at in reverse siblings {
    if cast.value_at(at).parent is some(parent) {
      children[position_in(cast, parent)].push(at)
    } else {
      pending.push(at)
    }
  }

  var ranks = List.filled(cast.size, 0)
  for rank in 0..cast.size {
    at = pending.pop() else panic("every box descends from a root")
    ranks[at] = rank
    pending.extend(children[at])
  }

  ranks
}

fn sorted_by_rank(take cast: Cast, ranks: [Int]) -> Cast {
  var ranked = List<(Int, Text, Actor)>()
  for at, (key, actor) in take cast.into_list() { ranked.push((ranks[at], key, actor)) }
  ranked.sort_by_int(entry => entry.0)
  var sorted = Cast()
  for (_, key, actor) in take ranked { sorted.put(key, actor) }
  sorted
}
