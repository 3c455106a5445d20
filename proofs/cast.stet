// Terms and lemmas for the proof that each box stays after its parent, so that no lookup fails.

part of cast

// This is about pairs of boxes, so unlike `lists_parents_first` it survives dropping any of them.
spec fn lists_no_parent_late(cast: Cast) -> Bool {
  entries = cast.entry_list()
  (every entry in entries { entry.value.parent != entry.key }) and every j in 0..entries.size {
    every i in 0..j { entries[i].value.parent != entries[j].key }
  }
}

// Dropping the boxes that have faded out leaves no box without its parent.
proof fn parents_go_last(all: Cast, kept: Cast) {
  require parents_outlast(all)
  require every key, actor in all { actor.is_gone() or identical(kept.get(key), actor) }
  require every key, actor in kept { identical(all.get(key), actor) and not actor.is_gone() }
  claim parents_outlast(kept)
}

spec fn lists_each_once(positions: [Int], size: Int) -> Bool {
  every at: Int { positions.count_of(at) == Int(0 <= at < size) }
}

spec fn is_child(cast: Cast, at: Int, parent: Text?) -> Bool {
  0 <= at < cast.size and cast.value_at(at).parent == parent
}

spec fn ranks_parents_first(cast: Cast, ranks: Map<Text, Int>) -> Bool {
  (every key, _ in ranks { cast.has(key) }) and every key, _ in cast { is_ranked(cast, ranks, key) }
}

// The box has a rank, and its parent has a lower one.
spec fn is_ranked(cast: Cast, ranks: Map<Text, Int>, key: Text) -> Bool {
  cast.get(key) is some(actor)
    and ranks.get(key) is some(rank)
    and (if actor.parent is some(parent) {
      ranks.get(parent) is some(lower) and lower < rank
    } else {
      true
    })
}

// The box has no rank yet, and isn't waiting for its parent to get one.
spec fn is_ready(cast: Cast, ranks: Map<Text, Int>, at: Int) -> Bool {
  0 <= at < cast.size
    and not ranks.has(cast.key_at(at))
    and (if cast.value_at(at).parent is some(parent) { ranks.has(parent) } else { true })
}

// The first box that had no rank would be ready for one.
proof fn none_ready_means_all_ranked(cast: Cast, ranks: Map<Text, Int>) {
  require lists_parents_first(cast), every at in 0..cast.size { not is_ready(cast, ranks, at) }
  claim ranks.size >= cast.size

  prove every at in 0..cast.size { ranks.has(cast.key_at(at)) }

  pigeonhole(cast.keys(), key => key, ranks.keys())
}

// One duration after the latest layout, no change can still be under way.
internal proof fn ends_on_time(cast: Cast, window: Window) {
  require is_current(cast, window), window.timeline.is_over(window.arrived)
  claim is_at_rest(cast)
}
