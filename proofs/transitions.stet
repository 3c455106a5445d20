// Lemmas that lead from what the other modules claim to what each of Transition's calls promises.

part of transitions

// Each of a layout's boxes is going to just the rectangle that it was given.
proof fn targets_are_supplied(cast: Cast, goal: Layout) {
  require is_bound_for(cast, goal)
  claim every key, slot in goal.slots {
    cast.get(key) is some(actor) and actor.target() == slot.rect and actor.target().is_valid()
  }
}

proof fn recast_keeps_promises(
  before: Cast,
  after: Cast,
  latest: Layout,
  next: Layout,
  timeline: Timeline,
) {
  require is_bound_for(before, latest), is_bound_for(after, next)
  require is_recast(before, after, next, timeline)

  // A box that keeps its rectangle is given no move.
  claim every key, slot in next.slots {
    if before.get(key) is some(was)
        and was.has_no_moves()
        and latest.slots.get(key)?.rect == slot.rect {
      after.get(key) is some(actor) and actor.has_no_moves()
    }
  }

  // No box is brought to rest.
  claim every key, was in before {
    was.is_at_rest() or (after.get(key) is some(actor) and not actor.is_at_rest())
  }

  // If the page is unchanged then so is the layout, and a frame that was final still is.
  claim if is_same(before, after) {
    (every key, _ in latest.slots { next.slots.has(key) }) and every key, slot in next.slots {
      latest.slots.get(key) is some(was)
        and was.rect == slot.rect
        and was.parent == slot.parent
        and was.clips_children == slot.clips_children
    }
  }

  targets_are_supplied(before, latest)
  targets_are_supplied(after, next)
}

proof fn frame_has_supplied_rects(
  boxes: [Placement],
  cast: Cast,
  latest: Layout,
  timeline: Timeline,
  whole_pixels: Bool,
) {
  require is_bound_for(cast, latest), is_current(cast, timeline.window())
  require frame.shows_each_once(boxes, cast, timeline, whole_pixels)

  // A page that's at rest has no box that's leaving, so all its rectangles are the layout's.
  claim if is_at_rest(cast) { frame.rests_on_valid_targets(cast) }
  claim every key, slot in latest.slots {
    cast.get(key) is some(actor) and actor.target() == slot.rect and actor.target().is_valid()
  }

  claim every box in boxes {
    if latest.slots.get(box.key) is some(slot) { box.is_laid_out_at(slot.rect) }
  } by {
    frame.laid_out_alike(box, cast[box.key].target(), latest.slots[box.key].rect)
  }
}

proof fn gesture_keeps_promises(
  action: Gesture,
  before: Cast,
  after: Cast,
  was: Layout,
  latest: Layout,
) {
  require differs_only_in_places(after, before)
  require every key: Text { latest.slots.position(key) == was.slots.position(key) }
  require every key, slot in was.slots {
    latest.slots.get(key) is some(moved)
      and moved.parent == slot.parent
      and moved.clips_children == slot.clips_children
      and moved.rect == action.place_of(was, key, slot.rect)
  }

  // The layout has moved as the gesture says, and no box has been lifted or has landed.
  claim action.leads_from(was, latest)
  claim every key, actor in after {
    before.get(key) is some(earlier) and earlier.is_lifted() == actor.is_lifted()
  }
}
