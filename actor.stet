// One box's journey through the layouts.

part proofs/actor

import ./geometry { Rect }
import ./layout { Slot }
import ./motion { Motion }
import ./pixels
import ./share { Share }
import ./timeline { Timeline, Window }

// The motions are in page coordinates, so a box's course doesn't depend on its ancestors'.
internal type Actor {
  internal readonly parent: Text?,
  internal readonly clips_children: Bool,
  lifted_at: Duration?,  // When it changed parents, if it hasn't landed yet.
  internal readonly x: Motion,
  internal readonly y: Motion,
  internal readonly width: Motion,
  internal readonly height: Motion,
  opacity: Motion,
}

internal fn Actor.resting_in(slot: Slot) -> Actor {
  Actor {
    parent: slot.parent,
    clips_children: slot.clips_children,
    lifted_at: none,
    x: Motion.resting_at(slot.rect.x),
    y: Motion.resting_at(slot.rect.y),
    width: Motion.resting_at(slot.rect.width),
    height: Motion.resting_at(slot.rect.height),
    opacity: Motion.resting_at(1.0),
  }
}

// A box with no old place fades in, and keeps its distance from its parent's top left corner.
internal fn Actor.entering(slot: Slot, parent: read Actor?, timeline: Timeline) -> Actor {
  proved require if parent is some(carrier) {
    carrier.is_current(timeline.window()) and carrier.is_joined()
  }

  claim result.opacity_at(timeline) == 0.0 and result.is_bound_for(slot)
  claim result.is_current(timeline.window()) and result.is_joined()

  var actor = Actor { ..Actor.resting_in(slot), opacity: Motion.resting_at(0.0) }
  actor.opacity.aim_at(1.0, timeline)
  if parent is some(carrier) {
    actor.x = carrier.x.parallel_to(slot.rect.x)
    actor.y = carrier.y.parallel_to(slot.rect.y)
  }

  actor
}

// Returns the box as it sets off for its place in a new layout.
internal fn Actor.moved_to(self, slot: Slot, timeline: Timeline) -> Actor {
  proved require @is_current(timeline.window()) and @is_joined()
  claim result.looks_like(self, timeline) and result.is_bound_for(slot)
  claim if result.is_at_rest() { @is_at_rest() }
  claim result.flies_on(self, timeline.now)
  claim result.is_current(timeline.window()) and result.is_joined()

  // A layout that has the box where it already rests sets nothing going.
  claim if @has_no_moves() and @target() == slot.rect { result.has_no_moves() }
  claim if @is_at_rest() and @target() == slot.rect and @parent == slot.parent {
    result.is_at_rest() or @opacity.target != 1.0
  }

  var actor = Actor { ..self, parent: slot.parent, clips_children: slot.clips_children }
  if slot.parent != @parent { actor.lifted_at = timeline.now }
  actor.x.aim_at(slot.rect.x, timeline)
  actor.y.aim_at(slot.rect.y, timeline)
  actor.width.aim_at(slot.rect.width, timeline)
  actor.height.aim_at(slot.rect.height, timeline)
  actor.opacity.aim_at(1.0, timeline)  // It may have been fading out.
  actor
}

// A box with no new place fades out, and goes as far as its parent's top left corner does. The two
// parents are that one box, before and after the new layout.
internal fn Actor.leaving(
  self,
  old_parent: read Actor?,
  new_parent: read Actor?,
  timeline: Timeline,
) -> Actor {
  proved require @is_current(timeline.window()) and @is_joined()
  claim result.looks_like(self, timeline) and result.is_leaving()
  claim result.flies_on(self, timeline.now)
  claim result.is_current(timeline.window()) and result.is_joined()
  claim if result.is_gone() { @is_gone() }
  claim if result.is_at_rest() { @is_at_rest() }
  claim result.is_dropped_from(self, timeline)

  var actor = copy self
  actor.opacity.aim_at(0.0, timeline)
  if old_parent is some(before) and new_parent is some(after) {
    actor.x.aim_at(@x.target + (after.x.target - before.x.target), timeline)
    actor.y.aim_at(@y.target + (after.y.target - before.y.target), timeline)
  }

  actor
}

internal fn Actor.shift(edit self, dx: F64, dy: F64, share: Share, window: ProofOnly<Window>) {
  proved require dx.is_finite() and dy.is_finite()
  claim @differs_only_in_place(old self)
  claim if (old self).is_joined() { @is_joined() }
  claim if share.is_nothing() { identical(self, old self) }
  claim if (old self).is_at_rest() and share.turn_count() == 0 { @is_at_rest() }
  claim if (old self).has_no_moves() and share.turn_count() == 0 { @has_no_moves() }
  claim if @is_at_rest() { (old self).is_at_rest() }
  spec was = (old self).target()
  claim if was.is_valid() {
    @target()
      == if share.is_moved_last { Rect { ..was, x: was.x + dx, y: was.y + dy } } else { was }
  }

  claim if (old self).is_current(window) and share.is_current(window) { @is_current(window) }

  @x.shift(dx, share, window)
  @y.shift(dy, share, window)
}

internal fn Actor.drop_finished(edit self, timeline: Timeline) {
  claim @continues(old self, timeline)

  if @lifted_at is some(began) and timeline.is_over(began) { @lifted_at = none }
  @x.drop_finished_moves(timeline)
  @y.drop_finished_moves(timeline)
  @width.drop_finished_moves(timeline)
  @height.drop_finished_moves(timeline)
  @opacity.drop_finished_moves(timeline)
}

internal fn Actor.is_lifted(self) -> Bool { @lifted_at is not none }

internal fn Actor.was_lifted_at(self, time: Duration) -> Bool { @lifted_at == time }

internal fn Actor.is_leaving(self) -> Bool { @opacity.target == 0.0 }

internal fn Actor.is_gone(self) -> Bool { @is_leaving() and @opacity.is_at_rest() }

// Whether the box will be gone once it has dropped the changes that are over.
internal fn Actor.is_gone_by(self, timeline: Timeline) -> Bool {
  @is_leaving() and @opacity.is_over(timeline)
}

internal fn Actor.is_at_rest(self) -> Bool {
  not @is_lifted()
    and @x.is_at_rest()
    and @y.is_at_rest()
    and @width.is_at_rest()
    and @height.is_at_rest()
    and @opacity.is_at_rest()
}

internal fn Actor.target(self) -> Rect { Rect(@x.target, @y.target, @width.target, @height.target) }

internal fn Actor.on_screen(self, timeline: Timeline, whole_pixels: Bool) -> Rect {
  claim if @has_no_moves() and @target().is_valid() { result == @target() }

  if whole_pixels { return pixels.rounded_rect(self, timeline) }

  // Rounding can take a size that's nearly zero just below it.
  Rect {
    x: @x.value(timeline),
    y: @y.value(timeline),
    width: max(@width.value(timeline), 0.0),
    height: max(@height.value(timeline), 0.0),
  }
}

internal fn Actor.opacity_at(self, timeline: Timeline) -> F64 {
  @opacity.value(timeline).clamp(0.0, 1.0)  // Only rounding can take it out of this range.
}

// Whether two boxes are at the same place, and as opaque, at this moment.
internal spec fn Actor.looks_like(self, other: Actor, timeline: Timeline) -> Bool {
  @x.looks_like(other.x, timeline)
    and @y.looks_like(other.y, timeline)
    and @width.looks_like(other.width, timeline)
    and @height.looks_like(other.height, timeline)
    and @opacity.looks_like(other.opacity, timeline)
}

// Whether the box has no move under way. It may be fading or lifted.
internal spec fn Actor.has_no_moves(self) -> Bool {
  @x.is_at_rest() and @y.is_at_rest() and @width.is_at_rest() and @height.is_at_rest()
}

internal spec fn Actor.differs_only_in_place(self, was: Actor) -> Bool {
  identical(self, Actor { ..was, x: @x, y: @y })
}

internal spec fn Actor.is_bound_for(self, slot: Slot) -> Bool {
  @target().is_same_as(slot.rect)
    and @parent == slot.parent
    and @clips_children == slot.clips_children
    and @opacity.target == 1.0
}

// Whether all of the box's changes began in the window, so it has dropped those that are over.
internal spec fn Actor.is_current(self, window: Window) -> Bool {
  (if @lifted_at is some(began) { window.has(began) and @flies_from(began) } else { true })
    and @x.is_current(window)
    and @y.is_current(window)
    and @width.is_current(window)
    and @height.is_current(window)
    and @opacity.is_current(window)
}

// Whether this is the same box with the same goal, and with just its changes that aren't over.
internal spec fn Actor.continues(self, was: Actor, timeline: Timeline) -> Bool {
  claim every time: Duration {
    if result and not timeline.is_over(time) and was.flies_from(time) { @flies_from(time) }
  }

  @parent == was.parent
    and @clips_children == was.clips_children
    and @lifted_at
      == (if was.lifted_at is some(began) and timeline.is_over(began) {
        none
      } else {
        was.lifted_at
      })
    and @x.continues(was.x, timeline)
    and @y.continues(was.y, timeline)
    and @width.continues(was.width, timeline)
    and @height.continues(was.height, timeline)
    and @opacity.continues(was.opacity, timeline)
    and (@is_joined() or not was.is_joined())
}

// The box's moves are oldest first, and join up, apart from those that it copied from its parent as
// it began to fade in.
internal spec fn Actor.is_joined(self) -> Bool {
  opaque
  @x.is_in_order()
    and @y.is_in_order()
    and @width.is_in_order()
    and @height.is_in_order()
    and every time: Duration {
      not (@width.has_gap_at(time) or @height.has_gap_at(time))
        and (@fades_in_from(time) or not (@x.has_gap_at(time) or @y.has_gap_at(time)))
    }
}

// Whether the box has a fade in under way that began at this time or later.
internal spec fn Actor.fades_in_from(self, time: Duration) -> Bool {
  any move in @opacity.moves { move.from == 0.0 and move.began >= time }
}

// Whether the box will be lifted, and on the page, until one duration after this time.
internal spec fn Actor.flies_from(self, time: Duration) -> Bool {
  @lifted_at is some(began)
    and began >= time
    and (not @is_leaving() or @opacity.has_move_from(time))
}

// Whether a layout that arrived at `now` has left the box's flight no shorter.
internal spec fn Actor.flies_on(self, was: Actor, now: Duration) -> Bool {
  every time: Duration {
    if time <= now and was.flies_from(time) { @flies_from(time) }
  }
}

// Whether the other box will have faded out by the time that this one has.
internal spec fn Actor.outlasts(self, other: Actor) -> Bool {
  not @is_leaving() or (other.is_leaving() and other.opacity.ends_by(@opacity))
}

// Whether this is the same box, just after a layout that doesn't have it.
internal spec fn Actor.is_dropped_from(self, was: Actor, timeline: Timeline) -> Bool {
  @parent == was.parent
    and @is_leaving()
    and if was.is_leaving() {
      identical(@opacity, was.opacity)
    } else {
      @opacity.has_move_from(timeline.now)
    }
}
