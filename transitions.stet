// Matches boxes between nested layouts by their keys, and carries each from its old place to its
// new one.

pub module

part proofs/transitions

import ./cast {
  Cast, differs_only_in_places, drop_finished, ends_on_time, is_at_rest, is_bound_for, is_current,
  is_grounded, is_joined, is_recast, is_same, lifts_nothing, lists_parents_first, parents_outlast,
  recast, resting_cast,
}
import ./frame
import ./geometry
import ./gesture { Gesture }
import ./layout
import ./lineage { Lineage }
import ./nesting { is_scalable }
import ./timeline { Timeline, Window }
import ./transform

pub type Rect = geometry.Rect
pub type Node = layout.Node
pub type Layout = layout.Layout
pub type LayoutError = layout.LayoutError
pub type GestureError = gesture.GestureError
pub type PositiveDuration = timeline.PositiveDuration
pub type Easing = timeline.Easing
pub type Placement = frame.Placement
pub type Transform = transform.Transform

// A page's boxes, on their way to the latest layout that it was given.
//
// A time is a Duration since any fixed start. One that's earlier than a time that was already given
// counts as no time passing, since an event's time and a frame's often arrive a little out of
// order.
pub type Transition {
  internal readonly timeline: Timeline,
  internal readonly cast: Cast,
  internal readonly lineage: Lineage,
  internal readonly needs_frame: Bool,  // No frame has shown the latest layout at rest yet.
  internal readonly whole_pixels: Bool,

  // The latest layout, as scrolls and drags have moved it, and the time when it arrived.
  internal readonly latest: ProofOnly<Layout>,
  internal readonly arrived: ProofOnly<Duration>,

  // The latest frame, which is what the caller has on its screen.
  shown: ProofOnly<List<Placement>>,
}
  // A caller that stops drawing is left with the latest layout, whatever calls came before.
  claim if @is_settled() { is_final_frame(@shown, @latest) and is_at_rest(@cast) }

  claim is_bound_for(@cast, @latest)
  claim @arrived <= @timeline.now and is_current(@cast, @window())
  claim @lineage.is_current(@window())
  claim @lineage.is_in_flight(@cast)
  claim lists_parents_first(@cast) and parents_outlast(@cast)

  // Each move ends where the next begins, apart from those that a box copied as it faded in.
  claim is_joined(@cast)

spec fn Transition.window(self) -> Window { Window { timeline: @timeline, arrived: @arrived } }

// Whether a box is on the page, and has no move under way. It may be fading or lifted.
spec fn Transition.has_no_moves(self, key: Str) -> Bool {
  @cast.get(key) is some(actor) and actor.has_no_moves()
}

// Starts at rest in a layout. Each later layout takes `duration` to reach. With `whole_pixels`,
// an edge that's on its way is rounded to a whole number.
pub fn Transition.new(
  first: Layout,
  duration: PositiveDuration = 300ms,
  easing: Easing = :ease_in_out,
  whole_pixels: Bool = false,
) -> Transition {
  claim identical(result.latest, first) and is_at_rest(result.cast)
  claim every key, _ in first.slots { result.has_no_moves(key) }
  claim result.shown.is_empty()
  claim result.timeline == Timeline { now: earliest_time, duration, easing }
  claim never panics
  claim terminates

  Transition {
    timeline: Timeline { now: earliest_time, duration, easing },
    cast: resting_cast(first),
    lineage: Lineage(),
    needs_frame: true,
    whole_pixels,
    latest: proof_only(first),
    arrived: proof_only(earliest_time),
    shown: proof_only([]),
  }
}

const earliest_time = Duration.from_ms(Int.min_value())

// Sends the boxes to a new layout, from wherever they are at `now`.
pub fn Transition.set_layout(edit self, next: Layout, now: Duration) {
  claim identical(@latest, next) and @arrived == @timeline.now
  claim identical(@shown, old @shown)
  claim @timeline == Timeline { ..old @timeline, now: max(now, old @timeline.now) }
  claim never panics
  claim terminates

  // Every box looks as it did, and only one that has changed parents is newly lifted.
  claim if now <= old @timeline.now { is_recast(old @cast, @cast, next, @timeline) }

  // A still box that keeps its rectangle stays still. Zero and minus zero count as the same.
  claim every key, slot in next.slots {
    if (old self).has_no_moves(key)
        and (old @latest).slots.get(key) is some(was)
        and was.rect == slot.rect {
      @has_no_moves(key)
    }
  }

  @advance(now)
  cast = recast(@cast, next, @timeline)
  proof recast_keeps_promises(@cast, cast, @latest, next, @timeline)
  @needs_frame = @needs_frame or not is_same(@cast, cast)
  @lineage.record(@cast, cast, @timeline.now)
  @cast = cast
  @latest = proof_only(next)
  @arrived = proof_only(@timeline.now)
}

// Moves everything inside a box, at any depth, without animating it. From now on, frames are as if
// every layout so far had been supplied with the distance added to the boxes that it had in there.
pub fn Transition.scroll(edit self, key: Str, dx: F64, dy: F64, now: Duration) fails GestureError {
  spec action = Gesture { kind: :scroll, key, dx, dy }
  claim if action.refusal_by(old @latest) is some(reason) {
    fails error and error == reason and identical(self, old self)
  } else {
    succeeds and @has_performed(old self, action, now)
  }

  @perform(Gesture { kind: :scroll, key, dx, dy }, now)
}

// Does what `scroll` does, and moves the box itself as well. To release it, give a layout.
pub fn Transition.drag(edit self, key: Str, dx: F64, dy: F64, now: Duration) fails GestureError {
  spec action = Gesture { kind: :drag, key, dx, dy }
  claim if action.refusal_by(old @latest) is some(reason) {
    fails error and error == reason and identical(self, old self)
  } else {
    succeeds and @has_performed(old self, action, now)
  }

  @perform(Gesture { kind: :drag, key, dx, dy }, now)
}

// What `scroll` and `drag` promise. The latest layout has moved, but keeps its time of arrival, so
// the end comes no later. A page that was at rest still is, so its next frame shows the whole
// distance. No box is newly lifted, and a scroll leaves its own box alone. A still box stays still,
// unless it or an ancestor may be flying in or out of the key, so it too shows the whole distance.
spec fn Transition.has_performed(self, was: Transition, action: Gesture, now: Duration) -> Bool {
  action.leads_from(was.latest, @latest)
    and (action.kind is :drag or @has_left_alone(action.key, was))
    and @arrived == was.arrived
    and (is_at_rest(@cast) or not is_at_rest(was.cast))
    and identical(@shown, was.shown)
    and @timeline == Timeline { ..was.timeline, now: max(now, was.timeline.now) }
    and lifts_nothing(was.cast, @cast)
    and every key: Text {
      if was.has_no_moves(key)
          and was.latest.slots.has(key)
          and (key == action.key or is_grounded(was.cast)) {
        @has_no_moves(key)
      }
    }
}

// Only the passing of time has changed this box.
spec fn Transition.has_left_alone(self, key: Str, was: Transition) -> Bool {
  @cast.get(key) is some(actor)
    and was.cast.get(key) is some(before)
    and (identical(actor, before) or actor.continues(before, @timeline))
}

// Returns what to draw at `now`, from back to front.
pub fn Transition.frame(edit self, now: Duration) -> List<Placement> {
  claim identical(@latest, old @latest) and @arrived == old @arrived
  claim identical(@shown, result) and frame.shows_each_once(result, @cast, @timeline, @whole_pixels)
  claim @timeline == Timeline { ..old @timeline, now: max(now, old @timeline.now) }
  claim never panics
  claim terminates

  // Drawing changes no box unless time has passed, and time lifts nothing.
  claim if now <= old @timeline.now { identical(@cast, old @cast) }
  claim lifts_nothing(old @cast, @cast)

  // Each of the latest layout's keys is drawn exactly once, and no key is drawn twice.
  claim every key, _ in @latest.slots { result.count(box => box.key == key) == 1 }
  claim every key: Text { result.count(box => box.key == key) <= 1 }
  claim every box in result { box.is_leaving == not @latest.slots.has(box.key) }

  // A lifted box has no parent and no clip. Any other is inside the parent that it was given.
  claim every box in result {
    if box.is_lifted {
      box.parent is none and box.clip is none
    } else if @latest.slots.get(box.key) is some(slot) {
      box.parent == slot.parent
    }
  }

  // A box is drawn after its parent, and its transform cancels that parent's, apart from rounding.
  claim frame.is_nested(result)
  claim every box in result { is_scalable(box.pose()) }

  // A box is laid out and clips as its layout says, apart from a size that no scale could reach.
  claim every box in result {
    if @latest.slots.get(box.key) is some(slot) {
      box.is_laid_out_at(slot.rect) and box.clips_children == slot.clips_children
    }
  }

  // A box that isn't moving is exactly at its rectangle, whatever else moves.
  claim every key, _ in @latest.slots { @has_no_moves(key) or not (old self).has_no_moves(key) }
  claim every box in result {
    if @has_no_moves(box.key) and @latest.slots.get(box.key) is some(slot) {
      box.on_screen == slot.rect
    }
  }

  // Rounding never makes a size negative, or takes an opacity out of its range.
  claim every box in result {
    not (box.on_screen.width < 0.0
      or box.on_screen.height < 0.0
      or box.opacity < 0.0
      or box.opacity > 1.0)
  }

  // One duration after the latest layout, every box is exactly where that layout put it. If
  // nothing was moving, that takes no time.
  claim if now - @arrived >= @timeline.duration or is_at_rest(old @cast) { @is_settled() }
  claim if @is_settled() { is_final_frame(result, @latest) }

  @advance(now)
  boxes = frame.draw(@cast, @timeline, @whole_pixels)
  proof frame_has_supplied_rects(boxes, @cast, @latest, @timeline, @whole_pixels)
  @needs_frame = not is_at_rest(@cast)
  @shown = proof_only(boxes)
  boxes
}

// The frame has just the layout's boxes, each exactly as the layout gives it.
spec fn is_final_frame(boxes: [Placement], goal: Layout) -> Bool {
  (every key, _ in goal.slots { boxes.count(box => box.key == key) == 1 }) and every box in boxes {
    goal.slots.get(box.key) is some(slot)
      and box.parent == slot.parent
      and box.clips_children == slot.clips_children
      and box.rect == slot.rect
      and box.on_screen == slot.rect
      and box.transform == Transform { dx: 0.0, dy: 0.0, scale_x: 1.0, scale_y: 1.0 }
      and box.opacity == 1.0
      and not box.is_lifted
  }
}

// Whether the latest frame showed the latest layout at rest. If so, you can stop drawing until the
// next layout, scroll or drag.
pub fn Transition.is_settled(self) -> Bool {
  claim never panics
  claim terminates

  not @needs_frame
}

fn Transition.perform(edit self, action: Gesture, now: Duration) fails GestureError {
  claim if action.refusal_by(old @latest) is some(reason) {
    fails error and error == reason and identical(self, old self)
  } else {
    succeeds and @has_performed(old self, action, now)
  }

  if action.apply(edit @cast, @lineage, @latest, proof_only(@window())) {
    @needs_frame = true
    @latest = proof_only(@latest.at_targets_of(@cast))
  }

  proof gesture_keeps_promises(action, old @cast, @cast, old @latest, @latest)
  @advance(now)  // This comes last, so that a refusal leaves the time alone.
}

fn Transition.advance(edit self, now: Duration) {
  claim @timeline == Timeline { ..old @timeline, now: max(now, old @timeline.now) }
  claim if now - @arrived >= @timeline.duration or is_at_rest(old @cast) { is_at_rest(@cast) } by {
    if @timeline.is_over(@arrived) { ends_on_time(@cast, @window()) }
  }

  claim every key, _ in @latest.slots {
    @has_left_alone(key, old self) and (@has_no_moves(key) or not (old self).has_no_moves(key))
  }

  if now <= @timeline.now { return }
  @timeline.now = now
  @lineage.advance(@cast, @timeline)
  drop_finished(edit @cast, @timeline)

  // A box that's still logged as changing parents hasn't faded out, so it wasn't dropped.
  prove every change in @lineage.changes {
    change.is_gone
      or ((old @cast).get(change.key) is some(was)
        and was.flies_from(change.at)
        and not was.is_gone_by(@timeline))
  }
}
