// The package's rules that take more than one call to state. This file is only here for its proofs.

import ./frame { frames_match }
import ./layout { flattened }
import ./nesting {
  both_near, is_near, is_rendered_on_screen, is_small_and_shallow, rendered, renders_on_screen,
}
import ./pixels {
  far_edges_are_near, has_far_edges_near, has_few_small_moves, is_rounded, rides_in_smoothly,
}
import ./transitions {
  Easing, GestureError, Layout, LayoutError, Node, Placement, PositiveDuration, Rect, Transition,
}

// Returns the frames just before and just after a new layout, whatever was under way.
pub fn frames_around_a_layout(
  edit transition: Transition,
  next: Layout,
  now: Duration,
) -> (List<Placement>, List<Placement>) {
  spec before = result.0
  spec after = result.1

  // Every box is still drawn, at the same place and as opaque, and a new box doesn't show yet.
  claim every was in before {
    any box in after { box.key == was.key }
  }

  claim every was in before {
    every box in after {
      if box.key == was.key {
        identical(box.on_screen, was.on_screen) and identical(box.opacity, was.opacity)
      }
    }
  }

  claim every box in after {
    box.opacity == 0.0 or any was in before { was.key == box.key }
  }

  // A box is lifted just when it already was, or the new layout gives it another parent.
  claim every box in after {
    box.is_lifted == any was in before {
      was.key == box.key
        and (was.is_lifted or (next.slots.get(was.key) is some(slot) and slot.parent != was.parent))
    }
  }

  // A nested renderer draws both frames at those places.
  claim is_rendered_on_screen(before) and is_rendered_on_screen(after)

  first = nested_frame(edit transition, now)
  spec earlier = transition.cast
  spec timeline = transition.timeline
  transition.set_layout(next, now)
  spec later = transition.cast
  second = nested_frame(edit transition, now)
  proof frames_match(first, second, earlier, later, next, timeline, transition.whole_pixels)
  (first, second)
}

// Returns two frames with no layout between them.
pub fn frames_in_a_row(
  edit transition: Transition,
  now: Duration,
  later: Duration,
) -> (List<Placement>, List<Placement>) {
  // Time alone lifts nothing.
  claim every box in result.1 {
    if box.is_lifted {
      any was in result.0 { was.key == box.key and was.is_lifted }
    }
  }

  first = transition.frame(now)
  second = transition.frame(later)
  prove every box in second {
    if box.is_lifted { first.count(was => was.key == box.key) == 1 }
  }

  (first, second)
}

// Returns a frame at some time after a caller's trees arrived, whatever was under way.
pub fn frame_after_trees(
  edit transition: Transition,
  roots: [Node],
  now: Duration,
  later: Duration,
) -> List<Placement> fails LayoutError {
  spec supplied = flattened(roots, none)

  // Once it has settled, the frame has just the trees' boxes, each where its tree puts it.
  claim if succeeds and transition.is_settled() {
    every node in supplied {
      any box in result {
        box.key == node.key
          and box.parent == node.value.parent
          and box.rect == node.value.rect
          and box.transform.is_identity()
      }
    }
  }

  claim if succeeds and transition.is_settled() {
    every box in result {
      any node in supplied { node.key == box.key }
    }
  }

  transition.set_layout(Layout(roots), now)
  transition.frame(later)
}

// Returns any frame, for a renderer that nests its boxes.
pub fn nested_frame(edit transition: Transition, now: Duration) -> List<Placement> {
  // The local transforms, applied one inside another, put each box where it belongs.
  claim is_rendered_on_screen(result)

  frame = transition.frame(now)
  proof renders_on_screen(frame)
  frame
}

// Returns the frames just before and just after a new layout, for a renderer that nests its boxes.
pub fn nested_frames_around_a_layout(
  edit transition: Transition,
  next: Layout,
  now: Duration,
) -> (List<Placement>, List<Placement>) {
  spec before = result.0
  spec after = result.1

  // A box gets a new `rect` and a new `transform`, but together they leave it where it was.
  claim every i, was in before {
    every j, box in after {
      if box.key == was.key
          and is_small_and_shallow(before, i, 100)
          and is_small_and_shallow(after, j, 100) {
        is_near(rendered(before, i), rendered(after, j), 0.1)
      }
    }
  } by {
    both_near(rendered(before, i), rendered(after, j), was.on_screen)
  }

  frames_around_a_layout(edit transition, next, now)
}

// Returns the frame just after a new layout, with and without a frame just before that layout.
pub fn frames_after_a_layout(
  transition: Transition,
  next: Layout,
  now: Duration,
) -> (List<Placement>, List<Placement>) {
  // It makes no difference, so the laws above also cover a layout that arrives between two frames.
  claim identical(result.0, result.1)

  var drawn = copy transition, undrawn = copy transition
  _ = drawn.frame(now)
  drawn.set_layout(next, now)
  undrawn.set_layout(next, now)
  (drawn.frame(now), undrawn.frame(now))
}

// Returns the next frame after a scroll or a drag of a page that's at rest, whatever its time.
pub fn frame_after_a_gesture(
  page: Layout,
  is_drag: Bool,
  key: Str,
  dx: F64,
  dy: F64,
  now: Duration,
  drawn: Duration,
) -> List<Placement> fails GestureError {
  // Nothing trails the finger, and nothing else moves.
  claim if succeeds {
    every box in result {
      page.slots.get(box.key) is some(was)
        and if page.is_inside(box.key, key) or (is_drag and box.key == key) {
          box.on_screen == Rect { ..was.rect, x: was.rect.x + dx, y: was.rect.y + dy }
        } else {
          box.on_screen == was.rect
        }
    }
  }

  var transition = Transition(page)
  if is_drag { transition.drag(key, dx, dy, now) } else { transition.scroll(key, dx, dy, now) }
  transition.frame(drawn)
}

// The two transitions differ only in that the first has whole pixels on, and the second has them
// off.
spec fn are_twins(rounded: Transition, plain: Transition) -> Bool {
  rounded.whole_pixels
    and not plain.whole_pixels
    and rounded.timeline == plain.timeline
    and identical(rounded.cast, plain.cast)
    and identical(rounded.lineage, plain.lineage)
    and identical(rounded.latest, plain.latest)
    and rounded.arrived == plain.arrived
    and rounded.needs_frame == plain.needs_frame
}

// Returns two new transitions, with whole pixels on and off. The next two laws keep them twins
// through any series of layouts and frames, so rounding never builds up.
pub fn new_twins(
  first: Layout,
  duration: PositiveDuration,
  easing: Easing,
) -> (Transition, Transition) {
  claim are_twins(result.0, result.1)

  (Transition(first, duration, easing, whole_pixels: true), Transition(first, duration, easing))
}

pub fn twins_after_a_layout(
  edit rounded: Transition,
  edit plain: Transition,
  next: Layout,
  now: Duration,
) {
  claim if are_twins(old rounded, old plain) { are_twins(rounded, plain) }

  rounded.set_layout(next, now)
  plain.set_layout(next, now)
}

// Returns a frame with whole pixels on, and the same one with them off.
pub fn frames_of_twins(
  edit rounded: Transition,
  edit plain: Transition,
  now: Duration,
) -> (List<Placement>, List<Placement>) {
  spec were_twins = are_twins(old rounded, old plain)
  claim if were_twins {
    are_twins(rounded, plain) and rounded.is_settled() == plain.is_settled()
  }

  // Each edge is at its start or rounded, and never far off. A still box isn't off at all.
  claim if were_twins {
    every box in result.0 {
      every exact in result.1 {
        if box.key == exact.key {
          plain.cast.get(box.key) is some(actor)
            and is_rounded(box.on_screen, exact.on_screen, actor, plain.timeline)
            and (box.on_screen == exact.on_screen
              or not (actor.has_no_moves() and actor.target().is_valid()))
            and identical(box.opacity, exact.opacity)
            and box.parent == exact.parent
            and box.is_lifted == exact.is_lifted
        }
      }
    }
  }

  // Right and bottom edges have sums of their own, which keep close to those of the plain frame.
  claim every box in result.0 {
    every exact in result.1 {
      if were_twins
          and box.key == exact.key
          and has_few_small_moves(plain.cast[box.key], plain.timeline)
          and rides_in_smoothly(plain.cast[box.key], plain.timeline) {
        has_far_edges_near(box.on_screen, exact.on_screen)
      }
    }
  } by {
    prove plain.cast[box.key].is_current(plain.timeline.window())
    far_edges_are_near(plain.cast[box.key], plain.timeline)
  }

  // No box is lost or added.
  claim if were_twins {
    every key: Text {
      result.0.count(box => box.key == key) == result.1.count(box => box.key == key)
    }
  }

  (rounded.frame(now), plain.frame(now))
}
