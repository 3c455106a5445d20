// Plays random calls at random times, and holds every frame against the rules and the model.

import random
import transitions { Easing, Placement, Transition }
import ./checks {
  expect_exact_end, expect_frame, expect_moved_at_once, expect_no_jump, expect_rounded,
  expect_small_step,
}
import ./helpers { pick }
import ./model { History, duration }
import ./pages { Gesture, Page, random_gesture, random_layout, restless_layout }

// A transition, and the model of it, which are given the same calls.
data Run { rng: random.Rng, now: Duration = 0s, history: History, transition: Transition }

fn Run.new(seed: Int, whole_pixels: Bool = false) -> Run {
  var rng = random.new(seed)
  easing = pick(edit rng, Easing.all)
  first = random_layout(edit rng, Page { at: -1h, entries: [] }, -1h)
  Run.resting_in(first, easing, whole_pixels, rng)
}

fn Run.resting_in(first: Page, easing: Easing, whole_pixels: Bool, take rng: random.Rng) -> Run {
  transition = Transition(first.layout(), duration, easing, whole_pixels)
  Run { rng, history: History { layouts: [first], easing }, transition }
}

fn Run.latest(self) -> Page { @history.layouts[@history.layouts.size - 1] }

// Waits for one of these times, or for a random one. Round times make calls arrive together, and
// just as earlier changes end.
fn Run.wait(edit self, round_times: [Duration]) {
  waits = round_times + [@rng.below(400_000) * 1us]
  @now += pick(edit @rng, waits)
}

fn Run.draw(edit self) -> List<Placement> { @transition.frame(@now) }

// A call needn't have a frame just before it.
fn Run.maybe_draw(edit self) {
  if @rng.chance(0.5) { _ = @draw() }
}

// Returns the frame that `draw` would, and checks it against the one a microsecond earlier.
fn Run.peek(self) -> List<Placement> {
  var drawn = copy @transition
  just_earlier = drawn.frame(@now - 1us)
  frame = drawn.frame(@now)
  expect_small_step(just_earlier, frame)
  frame
}

// Gives a new layout. Nothing jumps, whether or not a frame was drawn just before it.
fn Run.give_layout(edit self, is_restless: Bool = false) {
  next = if is_restless {
    restless_layout(edit @rng, @now)
  } else {
    random_layout(edit @rng, @latest(), @now)
  }

  var drawn = copy @transition
  before = drawn.frame(@now)
  drawn.set_layout(next.layout(), @now)
  @transition.set_layout(next.layout(), @now)
  @history.layouts.push(next)
  expect_no_jump(before, @draw())
  expect @draw() == drawn.frame(@now)
}

fn Run.perform(edit self, gesture: Gesture) {
  gesture.send(edit @transition, @now)
  @history = @history.after(gesture)
}

fn Run.expect_modeled_frame(edit self) {
  frame = @draw()
  expect_frame(@history, frame, @now)
}

fn Run.finish(edit self) { expect_exact_end(edit @transition, @latest()) }

test "random layouts at random times follow every rule" (seed: Int) {
  var run = Run(seed)
  for _ in 0..20 {
    run.wait([0s, 1us, 250ms, 250ms, 500ms, 1s])
    before = run.peek()
    expect_frame(run.history, before, run.now)
    if run.rng.chance(0.3) {
      run.maybe_draw()
      run.transition.set_layout(run.latest().layout(), run.now)
      expect run.draw() == before
    } else {
      run.give_layout()
      run.expect_modeled_frame()
    }
  }

  run.finish()
}

test "scrolls and drags give the frames of layouts that were supplied already moved" (seed: Int) {
  var run = Run(seed)
  is_restless = run.rng.chance(0.5)
  for _ in 0..30 {
    run.wait([0s, 0s, 1us, 125ms, 250ms, 250ms, 500ms])
    before = run.peek()
    run.maybe_draw()
    gesture = random_gesture(edit run.rng, run.latest())
    if run.rng.chance(0.4) {
      run.give_layout(is_restless)
    } else if run.latest().entry(gesture.key) is none {
      expect gesture.send(edit run.transition, run.now + 1h) fails :unknown_key(_)
    } else {
      run.perform(gesture)
      expect_moved_at_once(gesture, before, run.draw())
    }

    run.expect_modeled_frame()
  }

  run.finish()
}

// It takes four layouts with the right timing for a key to fade out, and return inside a box that's
// still flying out of it. So this test gives many layouts, and tries every key after each.
test "no scroll or drag goes too far among keys that keep returning" (seed: Int, is_drag: Bool) {
  var rng = random.new(seed)
  first = restless_layout(edit rng, -1h)
  var run = Run.resting_in(first, :linear, false, rng)
  for _ in 0..12 {
    run.give_layout(is_restless: true)
    run.now += (250 + run.rng.below(500)) * 1ms
    before = run.draw()
    for entry in run.latest().entries {
      gesture = Gesture { is_drag, key: entry.key, dx: 30.0, dy: -80.0 }
      var moved = copy run
      moved.perform(gesture)
      expect_moved_at_once(gesture, before, moved.draw())
      moved.expect_modeled_frame()
    }
  }
}

test "whole pixels round the edges that have left their starts, and change nothing else" (
  seed: Int,
) {
  var run = Run(seed, whole_pixels: true), rested_at = 0s
  var plain = Transition(run.latest().layout(), duration, run.history.easing)
  for _ in 0..30 {
    run.wait([0s, 0s, 1us, 250ms, 500ms, 1s])
    run.maybe_draw()
    _ = plain.frame(run.now)
    if plain.is_settled() { rested_at = run.now }

    gesture = random_gesture(edit run.rng, run.latest())
    if run.rng.chance(0.4) {
      run.give_layout()
      plain.set_layout(run.latest().layout(), run.now)
    } else if run.latest().entry(gesture.key) is not none {
      run.perform(gesture)
      gesture.send(edit plain, run.now)
    }

    (frame, exact) = (run.draw(), plain.frame(run.now))
    expect_rounded(run.history, frame, exact, run.now)
    if rested_at == run.now { expect frame == exact }
    expect run.transition.is_settled() == plain.is_settled()
  }

  run.finish()
}
