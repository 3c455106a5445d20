// Plays random calls at random times, and holds every frame against the rules and the model.

import random
import transitions { Easing, Placement, Transition }
import ./checks {
  expect_exact_end, expect_frame, expect_moved_at_once, expect_no_jump, expect_rounded,
  expect_small_step,
}
import ./helpers { pick }
import ./model { History, duration }
import ./pages { Gesture, Page, random_gesture, random_layout, restless_layout }

test "random layouts at random times follow every rule" (seed: Int) {
  var rng = random.new(seed), now = 0s
  easing = pick(edit rng, Easing.all)
  var latest = random_layout(edit rng, Page { at: -1h, entries: [] }, -1h)
  var history = History { layouts: [latest], easing }
  var transition = Transition(latest.layout(), duration, easing)
  for _ in 0..20 {
    // Round steps make layouts arrive together, and just as earlier changes end.
    waits = [0s, 1us, 250ms, 250ms, 500ms, 1s, rng.below(400_000) * 1us]
    now += pick(edit rng, waits)
    var undrawn = copy transition
    just_earlier = transition.frame(now - 1us)
    before = transition.frame(now)
    expect_small_step(just_earlier, before)
    expect_frame(history, before, now)
    if rng.chance(0.3) {
      transition.set_layout(latest.layout(), now)
      expect transition.frame(now) == before
      continue
    }

    latest = random_layout(edit rng, latest, now)
    history.layouts.push(latest)
    transition.set_layout(latest.layout(), now)
    after = transition.frame(now)
    expect_frame(history, after, now)
    expect_no_jump(before, after)

    // It makes no difference whether a frame was drawn just before the layout arrived.
    undrawn.set_layout(latest.layout(), now)
    expect undrawn.frame(now) == after
  }

  expect_exact_end(edit transition, latest)
}

test "scrolls and drags give the frames of layouts that were supplied already moved" (seed: Int) {
  var rng = random.new(seed), now = 0s
  easing = pick(edit rng, Easing.all)
  var latest = random_layout(edit rng, Page { at: -1h, entries: [] }, -1h)
  var history = History { layouts: [latest], easing }
  var transition = Transition(latest.layout(), duration, easing)
  is_restless = rng.chance(0.5)
  for _ in 0..30 {
    waits = [0s, 0s, 1us, 125ms, 250ms, 250ms, 500ms, rng.below(400_000) * 1us]
    now += pick(edit rng, waits)

    // These frames are drawn from a copy, since a call needn't have one just before it.
    var drawn = copy transition
    just_earlier = drawn.frame(now - 1us)
    before = drawn.frame(now)
    expect_small_step(just_earlier, before)
    if rng.chance(0.5) { transition = drawn }

    gesture = random_gesture(edit rng, latest)
    if rng.chance(0.4) {
      latest = if is_restless {
        restless_layout(edit rng, now)
      } else {
        random_layout(edit rng, latest, now)
      }

      history.layouts.push(latest)
      transition.set_layout(latest.layout(), now)
      expect_no_jump(before, transition.frame(now))
    } else if latest.entry(gesture.key) is none {
      expect gesture.send(edit transition, now + 1h) fails :unknown_key(_)
    } else {
      gesture.send(edit transition, now)
      expect_moved_at_once(gesture, before, transition.frame(now))
      latest = latest.after(gesture)
      history = history.after(gesture)
    }

    expect_frame(history, transition.frame(now), now)
  }

  expect_exact_end(edit transition, latest)
}

// It takes four layouts with the right timing for a key to fade out, and return inside a box that's
// still flying out of it. So this test gives many layouts, and tries every key after each.
test "no scroll or drag goes too far among keys that keep returning" (seed: Int, is_drag: Bool) {
  var rng = random.new(seed), now = 0s
  var history = History { layouts: [restless_layout(edit rng, -1h)], easing: :linear }
  var transition = Transition(history.layouts[0].layout(), duration, :linear)
  for _ in 0..12 {
    latest = restless_layout(edit rng, now)
    history.layouts.push(latest)
    transition.set_layout(latest.layout(), now)
    now += (250 + rng.below(500)) * 1ms
    before = transition.frame(now)
    for entry in latest.entries {
      gesture = Gesture { is_drag, key: entry.key, dx: 30.0, dy: -80.0 }
      var moved = copy transition
      gesture.send(edit moved, now)
      expect_moved_at_once(gesture, before, moved.frame(now))
      expect_frame(history.after(gesture), moved.frame(now), now)
    }
  }
}

test "whole pixels round the edges that have left their starts, and change nothing else" (
  seed: Int,
) {
  var rng = random.new(seed), now = 0s, rested_at = 0s
  easing = pick(edit rng, Easing.all)
  var latest = random_layout(edit rng, Page { at: -1h, entries: [] }, -1h)
  var history = History { layouts: [latest], easing }
  var plain = Transition(latest.layout(), duration, easing)
  var transition = Transition(latest.layout(), duration, easing, whole_pixels: true)
  for _ in 0..30 {
    waits = [0s, 0s, 1us, 250ms, 500ms, 1s, rng.below(400_000) * 1us]
    now += pick(edit rng, waits)
    _ = plain.frame(now)
    if plain.is_settled() { rested_at = now }

    // This frame is drawn from a copy, since a call needn't have one just before it.
    var drawn = copy transition
    before = drawn.frame(now)
    if rng.chance(0.5) { transition = drawn }

    gesture = random_gesture(edit rng, latest)
    if rng.chance(0.4) {
      latest = random_layout(edit rng, latest, now)
      history.layouts.push(latest)
      plain.set_layout(latest.layout(), now)
      transition.set_layout(latest.layout(), now)
      expect_no_jump(before, transition.frame(now))
    } else if latest.entry(gesture.key) is not none {
      gesture.send(edit plain, now)
      gesture.send(edit transition, now)
      latest = latest.after(gesture)
      history = history.after(gesture)
    }

    (frame, exact) = (transition.frame(now), plain.frame(now))
    expect_rounded(history, frame, exact, now)
    if rested_at == now { expect frame == exact }
    expect transition.is_settled() == plain.is_settled()
  }

  expect_exact_end(edit transition, latest)
}
