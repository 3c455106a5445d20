// With whole pixels on, boxes that share an edge in every layout share it in every frame.

import random
import transitions { Easing, Layout, Node, Placement, Rect, Transition }
import ./checks { expect_within_half }
import ./helpers { between, find, node, pick, rect, rounded_between, shown }

// Two boxes that share a corner, and so an edge along both x and y.
fn split(left: F64, middle: F64) -> List<Node> {
  [
    node("left", Rect(left, left, middle - left, middle - left)),
    node("right", Rect(middle, middle, 10.0, 10.0)),
  ]
}

test "edges are rounded and not sizes, so neighbors stay together" {
  var transition = rounded_between(
    [node("left", rect(0, 0, 10, 20)), node("right", rect(10, 0, 20, 20))],
    [node("left", rect(0, 0, 15, 20)), node("right", rect(15, 0, 15, 20))],
  )
  expect shown(edit transition, "left", 200ms) == rect(0, 0, 13, 20)
  expect shown(edit transition, "right", 200ms) == rect(13, 0, 17, 20)
}

test "an edge that stays on a half doesn't flicker as the opposite one moves" {
  var transition = rounded_between(split(0.0, 100.5), split(each(7.0, 45.0, -333.0), 100.5))
  for step in 1..400 {
    Rect { x, y, width, height } = shown(edit transition, "left", step * 1ms)
    expect x + width == 100.5 and y + height == 100.5
  }
}

test "neighbors stay together as their edge passes a half that floats just miss" {
  (left, middle) = (each(0, 3, 35), each(45, 55, 100))
  var transition = rounded_between(split(0.0, 10.0), split(F64(left), F64(middle)))
  for step in 1..400 {
    edge = (10 * 400 + (middle - 10) * step + 200) / 400
    Rect { x, y, width, height } = shown(edit transition, "left", step * 1ms)
    expect x + width == F64(edge) and y + height == F64(edge)
    expect shown(edit transition, "right", step * 1ms) == rect(edge, edge, 10, 10)
  }
}

test "neighbors stay together as their edge eases to just under a half" {
  var transition = Transition(Layout(split(12.5, 36.5)), 1s, :ease_out, whole_pixels: true)
  transition.set_layout(Layout(split(18.0, 37.5)), 0s)
  for step in 0..=1000 {
    [left, right] = transition.frame(step * 1ms) else panic("there are two boxes")
    expect left.on_screen.x + left.on_screen.width == right.on_screen.x
  }
}

test "neighbors stay together far along a page" {
  (first, second) = (split(20_000_253.0, 20_000_411.0), split(20_000_124.0, 20_000_511.0))
  var transition = between(first, second, 300ms, whole_pixels: true)
  transition.set_layout(Layout(split(20_000_224.0, 20_000_518.0)), 10ms)
  [left, right] = transition.frame(260ms) else panic("there are two boxes")
  expect left.on_screen.x + left.on_screen.width == 20_000_504.0
  expect right.on_screen.x == 20_000_504.0
}

test "still neighbors stay together as they're scrolled by fractions far down a page" {
  rows: List<Node> = [
    node("up", rect(0, 1_048_300, 100, 300)),
    node("down", rect(0, 1_048_600, 100, 300)),
  ]
  list = node("list", rect(0, 1_048_000, 100, 1000), rows)
  var transition =
    between([list], [list, node("other", rect(0, 0, 10, 10))], 300ms, whole_pixels: true)
  for step in 1..=15 { transition.scroll("list", 0.0, -0.1, step * 16ms) }
  frame = transition.frame(240ms)
  (up, down) = (find(frame, "up").on_screen, find(frame, "down").on_screen)
  expect (up.y + up.height).is_near(1_048_598.5, 1e-6) and down.y.is_near(1_048_598.5, 1e-6)
}

const origins = [0.0, -300.0, 4e6, 2e7, -1e9, 1e12, 9e14]

fn length(edit rng: random.Rng, unit: F64) -> F64 { F64(rng.below(400)) * unit }

// Four boxes, each of which begins at the bottom right corner of the one before. Their numbers are
// multiples of `unit`. They're in the list or beside it, and their keys begin with `name`.
fn staircase(edit rng: random.Rng, name: Str, origin: F64, unit: F64) -> Layout {
  var x = origin + length(edit rng, unit), y = origin + length(edit rng, unit), steps = List<Node>()
  for step in 0..4 {
    place = Rect(x, y, length(edit rng, unit), length(edit rng, unit))
    steps.push(node("{name}{step}", place))
    x += place.width
    y += place.height
  }

  list = Rect(origin + length(edit rng, unit), origin, 100.0, 100.0)
  Layout(if rng.chance(0.7) { [node("list", list, steps)] } else { [node("list", list)] + steps })
}

// `error` allows for adding a size to a place that has fractions.
fn expect_together(frame: [Placement], name: Str, error: F64) {
  if not frame.any(box => box.key == "{name}0") { return }
  for step in 1..4 {
    box = find(frame, "{name}{step - 1}").on_screen
    next = find(frame, "{name}{step}").on_screen
    expect box.width == 0.0 or (box.x + box.width).is_near(next.x, error)
    expect box.height == 0.0 or (box.y + box.height).is_near(next.y, error)
  }
}

test "neighbors with whole numbers stay together through any calls, anywhere on the page" (
  seed: Int,
) {
  var rng = random.new(seed), now = 0s, origin = pick(edit rng, origins), largest = origin.abs()
  first = staircase(edit rng, "a", origin, 1.0)
  (duration, easing) = (pick(edit rng, [300ms, 1s]), pick(edit rng, Easing.all))
  var transition = Transition(first, duration, easing, whole_pixels: true)
  var plain = Transition(first, duration, easing)
  for _ in 0..80 {
    if rng.chance(0.02) { origin = pick(edit rng, origins) }
    largest = max(largest, origin.abs())
    (dx, dy) = (F64(rng.below(99) - 49), F64(rng.below(99) - 49))
    if rng.chance(0.3) {
      next = staircase(edit rng, if rng.chance(0.9) { "a" } else { "b" }, origin, 1.0)
      transition.set_layout(next, now)
      plain.set_layout(next, now)
    } else if rng.chance(0.2) {
      transition.scroll("list", dx, dy, now)
      plain.scroll("list", dx, dy, now)
    } else if rng.chance(0.2) {
      transition.drag("list", dx, dy, now)
      plain.drag("list", dx, dy, now)
    }

    now += rng.below(6) * 10ms
    (frame, exact) = (transition.frame(now), plain.frame(now))
    for name in ["a", "b"] { expect_together(frame, name, 0.0) }
    expect_within_half(frame, exact, largest)
    for at, box in frame {
      Rect { x, y, width, height } = box.on_screen
      expect [x, y, width, height].all(number => number == number.floor())
      expect x == (exact[at].on_screen.x + 0.500000001).floor()
      expect y == (exact[at].on_screen.y + 0.500000001).floor()
    }
  }
}

test "neighbors with fractions stay together if each begins at the other's x + width" (seed: Int) {
  var rng = random.new(seed), now = 0s
  (origin, unit) = (pick(edit rng, origins[..6]), pick(edit rng, [0.5, 0.1, 1.0 / 3.0]))
  first = staircase(edit rng, "a", origin, unit)
  (duration, easing) = (pick(edit rng, [300ms, 1s]), pick(edit rng, Easing.all))
  var transition = Transition(first, duration, easing, whole_pixels: true)
  var plain = Transition(first, duration, easing)
  for _ in 0..80 {
    if rng.chance(0.2) {
      next = staircase(edit rng, "a", origin, unit)
      transition.set_layout(next, now)
      plain.set_layout(next, now)
    }

    now += rng.below(6) * 10ms
    frame = transition.frame(now)
    expect_together(frame, "a", 1e-12 + origin.abs() * F64.epsilon())
    expect_within_half(frame, plain.frame(now), origin.abs())
  }
}
