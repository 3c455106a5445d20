// The proofs about rounding leave out a number that isn't finite. These look for one.

import random
import transitions { Easing, Layout, Node, Placement, Rect, Transition }
import ./helpers { node, pick, rect }

const first_time = Duration.from_ms(Int.min_value())
const last_time = Duration.from_ms(Int.max_value())
const sizes = [0.0, -0.0, 5e-324, 1e-200, 1e-9, 0.1, 1.0 / 3.0, 7.0, 1e9 / 7.0, 1e15]

fn random_distance(edit rng: random.Rng) -> F64 { pick(edit rng, sizes) - pick(edit rng, sizes) }

// Some of four keys, each inside the one before.
fn random_chain(edit rng: random.Rng) -> Layout {
  var keys = ["a", "b", "c", "d"], inner = List<Node>()
  if rng.chance(0.3) { rng.shuffle(edit keys) }
  for key in keys {
    if rng.chance(0.3) { continue }
    (x, y) = (random_distance(edit rng), random_distance(edit rng))
    place = Rect(x, y, pick(edit rng, sizes), pick(edit rng, sizes))
    inner = [Node { key, rect: place, clips_children: rng.chance(0.5), children: inner }]
  }

  Layout(inner)
}

fn is_drawable(place: Rect) -> Bool {
  [place.x, place.y, place.width, place.height].all(number => number.abs() <= 1e20)
    and place.width >= 0.0
    and place.height >= 0.0
}

fn expect_drawable(frame: [Placement]) {
  for box in frame {
    local = box.transform
    expect is_drawable(box.rect) and is_drawable(box.on_screen)
    expect box.clip.map(is_drawable) else true
    expect local.dx.is_finite() and local.dy.is_finite()
    expect 1e-13 < local.scale_x < 1e13 and 1e-13 < local.scale_y < 1e13
    expect 0.0 <= box.opacity <= 1.0
  }
}

data Run { rng: random.Rng, now: Duration, duration: Duration, transition: Transition }

fn Run.new(seed: Int, whole_pixels: Bool) -> Run {
  var rng = random.new(seed)
  now = pick(edit rng, [first_time, 0s, last_time - 1s])
  duration = pick(edit rng, [1us, 7us, 300ms, 10_000h, last_time])
  transition =
    Transition(random_chain(edit rng), duration, pick(edit rng, Easing.all), whole_pixels)
  Run { rng, now, duration, transition }
}

fn Run.maybe_give_layout(edit self, chance: F64) {
  if @rng.chance(chance) { @transition.set_layout(random_chain(edit @rng), @now) }
}

fn Run.wait(edit self) {
  @now += pick(edit @rng, [0s, 1us, -1us, @duration / 30, @duration / 3, @duration - 1us])
}

fn Run.scroll_or_drag(edit self) {
  key = pick(edit @rng, ["a", "b", "c", "d"])
  (dx, dy) = (random_distance(edit @rng), random_distance(edit @rng))
  if @rng.chance(0.5) {
    @transition.drag(key, dx, dy, @now)
  } else {
    @transition.scroll(key, dx, dy, @now)
  }
}

test "extreme rectangles and times give numbers that can be drawn" (seed: Int, whole_pixels: Bool) {
  var run = Run(seed, whole_pixels)
  for _ in 0..60 {
    run.maybe_give_layout(0.6)
    run.wait()
    expect_drawable(run.transition.frame(run.now))
  }
}

test "extreme scrolls and drags are refused, or give numbers that can be drawn" (
  seed: Int,
  whole_pixels: Bool,
) {
  var run = Run(seed, whole_pixels)
  for _ in 0..60 {
    run.maybe_give_layout(0.3)
    before = run.transition.frame(run.now)
    run.wait()
    run.scroll_or_drag() catch _ { expect run.transition.frame(first_time) == before }
    expect_drawable(run.transition.frame(run.now))
  }
}

test "a move may take under a millisecond, and begin at either end of time" {
  start = each(first_time, 0s, last_time - 4us)
  var transition = Transition(Layout([node("a", rect(0, 0, 10, 10))]), 4us, :linear)
  transition.set_layout(Layout([node("a", rect(100, 0, 10, 10))]), start)
  expect transition.frame(start + 1us)[0].on_screen.x == 25.0
  expect transition.frame(start + 4us)[0].on_screen.x == 100.0 and transition.is_settled()
}
