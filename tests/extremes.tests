// The proofs about rounding leave out a number that isn't finite. These look for one.

import random
import transitions { Easing, Layout, Node, Placement, Rect, Transition }
import ./helpers { node, pick, rect }

const earliest = Duration.from_ms(Int.min_value())
const latest = Duration.from_ms(Int.max_value())
const sizes = [0.0, -0.0, 5e-324, 1e-200, 1e-9, 0.1, 1.0 / 3.0, 7.0, 1e9 / 7.0, 1e15]

// Some of four keys, each inside the one before.
fn random_chain(edit rng: random.Rng) -> Layout {
  var keys = ["a", "b", "c", "d"], inner = List<Node>()
  if rng.chance(0.3) { rng.shuffle(edit keys) }
  for key in keys {
    if rng.chance(0.3) { continue }
    x = pick(edit rng, sizes) - pick(edit rng, sizes)
    y = pick(edit rng, sizes) - pick(edit rng, sizes)
    place = Rect(x, y, pick(edit rng, sizes), pick(edit rng, sizes))
    inner = [Node { key, rect: place, clips_children: rng.chance(0.5), children: inner }]
  }

  Layout(inner)
}

fn is_drawable(place: Rect) -> Bool {
  [place.x, place.y, place.width, place.height].all(number => number.abs() <= 1e20)
    and place.width >= 0.0
    and place.height >= 0.0
}

test "extreme rectangles and times give numbers that can be drawn" (seed: Int, whole_pixels: Bool) {
  var rng = random.new(seed), now = pick(edit rng, [earliest, 0s, latest - 1s])
  duration = pick(edit rng, [1us, 7us, 300ms, 10_000h, latest])
  var transition =
    Transition(random_chain(edit rng), duration, pick(edit rng, Easing.all), whole_pixels)
  for _ in 0..60 {
    if rng.chance(0.6) { transition.set_layout(random_chain(edit rng), now) }
    now += pick(edit rng, [0s, 1us, -1us, duration / 30, duration / 3, duration - 1us])
    expect_drawable(transition.frame(now))
  }
}

test "extreme scrolls and drags are refused, or give numbers that can be drawn" (
  seed: Int,
  whole_pixels: Bool,
) {
  var rng = random.new(seed), now = pick(edit rng, [earliest, 0s, latest - 1s])
  duration = pick(edit rng, [1us, 7us, 300ms, 10_000h, latest])
  var transition =
    Transition(random_chain(edit rng), duration, pick(edit rng, Easing.all), whole_pixels)
  for _ in 0..60 {
    if rng.chance(0.3) { transition.set_layout(random_chain(edit rng), now) }
    before = transition.frame(now)
    now += pick(edit rng, [0s, 1us, -1us, duration / 30, duration / 3, duration - 1us])
    key = pick(edit rng, ["a", "b", "c", "d"])
    dx = pick(edit rng, sizes) - pick(edit rng, sizes)
    dy = pick(edit rng, sizes) - pick(edit rng, sizes)
    is_drag = rng.chance(0.5)
    {
      if is_drag { transition.drag(key, dx, dy, now) } else { transition.scroll(key, dx, dy, now) }
    } catch _ {
      expect transition.frame(earliest) == before
    }

    expect_drawable(transition.frame(now))
  }
}

fn expect_drawable(frame: [Placement]) {
  for box in frame {
    local = box.transform
    expect is_drawable(box.rect) and is_drawable(box.on_screen)
    expect box.clip.map(is_drawable) else true
    expect local.dx.is_finite() and local.dy.is_finite()
    expect 1e-13 < local.scale_x < 1e13 and 1e-13 < local.scale_y < 1e13
    expect 0.0 <= box.opacity <= 1.0
  }
}

test "a move may take under a millisecond, and begin at either end of time" {
  start = each(earliest, 0s, latest - 4us)
  var transition = Transition(Layout([node("a", rect(0, 0, 10, 10))]), 4us, :linear)
  transition.set_layout(Layout([node("a", rect(100, 0, 10, 10))]), start)
  expect transition.frame(start + 1us)[0].on_screen.x == 25.0
  expect transition.frame(start + 4us)[0].on_screen.x == 100.0 and transition.is_settled()
}
