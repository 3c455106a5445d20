// Zero and minus zero are the same number, in places and in sizes.

import random
import transitions { Layout, Node, Rect, Transition }
import ./helpers { node, pick, rect }

test "minus zero is the same number as zero" {
  whole_pixels = each(true, false)
  list = rect(0, 0, 100, 100)
  negated = Layout([node("list", list, [node("row", Rect(0.0, -0.0, 100.0, 20.0))])])
  var scrolled = Transition(negated, 400ms, :linear, whole_pixels)
  scrolled.scroll("list", 0.0, -5.0, 0s)
  scrolled.scroll("list", 0.0, 5.0, 0s)
  plain = Layout([node("list", list, [node("row", rect(0, 0, 100, 20))])])
  var transition = each(scrolled, Transition(plain, 400ms, :linear, whole_pixels))
  _ = transition.frame(0s)
  expect transition.is_settled()
  transition.set_layout(negated, 0s)
  expect transition.is_settled()
}

// Each box is inside the one before, and has four of the numbers. A zero becomes any of `zeros`.
fn nested(numbers: [F64], depth: Int, zeros: [F64], edit rng: random.Rng) -> Layout {
  var inner = List<Node>()
  for level in reverse 0..depth {
    n = List.filled_by(4, at => {
      number = numbers[level * 4 + at]
      if number == 0.0 { pick(edit rng, zeros) } else { number }
    })

    inner = [node("{level}", Rect(n[0], n[1], n[2], n[3]), inner)]
  }

  Layout(inner)
}

test "the signs of zeros change no frame, and delay no end" (seed: Int, whole_pixels: Bool) {
  var rng = random.new(seed), numbers = List.filled(12, 0.0), depth = 3, now = 0s
  var plain = Transition(nested(numbers, depth, [0.0], edit rng), 1s, :linear, whole_pixels)
  var signed = Transition(nested(numbers, depth, [-0.0], edit rng), 1s, :linear, whole_pixels)
  for _ in 0..40 {
    if rng.chance(0.2) { numbers[rng.below(12)] = pick(edit rng, [0.0, 0.0, 5.0]) }
    if rng.chance(0.1) { depth = pick(edit rng, [1, 2, 3]) }
    plain.set_layout(nested(numbers, depth, [0.0], edit rng), now)
    signed.set_layout(nested(numbers, depth, [0.0, -0.0], edit rng), now)
    expect signed.is_settled() == plain.is_settled()
    now += pick(edit rng, [0s, 400ms, 1s])
    expect signed.frame(now) == plain.frame(now) and signed.is_settled() == plain.is_settled()
  }
}
