// A caller only draws while `is_settled()` is false, so its last frame has to be the final one.

import random
import transitions { Layout, Node, Placement, Rect, Transition }
import ./helpers { between, clipping, find, keys, node, pick, rect }

const square = rect(0, 0, 10, 10)

test "a layout that only changes the drawing order still needs a frame" {
  var transition = Transition(Layout([node("a", square), node("b", square)]))
  _ = transition.frame(0s)
  transition.set_layout(Layout([node("b", square), node("a", square)]), 0s)
  expect not transition.is_settled()
  expect keys(transition.frame(0s)) == "b a" and transition.is_settled()
}

test "a layout that only changes what clips still needs a frame" {
  var transition = Transition(Layout([node("a", square, [node("b", square)])]))
  _ = transition.frame(0s)
  transition.set_layout(Layout([clipping("a", square, [node("b", square)])]), 0s)
  expect not transition.is_settled()
  expect find(transition.frame(0s), "b").clip == square and transition.is_settled()
}

test "the last frame is still needed if the same layout comes again after the end" {
  opened = [node("photo", rect(100, 0, 50, 50))]
  var transition = between([node("list", square, [node("photo", square)])], opened)
  expect keys(transition.frame(900ms)) == "list photo"
  transition.set_layout(Layout(opened), 1s)
  expect not transition.is_settled()
  expect keys(transition.frame(1s)) == "photo" and transition.is_settled()
}

test "a new transition needs one frame" {
  var transition = Transition(Layout([node("a", square)]))
  expect not transition.is_settled()
  expect keys(transition.frame(each(-1h, 0s, 1h))) == "a" and transition.is_settled()
}

type Feature = raised | clipped | moved | negated | adopted | renamed | removed

// Two layouts may differ in as little as one of these features.
fn page(features: Set<Feature>) -> Layout {
  x = if features.has(:moved) { 50.0 } else { 0.0 }
  tag = Node {
    key: if features.has(:renamed) { "label" } else { "tag" },
    rect: Rect(if features.has(:negated) { -x } else { x }, 0.0, 5.0, 5.0),
  }

  var card = Node { key: "card", rect: square, clips_children: features.has(:clipped) }
  var roots = List<Node>()
  if not features.has(:removed) { roots.push(node("note", square)) }
  if features.has(:adopted) { card.children.push(tag) } else { roots.push(tag) }
  roots.insert(if features.has(:raised) { roots.size } else { 0 }, card)
  Layout(roots)
}

fn final_frame(layout: Layout) -> List<Placement> {
  var transition = Transition(layout)
  transition.frame(0s)
}

test "after any calls, a caller may stop only if it shows the latest layout" (seed: Int) {
  var rng = random.new(seed), features = Set<Feature>(), now = 0s, changed_at = -1h
  var transition = Transition(page(features), 1s), screen = List<Placement>()
  for _ in 0..60 {
    now += pick(edit rng, [0s, 400ms, 1s])
    if transition.is_settled() { expect screen == final_frame(page(features)) }
    match rng.below(3) {
      0 => {
        feature = pick(edit rng, Feature.all)
        if features.has(feature) {
          _ = features.swap_remove(feature)
        } else {
          features.add(feature)
        }

        transition.set_layout(page(features), now)
        changed_at = now
      }

      1 => {
        was_settled = transition.is_settled()
        transition.set_layout(page(features), now)
        expect transition.is_settled() == was_settled
      }

      else => {
        screen = transition.frame(now)
        if now - changed_at >= 1s { expect transition.is_settled() }
      }
    }
  }
}

test "minus zero is the same number as zero" {
  whole_pixels = each(true, false)
  list = rect(0, 0, 100, 100)
  negated = Layout([node("list", list, [node("row", Rect(0.0, -0.0, 100.0, 20.0))])])
  var scrolled = Transition(negated, 400ms, :linear, whole_pixels)
  scrolled.scroll("list", 0.0, -5.0, 0s)
  scrolled.scroll("list", 0.0, 5.0, 0s)
  plain = Layout([node("list", list, [node("row", rect(0, 0, 100, 20))])])
  var transition = each(scrolled, Transition(plain, 400ms, :linear, whole_pixels))
  _ = transition.frame(0s)
  expect transition.is_settled()
  transition.set_layout(negated, 0s)
  expect transition.is_settled()
}

// Each box is inside the one before, and has four of the numbers. A zero becomes any of `zeros`.
fn nested(numbers: [F64], depth: Int, zeros: [F64], edit rng: random.Rng) -> Layout {
  var inner = List<Node>()
  for level in reverse 0..depth {
    n = List.filled_by(4, at => {
      number = numbers[level * 4 + at]
      if number == 0.0 { pick(edit rng, zeros) } else { number }
    })

    inner = [node("{level}", Rect(n[0], n[1], n[2], n[3]), inner)]
  }

  Layout(inner)
}

test "the signs of zeros change no frame, and delay no end" (seed: Int, whole_pixels: Bool) {
  var rng = random.new(seed), numbers = List.filled(12, 0.0), depth = 3, now = 0s
  var plain = Transition(nested(numbers, depth, [0.0], edit rng), 1s, :linear, whole_pixels)
  var signed = Transition(nested(numbers, depth, [-0.0], edit rng), 1s, :linear, whole_pixels)
  for _ in 0..40 {
    if rng.chance(0.2) { numbers[rng.below(12)] = pick(edit rng, [0.0, 0.0, 5.0]) }
    if rng.chance(0.1) { depth = pick(edit rng, [1, 2, 3]) }
    plain.set_layout(nested(numbers, depth, [0.0], edit rng), now)
    signed.set_layout(nested(numbers, depth, [0.0, -0.0], edit rng), now)
    expect signed.is_settled() == plain.is_settled()
    now += pick(edit rng, [0s, 400ms, 1s])
    expect signed.frame(now) == plain.frame(now) and signed.is_settled() == plain.is_settled()
  }
}
