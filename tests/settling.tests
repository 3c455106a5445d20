// A caller only draws while `is_settled()` is false, so its last frame has to be the final one.

import random
import transitions { Layout, Node, Placement, Rect, Transition }
import ./helpers { between, clipping, find, keys, node, pick, rect }

const square = rect(0, 0, 10, 10)

test "a layout that only changes the drawing order still needs a frame" {
  var transition = Transition(Layout([node("a", square), node("b", square)]))
  _ = transition.frame(0s)
  transition.set_layout(Layout([node("b", square), node("a", square)]), 0s)
  expect not transition.is_settled()
  expect keys(transition.frame(0s)) == "b a" and transition.is_settled()
}

test "a layout that only changes what clips still needs a frame" {
  var transition = Transition(Layout([node("a", square, [node("b", square)])]))
  _ = transition.frame(0s)
  transition.set_layout(Layout([clipping("a", square, [node("b", square)])]), 0s)
  expect not transition.is_settled()
  expect find(transition.frame(0s), "b").clip == square and transition.is_settled()
}

test "the last frame is still needed if the same layout comes again after the end" {
  opened = [node("photo", rect(100, 0, 50, 50))]
  var transition = between([node("list", square, [node("photo", square)])], opened)
  expect keys(transition.frame(900ms)) == "list photo"
  transition.set_layout(Layout(opened), 1s)
  expect not transition.is_settled()
  expect keys(transition.frame(1s)) == "photo" and transition.is_settled()
}

test "a new transition needs one frame" {
  var transition = Transition(Layout([node("a", square)]))
  expect not transition.is_settled()
  expect keys(transition.frame(each(-1h, 0s, 1h))) == "a" and transition.is_settled()
}

type Feature = raised | clipped | moved | negated | adopted | renamed | removed

// Two layouts may differ in as little as one of these features.
fn page(features: Set<Feature>) -> Layout {
  x = if features.has(:moved) { 50.0 } else { 0.0 }
  tag = Node {
    key: if features.has(:renamed) { "label" } else { "tag" },
    rect: Rect(if features.has(:negated) { -x } else { x }, 0.0, 5.0, 5.0),
  }

  var card = Node { key: "card", rect: square, clips_children: features.has(:clipped) }
  var roots = List<Node>()
  if not features.has(:removed) { roots.push(node("note", square)) }
  if features.has(:adopted) { card.children.push(tag) } else { roots.push(tag) }
  roots.insert(if features.has(:raised) { roots.size } else { 0 }, card)
  Layout(roots)
}

fn final_frame(layout: Layout) -> List<Placement> {
  var transition = Transition(layout)
  transition.frame(0s)
}

test "after any calls, a caller may stop only if it shows the latest layout" (seed: Int) {
  var rng = random.new(seed), features = Set<Feature>(), now = 0s, changed_at = -1h
  var transition = Transition(page(features), 1s), screen = List<Placement>()
  for _ in 0..60 {
    now += pick(edit rng, [0s, 400ms, 1s])
    if transition.is_settled() { expect screen == final_frame(page(features)) }
    match rng.below(3) {
      0 => {
        feature = pick(edit rng, Feature.all)
        if features.has(feature) {
          _ = features.swap_remove(feature)
        } else {
          features.add(feature)
        }

        transition.set_layout(page(features), now)
        changed_at = now
      }

      1 => {
        was_settled = transition.is_settled()
        transition.set_layout(page(features), now)
        expect transition.is_settled() == was_settled
      }

      else => {
        screen = transition.frame(now)
        if now - changed_at >= 1s { expect transition.is_settled() }
      }
    }
  }
}
