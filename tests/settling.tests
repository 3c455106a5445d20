// A caller only draws while `is_settled()` is false, so its last frame has to be the final one.

import transitions { Layout, Transition }
import ./helpers { between, clipping, find, keys, node, rect }

const square = rect(0, 0, 10, 10)

test "a layout that only changes the drawing order still needs a frame" {
  var transition = Transition(Layout([node("a", square), node("b", square)]))
  _ = transition.frame(0s)
  transition.set_layout(Layout([node("b", square), node("a", square)]), 0s)
  expect not transition.is_settled()
  expect keys(transition.frame(0s)) == "b a" and transition.is_settled()
}

test "a layout that only changes what clips still needs a frame" {
  var transition = Transition(Layout([node("a", square, [node("b", square)])]))
  _ = transition.frame(0s)
  transition.set_layout(Layout([clipping("a", square, [node("b", square)])]), 0s)
  expect not transition.is_settled()
  expect find(transition.frame(0s), "b").clip == square and transition.is_settled()
}

test "the last frame is still needed if the same layout comes again after the end" {
  opened = [node("photo", rect(100, 0, 50, 50))]
  var transition = between([node("list", square, [node("photo", square)])], opened)
  expect keys(transition.frame(900ms)) == "list photo"
  transition.set_layout(Layout(opened), 1s)
  expect not transition.is_settled()
  expect keys(transition.frame(1s)) == "photo" and transition.is_settled()
}

test "a new transition needs one frame" {
  var transition = Transition(Layout([node("a", square)]))
  expect not transition.is_settled()
  expect keys(transition.frame(each(-1h, 0s, 1h))) == "a" and transition.is_settled()
}
