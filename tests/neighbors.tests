// With whole pixels on, boxes that share an edge in every layout share it in every frame.

import transitions { Layout, Node, Rect, Transition }
import ./helpers { find, node, rect }

fn pair(x: F64, width: F64) -> Layout {
  Layout([node("left", Rect(x, 0.0, width, 20.0)), node("right", Rect(x + width, 0.0, 50.0, 20.0))])
}

test "neighbors stay together as their edge eases to just under a half" {
  var transition = Transition(pair(12.5, 24.0), 1s, :ease_out, whole_pixels: true)
  transition.set_layout(pair(18.0, 19.5), 0s)
  for step in 0..=1000 {
    [left, right] = transition.frame(step * 1ms) else panic("there are two boxes")
    expect left.on_screen.x + left.on_screen.width == right.on_screen.x
  }
}

test "neighbors stay together far along a page" {
  var transition = Transition(pair(20_000_253.0, 158.0), 300ms, :linear, whole_pixels: true)
  transition.set_layout(pair(20_000_124.0, 387.0), 0s)
  transition.set_layout(pair(20_000_224.0, 294.0), 10ms)
  [left, right] = transition.frame(260ms) else panic("there are two boxes")
  expect left.on_screen.x + left.on_screen.width == 20_000_504.0
  expect right.on_screen.x == 20_000_504.0
}

test "still neighbors stay together as they're scrolled by fractions far down a page" {
  rows: List<Node> = [
    node("up", rect(0, 1_048_300, 100, 300)),
    node("down", rect(0, 1_048_600, 100, 300)),
  ]
  list = node("list", rect(0, 1_048_000, 100, 1000), rows)
  var transition = Transition(Layout([list]), 300ms, :linear, whole_pixels: true)
  transition.set_layout(Layout([list, node("other", rect(0, 0, 10, 10))]), 0s)
  for step in 1..=15 { transition.scroll("list", 0.0, -0.1, step * 16ms) }
  frame = transition.frame(240ms)
  (up, down) = (find(frame, "up").on_screen, find(frame, "down").on_screen)
  expect (up.y + up.height).is_near(1_048_598.5, 1e-6) and down.y.is_near(1_048_598.5, 1e-6)
}
