import transitions { Layout, Transition }
import ./helpers { between, find, keys, node, rect }

fn sliding() -> Transition {
  between([node("a", rect(0, 0, 10, 10))], [node("a", rect(100, 40, 30, 50))])
}

test "the first layout is drawn as it is, at any time" {
  var transition = Transition(Layout([node("a", rect(1, 2, 3, 4), [node("b", rect(5, 6, 7, 8))])]))
  frame = transition.frame(each(-1h, 0s, 1h))
  expect transition.is_settled()
  expect keys(frame) == "a b" and frame[1].parent == "a" and frame[1].on_screen == rect(5, 6, 7, 8)
}

test "a box travels from its old rectangle to its new one" {
  var transition = sliding()
  expect transition.frame(0s)[0].on_screen == rect(0, 0, 10, 10)
  expect transition.frame(500ms)[0].on_screen == rect(50, 20, 20, 30)
  expect not transition.is_settled()
  expect transition.frame(1s)[0].on_screen == rect(100, 40, 30, 50)
  expect transition.is_settled()
}

test "by default a move takes 300ms, and eases in and out" {
  var transition = Transition(Layout([node("a", rect(0, 0, 10, 10))]))
  transition.set_layout(Layout([node("a", rect(64, 0, 10, 10))]), 0s)
  expect transition.frame(75ms)[0].on_screen.x == 10.0
  expect transition.frame(225ms)[0].on_screen.x == 54.0
  _ = transition.frame(299_999us)
  expect not transition.is_settled()
  expect transition.frame(300ms)[0].on_screen.x == 64.0 and transition.is_settled()
}

test "boxes are matched by key and not by position" {
  (top, bottom) = (rect(0, 0, 10, 10), rect(0, 40, 10, 10))
  var transition = between([node("a", top), node("b", bottom)], [node("b", top), node("a", bottom)])
  frame = transition.frame(250ms)
  expect keys(frame) == "b a"
  expect find(frame, "a").on_screen.y == 10.0 and find(frame, "b").on_screen.y == 30.0
}

test "a layout that arrives midway starts from where the box is" {
  var transition = sliding()
  transition.set_layout(Layout([node("a", rect(0, 200, 10, 10))]), 500ms)
  expect transition.frame(500ms)[0].on_screen == rect(50, 20, 20, 30)
  expect transition.frame(1.5s)[0].on_screen == rect(0, 200, 10, 10)
}

test "giving the same layout on every frame changes nothing" {
  var repeated = sliding(), left_alone = sliding()
  for step in 0..=10 {
    repeated.set_layout(Layout([node("a", rect(100, 40, 30, 50))]), step * 100ms)
    expect repeated.frame(step * 100ms) == left_alone.frame(step * 100ms)
  }

  expect repeated.is_settled()
}

test "a time from the past counts as no time passing" {
  var transition = sliding()
  midway = transition.frame(500ms)
  expect transition.frame(400ms) == midway
  transition.set_layout(Layout([node("a", rect(0, 0, 10, 10))]), 100ms)
  expect transition.frame(500ms)[0].on_screen == midway[0].on_screen
}

test "times may be negative, or far in the future" {
  start = each(-1h, 100_000_000h)
  var transition = Transition(Layout([node("a", rect(0, 0, 10, 10))]))
  transition.set_layout(Layout([node("a", rect(100, 0, 10, 10))]), start)
  expect transition.frame(start + 150ms)[0].on_screen.x == 50.0
  expect transition.frame(start + 300ms)[0].on_screen.x == 100.0 and transition.is_settled()
}

test "after a time far ahead, no move advances until the caller's clock catches up" {
  var transition = Transition(Layout([node("a", rect(0, 0, 10, 10))]), 400ms, :linear)
  _ = transition.frame(10s)
  transition.set_layout(Layout([node("a", rect(100, 0, 10, 10))]), 0s)
  for (now, x) in [(400ms, 0), (10s, 0), (10_200ms, 50), (10_400ms, 100)] {
    expect transition.frame(now)[0].on_screen == rect(x, 0, 10, 10)
    expect transition.is_settled() == (now == 10_400ms)
  }
}
