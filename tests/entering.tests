import transitions { Layout, Rect }
import ./helpers { between, clipping, find, node, rect }

test "a new box fades in where it belongs" {
  var transition = between([], [node("a", rect(5, 6, 7, 8), [node("b", rect(6, 7, 1, 1))])])
  for (now, opacity) in [(0s, 0.0), (250ms, 0.25), (1s, 1.0)] {
    frame = transition.frame(now)
    expect frame.all(box => box.opacity == opacity and not box.is_lifted)
    expect frame.map(box => box.on_screen) == [rect(5, 6, 7, 8), rect(6, 7, 1, 1)]
    expect transition.is_settled() == (now == 1s)
  }
}

test "a new box rides in with its parent, at its own size" {
  caption = node("caption", rect(110, 220, 50, 10), [node("link", rect(115, 220, 5, 5))])
  var transition =
    between([node("card", rect(0, 0, 20, 20))], [node("card", rect(100, 200, 80, 80), [caption])])
  frame = transition.frame(500ms)
  expect find(frame, "caption").on_screen == rect(60, 120, 50, 10)
  expect find(frame, "link").on_screen == rect(65, 120, 5, 5)
}

test "a new box rides in with a parent that's lifted" {
  photo = node("photo", rect(100, 200, 80, 80), [node("caption", rect(110, 220, 50, 10))])
  var transition =
    between([node("list", rect(0, 0, 50, 50), [node("photo", rect(0, 0, 20, 20))])], [photo])
  frame = transition.frame(500ms)
  expect find(frame, "photo").is_lifted
  expect find(frame, "caption").on_screen == rect(60, 120, 50, 10)
}

test "a box that's added midway joins its parent's flight" {
  card = rect(100, 0, 20, 20)
  var transition = between([node("card", rect(0, 0, 20, 20))], [node("card", card)])
  transition.set_layout(Layout([node("card", card, [node("tag", rect(105, 0, 5, 5))])]), 500ms)
  expect find(transition.frame(500ms), "tag").on_screen.x == 55.0
  expect find(transition.frame(1s), "tag").on_screen.x == 105.0
}

test "a matched box stays opaque as it flies into a page that's fading in" {
  var transition = between(
    [node("photo", rect(0, 0, 10, 10))],
    [node("page", rect(0, 0, 100, 100), [node("photo", rect(0, 0, 100, 50))])],
  )
  expect transition.frame(250ms).map(box => box.opacity) == [0.25, 1.0]
}

test "a layout that's given only for measuring still counts" {
  var transition = between([], [node("tip", rect(0, 0, 100, 20))], 400ms)
  transition.set_layout(Layout([node("tip", rect(800, 600, 100, 20))]), 0s)
  tip = find(transition.frame(200ms), "tip")
  expect tip.on_screen == rect(400, 300, 100, 20) and tip.opacity == 0.5
}

test "a new box keeps its final distance from the corner of a parent that's still growing" {
  opened = clipping("photo", rect(0, 0, 1000, 800), [node("close", rect(960, 10, 30, 30))])
  var transition = between([node("photo", rect(10, 10, 60, 60))], [opened], 400ms)
  [photo, close] = transition.frame(100ms) else panic("there are two boxes")
  expect photo.on_screen == Rect(7.5, 7.5, 295.0, 245.0)
  expect close.on_screen == Rect(967.5, 17.5, 30.0, 30.0)
  expect close.opacity == 0.25 and close.clip == photo.on_screen
}
