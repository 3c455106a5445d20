import transitions { Node, Rect, Transform }
import ./helpers { between, find, is_near, node, rect, rendered }

// A card with an icon 10 from its corner, and a dot in the icon.
fn card(place: Rect) -> List<Node> {
  dot = node("dot", Rect(place.x + 15.0, place.y + 15.0, 2.0, 2.0))
  [node("card", place, [node("icon", Rect(place.x + 10.0, place.y + 10.0, 20.0, 20.0), [dot])])]
}

test "a child that just rides along needs no transform of its own" {
  var transition = between(card(rect(0, 0, 100, 100)), card(rect(200, 80, 100, 100)))
  frame = transition.frame(250ms)
  expect find(frame, "card").transform == Transform { dx: -150.0, dy: -60.0 }
  expect find(frame, "icon").transform.is_identity()
}

test "a child cancels its parent's stretch, so that its own children have none to cancel" {
  var transition = between(card(rect(0, 0, 100, 100)), card(rect(0, 0, 400, 200)))
  frame = transition.frame(0s)
  expect find(frame, "card").rect == rect(0, 0, 400, 200)
  expect find(frame, "card").transform == Transform { scale_x: 0.25, scale_y: 0.5 }
  expect find(frame, "icon").transform
    == Transform { dx: 30.0, dy: 10.0, scale_x: 4.0, scale_y: 2.0 }
  expect find(frame, "dot").transform.is_identity()
}

test "children are undistorted in a parent that grows from nothing or shrinks to it" {
  flat = each(rect(5, 5, 0, 0), rect(5, 5, 100, 0), Rect(5.0, 5.0, 5e-324, 1e-200))
  full = rect(40, 60, 100, 100)
  var transition = if each(true, false) {
    between(card(flat), card(full))
  } else {
    between(card(full), card(flat))
  }

  for now in [0s, 1us, 500ms, 999_999us, 1s] {
    frame = transition.frame(now)
    expect frame.all(box => is_near(rendered(frame, box.key), box.on_screen))
    expect (rendered(frame, "icon").width - 20.0).abs() < 1e-9
  }
}

test "a box is laid out at its supplied size, unless that takes a scale of over a million" {
  (shown, supplied, laid_out) =
    each((1_000_000, 1, 1), (1_000_001, 1, 1_000_001), (1, 1_000_000, 1_000_000), (1, 1_000_001, 1))
  var wide = between([node("a", rect(0, 0, shown, 5))], [node("a", rect(3, 4, supplied, 7))])
  var tall = between([node("a", rect(0, 0, 5, shown))], [node("a", rect(3, 4, 7, supplied))])
  expect wide.frame(0s)[0].rect == rect(3, 4, laid_out, 7)
  expect tall.frame(0s)[0].rect == rect(3, 4, 7, laid_out)
}

test "no transform is left at the end, even for numbers that round" {
  after = card(Rect(0.1, 0.7, 1.0 / 3.0, 0.0))
  var transition = between(card(Rect(1e9 / 7.0, -0.3, 99.9, 1e-3)), after)
  frame = transition.frame(1s)
  expect frame.all(box => box.transform.is_identity() and box.on_screen == box.rect)
  expect frame[0].rect == after[0].rect and frame[1].rect == after[0].children[0].rect
}

test "the largest and smallest rectangles give finite transforms" {
  extremes = [Rect(-1e15, -1e15, 1e15, 1e15), Rect(1e15, 1e15, 5e-324, 0.0), rect(0, 0, 1, 1)]
  var transition = between(
    [node("outer", each(extremes), [node("inner", each(extremes))])],
    [node("outer", each(extremes), [node("inner", each(extremes))])],
  )
  for now in [0s, 1us, 500ms, 999_999us] {
    for box in transition.frame(now) {
      Transform { dx, dy, scale_x, scale_y } = box.transform
      expect [dx, dy, scale_x, scale_y].all(number => number.is_finite())
      expect scale_x > 0.0 and scale_y > 0.0
    }
  }
}

test "a transform that moves or scales isn't the identity" {
  moved = each(
    Transform { dx: 1.0 },
    Transform { dy: 1.0 },
    Transform { scale_x: 2.0 },
    Transform { scale_y: 2.0 },
  )
  expect not moved.is_identity()
}
