import transitions { Layout, Node }
import ./helpers { between, clipping, find, is_near, keys, node, rect, rendered }

fn photo(x: Int) -> Node {
  clipping("photo", rect(x, 10, 40, 40), [node("badge", rect(x + 5, 15, 10, 10))])
}

// Two panes that clip, under a toolbar.
fn panes(take left: List<Node>, take right: List<Node>) -> List<Node> {
  [
    clipping("left", rect(0, 0, 100, 100), left),
    clipping("right", rect(200, 0, 100, 100), right),
    node("toolbar", rect(0, 0, 300, 20)),
  ]
}

test "a box that changes parents flies above everything, unclipped, and then lands" {
  var transition = between(panes([photo(10)], []), panes([], [photo(210)]))
  midway = transition.frame(500ms)
  flying = find(midway, "photo")
  expect keys(midway) == "left right toolbar photo badge"
  expect flying.is_lifted and flying.parent is none and flying.clip is none
  expect is_near(rendered(midway, "photo"), rect(110, 10, 40, 40))

  end = transition.frame(1s)
  landed = find(end, "photo")
  expect keys(end) == "left right photo badge toolbar"
  expect not landed.is_lifted and landed.parent == "right" and landed.clip == rect(200, 0, 100, 100)
}

test "a lifted box's children go with it, and only it clips them" {
  var transition = between(panes([photo(10)], []), panes([], [photo(210)]))
  badge = find(transition.frame(500ms), "badge")
  expect not badge.is_lifted and badge.parent == "photo" and badge.clip == rect(110, 10, 40, 40)
}

test "a box that leaves its parent's bounds but keeps that parent is still clipped" {
  var transition = between(panes([photo(10)], []), panes([photo(210)], []))
  frame = transition.frame(500ms)
  expect not frame.any(box => box.is_lifted) and find(frame, "photo").clip == rect(0, 0, 100, 100)
}

test "a later layout doesn't drop a box in midair, or keep it up longer" {
  var transition = between(panes([photo(10)], []), panes([], [photo(210)]))
  transition.set_layout(Layout(panes([], [photo(250)])), 500ms)
  expect find(transition.frame(999ms), "photo").is_lifted
  landed = find(transition.frame(1s), "photo")
  expect not landed.is_lifted and landed.on_screen.x == 230.0
}

test "a box that's sent back stays lifted until it's home" {
  var transition = between(panes([photo(10)], []), panes([], [photo(210)]))
  transition.set_layout(Layout(panes([photo(10)], [])), 500ms)
  expect find(transition.frame(1499ms), "photo").is_lifted
  expect find(transition.frame(1500ms), "photo").parent == "left"
}

test "a parent and its child can trade places, without moving" {
  place = rect(0, 0, 10, 10)
  var transition = between(
    [clipping("a", place, [clipping("b", place)])],
    [clipping("b", place, [clipping("a", place)])],
  )
  midway = transition.frame(500ms)
  expect keys(midway) == "b a" and midway.all(box => box.is_lifted and box.clip is none)
  expect not transition.is_settled()
  expect find(transition.frame(1s), "a").parent == "b" and transition.is_settled()
}

test "a box that's sent away and straight back is lifted for a whole duration" {
  (left, right, card) = (rect(0, 0, 100, 100), rect(200, 0, 100, 100), rect(10, 10, 20, 20))
  home = [clipping("left", left, [node("card", card)]), node("right", right)]
  away = [clipping("left", left), node("right", right, [node("card", rect(210, 10, 20, 20))])]
  var transition = between(home, away, 400ms)
  transition.set_layout(Layout(home), 0s)
  for now in [0s, 399ms] {
    frame = transition.frame(now)
    expect keys(frame) == "left right card"
    expect frame[2].on_screen == card and frame[2].is_lifted and frame[2].clip is none
  }

  end = transition.frame(400ms)
  expect keys(end) == "left card right" and transition.is_settled()
  expect end[1].parent == "left" and end[1].clip == left
}
