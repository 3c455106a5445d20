import random
import transitions { Easing, Layout, Node, Rect, Transition }
import ./checks { expect_within_half }
import ./helpers {
  clipping, find, is_near, keys, node, pick, rect, rendered, rounded_between, shown,
}

test "a half goes to the greater number" {
  var transition =
    rounded_between([node("a", rect(0, 0, 10, 10))], [node("a", rect(10, -10, 10, 10))])
  expect shown(edit transition, "a", 100ms) == rect(3, -2, 10, 10)
  expect shown(edit transition, "a", 300ms) == rect(8, -7, 10, 10)
}

test "nothing is rounded unless the caller asks" {
  var transition = Transition(Layout([node("a", rect(0, 0, 10, 10))]), 400ms, :linear)
  transition.set_layout(Layout([node("a", rect(10, -10, 10, 10))]), 0s)
  expect shown(edit transition, "a", 100ms) == Rect(2.5, -2.5, 10.0, 10.0)
}

test "clips and local transforms follow the rounded places" {
  (label, badge) = (node("label", rect(20, 10, 30, 10)), node("badge", rect(105, 10, 8, 8)))
  card = clipping("card", rect(5, 0, 150, 103), [label, badge])
  var transition = rounded_between(
    [clipping("card", rect(0, 0, 100, 100), [node("label", rect(10, 10, 30, 10))])],
    [card],
  )
  frame = transition.frame(100ms)
  expect frame.map(box => box.on_screen)
    == [rect(1, 0, 113, 101), rect(13, 10, 30, 10), rect(101, 10, 8, 8)]
  expect frame[1..].all(box => box.clip == rect(1, 0, 113, 101))
  expect find(frame, "badge").opacity == 0.25
  expect frame.map(box => box.rect) == [card.rect, label.rect, badge.rect]
  expect frame.all(box => is_near(rendered(frame, box.key), box.on_screen))
}

test "steps of under a pixel add up, and take their whole time" {
  var transition = rounded_between([node("a", rect(0, 0, 10, 10))], [node("a", rect(1, 0, 10, 10))])
  for step, x in [0, 1, 2, 2, 3, 3] {
    now = (step + 1) * 100ms
    if now <= 200ms {
      transition.set_layout(Layout([node("a", rect(step + 2, 0, 10, 10))]), now)
    }

    expect shown(edit transition, "a", now) == rect(x, 0, 10, 10)
    expect transition.is_settled() == (now == 600ms)
  }
}

test "a box that's flying into a scrolled list is rounded after the scroll" {
  list = rect(0, 100, 320, 400)
  var transition = rounded_between(
    [clipping("list", list), node("photo", rect(0, 0, 320, 240))],
    [clipping("list", list, [node("photo", rect(10, 200, 100, 100))])],
  )
  flying = find(transition.frame(100ms), "photo")
  expect flying.is_lifted and flying.on_screen == rect(3, 50, 265, 205)
  transition.scroll("list", 0.0, -10.0, 100ms)
  expect shown(edit transition, "photo", 100ms) == rect(3, 48, 265, 205)
  landed = find(transition.frame(400ms), "photo")
  expect landed.parent == "list" and landed.on_screen == rect(10, 190, 100, 100)
}

test "a box that rounds to nothing is still drawn, and so is what's inside it" {
  text = node("text", rect(10, 0, 40, 20))
  supplied = Rect(0.0, 0.0, 100.0, each(0.0, 0.25))
  var transition = rounded_between(
    [node("drawer", rect(0, 0, 100, 1), [text])],
    [node("drawer", supplied, [text])],
  )
  for (now, height) in [(200ms, 1), (300ms, 0)] {
    frame = transition.frame(now)
    expect keys(frame) == "drawer text" and frame[0].on_screen == rect(0, 0, 100, height)
    expect is_near(rendered(frame, "text"), text.rect)
  }
}

const uneven = Rect(0.25, 0.5, 10.5, 10.25)

test "a box with fractions isn't rounded as it fades in, and nor is one beside it" {
  var transition =
    rounded_between([node("still", uneven)], [node("still", uneven), node("new", uneven)])
  for now in [1us, 399_999us, 400ms] {
    expect transition.frame(now).all(box => box.on_screen == uneven and box.transform.is_identity())
  }

  expect transition.is_settled()
}

test "a layout doesn't make a box with fractions jump, whether it's at rest or on its way" {
  var transition = rounded_between([node("a", rect(9, 9, 9, 9))], [node("a", uneven)])
  now = each(0s, 100ms, 400ms, 1s)
  before = shown(edit transition, "a", now)
  for next in [rect(50, 50, 5, 5), uneven] {
    transition.set_layout(Layout([node("a", next)]), now)
    expect shown(edit transition, "a", now) == before
  }
}

test "a second change of parent doesn't make a box with fractions jump" {
  (apart, inside) =
    ([node("a", uneven), node("b", uneven)], [node("a", uneven, [node("b", uneven)])])
  var transition = rounded_between(apart, inside)
  expect shown(edit transition, "b", 100ms) == uneven
  transition.set_layout(Layout(apart), 100ms)
  expect shown(edit transition, "b", 100ms) == uneven
}

test "drags of under a pixel add up on a moving edge, and show exactly on one at rest" {
  var transition =
    rounded_between([node("a", rect(-40, 0, 10, 10))], [node("a", rect(0, 0, 10, 10))])
  for x in [-30, -29, -29, -29, -29] {
    transition.drag("a", 0.25, 0.0, 100ms)
    expect shown(edit transition, "a", 100ms) == rect(x, 0, 10, 10)
  }

  expect shown(edit transition, "a", 400ms).x == 1.25
  transition.drag("a", 0.5, 0.0, 500ms)
  expect shown(edit transition, "a", 500ms).x == 1.75 and transition.is_settled()
}

test "an edge that's just under a half goes down, and zero has no sign" {
  (from, to) = (Rect(-0.50000001, -1.25, 1.0, 1.0), Rect(3.49999999, 2.75, 1.0, 1.0))
  var transition = rounded_between([node("a", from)], [node("a", to)])
  place = shown(edit transition, "a", 100ms)
  expect place == rect(0, 0, 1, 1) and place.y.bits() == 0
}

const title = node("title", Rect(100.5, 10.0, 99.0, 20.0))
const hairline = node("line", Rect(0.0, 40.0, 300.0, 0.25))

fn sliding_a_knob() -> Transition {
  rounded_between(
    [title, hairline, node("knob", rect(0, 50, 10, 10))],
    [title, hairline, node("knob", rect(10, 50, 10, 10))],
  )
}

test "still boxes stay exactly as they are while another moves" {
  var transition = sliding_a_knob()
  for now in [0s, 1us, 100ms, 399ms, 400ms] {
    frame = transition.frame(now)
    expect frame[0].on_screen == title.rect and frame[1].on_screen == hairline.rect
    expect frame[..2].all(box => box.rect == box.on_screen and box.transform.is_identity())
    if now == 100ms { expect find(frame, "knob").on_screen.x == 3.0 }
  }
}

test "a drag goes its whole distance, apart from an edge that's in mid-move" {
  var transition = sliding_a_knob()
  for (distance, y) in [(0.4, 10.4), (0.2, 10.6)] {
    transition.drag("title", 0.0, distance, 100ms)
    expect is_near(shown(edit transition, "title", 100ms), Rect { ..title.rect, y })
  }

  transition.drag("knob", 0.25, 0.25, 100ms)
  for (now, x) in [(100ms, 3.0), (399ms, 10.0), (400ms, 10.25)] {
    expect shown(edit transition, "knob", now) == Rect(x, 50.25, 10.0, 10.0)
  }
}

test "an edge stays at its start until it has gone half a pixel, and is then rounded" {
  first = Rect(0.25, 5.5, 10.0, 10.0)
  var transition = rounded_between([node("a", first)], [node("a", Rect { ..first, x: 10.25 })])
  for (now, x) in [(10ms, 0.25), (20ms, 1.0), (100ms, 3.0), (200ms, 5.0)] {
    expect shown(edit transition, "a", now) == Rect { ..first, x }
  }

  transition.set_layout(Layout([node("a", Rect { ..first, x: 20.5 })]), 200ms)
  for (now, x) in [(200ms, 5.0), (300ms, 10.0), (400ms, 15.0), (599ms, 20.0), (600ms, 20.5)] {
    expect shown(edit transition, "a", now) == Rect { ..first, x }
  }
}

test "a box whose bottom would be rounded past its top has no height" {
  (drawer, next) = (Rect(0.0, 20.25, 100.0, 10.0), Rect(0.0, 30.25, 100.0, 20.0))
  var transition = rounded_between(
    [node("drawer", drawer), node("next", next)],
    [node("drawer", Rect { ..drawer, height: 0.0 }), node("next", Rect { ..next, y: 20.25 })],
  )
  for (now, height, y) in [(200ms, 4.75, 25.0), (396ms, 0.0, 20.0)] {
    expect shown(edit transition, "drawer", now) == Rect { ..drawer, height }
    expect shown(edit transition, "next", now) == Rect { ..next, y }
  }
}

test "an edge's start changes as a move ends" {
  first = rect(0, 0, 10, 10)
  var transition = rounded_between([node("a", first)], [node("a", Rect { ..first, x: 10.25 })])
  transition.set_layout(Layout([node("a", Rect { ..first, x: 10.5 })]), 200ms)
  for (now, x) in [(300ms, 8.0), (399ms, 10.0), (400ms, 10.25), (599ms, 10.25), (600ms, 10.5)] {
    expect shown(edit transition, "a", now) == Rect { ..first, x }
  }
}

test "a new box's start is where it rides in from" {
  tag = node("tag", Rect(15.25, 5.5, 20.0, 10.0))
  var transition = rounded_between(
    [node("card", rect(0, 0, 100, 100))],
    [node("card", rect(10, 0, 100, 100), [tag])],
  )
  for (now, card_x, tag_x) in [(10ms, 0.0, 5.25), (100ms, 3.0, 8.0), (400ms, 10.0, 15.25)] {
    expect shown(edit transition, "card", now).x == card_x
    expect shown(edit transition, "tag", now) == Rect { ..tag.rect, x: tag_x }
  }
}

// Each box is inside the one before, and is near zero or near `origin`. Some have no size.
fn chain(edit rng: random.Rng, depth: Int, origin: F64) -> Layout {
  var inner = List<Node>()
  for level in reverse 0..depth {
    (x, y) = (pick(edit rng, [0.0, origin]), pick(edit rng, [0.0, origin]))
    n = List.filled_by(4, _ => if rng.chance(0.2) { 0.0 } else { F64(rng.below(400)) * 0.1 })
    inner = [node("{level}", Rect(x + n[0], y + n[1], n[2], n[3]), inner)]
  }

  Layout(inner)
}

// The proof of this bound leaves out the moves that a box copies from its parent.
test "a box that rides in with its parents keeps its right and bottom within half a pixel" (
  seed: Int,
) {
  var rng = random.new(seed), now = 0s
  (origin, easing) = (pick(edit rng, [0.0, -300.0, 9e4, 2e7, -1e12]), pick(edit rng, Easing.all))
  first = chain(edit rng, 1, origin)
  var rounded = Transition(first, 400ms, easing, whole_pixels: true)
  var plain = Transition(first, 400ms, easing)
  for _ in 0..80 {
    if rng.chance(0.2) {
      depth = pick(edit rng, [1, 1, 1, 2, 4, 8])
      next = chain(edit rng, depth, origin)
      rounded.set_layout(next, now)
      plain.set_layout(next, now)
    }

    now += rng.below(12) * 10ms
    expect_within_half(rounded.frame(now), plain.frame(now), origin.abs())
  }
}
