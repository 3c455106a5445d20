import transitions { Layout, Node }
import ./helpers { between, clipping, find, keys, node, rect }

const square = rect(0, 0, 10, 10)

// A box for each letter.
fn row(letters: Str) -> List<Node> { letters.char_list().map(letter => node("{letter}", square)) }

test "a removed box fades out where it was, and then isn't drawn" {
  var transition = between([node("a", square, row("b"))], [])
  frame = transition.frame(250ms)
  expect keys(frame) == "a b" and not transition.is_settled()
  expect frame.all(box => box.is_leaving and box.opacity == 0.75 and box.on_screen == square)
  expect transition.frame(1s).is_empty() and transition.is_settled()
}

test "a removed box rides with its parent, inside its clip, through every later layout" {
  var transition = between(
    [clipping("card", rect(0, 0, 40, 40), [node("tag", rect(5, 5, 10, 10))])],
    [clipping("card", rect(100, 0, 20, 20))],
  )
  transition.set_layout(Layout([clipping("card", rect(100, 200, 20, 20))]), 250ms)
  tag = find(transition.frame(500ms), "tag")
  expect tag.on_screen == rect(55, 55, 10, 10) and tag.clip == rect(50, 50, 30, 30)
  expect tag.opacity == 0.5 and not tag.is_lifted
}

test "a removed box rides with a parent that's fading out too" {
  card = node("card", rect(10, 10, 40, 40), [node("tag", rect(15, 20, 10, 10))])
  var transition =
    between([node("page", rect(0, 0, 90, 90), [card])], [node("page", rect(100, 200, 90, 90))])
  frame = transition.frame(500ms)
  expect find(frame, "card").on_screen == rect(60, 110, 40, 40)
  expect find(frame, "tag").on_screen == rect(65, 120, 10, 10)
}

test "a box that's removed in midair still rides with its parent" {
  var transition = between(row("ap"), [node("p", square, row("a"))])
  transition.set_layout(Layout([node("p", rect(100, 200, 10, 10))]), 250ms)
  flying = find(transition.frame(750ms), "a")
  expect flying.is_lifted and flying.is_leaving and flying.on_screen == rect(50, 100, 10, 10)
}

test "a removed box keeps its place in the drawing order" {
  (before, after, drawn) = each(
    ("abc", "ac", "a b c"),
    ("abc", "c", "a b c"),
    ("abc", "a", "a b c"),
    ("ab", "x", "a b x"),
    ("abcd", "ca", "c d a b"),
  )
  var roots = between(row(before), row(after))
  expect keys(roots.frame(500ms)) == drawn

  var nested =
    between([node("p", square, row(before))] + row("q"), [node("p", square, row(after))] + row("q"))
  expect keys(nested.frame(500ms)) == "p {drawn} q"
}

test "a sibling that goes to another parent doesn't take a removed box's place with it" {
  var transition = between(
    [node("p", square, row("abcd")), node("q", square)],
    [node("p", square, row("ad")), node("q", square, row("b"))],
  )
  expect keys(transition.frame(500ms)) == "p a c d q b"
}

test "a removed box is drawn over all that's inside the sibling under it" {
  page = node("page", square, row("ab"))
  var transition = between([page, node("dialog", square, row("c"))], [page])
  expect keys(transition.frame(500ms)) == "page a b dialog c"
}

test "a matched box is drawn once, though its old page and its new one both show" {
  var transition = between([node("grid", square, row("abc"))], [node("detail", square, row("b"))])
  expect keys(transition.frame(500ms)) == "grid a c detail b"
  expect keys(transition.frame(1s)) == "detail b"
}

test "a box that returns while it's fading out carries on from there" {
  var transition = between(row("a"), [])
  transition.set_layout(Layout([node("a", rect(100, 0, 10, 10))]), 250ms)
  [back] = transition.frame(250ms) else panic("there's one box")
  expect back.on_screen == square and back.opacity == 0.75
  expect not back.is_leaving and not back.is_lifted
  expect transition.frame(1250ms)[0].opacity == 1.0
}

test "a box that returns after it has gone is new, even if no frame was drawn between" {
  var transition = between(row("a"), row("p"))
  transition.set_layout(Layout([node("p", square, [node("a", rect(100, 0, 10, 10))])]), 1s)
  back = find(transition.frame(1s), "a")
  expect back.on_screen.x == 100.0 and back.opacity == 0.0 and not back.is_lifted
}

test "a box that's removed in midair stays lifted until it lands" {
  var transition = between(row("ap"), [node("p", square, row("a"))])
  transition.set_layout(Layout([]), 500ms)
  expect find(transition.frame(750ms), "a").is_lifted
  expect find(transition.frame(1s), "a").parent == "p"
}
