const square = Rect(0.0, 0.0, 10.0, 10.0)

fn node(key: Str, take children: List<Node> = []) -> Node { Node { key, rect: square, children } }

test "boxes are listed in tree order, each with its parent" {
  layout = Layout([node("a", [node("b", [node("c")]), node("d")]), node("e")])
  expect layout.slots.map((key, slot) => "{slot.parent else ""}/{key}")
    == ["/a", "a/b", "b/c", "a/d", "/e"]
}

test "a page may be empty" { expect Layout([]).slots.is_empty() }

test "a key can't be used twice, even in different trees" {
  expect Layout([node("a", [node("a")])]) fails :duplicate_key("a")
  expect Layout([node("a", [node("x")]), node("b", [node("x")])]) fails :duplicate_key("x")
}

test "a number that can't be animated is refused, in any field" {
  bad = each(0.0 / 0.0, F64.infinity(), -F64.infinity(), 2e15, -2e15)
  rect = each(
    Rect { ..square, x: bad },
    Rect { ..square, y: bad },
    Rect { ..square, width: bad },
    Rect { ..square, height: bad },
  )
  expect Layout([node("a", [Node { key: "b", rect }])]) fails :invalid_rect("b")
}

test "a size may be zero but not negative" {
  expect Layout([Node { key: "a", rect: Rect(-5.0, -5.0, 0.0, 0.0) }]) succeeds
  expect Layout([Node { key: "a", rect: Rect(0.0, 0.0, -1.0, 0.0) }]) fails :invalid_rect("a")
  expect Layout([Node { key: "a", rect: Rect(0.0, 0.0, 0.0, -1.0) }]) fails :invalid_rect("a")
}

test "an error names the box" {
  expect "{LayoutError.duplicate_key("a")}" == "more than one box has the key 'a'"
  expect "{LayoutError.invalid_rect("a")}"
    == "box 'a' has a negative size, or a number that isn't within 1000000000000000 of 0"
}
