import ./helpers { between, clipping, find, node, rect }

test "a clip follows its box, and reaches all of that box's descendants" {
  contents = [node("row", rect(0, 0, 100, 300), [node("text", rect(0, 0, 50, 10))])]
  var transition = between(
    [clipping("list", rect(0, 0, 100, 100), contents)],
    [clipping("list", rect(0, 20, 100, 200), contents)],
  )
  frame = transition.frame(500ms)
  expect frame.map(box => box.clips_children) == [true, false, false]
  expect find(frame, "list").clip is none
  expect find(frame, "row").clip == rect(0, 10, 100, 150)
  expect find(frame, "text").clip == rect(0, 10, 100, 150)
}

test "nested clips leave only what they share" {
  (inner, shared) = each(
    (rect(60, -10, 100, 50), rect(60, 0, 40, 40)),
    (rect(10, 10, 5, 5), rect(10, 10, 5, 5)),
    (rect(200, 300, 10, 10), rect(200, 300, 0, 0)),
  )
  page = [clipping("a", rect(0, 0, 100, 100), [clipping("b", inner, [node("c", inner)])])]
  var transition = between(page, page)
  expect find(transition.frame(0s), "c").clip == shared
}

test "a box starts or stops clipping as soon as its layout says so" {
  place = rect(0, 0, 10, 10)
  (open, closed) =
    ([node("a", place, [node("b", place)])], [clipping("a", place, [node("b", place)])])
  var closing = between(open, closed), opening = between(closed, open)
  expect find(closing.frame(0s), "b").clip == place
  expect find(opening.frame(0s), "b").clip is none
}
