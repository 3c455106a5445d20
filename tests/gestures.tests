import transitions { GestureError, Layout, Node, Rect, Transition }
import ./helpers { between, clipping, find, keys, node, rect, shown }

const list = rect(0, 100, 320, 400)
const row = node("row", rect(0, 400, 320, 50))
const thumbnail = node("photo", rect(10, 200, 100, 100))
const hero = node("photo", rect(0, 0, 320, 240))
const gallery: List<Node> = [clipping("list", list, [row, thumbnail])]
const detail: List<Node> = [clipping("list", list, [row]), hero]

fn settled_in(roots: [Node]) -> Transition {
  var transition = Transition(Layout(roots), 300ms, :linear)
  _ = transition.frame(0s)
  transition
}

test "a scroll moves what's inside a box at once, and the next frame settles it" {
  var transition = settled_in(gallery)
  transition.scroll("list", 0.0, -160.0, 0s)
  expect not transition.is_settled()
  frame = transition.frame(0s)
  expect frame.map(box => box.rect) == [list, rect(0, 240, 320, 50), rect(10, 40, 100, 100)]
  expect frame.all(box => box.on_screen == box.rect and box.transform.is_identity())
  expect frame[1..].all(box => box.clip == list) and transition.is_settled()
}

test "the moved rectangles count as the supplied ones" {
  var transition = settled_in(gallery)
  transition.scroll("list", 0.0, -160.0, 0s)
  _ = transition.frame(0s)
  moved = [node("row", rect(0, 240, 320, 50)), node("photo", rect(10, 40, 100, 100))]
  transition.set_layout(Layout([clipping("list", list, moved)]), 0s)
  expect transition.is_settled()
  transition.set_layout(Layout(gallery), 0s)
  expect shown(edit transition, "row", 0s).y == 240.0
  expect shown(edit transition, "row", 150ms).y == 320.0
}

test "a drag takes along a box's clip and all that's inside it, and nothing else" {
  var transition = settled_in([node("page", list, gallery), node("bar", list)])
  transition.drag("page", 5.0, 7.0, 0s)
  frame = transition.frame(0s)
  expect frame.map(box => box.on_screen.y) == [107.0, 107.0, 407.0, 207.0, 100.0]
  expect find(frame, "photo").clip == rect(5, 107, 320, 400)
}

test "a box that's flying into a list takes up the scroll as it arrives" {
  var transition = between(detail, gallery, 300ms)
  expect shown(edit transition, "photo", 75ms) == Rect(2.5, 50.0, 265.0, 205.0)
  transition.scroll("list", 0.0, -80.0, 75ms)
  expect shown(edit transition, "row", 75ms).y == 320.0
  flying = find(transition.frame(75ms), "photo")
  expect flying.on_screen == Rect(2.5, 30.0, 265.0, 205.0) and flying.is_lifted
  expect shown(edit transition, "photo", 150ms).y == 60.0
  landed = find(transition.frame(300ms), "photo")
  expect landed.on_screen == rect(10, 120, 100, 100) and landed.parent == "list"
  expect transition.is_settled()
}

test "a box that's flying out of a list sheds the scroll as it leaves" {
  var transition = between(gallery, detail, 300ms)
  expect shown(edit transition, "photo", 75ms).y == 150.0
  transition.scroll("list", 0.0, -80.0, 75ms)
  expect shown(edit transition, "photo", 75ms).y == 90.0
  expect shown(edit transition, "photo", 150ms).y == 60.0
  expect shown(edit transition, "photo", 300ms) == hero.rect
}

test "a box that was sent back midway is scrolled in just the layouts that had it in the list" {
  var transition = between(gallery, detail, 300ms)
  transition.set_layout(Layout(gallery), 150ms)
  expect shown(edit transition, "photo", 225ms).y == 100.0
  transition.scroll("list", 0.0, -80.0, 225ms)
  expect shown(edit transition, "photo", 225ms).y == 60.0
  expect shown(edit transition, "photo", 375ms).y == 90.0
  expect find(transition.frame(449ms), "photo").is_lifted
  expect shown(edit transition, "photo", 450ms).y == 120.0 and transition.is_settled()
}

test "a box that's flying into a strip on a page takes up the scrolls of both" {
  (page, strip) = (rect(0, 0, 320, 480), rect(0, 100, 320, 100))
  small = node("photo", rect(10, 110, 80, 80))
  var transition = between(
    [clipping("page", page, [clipping("strip", strip)]), hero],
    [clipping("page", page, [clipping("strip", strip, [small])])],
    400ms,
  )
  transition.scroll("strip", -40.0, 0.0, 100ms)
  transition.scroll("page", 0.0, -20.0, 100ms)
  expect shown(edit transition, "strip", 100ms) == rect(0, 80, 320, 100)
  expect shown(edit transition, "photo", 100ms) == Rect(-7.5, 22.5, 260.0, 200.0)
  expect shown(edit transition, "photo", 200ms) == rect(-15, 45, 200, 160)
  landed = find(transition.frame(400ms), "photo")
  expect landed.on_screen == rect(-30, 90, 80, 80) and landed.clip == rect(0, 80, 320, 100)
}

fn board(left: List<Node>, right: List<Node>) -> List<Node> {
  columns: List<Node> = [
    node("left", rect(0, 0, 200, 400), left),
    node("right", rect(200, 0, 200, 400), right),
  ]
  [node("board", rect(0, 0, 400, 400), columns)]
}

fn crossing_a_board() -> Transition {
  between(
    board([node("card", rect(10, 100, 180, 50))], []),
    board([], [node("card", rect(210, 100, 180, 50))]),
    300ms,
  )
}

test "a card between two columns of a scrolled board moves the whole distance at once" {
  var transition = crossing_a_board()
  expect shown(edit transition, "card", 150ms).x == 110.0
  transition.scroll("board", -50.0, 0.0, 150ms)
  expect shown(edit transition, "card", 150ms).x == 60.0
  expect shown(edit transition, "card", 300ms).x == 160.0
}

test "a card takes up its new column's scroll, along an axis that it wasn't moving on" {
  var transition = crossing_a_board()
  expect shown(edit transition, "card", 150ms).y == 100.0
  transition.scroll("right", 0.0, -40.0, 150ms)
  expect shown(edit transition, "card", 150ms).y == 80.0
  expect shown(edit transition, "card", 225ms).y == 70.0
  expect shown(edit transition, "card", 300ms).y == 60.0 and transition.is_settled()
}

test "a photo is dragged, released and caught" {
  var transition = settled_in(detail)
  transition.drag("photo", 30.0, 120.0, 0s)
  held = find(transition.frame(0s), "photo")
  expect held.on_screen == rect(30, 120, 320, 240) and not held.is_lifted
  transition.set_layout(Layout(gallery), 100ms)
  expect shown(edit transition, "photo", 100ms) == held.on_screen
  expect shown(edit transition, "photo", 250ms) == rect(20, 160, 210, 170)
  transition.drag("photo", 5.0, 5.0, 250ms)
  expect shown(edit transition, "photo", 250ms) == rect(25, 165, 210, 170)
  expect shown(edit transition, "photo", 400ms) == rect(15, 205, 100, 100)
  expect transition.is_settled()
}

test "boxes that are fading in and out are scrolled with their parent" {
  fresh = node("fresh", rect(0, 450, 320, 50))
  var transition = between(gallery, [clipping("list", list, [fresh, thumbnail])], 300ms)
  transition.scroll("list", 0.0, -80.0, 150ms)
  frame = transition.frame(150ms)
  expect find(frame, "row").on_screen.y == 320.0 and find(frame, "row").opacity == 0.5
  expect find(frame, "fresh").on_screen.y == 370.0 and find(frame, "fresh").opacity == 0.5
  expect transition.drag("row", 1.0, 1.0, 150ms) fails :unknown_key("row")
  expect keys(transition.frame(300ms)) == "list fresh photo"
}

// At 0 the album starts to fade out, and at 150 the photo flies out of it.
fn rescued_from_an_album() -> Transition {
  empty = node("list", list)
  album = node("album", list, [node("sleeve", list, [thumbnail])])
  var transition = between([node("list", list, [album])], [empty], 300ms)
  transition.set_layout(Layout([empty, hero]), 150ms)
  transition
}

test "a box sheds a list's scroll even after the boxes between them have faded out" {
  var transition = rescued_from_an_album()
  if each(true, false) { expect keys(transition.frame(375ms)) == "list photo" }
  transition.scroll("list", 0.0, -80.0, 375ms)
  expect shown(edit transition, "photo", 375ms).y == 30.0
  expect shown(edit transition, "photo", 450ms) == hero.rect and transition.is_settled()
}

test "a key that comes back as a new box still scrolls what earlier layouts had inside it" {
  var transition = rescued_from_an_album()
  transition.set_layout(Layout([node("list", list), hero, node("album", list)]), 375ms)
  transition.scroll(each("list", "album"), 0.0, -80.0, 375ms)
  expect shown(edit transition, "photo", 375ms).y == 30.0
  expect shown(edit transition, "album", 375ms) == list
}

test "a dragged box moves just the distance, even while riding with one that its key once held" {
  var transition = rescued_from_an_album()
  transition.set_layout(Layout([node("photo", hero.rect, [node("album", list)])]), 375ms)
  expect shown(edit transition, "album", 375ms).y == 150.0
  transition.drag("album", 0.0, -80.0, 375ms)
  expect shown(edit transition, "photo", 375ms).y == 30.0
  expect shown(edit transition, "album", 375ms).y == 70.0
}

test "a scroll doesn't move its own box, even while that rides with one that its key once held" {
  card = node("card", rect(10, 110, 200, 200))
  inner = node("list", rect(20, 120, 100, 100), [node("row", rect(20, 130, 100, 20))])
  var transition = Transition(Layout([node("list", list, [card])]), 400ms, :linear)
  transition.set_layout(Layout([]), 0s)
  transition.set_layout(Layout([card]), 200ms)
  transition.set_layout(Layout([Node { ..card, children: [inner] }]), 400ms)
  transition.scroll("list", 0.0, -80.0, 450ms)
  for (now, card_y) in [(450ms, 80.0), (600ms, 110.0), (800ms, 110.0)] {
    expect shown(edit transition, "list", now).y == 120.0
    expect shown(edit transition, "row", now).y == 50.0
    expect shown(edit transition, "card", now).y == card_y
  }
}

test "a call that moves nothing leaves a settled transition settled" {
  page = gallery + [node("edge", Rect(-0.0, -0.0, 1.0, 1.0))]
  var transition = settled_in(page)
  transition.scroll("list", 0.0, -0.0, 0s)
  transition.drag("edge", 0.0, 0.0, 0s)
  transition.scroll("photo", 1e15, -1e15, 0s)
  transition.set_layout(Layout(page), 0s)
  expect transition.is_settled()
}

test "a call's time counts as a layout's does, even if it moves nothing" {
  var transition = between(gallery, detail, 300ms)
  transition.scroll("row", 0.0, 0.0, 150ms)
  transition.drag("photo", 0.0, 1.0, 75ms)
  expect shown(edit transition, "photo", 0s).y == 101.0
}

test "a key is refused before a distance, and a refusal changes nothing, not even the time" {
  var transition = between(gallery, detail, 300ms)
  bad = each(0.0 / 0.0, F64.infinity(), -2e15, 1e15)
  expect transition.scroll("nothing", 0.0, bad, 300ms) fails :unknown_key("nothing")
  expect transition.scroll("list", 0.0, bad, 300ms) fails :invalid_distance("list")
  expect transition.drag("list", 1.0, bad, 300ms) fails :invalid_distance("list")
  expect shown(edit transition, "photo", 150ms) == rect(5, 100, 210, 170)
  expect shown(edit transition, "row", 150ms) == row.rect
}

test "a distance that's out of range is refused even if it would move nothing" {
  var transition = settled_in(gallery)
  (dx, dy) = each((0.0 / 0.0, 0.0), (0.0, 0.0 / 0.0), (1.1e15, 0.0), (0.0, -1.1e15))
  expect transition.scroll("row", dx, dy, 0s) fails :invalid_distance("row")
}

test "only the latest layout's rectangles limit a distance" {
  var transition = between(gallery, [clipping("list", list), hero], 300ms)
  transition.scroll("list", 1e15, 1e15, 0s)
  transition.drag("photo", 1e15, 1e15, 0s)
  expect transition.drag("photo", 1.0, 0.0, 0s) fails :invalid_distance("photo")
  expect shown(edit transition, "photo", 300ms) == Rect(1e15, 1e15, 320.0, 240.0)
}

test "an error's message names the key" {
  error = each(GestureError.unknown_key("list"), GestureError.invalid_distance("list"))
  expect "{error}".contains("'list'")
}
