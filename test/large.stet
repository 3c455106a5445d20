// Runs pages of 100,000 boxes through the built package, and prints how long each step takes.

import transitions { Layout, Node, Placement, Rect, Transition }

const box_count = 100_000

// Rows of 100 cells. A shift moves that many cells of each row into the next one, and replaces as
// many rows' worth at the ends.
fn grid(shift: Int) -> List<Node> {
  List.filled_by(box_count / 100, row => {
    top = F64(row * 10 + shift)
    cells = List.filled_by(100, column => Node {
      key: "cell {row * 100 + column - shift}",
      rect: Rect(F64(column * 10), top, 10.0, 10.0),
    })

    Node {
      key: "row {row}",
      rect: Rect(0.0, top, 1000.0, 10.0),
      clips_children: true,
      children: cells,
    }
  })
}

// Each box is inside the one before.
fn chain(shift: Int) -> List<Node> {
  var inner = List<Node>()
  for depth in reverse 0..box_count - shift {
    size = F64(box_count - depth + shift)
    node = Node {
      key: "box {depth}",
      rect: Rect(F64(shift), 0.0, size, size),
      clips_children: true,
      children: inner,
    }

    inner = [node]
  }

  inner
}

// The whole grid flies into a list and out again, so every box's part of a scroll keeps changing.
fn shuttle(shift: Int) -> List<Node> {
  page = Rect(0.0, 0.0, 1000.0, 1000.0)
  sheet = Node { key: "sheet", rect: page, children: grid(shift) }
  var list = Node { key: "list", rect: page }
  if shift % 2 == 0 { return [list, sheet] }
  list.children.push(sheet)
  [list]
}

fn is_at_rest(box: Placement) -> Bool {
  box.transform.is_identity()
    and box.on_screen == box.rect
    and not box.is_lifted
    and not box.is_leaving
}

// Sends a new layout every third frame, so that several are under way at once, and after each one
// scrolls a box there and back.
fn play(name: Str, scrolled: Str, page: fn(Int) -> List<Node>, whole_pixels: Bool = false) {
  var transition = Transition(Layout(page(0)), whole_pixels: whole_pixels), now = 0s
  var slowest_layout = 0s, slowest_scroll = 0s, slowest_frame = 0s, box_total = 0
  for shift in 1..=6 {
    nodes = page(shift)
    began = Clock.monotonic()
    transition.set_layout(Layout(nodes), now)
    slowest_layout = max(slowest_layout, Clock.monotonic() - began)
    for distance in [40.0, -40.0] {
      scroll_began = Clock.monotonic()
      transition.scroll(scrolled, distance, distance, now)
      slowest_scroll = max(slowest_scroll, Clock.monotonic() - scroll_began)
    }

    for _ in 0..3 {
      now += 16ms
      frame_began = Clock.monotonic()
      box_total = transition.frame(now).size
      slowest_frame = max(slowest_frame, Clock.monotonic() - frame_began)
    }
  }

  end = transition.frame(now + 300ms)
  if end != resting(page(6)) or not end.all(is_at_rest) {
    panic("{name} didn't end in its last layout")
  }

  Console.print(
    "{name}: {box_total} boxes, {slowest_layout.ms()} ms a layout, {slowest_scroll.ms()} ms a scroll, {slowest_frame.ms()} ms a frame"
  )
}

// Scrolls and drags with every frame for an hour, while a photo flies in and out of the list.
fn scroll_for_an_hour() {
  square = Rect(0.0, 0.0, 10.0, 10.0)
  (list, photo) = (Node { key: "list", rect: square }, Node { key: "photo", rect: square })
  pages = [Layout([list, photo]), Layout([Node { ..list, children: [photo] }])]
  var transition = Transition(pages[0]), now = 0s, times = List<Duration>()
  for _ in 0..60 {
    began = Clock.monotonic()
    for step in 0..3750 {
      now += 16ms
      if step % 15 == 0 { transition.set_layout(pages[step % 2], now) }
      transition.scroll("list", 0.0, -16.0, now)
      transition.drag("photo", 1.0, 0.0, now)
      _ = transition.frame(now)
    }

    times.push(Clock.monotonic() - began)
  }

  Console.print(
    "an hour: {times[0].ms()} ms for its first minute, {times[59].ms()} ms for its last"
  )
}

fn resting(nodes: [Node]) -> List<Placement> {
  var transition = Transition(Layout(nodes))
  transition.frame(0s)
}

fn main() {
  play("wide", "row 500", grid)
  play("deep", "box 0", chain)
  play("flying", "list", shuttle)
  play("wide, on whole pixels", "row 500", grid, whole_pixels: true)
  play("deep, on whole pixels", "box 0", chain, whole_pixels: true)
  scroll_for_an_hour()
}
