// Runs pages of 100,000 boxes through the built package, and prints how long each step takes.

import transitions { Layout, Node, Placement, Rect, Transition }

const box_count = 100_000

// Rows of 100 cells. A shift moves that many cells of each row into the next one, and replaces as
// many rows' worth at the ends.
fn grid(shift: Int) -> List<Node> {
  List.filled_by(box_count / 100, row => {
    top = F64(row * 10 + shift)
    cells = List.filled_by(100, column => Node {
      key: "cell {row * 100 + column - shift}",
      rect: Rect(F64(column * 10), top, 10.0, 10.0),
    })

    Node {
      key: "row {row}",
      rect: Rect(0.0, top, 1000.0, 10.0),
      clips_children: true,
      children: cells,
    }
  })
}

// Each box is inside the one before.
fn chain(shift: Int) -> List<Node> {
  var inner = List<Node>()
  for depth in reverse 0..box_count - shift {
    size = F64(box_count - depth + shift)
    node = Node {
      key: "box {depth}",
      rect: Rect(F64(shift), 0.0, size, size),
      clips_children: true,
      children: inner,
    }

    inner = [node]
  }

  inner
}

fn is_at_rest(box: Placement) -> Bool {
  box.transform.is_identity()
    and box.on_screen == box.rect
    and not box.is_lifted
    and not box.is_leaving
}

// Sends a new layout every third frame, so that several are under way at once.
fn play(name: Str, page: fn(Int) -> List<Node>) {
  var transition = Transition(Layout(page(0))), now = 0s
  var slowest_layout = 0s, slowest_frame = 0s, box_total = 0
  for shift in 1..=6 {
    nodes = page(shift)
    began = Clock.monotonic()
    transition.set_layout(Layout(nodes), now)
    slowest_layout = max(slowest_layout, Clock.monotonic() - began)
    for _ in 0..3 {
      now += 16ms
      frame_began = Clock.monotonic()
      box_total = transition.frame(now).size
      slowest_frame = max(slowest_frame, Clock.monotonic() - frame_began)
    }
  }

  end = transition.frame(now + 300ms)
  if end != resting(page(6)) or not end.all(is_at_rest) {
    panic("{name} didn't end in its last layout")
  }

  Console.print(
    "{name}: {box_total} boxes, {slowest_layout.ms()} ms a layout, {slowest_frame.ms()} ms a frame"
  )
}

fn resting(nodes: [Node]) -> List<Placement> {
  var transition = Transition(Layout(nodes))
  transition.frame(0s)
}

fn main() {
  play("wide", grid)
  play("deep", chain)
}
