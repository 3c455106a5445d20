// A thumbnail opens into a detail page, and is closed again before it gets there. Prints the frames
// as an SVG filmstrip, with an opening that's left to finish in the top row for comparison. In the
// bottom row, the photo closes into a list that's being scrolled.

import markup
import transitions { Layout, Node, Placement, Rect, Transition }

const screen = Rect(0.0, 0.0, 160.0, 240.0)

// A photo has a round sun in its corner, which would show any stretching that it inherited.
fn photo(number: Int, rect: Rect) -> Node {
  sun = Node { key: "sun {number}", rect: Rect(rect.x + 8.0, rect.y + 8.0, 16.0, 16.0) }
  Node { key: "photo {number}", rect, clips_children: true, children: [sun] }
}

fn gallery() -> Layout {
  photos = List.filled_by(8, number => {
    photo(number, Rect(16.0 + F64(number % 2) * 68.0, 72.0 + F64(number / 2) * 60.0, 60.0, 52.0))
  })

  list = Node {
    key: "list",
    rect: Rect(8.0, 64.0, 144.0, 160.0),
    clips_children: true,
    children: photos,
  }

  title = Node { key: "title", rect: Rect(8.0, 24.0, 80.0, 14.0) }
  Layout([Node { key: "screen", rect: screen, children: [list, title] }])
}

fn detail(number: Int) -> Layout {
  lines = List.filled_by(4, line => Node {
    key: "text {line}",
    rect: Rect(12.0, 156.0 + F64(line) * 18.0, 136.0, 8.0),
  })

  hero = photo(number, Rect(0.0, 0.0, 160.0, 110.0))
  title = Node { key: "title", rect: Rect(12.0, 124.0, 110.0, 18.0) }
  Layout([Node { key: "screen", rect: screen, children: [hero, title] + lines }])
}

// A real program would call `frame` whenever its display is ready, until `is_settled()`.
fn film(closes_at: Duration?) -> List<List<Placement>> {
  var transition = Transition(gallery(), 400ms), frames = List<List<Placement>>()
  transition.set_layout(detail(3), 0s)
  for step in 0..=8 {
    now = step * 80ms
    if closes_at == now { transition.set_layout(gallery(), now) }
    frames.push(transition.frame(now))
  }

  frames
}

// A finger moves the list up with every frame, both while the photo flies and after it has landed.
fn scrolling_film() -> List<List<Placement>> {
  var transition = Transition(detail(3), 400ms)
  transition.set_layout(gallery(), 0s)
  var frames: List<List<Placement>> = [transition.frame(0s)]
  for step in 1..=8 {
    now = step * 80ms
    transition.scroll("list", 0.0, -10.0, now)
    frames.push(transition.frame(now))
  }

  frames
}

// Draws the boxes that are inside `parent`, each as a group that holds its own children.
fn groups(frame: [Placement], parent: Text?, cell: Int) -> List<Html> {
  var svg = List<Html>()
  for index, box in frame {
    if box.parent != parent { continue }
    Rect { x, y, width, height } = box.rect

    // allow(may-not-terminate): a frame is a tree, and this page is four boxes deep.
    var children = groups(frame, box.key, cell)
    if box.clips_children {
      clipped: Html = """
        <clipPath id="clip{cell}-{index}"><rect x="{x}" y="{y}" width="{width}" height="{height}"/></clipPath>
        <g clip-path="url(#clip{cell}-{index})">{children}</g>
        """
      children = [clipped]
    }

    // SVG scales about the page's origin, and a Transform scales about the box's corner.
    local = box.transform
    transform = "translate({x + local.dx} {y + local.dy}) scale({local.scale_x} {local.scale_y}) translate({-x} {-y})"
    svg.push("""
      <g transform="{transform}">{paint(box)}{children}</g>
      """)
  }

  svg
}

// Draws a box at its laid-out size. It doesn't need to know that anything is moving.
fn paint(box: Placement) -> Html {
  Rect { x, y, width, height } = box.rect
  (color, radius) = match box.key.cut(' ').0 {
    "screen" => ("#ffffff", 0)
    "list" => ("#e2e8f0", 0)
    "photo" => (if box.key == "photo 3" { "#e0564b" } else { "#5b93c7" }, 0)
    "sun" => ("#ffd966", 8)
    "title" => ("#334155", 0)
    else => ("#94a3b8", 0)
  }

  """
    <rect x="{x}" y="{y}" width="{width}" height="{height}" rx="{radius}" fill="{color}" fill-opacity="{box.opacity}"/>
    """
}

fn main() {
  var cells = List<Html>()
  for row, frames in [film(none), film(240ms), scrolling_film()] {
    for column, frame in frames {
      cells.push("""
        <g transform="translate({10 + column * 170} {10 + row * 250})">{groups(frame, none, cells.size)}</g>
        """)
    }
  }

  picture: Html = """
    <svg xmlns="http://www.w3.org/2000/svg" width="1540" height="760">
    <rect width="1540" height="760" fill="#1e293b"/>{cells}
    </svg>
    """
  Console.print(picture.text())
}
