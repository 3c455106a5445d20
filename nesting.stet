// What a nested renderer makes of a frame, from its rectangles and local transforms alone. This is
// only for claims. It follows the README's recipe, and shares no arithmetic with transform.stet.

part proofs/nesting

import ./frame { Placement, is_nested }
import ./geometry { Rect }
import ./transform { Pose, Transform, page }

// Where a box is laid out and where it should show, along x or along y.
internal spec data Span { corner: F64, size: F64, shown_corner: F64, shown_size: F64 }

internal spec fn along_x(pose: Pose) -> Span {
  Span {
    corner: pose.rect.x,
    size: pose.rect.width,
    shown_corner: pose.on_screen.x,
    shown_size: pose.on_screen.width,
  }
}

internal spec fn along_y(pose: Pose) -> Span {
  Span {
    corner: pose.rect.y,
    size: pose.rect.height,
    shown_corner: pose.on_screen.y,
    shown_size: pose.on_screen.height,
  }
}

// The scale that all the transforms together have to give the box.
spec fn Span.zoom(self) -> F64 {
  if @size == @shown_size { 1.0 } else { @shown_size / @size }
}

// The numbers that the bounds on rounding are proved for.
spec fn Span.is_in_range(self) -> Bool {
  @corner.abs() <= 1e20
    and @shown_corner.abs() <= 1e20
    and 0.0 <= @size <= 1e20
    and 0.0 <= @shown_size <= 1e20
    and (@size >= 1e-9 or @size == @shown_size)
}

spec fn Span.is_scalable(self) -> Bool { not @is_in_range() or 0.9e-6 <= @zoom() <= 1.1e6 }

spec fn Span.fits_inside(self, parent: Span, shift: F64, scale: F64) -> Bool {
  if not (@is_in_range() and parent.is_in_range()) { return true }
  scales_to(@zoom(), scale, parent.zoom())
    and moves_to(@shown_corner - parent.shown_corner, @corner - parent.corner, shift, parent.zoom())
}

spec fn scales_to(wanted: F64, scale: F64, inherited: F64) -> Bool {
  (scale * inherited - wanted).abs() <= 1e-15 * wanted
}

// These distances are from the parent's corner. The offset is stretched along with the parent.
spec fn moves_to(wanted: F64, offset: F64, shift: F64, inherited: F64) -> Bool {
  rounding = 1e-15 * (wanted.abs() + offset.abs() * inherited) + 1e-30
  ((offset + shift) * inherited - wanted).abs() <= rounding
}

// The box's children can undo its scale.
internal spec fn is_scalable(pose: Pose) -> Bool {
  opaque
  along_x(pose).is_scalable() and along_y(pose).is_scalable()
}

// Once the parent has been taken to its place on the screen, the local transform takes the box to
// its own, apart from rounding.
internal spec fn fits_inside(box: Pose, local: Transform, parent: Pose) -> Bool {
  along_x(box).fits_inside(along_x(parent), local.dx, local.scale_x)
    and along_y(box).fits_inside(along_y(parent), local.dy, local.scale_y)
}

// Where the transforms so far have put a box's corner along x or y, and how much they've scaled it.
spec data Drawn { corner: F64, zoom: F64 }

spec fn untouched() -> Drawn { Drawn { corner: 0.0, zoom: 1.0 } }

spec fn Drawn.child(self, offset: F64, shift: F64, scale: F64) -> Drawn {
  Drawn { corner: @corner + (offset + shift) * @zoom, zoom: scale * @zoom }
}

spec fn parent_at(frame: [Placement], at: Int) -> Int? {
  require 0 <= at < frame.size
  claim if result is some(i) { 0 <= i < at }

  frame[..at].find_where(other => frame[at].parent == other.key)
}

spec fn drawn(frame: [Placement], at: Int) -> (Drawn, Drawn) {
  require 0 <= at < frame.size
  decreases at

  box = frame[at]
  outer = if parent_at(frame, at) is some(i) { frame[i].rect } else { page.rect }
  (x, y) = if parent_at(frame, at) is some(i) {
    drawn(frame, i)
  } else {
    (untouched(), untouched())
  }

  (
    x.child(box.rect.x - outer.x, box.transform.dx, box.transform.scale_x),
    y.child(box.rect.y - outer.y, box.transform.dy, box.transform.scale_y),
  )
}

// Where a box appears, after its own transform and all of its ancestors'.
internal spec fn rendered(frame: [Placement], at: Int) -> Rect {
  require 0 <= at < frame.size

  (x, y) = drawn(frame, at)
  Rect {
    x: x.corner,
    y: y.corner,
    width: frame[at].rect.width * x.zoom,
    height: frame[at].rect.height * y.zoom,
  }
}

// The box is at most `levels` deep, and neither it nor an ancestor has a number over 100,000.
internal spec fn is_small_and_shallow(frame: [Placement], at: Int, levels: Int) -> Bool {
  require 0 <= at < frame.size
  decreases at

  levels > 0
    and along_x(frame[at].pose()).is_small()
    and along_y(frame[at].pose()).is_small()
    and (if parent_at(frame, at) is some(i) {
      is_small_and_shallow(frame, i, levels - 1)
    } else {
      true
    })
}

spec fn Span.is_small(self) -> Bool {
  @is_in_range() and @corner.abs() <= 1e5 and @shown_corner.abs() <= 1e5 and @shown_size <= 1e5
}

internal spec fn is_near(a: Rect, b: Rect, tolerance: F64) -> Bool {
  (a.x - b.x).abs() <= tolerance
    and (a.y - b.y).abs() <= tolerance
    and (a.width - b.width).abs() <= tolerance
    and (a.height - b.height).abs() <= tolerance
}

// A nested renderer draws each box at `on_screen`, apart from rounding.
internal spec fn is_rendered_on_screen(frame: [Placement]) -> Bool {
  every at in 0..frame.size {
    if is_small_and_shallow(frame, at, 100) {
      is_near(rendered(frame, at), frame[at].on_screen, 0.04)
    }
  }
}
