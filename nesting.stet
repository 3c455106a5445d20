// What a nested renderer makes of a frame, from its rectangles and local transforms alone. This is
// only for claims. It follows the README's recipe, and shares no arithmetic with transform.stet.

part proofs/nesting

import ./transform { Pose, Transform }

// Where a box is laid out and where it should show, along x or along y.
internal spec data Span { start: F64, size: F64, shown_start: F64, shown_size: F64 }

internal spec fn along_x(pose: Pose) -> Span {
  Span {
    start: pose.rect.x,
    size: pose.rect.width,
    shown_start: pose.on_screen.x,
    shown_size: pose.on_screen.width,
  }
}

internal spec fn along_y(pose: Pose) -> Span {
  Span {
    start: pose.rect.y,
    size: pose.rect.height,
    shown_start: pose.on_screen.y,
    shown_size: pose.on_screen.height,
  }
}

// The scale that all the transforms together have to give the box.
spec fn Span.zoom(self) -> F64 {
  if @size == @shown_size { 1.0 } else { @shown_size / @size }
}

// The numbers that the bounds on rounding are proved for.
spec fn Span.is_in_range(self) -> Bool {
  @start.abs() <= 1e20
    and @shown_start.abs() <= 1e20
    and 0.0 <= @size <= 1e20
    and 0.0 <= @shown_size <= 1e20
    and (@size >= 1e-9 or @size == @shown_size)
}

spec fn Span.is_scalable(self) -> Bool { not @is_in_range() or 0.9e-6 <= @zoom() <= 1.1e6 }

spec fn Span.fits_inside(self, parent: Span, shift: F64, scale: F64) -> Bool {
  if not (@is_in_range() and parent.is_in_range()) { return true }
  scales_to(@zoom(), scale, parent.zoom())
    and moves_to(@shown_start - parent.shown_start, @start - parent.start, shift, parent.zoom())
}

spec fn scales_to(wanted: F64, scale: F64, inherited: F64) -> Bool {
  (scale * inherited - wanted).abs() <= 1e-15 * wanted
}

// These distances are from the parent's corner. The offset is stretched along with the parent.
spec fn moves_to(wanted: F64, offset: F64, shift: F64, inherited: F64) -> Bool {
  rounding = 1e-15 * (wanted.abs() + offset.abs() * inherited) + 1e-30
  ((offset + shift) * inherited - wanted).abs() <= rounding
}

// The box's children can undo its scale.
internal spec fn is_scalable(pose: Pose) -> Bool {
  opaque
  along_x(pose).is_scalable() and along_y(pose).is_scalable()
}

// Once the parent has been taken to its place on the screen, the local transform takes the box to
// its own, apart from rounding.
internal spec fn fits_inside(box: Pose, local: Transform, parent: Pose) -> Bool {
  along_x(box).fits_inside(along_x(parent), local.dx, local.scale_x)
    and along_y(box).fits_inside(along_y(parent), local.dy, local.scale_y)
}
