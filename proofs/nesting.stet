// Lemmas about how rounding affects the transforms.

part of nesting

proof fn scale_cancels(wanted: F64, inherited: F64) {
  require 0.9e-6 <= wanted <= 1.1e6, 0.9e-6 <= inherited <= 1.1e6
  claim scales_to(wanted, wanted / inherited, inherited)
}

proof fn shift_cancels(wanted: F64, offset: F64, inherited: F64) {
  require wanted.abs() <= 1e21, offset.abs() <= 1e21, 0.9e-6 <= inherited <= 1.1e6
  claim moves_to(wanted, offset, wanted / inherited - offset, inherited)
}

internal proof fn span_cancels(box: Span, parent: Span) {
  spec shift =
    (box.shown_corner - parent.shown_corner) / parent.zoom() - (box.corner - parent.corner)
  claim if box.is_scalable() and parent.is_scalable() {
    box.fits_inside(parent, shift, box.zoom() / parent.zoom())
  }

  if box.is_scalable() and parent.is_scalable() and box.is_in_range() and parent.is_in_range() {
    scale_cancels(box.zoom(), parent.zoom())
    shift_cancels(box.shown_corner - parent.shown_corner, box.corner - parent.corner, parent.zoom())
  }
}

internal proof fn untransformed_span_fits(box: Span, parent: Span) {
  claim if box.corner == box.shown_corner
      and box.size == box.shown_size
      and parent.corner == parent.shown_corner
      and parent.size == parent.shown_size {
    box.fits_inside(parent, 0.0, 1.0)
  }
}

// Each level of nesting adds at most this much error to a corner, and this share to a scale.
spec fn Drawn.matches(self, span: Span, levels: Int) -> Bool {
  0 <= levels <= 100
    and (@corner - span.shown_corner).abs() <= F64(levels) * 3e-4
    and (@zoom / span.zoom() - 1.0).abs() <= F64(levels) * 1e-14
}

proof fn scale_error_adds(wanted: F64, scale: F64, inherited: F64, zoom: F64, levels: Int) {
  require 0 <= levels < 100, 0.9e-6 <= wanted <= 1.1e6, 0.9e-6 <= inherited <= 1.1e6
  require scales_to(wanted, scale, inherited)
  require (zoom / inherited - 1.0).abs() <= F64(levels) * 1e-14
  claim (scale * zoom / wanted - 1.0).abs() <= F64(levels + 1) * 1e-14

  spec so_far = zoom / inherited
  spec own = scale * inherited / wanted
  prove (so_far - 1.0).abs() <= 2e-12
  prove 1e-13 <= scale <= 1e13
  prove 1e-7 <= zoom <= 2e6
  prove (own - 1.0).abs() <= 2e-15
  prove (so_far * own - so_far).abs() <= 3e-15
  prove (scale * zoom / wanted - so_far * own).abs() <= 2e-15
  prove (scale * zoom / wanted - so_far).abs() <= 6e-15
}

proof fn shift_error_adds(
  shown: F64,
  outer: F64,
  moved: F64,
  inherited: F64,
  parent: Drawn,
  levels: Int,
) {
  require 0 <= levels < 100, 0.9e-6 <= inherited <= 1.1e6, shown.abs() <= 1e5, outer.abs() <= 1e5
  require (moved * inherited - (shown - outer)).abs() <= 2.5e-4
  require (parent.zoom / inherited - 1.0).abs() <= 2e-12
  require (parent.corner - outer).abs() <= F64(levels) * 3e-4
  claim (parent.corner + moved * parent.zoom - shown).abs() <= F64(levels + 1) * 3e-4

  spec so_far = parent.zoom / inherited
  spec distance = moved * inherited
  prove 1e-7 <= parent.zoom <= 2e6
  prove parent.corner.abs() <= 2e5
  prove distance.abs() <= 3e5
  prove moved.abs() <= 1e12
  prove (distance * so_far - distance).abs() <= 1e-6
  prove (moved * parent.zoom - distance * so_far).abs() <= 1e-6
  prove (moved * parent.zoom - (shown - outer)).abs() <= 2.6e-4
}

proof fn child_matches(box: Span, parent: Span, outer: Drawn, shift: F64, scale: F64, levels: Int) {
  require box.is_small(), parent.is_small(), box.is_scalable(), parent.is_scalable()
  require box.fits_inside(parent, shift, scale), levels < 100, outer.matches(parent, levels)
  claim outer.child(box.corner - parent.corner, shift, scale).matches(box, levels + 1)

  scale_error_adds(box.zoom(), scale, parent.zoom(), outer.zoom, levels)
  shift_error_adds(
    box.shown_corner,
    parent.shown_corner,
    (box.corner - parent.corner) + shift,
    parent.zoom(),
    outer,
    levels,
  )
}

proof fn matching_is_near(box: Span, place: Drawn) {
  require box.is_small(), box.is_scalable(), place.matches(box, 100)
  claim (place.corner - box.shown_corner).abs() <= 0.04
  claim (box.size * place.zoom - box.shown_size).abs() <= 0.04
}

// What `Transition.frame` claims of its transforms and its keys.
internal spec fn is_drawable(frame: [Placement]) -> Bool {
  is_nested(frame)
    and frame.all_distinct(box => box.key)
    and every box in frame { is_scalable(box.pose()) }
}

proof fn drawn_matches(frame: [Placement], at: Int, levels: Int) {
  require 0 <= at < frame.size,
    levels <= 100,
    is_drawable(frame),
    is_small_and_shallow(frame, at, levels)
  decreases at
  claim drawn(frame, at).0.matches(along_x(frame[at].pose()), levels)
  claim drawn(frame, at).1.matches(along_y(frame[at].pose()), levels)

  spec box = frame[at].pose()
  spec local = frame[at].transform
  if parent_at(frame, at) is some(i) {
    spec parent = frame[i].pose()
    drawn_matches(frame, i, levels - 1)
    child_matches(
      along_x(box),
      along_x(parent),
      drawn(frame, i).0,
      local.dx,
      local.scale_x,
      levels - 1,
    )
    child_matches(
      along_y(box),
      along_y(parent),
      drawn(frame, i).1,
      local.dy,
      local.scale_y,
      levels - 1,
    )
  } else {
    child_matches(along_x(box), along_x(page), untouched(), local.dx, local.scale_x, levels - 1)
    child_matches(along_y(box), along_y(page), untouched(), local.dy, local.scale_y, levels - 1)
  }
}

internal proof fn renders_on_screen(frame: [Placement]) {
  require is_drawable(frame)
  claim is_rendered_on_screen(frame)

  prove every at in 0..frame.size {
    if is_small_and_shallow(frame, at, 100) {
      is_near(rendered(frame, at), frame[at].on_screen, 0.04)
    }
  } by {
    drawn_matches(frame, at, 100)
    matching_is_near(along_x(frame[at].pose()), drawn(frame, at).0)
    matching_is_near(along_y(frame[at].pose()), drawn(frame, at).1)
  }
}

internal proof fn both_near(a: Rect, b: Rect, shown: Rect) {
  claim if is_near(a, shown, 0.04)
      and is_near(b, shown, 0.04)
      and shown.x.abs() <= 1e5
      and shown.y.abs() <= 1e5
      and 0.0 <= shown.width <= 1e5
      and 0.0 <= shown.height <= 1e5 {
    is_near(a, b, 0.1)
  }
}
