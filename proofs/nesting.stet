// Lemmas about how rounding affects the transforms.

part of nesting

proof fn scale_cancels(wanted: F64, inherited: F64) {
  require 0.9e-6 <= wanted <= 1.1e6, 0.9e-6 <= inherited <= 1.1e6
  claim scales_to(wanted, wanted / inherited, inherited)
}

proof fn shift_cancels(wanted: F64, offset: F64, inherited: F64) {
  require wanted.abs() <= 1e21, offset.abs() <= 1e21, 0.9e-6 <= inherited <= 1.1e6
  claim moves_to(wanted, offset, wanted / inherited - offset, inherited)
}

internal proof fn span_cancels(box: Span, parent: Span) {
  spec shift = (box.shown_start - parent.shown_start) / parent.zoom() - (box.start - parent.start)
  claim if box.is_scalable() and parent.is_scalable() {
    box.fits_inside(parent, shift, box.zoom() / parent.zoom())
  }

  if box.is_scalable() and parent.is_scalable() and box.is_in_range() and parent.is_in_range() {
    scale_cancels(box.zoom(), parent.zoom())
    shift_cancels(box.shown_start - parent.shown_start, box.start - parent.start, parent.zoom())
  }
}

internal proof fn still_span_fits(box: Span, parent: Span) {
  claim if box.start == box.shown_start
      and box.size == box.shown_size
      and parent.start == parent.shown_start
      and parent.size == parent.shown_size {
    box.fits_inside(parent, 0.0, 1.0)
  }
}
