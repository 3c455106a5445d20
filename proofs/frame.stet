// Lemmas about laying out rectangles that differ only in the signs of their zeros.

part of frame

internal proof fn laid_out_alike(box: Placement, a: Rect, b: Rect) {
  require a == b, b.is_valid(), box.is_laid_out_at(a)
  claim box.is_laid_out_at(b)
}
