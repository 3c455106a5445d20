// Lemmas about moving rectangles that differ only in the signs of their zeros.

part of gesture

spec fn Gesture.moves_alike(self, a: Rect, b: Rect) -> Bool {
  not (@dx.abs() <= 1e15 and @dy.abs() <= 1e15)
    or (@moved(a) == @moved(b)
      and @moved(a).is_valid() == @moved(b).is_valid()
      and (@dx != 0.0 or @dy != 0.0 or a == @moved(b)))
}

// Equal rectangles needn't be identical, since 0 equals -0.
proof fn equal_rects_move_alike(gesture: Gesture, a: Rect, b: Rect) {
  require a.is_same_as(b), b.is_valid()
  claim a == b and a.is_valid() and gesture.moves_alike(a, b)
}
