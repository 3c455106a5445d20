// Rectangles. All of them are in page coordinates, unless a comment says otherwise.

part proofs/geometry

// Near 2^53 an F64 stops telling one pixel from the next. Staying under that also keeps every
// distance and transform finite.
pub const max_coordinate = 1e15

// The two zeros are the same number. A NaN is the same as itself, so claims needn't rule one out.
internal spec fn is_same_number(a: F64, b: F64) -> Bool { a == b or identical(a, b) }

// x and y are the top left corner.
pub data Rect { x: F64, y: F64, width: F64, height: F64 }

pub fn Rect.new(x: F64, y: F64, width: F64, height: F64) -> Rect { Rect { x, y, width, height } }

// A NaN fails every comparison, so it's refused too.
internal fn Rect.is_valid(self) -> Bool {
  // Other claims rely on this function, so it's held to the README's limits.
  claim result
    == (-1e15 <= @x <= 1e15
      and -1e15 <= @y <= 1e15
      and 0.0 <= @width <= 1e15
      and 0.0 <= @height <= 1e15)

  @x.abs() <= max_coordinate
    and @y.abs() <= max_coordinate
    and 0.0 <= @width <= max_coordinate
    and 0.0 <= @height <= max_coordinate
}

internal spec fn Rect.is_same_as(self, other: Rect) -> Bool {
  is_same_number(@x, other.x)
    and is_same_number(@y, other.y)
    and is_same_number(@width, other.width)
    and is_same_number(@height, other.height)
}

// The part that two rectangles share. If there's none, its width or its height is zero.
pub fn Rect.intersection(self, other: Rect) -> Rect {
  x = max(@x, other.x)
  y = max(@y, other.y)
  right = min(@x + @width, other.x + other.width)
  bottom = min(@y + @height, other.y + other.height)
  Rect { x, y, width: max(right - x, 0.0), height: max(bottom - y, 0.0) }
}

internal data Edges { left: F64, top: F64, right: F64, bottom: F64 }

// Rounds the edges and not the sizes, so that no gap opens between neighbors. `start` is where the
// box would be if its moves that are under way hadn't begun.
internal fn Edges.on_whole_pixels(self, start: Rect) -> Rect {
  claim result.is_rounded_from(self, start) and result.is_within_half_of(self)
  claim not (result.width < 0.0 or result.height < 0.0)

  (x, width) = rounded_span(@left, @right, start.x, start.width)
  (y, height) = rounded_span(@top, @bottom, start.y, start.height)
  Rect { x, y, width, height }
}

// Returns the place and the size to show for two opposite edges.
fn rounded_span(near: F64, far: F64, start: F64, start_size: F64) -> (F64, F64) {
  claim is_rounded_span(result.0, result.1, near, far, start, start_size)
  claim is_span_within_half(result.0, result.1, near, far)
  claim if start.abs() <= 1e15 and 0.0 <= start_size <= 1e15 {
    if identical((near, far), (start, start + start_size)) { result == (start, start_size) }
  }

  far_start = start + start_size
  place = shown_edge(near, start)

  proof size_reaches(place, shown_edge(far, far_start))

  // The difference of two edges needn't be exactly the size that was supplied.
  are_both_at_start = is_at_start(near, start) and is_at_start(far, far_start)
  size = if are_both_at_start { start_size } else { shown_edge(far, far_start) - place }
  proof is_within_half(place, max(size, 0.0), near, far, start, start_size)
  (place, max(size, 0.0))
}

fn shown_edge(edge: F64, start: F64) -> F64 {
  claim if (edge - start).abs() < 0.5 - 1e-9 {
    result == start
  } else if edge.abs() <= 3e5 {
    is_nearest(result, edge)
  }

  claim if edge.abs() <= 2.1e5 { (result - edge).abs() <= 0.5 + 1.2e-9 }

  if is_at_start(edge, start) { start } else { nearest_pixel(edge) }
}

// Floats can leave a number that should be a half just short of one. Up to this far short still
// counts, or two edges that should be the same would often be rounded apart.
const float_error = 1e-9

fn is_at_start(edge: F64, start: F64) -> Bool { (edge - start).abs() < 0.5 - float_error }

// A half goes to the greater number.
fn nearest_pixel(edge: F64) -> F64 { (edge + (0.5 + float_error)).floor() }

// Each edge is at its start or on the nearest whole number, if the box isn't huge.
internal spec fn Rect.is_rounded_from(self, exact: Edges, start: Rect) -> Bool {
  is_rounded_span(@x, @width, exact.left, exact.right, start.x, start.width)
    and is_rounded_span(@y, @height, exact.top, exact.bottom, start.y, start.height)
}

// A size leads exactly from one whole number to another, but fractions add up with some error.
spec fn is_rounded_span(
  place: F64,
  size: F64,
  near: F64,
  far: F64,
  start: F64,
  start_size: F64,
) -> Bool {
  if not (near.abs() <= 1e5 and far.abs() <= 2.1e5) { return true }
  end = max(shown_edge(far, start + start_size), place)
  place == shown_edge(near, start)
    and (place + size - end).abs() <= 2e-10
    and (place + size == end or place != place.floor() or end != end.floor())
}

// A half can only go up. The bound has room for `float_error`, and for the claim's own rounding.
spec fn is_nearest(shown: F64, exact: F64) -> Bool {
  shown == shown.floor() and -0.5 < shown - exact <= 0.5 + 2e-9
}

// No edge is more than half a pixel off, if the box isn't huge.
internal spec fn Rect.is_within_half_of(self, exact: Edges) -> Bool {
  is_span_within_half(@x, @width, exact.left, exact.right)
    and is_span_within_half(@y, @height, exact.top, exact.bottom)
}

spec fn is_span_within_half(place: F64, size: F64, near: F64, far: F64) -> Bool {
  if not (near.abs() <= 1e5 and far.abs() <= 2.1e5) { return true }
  (place - near).abs() <= 0.5 + 2e-9 and (place + size - max(near, far)).abs() <= 0.5 + 2e-9
}

// The right and bottom edges are within half a pixel of the other rectangle's, if that isn't huge.
// They're worked out apart from its sums, so the bound has more room for the error in floats.
internal spec fn Rect.ends_within_half_of(self, exact: Rect) -> Bool {
  ends_within_half(@x + @width, exact.x, exact.width)
    and ends_within_half(@y + @height, exact.y, exact.height)
}

spec fn ends_within_half(end: F64, place: F64, size: F64) -> Bool {
  not (place.abs() <= 1e5 and 0.0 < size <= 1e5) or (end - (place + size)).abs() <= 0.5002
}
