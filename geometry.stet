// Rectangles. All of them are in page coordinates, unless a comment says otherwise.

part proofs/geometry

// Near 2^53 an F64 stops telling one pixel from the next. Staying under that also keeps every
// distance and transform finite.
pub const max_coordinate = 1e15

// Adding zero would turn -0 into 0, and the same layout again would then look like a change.
internal fn shifted(coordinate: F64, distance: F64) -> F64 {
  claim if coordinate.is_finite() and distance.is_finite() { result == coordinate + distance }

  if distance == 0.0 { coordinate } else { coordinate + distance }
}

// x and y are the top left corner.
pub data Rect { x: F64, y: F64, width: F64, height: F64 }

pub fn Rect.new(x: F64, y: F64, width: F64, height: F64) -> Rect { Rect { x, y, width, height } }

// A NaN fails every comparison, so it's refused too.
internal fn Rect.is_valid(self) -> Bool {
  // Other claims rely on this function, so it's held to the README's limits.
  claim result
    == (-1e15 <= @x <= 1e15
      and -1e15 <= @y <= 1e15
      and 0.0 <= @width <= 1e15
      and 0.0 <= @height <= 1e15)

  @x.abs() <= max_coordinate
    and @y.abs() <= max_coordinate
    and 0.0 <= @width <= max_coordinate
    and 0.0 <= @height <= max_coordinate
}

// The part that two rectangles share. If there's none, its width or its height is zero.
pub fn Rect.intersection(self, other: Rect) -> Rect {
  x = max(@x, other.x)
  y = max(@y, other.y)
  right = min(@x + @width, other.x + other.width)
  bottom = min(@y + @height, other.y + other.height)
  Rect { x, y, width: max(right - x, 0.0), height: max(bottom - y, 0.0) }
}

// Rounds the edges and not the sizes, so that no gap opens between neighbors.
internal fn Rect.on_whole_pixels(self) -> Rect {
  claim result.is_rounded_from(self)
  claim if not (@width < 0.0) { not (result.width < 0.0) }
  claim if not (@height < 0.0) { not (result.height < 0.0) }

  x = nearest_pixel(@x)
  y = nearest_pixel(@y)
  right = nearest_pixel(@x + @width)
  bottom = nearest_pixel(@y + @height)
  proof span_is_rounded(@x, @width, x, right)
  proof span_is_rounded(@y, @height, y, bottom)
  Rect { x, y, width: right - x, height: bottom - y }
}

// A box's right edge and its neighbor's left one come from different sums, so where both should be
// on a half, one may fall just short. Up to this far short still counts, or they'd be rounded
// apart.
const float_error = 1e-9

// A half goes to the greater number.
fn nearest_pixel(edge: F64) -> F64 {
  claim if edge.abs() <= 3e5 { is_nearest(result, edge) }

  (edge + (0.5 + float_error)).floor()
}

// Each edge is the whole number that's nearest to the other rectangle's, if that one isn't huge.
internal spec fn Rect.is_rounded_from(self, exact: Rect) -> Bool {
  is_rounded_span(@x, @width, exact.x, exact.width)
    and is_rounded_span(@y, @height, exact.y, exact.height)
}

spec fn is_rounded_span(start: F64, size: F64, exact_start: F64, exact_size: F64) -> Bool {
  if exact_start.abs() <= 1e5 and exact_size.abs() <= 1e5 {
    is_nearest(start, exact_start) and is_nearest(start + size, exact_start + exact_size)
  } else {
    true
  }
}

// A half can only go up. The bound has room for `float_error`, and for the claim's own rounding.
spec fn is_nearest(shown: F64, exact: F64) -> Bool {
  shown == shown.floor() and -0.5 < shown - exact <= 0.5 + 2e-9
}
