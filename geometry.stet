// Rectangles. All of them are in page coordinates, unless a comment says otherwise.

// Near 2^53 an F64 stops telling one pixel from the next. Staying under that also keeps every
// distance and transform finite.
pub const max_coordinate = 1e15

// The two zeros are the same number. A NaN is the same as itself, so claims needn't rule one out.
internal spec fn is_same_number(a: F64, b: F64) -> Bool { a == b or identical(a, b) }

// x and y are the top left corner.
pub data Rect { x: F64, y: F64, width: F64, height: F64 }

pub fn Rect.new(x: F64, y: F64, width: F64, height: F64) -> Rect { Rect { x, y, width, height } }

// A NaN fails every comparison, so it's refused too.
internal fn Rect.is_valid(self) -> Bool {
  // Other claims rely on this function, so it's held to the README's limits.
  claim result
    == (-1e15 <= @x <= 1e15
      and -1e15 <= @y <= 1e15
      and 0.0 <= @width <= 1e15
      and 0.0 <= @height <= 1e15)

  @x.abs() <= max_coordinate
    and @y.abs() <= max_coordinate
    and 0.0 <= @width <= max_coordinate
    and 0.0 <= @height <= max_coordinate
}

internal spec fn Rect.is_same_as(self, other: Rect) -> Bool {
  is_same_number(@x, other.x)
    and is_same_number(@y, other.y)
    and is_same_number(@width, other.width)
    and is_same_number(@height, other.height)
}

// The part that two rectangles share. If there's none, its width or its height is zero.
pub fn Rect.intersection(self, other: Rect) -> Rect {
  x = max(@x, other.x)
  y = max(@y, other.y)
  right = min(@x + @width, other.x + other.width)
  bottom = min(@y + @height, other.y + other.height)
  Rect { x, y, width: max(right - x, 0.0), height: max(bottom - y, 0.0) }
}
