import random
import transitions { Layout, Node, Placement, PositiveDuration, Rect, Transition }

pub fn rect(x: Int, y: Int, width: Int, height: Int) -> Rect {
  Rect(F64(x), F64(y), F64(width), F64(height))
}

pub fn node(key: Str, place: Rect, take children: List<Node> = []) -> Node {
  Node { key, rect: place, children }
}

pub fn clipping(key: Str, place: Rect, take children: List<Node> = []) -> Node {
  Node { key, rect: place, clips_children: true, children }
}

// Moves at a steady speed from 0s, so that the expected numbers are easy to work out.
pub fn between(
  before: [Node],
  after: [Node],
  duration: PositiveDuration = 1s,
  whole_pixels: Bool = false,
) -> Transition {
  var transition = Transition(Layout(before), duration, :linear, whole_pixels)
  transition.set_layout(Layout(after), 0s)
  transition
}

pub fn rounded_between(before: [Node], after: [Node]) -> Transition {
  between(before, after, 400ms, whole_pixels: true)
}

// Draws a frame, and returns where it has one box.
pub fn shown(edit transition: Transition, key: Str, now: Duration) -> Rect {
  find(transition.frame(now), key).on_screen
}

pub fn find(frame: [Placement], key: Str) -> Placement {
  frame.first_where(placement => placement.key == key) else panic("{key} isn't drawn")
}

pub fn keys(frame: [Placement]) -> Text { frame.map(placement => placement.key).join(" ") }

// Finds where a nested renderer would put a box, from the rectangles and local transforms alone.
pub fn rendered(frame: [Placement], key: Str) -> Rect {
  var place = find(frame, key).rect, next: Text? = key
  while next is some(current) {
    box = find(frame, current)
    place = Rect {
      x: box.rect.x + box.transform.dx + (place.x - box.rect.x) * box.transform.scale_x,
      y: box.rect.y + box.transform.dy + (place.y - box.rect.y) * box.transform.scale_y,
      width: place.width * box.transform.scale_x,
      height: place.height * box.transform.scale_y,
    }

    next = box.parent
  }

  place
}

// Allows for rounding. A NaN isn't near anything.
pub fn is_near(a: Rect, b: Rect, tolerance: F64 = 1e-6) -> Bool {
  [a.x - b.x, a.y - b.y, a.width - b.width, a.height - b.height].all(gap => gap.abs() < tolerance)
}

pub fn pick<T: Copy>(edit rng: random.Rng, choices: [T]) -> T { choices[rng.below(choices.size)] }
