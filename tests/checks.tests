// Holds frames against the rules, and against the model.

import transitions { Node, Placement, Rect, Transition }
import ./helpers { find, is_near, rendered }
import ./model { History, duration, on_whole_pixels }
import ./pages { Gesture, Page, all_keys }

pub fn expect_frame(history: History, frame: [Placement], now: Duration) {
  count = history.layouts.size
  for key in all_keys {
    expect frame.count(box => box.key == key)
      == if history.is_on_page(key, count, now) { 1 } else { 0 }
  }

  for box in frame {
    entry = history.latest_entry(box.key, count) else panic("it's on the page")
    expect box.is_lifted == history.is_lifted(box.key, now)
    expect box.is_leaving == (history.layouts[count - 1].entry(box.key) is none)
    expect box.parent == if box.is_lifted { none } else { entry.parent }
    expect box.clips_children == entry.clips

    expect (box.opacity - history.opacity(box.key, now)).abs() < 1e-9
    expect is_near(box.on_screen, history.mean_rect(box.key, now))
    expect_laid_out(box, history.place(box.key, count - 1, count))
    expect is_near(rendered(frame, box.key), box.on_screen)
    expect_clip(frame, box)
  }

  expect frame.map(box => box.key) == history.drawing_order(now)
  expect_nesting(frame)
}

// The two frames are for the same calls, with whole pixels on and off.
pub fn expect_rounded(history: History, frame: [Placement], exact: [Placement], now: Duration) {
  count = history.layouts.size
  expect frame.map(apart_from_geometry) == exact.map(apart_from_geometry)
  for at, box in frame {
    (unrounded, start) = (exact[at].on_screen, history.start(box.key, now))
    expect is_near(box.on_screen, on_whole_pixels(unrounded, start), 1e-9)
    if unrounded == exact[at].rect and unrounded == start { expect box.on_screen == unrounded }
    expect_laid_out(box, history.place(box.key, count - 1, count))
    expect is_near(rendered(frame, box.key), box.on_screen)
    expect_clip(frame, box)
  }
}

// The frames are for the same calls, with whole pixels on and off. The plain one's sums are only
// good to about 15 digits of the largest number that has gone into them.
pub fn expect_within_half(frame: [Placement], exact: [Placement], largest: F64) {
  limit = 0.5 + 2e-9 + largest * 2e-15
  for at, box in frame {
    (rounded, place) = (box.on_screen, exact[at].on_screen)
    expect (rounded.x + rounded.width).is_near(place.x + place.width, limit)
    expect (rounded.y + rounded.height).is_near(place.y + place.height, limit)
  }
}

fn apart_from_geometry(box: Placement) -> (Text, Text?, Bool, Bool, Bool, F64) {
  (box.key, box.parent, box.is_lifted, box.is_leaving, box.clips_children, box.opacity)
}

// A box is laid out where it's going, and at that size unless the scale would be over a million.
fn expect_laid_out(box: Placement, goal: Rect) {
  expect is_near(box.rect, Rect {
    ..goal,
    width: usable_size(goal.width, box.on_screen.width),
    height: usable_size(goal.height, box.on_screen.height),
  })
}

fn usable_size(supplied: F64, shown: F64) -> F64 {
  if max(supplied, shown) > min(supplied, shown) * 1e6 { shown } else { supplied }
}

fn expect_clip(frame: [Placement], box: Placement) {
  var clips = List<Rect>(), next = box.parent
  while next is some(key) {
    ancestor = find(frame, key)
    if ancestor.clips_children { clips.push(ancestor.on_screen) }
    next = ancestor.parent
  }

  expect (box.clip is none) == clips.is_empty()
  clip = box.clip else return
  (x, y) = (largest(clips, r => r.x), largest(clips, r => r.y))
  (right, bottom) = (-largest(clips, r => -r.x - r.width), -largest(clips, r => -r.y - r.height))
  expect is_near(clip, Rect(x, y, max(right - x, 0.0), max(bottom - y, 0.0)))
}

fn largest(rects: [Rect], of: fn(Rect) -> F64) -> F64 {
  var most = -F64.infinity()
  for rect in rects { most = max(most, of(rect)) }
  most
}

// Each box is followed by all its descendants, and only lifted boxes start after a lifted one.
fn expect_nesting(frame: [Placement]) {
  var open = List<Text>(), is_above_page = false
  for box in frame {
    while not open.is_empty() and open.last() != box.parent { _ = open.pop() }
    expect open.last() == box.parent
    open.push(box.key)
    if box.parent is none and is_above_page { expect box.is_lifted }
    if box.is_lifted { is_above_page = true }
  }
}

// Nothing that was showing has moved or faded, and nothing else shows yet.
pub fn expect_no_jump(before: [Placement], after: [Placement]) {
  for box in before {
    expect find(after, box.key).on_screen == box.on_screen
    expect find(after, box.key).opacity == box.opacity
  }

  expect after.all(box => box.opacity == 0.0 or before.any(earlier => earlier.key == box.key))
}

// In a microsecond no box goes far, even as a change begins or ends, and none vanishes while it
// shows.
pub fn expect_small_step(before: [Placement], after: [Placement]) {
  for box in before {
    if after.first_where(later => later.key == box.key) is some(later) {
      expect is_near(later.on_screen, box.on_screen, 0.01)
    } else {
      expect box.opacity < 1e-4
    }
  }
}

// Returns what a frame should be when it's at rest, in the order of the caller's trees.
fn resting(nodes: [Node]) -> List<(Text, Rect)> {
  nodes.flat_map(node => [(node.key, node.rect)] + resting(node.children))
}

pub fn expect_exact_end(edit transition: Transition, latest: Page) {
  end = transition.frame(latest.at + duration)
  expect transition.is_settled()
  expect end.map(box => (box.key, box.rect)) == resting(latest.nodes_in(none))
  expect end.all(box => box.on_screen == box.rect and box.transform.is_identity())
  expect end.all(box => box.opacity == 1.0 and not box.is_lifted)
}

// A dragged box has gone the whole distance, a scrolled one has stayed, and no box has gone
// further. If nothing is lifted, everything inside the key has gone all the way, and nothing else
// has moved.
pub fn expect_moved_at_once(gesture: Gesture, before: [Placement], after: [Placement]) {
  expect after.map(apart_from_place) == before.map(apart_from_place)
  is_grounded = not before.any(box => box.is_lifted)
  for at, box in before {
    expect is_part_of(after[at].on_screen.x - box.on_screen.x, gesture.dx)
    expect is_part_of(after[at].on_screen.y - box.on_screen.y, gesture.dy)
    if not (is_grounded or box.key == gesture.key) { continue }
    if gesture.reaches(box.key, key => find(before, key).parent) {
      expect is_near(after[at].on_screen, gesture.moved(box.on_screen))
    } else {
      expect after[at].on_screen == box.on_screen
    }
  }
}

fn is_part_of(moved: F64, distance: F64) -> Bool {
  min(distance, 0.0) - 1e-9 <= moved <= max(distance, 0.0) + 1e-9
}

fn apart_from_place(box: Placement) -> (Text, Text?, Bool, F64, F64, F64) {
  (box.key, box.parent, box.is_lifted, box.opacity, box.on_screen.width, box.on_screen.height)
}
