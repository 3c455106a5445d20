// Layouts and gestures in a form that the model can read, and generators of random ones.

import random
import transitions { Layout, Node, Rect, Transition }
import ./helpers { pick }

// With few keys, layouts share most of them. "a" is in every layout.
pub const all_keys = ["a", "b", "c", "d", "e", "f", "g"]

pub data Entry { key: Text, parent: Text?, rect: Rect, clips: Bool }

// A layout as a flat list, with parents before their children.
pub data Page { at: Duration, entries: List<Entry> }

pub fn Page.entry(self, key: Str) -> Entry? { @entries.first_where(entry => entry.key == key) }

pub fn Page.nodes_in(self, parent: Text?) -> List<Node> {
  @entries.filter(entry => entry.parent == parent).map(entry => Node {
    key: entry.key,
    rect: entry.rect,
    clips_children: entry.clips,
    children: @nodes_in(entry.key),
  })
}

pub fn Page.layout(self) -> Layout { Layout(@nodes_in(none)) }

pub data Gesture { is_drag: Bool, key: Text, dx: F64, dy: F64 }

pub fn Gesture.send(self, edit transition: Transition, now: Duration) {
  if @is_drag {
    transition.drag(@key, @dx, @dy, now)
  } else {
    transition.scroll(@key, @dx, @dy, now)
  }
}

pub fn Gesture.moved(self, rect: Rect) -> Rect { Rect { ..rect, x: rect.x + @dx, y: rect.y + @dy } }

// Whether a gesture moves a box, in a tree that's given by each key's parent.
pub fn Gesture.reaches(self, key: Str, parent_of: fn(Str) -> Text?) -> Bool {
  var next: Text? = if @is_drag { key } else { parent_of(key) }
  while next is some(outer) and outer != @key { next = parent_of(outer) }
  next is not none
}

pub fn Page.after(self, gesture: Gesture) -> Page {
  var page = copy self
  for edit entry in page.entries {
    if gesture.reaches(entry.key, key => @entry(key)?.parent) {
      entry.rect = gesture.moved(entry.rect)
    }
  }

  page
}

pub fn random_gesture(edit rng: random.Rng, latest: Page) -> Gesture {
  usual = if rng.chance(0.8) { rng.choice(latest.entries)?.key } else { none }
  Gesture {
    is_drag: rng.chance(0.4),
    key: usual else pick(edit rng, all_keys),
    dx: if rng.chance(0.3) { 0.0 } else { rng.float() * 100.0 - 50.0 },
    dy: if rng.chance(0.1) { 0.0 } else { rng.float() * 100.0 - 50.0 },
  }
}

fn random_rect(edit rng: random.Rng) -> Rect {
  width = if rng.chance(0.15) { 0.0 } else { 1.0 + rng.float() * 300.0 }
  height = if rng.chance(0.15) { 0.0 } else { 1.0 + rng.float() * 300.0 }
  Rect(rng.float() * 400.0 - 200.0, rng.float() * 400.0 - 200.0, width, height)
}

// Each box usually keeps its parent, and often its rectangle.
pub fn random_layout(edit rng: random.Rng, previous: Page, at: Duration) -> Page {
  var order = all_keys, next = Page { at, entries: [] }
  if rng.chance(0.3) { rng.shuffle(edit order) }
  for key in order {
    if key != "a" and rng.chance(0.25) { continue }
    was = previous.entry(key)
    can_stay =
      was is some(old_entry) and (old_entry.parent.map(p => next.entry(p) is not none) else true)
    parent: Text? = if can_stay and rng.chance(0.8) {
      was?.parent
    } else if rng.chance(0.8) {
      rng.choice(next.entries)?.key
    } else {
      none
    }

    rect = if was is some(same) and rng.chance(0.5) { same.rect } else { random_rect(edit rng) }
    next.entries.push(Entry { key, parent, rect, clips: rng.chance(0.4) })
  }

  next
}

// A chain of a few keys in any order, so that boxes often return, and swap with their ancestors.
pub fn restless_layout(edit rng: random.Rng, at: Duration) -> Page {
  var order = copy all_keys[..3], next = Page { at, entries: [] }
  rng.shuffle(edit order)
  for key in order[..rng.below(4)] {
    parent = next.entries.last()?.key
    next.entries.push(Entry { key, parent, rect: random_rect(edit rng), clips: rng.chance(0.4) })
  }

  next
}
