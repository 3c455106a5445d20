// The trees that a caller supplies, and the checked, flat form that the rest of the package reads.

import ./geometry { Rect, max_coordinate }

// A box, and the boxes inside it. Later children are drawn over earlier ones.
pub data Node {
  key: Text,   // This matches the box with the one that has the same key in another layout.
  rect: Rect,  // It's in page coordinates, and not relative to the parent.
  clips_children: Bool = false,
  children: List<Node> = [],
}

// Each case holds the key of the box that's at fault.
pub type LayoutError = duplicate_key(Text) | invalid_rect(Text)

LayoutError is Shown {
  fn text(self) -> Text {
    match self {
      :duplicate_key(key) => "more than one box has the key '{key}'"
      :invalid_rect(key) =>
        "box '{key}' has a negative size, or a number that isn't within {max_coordinate} of 0"
    }
  }
}

// Where a layout puts one box.
internal data Slot { parent: Text?, rect: Rect, clips_children: Bool }

// A page's boxes, with distinct keys and valid rectangles.
pub type Layout {
  // These are in tree order: each box is followed by its descendants, and then its next sibling.
  internal readonly slots: Map<Text, Slot>,
}
  claim every _, slot in @slots { slot.rect.is_valid() }

type Visit { node: read Node, parent: Str? }

// Checks a page's trees. Later roots are drawn over earlier ones.
pub fn Layout.new(roots: [Node]) -> Layout fails LayoutError {
  // The walk keeps its own stack, so that a deep tree can't overflow the call stack.
  var slots = Map<Text, Slot>(), pending = List<Visit>()
  for root in reverse roots { pending.push(Visit { node: root, parent: none }) }
  while pending.pop() is some(visit) {
    node = visit.node
    if not node.rect.is_valid() { fail :invalid_rect(node.key) }
    if slots.has(node.key) { fail :duplicate_key(node.key) }
    slots[node.key] = Slot {
      parent: visit.parent,
      rect: node.rect,
      clips_children: node.clips_children,
    }

    for child in reverse node.children { pending.push(Visit { node: child, parent: node.key }) }
  }

  Layout { slots }
}
