// The trees that a caller supplies, and the checked, flat form that the rest of the package reads.

import ./cast { Cast }
import ./geometry { Rect, max_coordinate }

// A box, and the boxes inside it. Later children are drawn over earlier ones.
pub data Node {
  key: Text,   // This matches the box with the one that has the same key in another layout.
  rect: Rect,  // It's in page coordinates, and not relative to the parent.
  clips_children: Bool = false,
  children: List<Node> = [],
}

// Each case holds the key of the box that's at fault.
pub type LayoutError = duplicate_key(Text) | invalid_rect(Text)

LayoutError is Shown {
  fn text(self) -> Text {
    match self {
      :duplicate_key(key) => "more than one box has the key '{key}'"
      :invalid_rect(key) =>
        "box '{key}' has a negative size, or a number that isn't within {max_coordinate} of 0"
    }
  }
}

// Where a layout puts one box.
internal data Slot { parent: Text?, rect: Rect, clips_children: Bool }

// A page's boxes, with distinct keys and valid rectangles.
pub type Layout {
  // These are in tree order: each box is followed by its descendants, and then its next sibling.
  internal readonly slots: Map<Text, Slot>,
}
  claim every _, slot in @slots { slot.rect.is_valid() }
  claim lists_parents_first(@slots)

type Visit { node: read Node, parent: Str? }

// Checks a page's trees. Later roots are drawn over earlier ones.
pub fn Layout.new(roots: [Node]) -> Layout fails LayoutError {
  spec supplied = flattened(roots, none)

  // The layout has just the trees' boxes, in their order, each with its own rectangle and parent.
  claim if succeeds { identical(result.slots.entry_list(), supplied) }

  // Trees are only refused for a repeated key or an invalid rectangle.
  claim succeeds
    == (supplied.all_distinct(box => box.key) and supplied.all(box => box.value.rect.is_valid()))

  claim never panics
  claim terminates

  // The walk keeps its own stack, so that a deep tree can't overflow the call stack.
  var slots = Map<Text, Slot>(), pending = List<Visit>()
  for at, root in reverse roots {
    invariant identical(unvisited(pending), flattened(roots[at..], none))
    invariant has_parents_of(slots, pending)

    pending.push(Visit { node: root, parent: none })
  }

  while pending.pop() is some(visit) {
    invariant identical(slots.entry_list() + unvisited(pending), supplied)
    invariant every box in slots.entry_list() { box.value.rect.is_valid() }
    invariant lists_parents_first(slots) and has_parents_of(slots, pending)
    decreases unvisited(pending).size

    node = visit.node
    prove identical(supplied[slots.size].value.rect, node.rect)
    prove supplied[slots.size].key == node.key
    if not node.rect.is_valid() { fail :invalid_rect(node.key) }
    if slots.has(node.key) { fail :duplicate_key(node.key) }
    slots[node.key] = Slot {
      parent: visit.parent,
      rect: node.rect,
      clips_children: node.clips_children,
    }

    spec later = unvisited(pending)
    for at, child in reverse node.children {
      invariant identical(unvisited(pending), flattened(node.children[at..], node.key) + later)
      invariant has_parents_of(slots, pending)

      pending.push(Visit { node: child, parent: node.key })
    }
  }

  prove identical(slots.entry_list(), supplied)
  prove every at in 0..supplied.size { supplied[at].value.rect.is_valid() }
  Layout { slots }
}

// The same boxes, each where the cast has it going. Only proofs need this, to follow a scroll or a
// drag.
internal fn Layout.at_targets_of(self, cast: Cast) -> Layout {
  proved require every key, _ in @slots {
    cast.get(key) is some(actor) and actor.target().is_valid()
  }

  claim every key: Text { result.slots.position(key) == @slots.position(key) }
  claim every key, slot in result.slots {
    @slots.get(key) is some(was) and identical(slot, Slot { ..was, rect: cast[key].target() })
  }

  claim never panics
  claim terminates

  var slots = copy @slots
  for key, edit slot in slots { slot.rect = cast[key].target() }
  prove every at in 0..slots.size {
    slots.key_at(at) == @slots.key_at(at)
      and slots.value_at(at).parent == @slots.value_at(at).parent
  }

  Layout { slots }
}

// Whether one box is inside another, at any depth.
internal spec fn Layout.is_inside(self, key: Text, outer: Str) -> Bool {
  decreases @slots.position(key) else 0

  @slots.get(key) is some(slot)
    and slot.parent is some(parent)
    and (parent == outer or @is_inside(parent, outer))
}

// Some trees' boxes in tree order, each with the key of the box that it's directly inside.
internal spec fn flattened(nodes: [Node], parent: Text?) -> [MapEntry<Text, Slot>] {
  nodes.flat_map(node => subtree(node, parent))
}

spec fn subtree(node: Node, parent: Text?) -> [MapEntry<Text, Slot>] {
  slot = Slot { parent, rect: node.rect, clips_children: node.clips_children }
  [MapEntry { key: node.key, value: slot }]
    + node.children.flat_map(child => subtree(child, node.key))
}

// The boxes that a walk has yet to reach, in the order that it will reach them.
spec fn unvisited(pending: [Visit]) -> [MapEntry<Text, Slot>] {
  next = pending.last() else return []
  subtree(next.node, next.parent) + unvisited(pending[..pending.size - 1])
}

spec fn lists_parents_first(slots: Map<Text, Slot>) -> Bool {
  every at in 0..slots.size {
    if slots.value_at(at).parent is some(parent) { slots.position(parent) is some(i) and i < at }
  }
}

spec fn has_parents_of(slots: Map<Text, Slot>, pending: [Visit]) -> Bool {
  every visit in pending {
    if visit.parent is some(parent) { slots.has(parent) }
  }
}
