import transitions { Layout, Node, Placement, Rect, Transition }

pub fn rect(x: Int, y: Int, width: Int, height: Int) -> Rect {
  Rect(F64(x), F64(y), F64(width), F64(height))
}

pub fn node(key: Str, place: Rect, take children: List<Node> = []) -> Node {
  Node { key, rect: place, children }
}

// Moves at a steady speed for a second, so that the expected numbers are easy to work out.
pub fn between(before: List<Node>, after: List<Node>) -> Transition {
  var transition = Transition(Layout(before), 1s, :linear)
  transition.set_layout(Layout(after), 0s)
  transition
}

pub fn find(frame: [Placement], key: Str) -> Placement {
  frame.first_where(placement => placement.key == key) else panic("{key} isn't drawn")
}

pub fn keys(frame: [Placement]) -> Text { frame.map(placement => placement.key).join(" ") }
