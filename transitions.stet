// Matches boxes between nested layouts by their keys, and carries each from its old place to its
// new one.

pub module

import ./geometry
import ./layout

pub type Rect = geometry.Rect
pub type Node = layout.Node
pub type Layout = layout.Layout
pub type LayoutError = layout.LayoutError
