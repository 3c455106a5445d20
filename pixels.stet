// Whole pixels: where a box is shown when they're on, and the terms for the claims about that.

part proofs/pixels, proofs/sums

import ./actor { Actor }
import ./geometry { Rect }
import ./motion { Motion, Move, moved, sum_from }
import ./timeline { Timeline, Window }

// Where a box is along x or along y.
data Extent { place: F64, size: F64 }

// A box's left and right edges, or its top and bottom ones, before they're rounded. `start` is
// where the box would be if its moves that are under way hadn't begun.
data Edges { near: F64, far: F64, start: Extent }

internal fn rounded_rect(actor: Actor, timeline: Timeline) -> Rect {
  claim not (result.width < 0.0 or result.height < 0.0)

  x = Edges(actor.x, actor.width, timeline).rounded()
  y = Edges(actor.y, actor.height, timeline).rounded()
  Rect { x: x.place, y: y.place, width: x.size, height: y.size }
}

fn Edges.new(place: Motion, size: Motion, timeline: Timeline) -> Edges {
  Edges {
    near: place.value(timeline),
    far: place.value_plus(size, timeline),
    start: Extent { place: place.start(), size: size.start() },
  }
}

// Rounds the edges and not the size, so that no gap opens between neighbors.
fn Edges.rounded(self) -> Extent {
  claim result.follows_rule_for(self)
  claim result.is_within_half_of(self)
  claim not (result.size < 0.0)
  claim if @start.place.abs() <= 1e15 and 0.0 <= @start.size <= 1e15 {
    if identical((@near, @far), (@start.place, @start.place + @start.size)) { result == @start }
  }

  far_start = @start.place + @start.size
  (near, far) = (shown_edge(@near, @start.place), shown_edge(@far, far_start))

  // The difference of two edges needn't be exactly the size that was supplied.
  are_both_at_start = is_at_start(@near, @start.place) and is_at_start(@far, far_start)
  size = if are_both_at_start { @start.size } else { far - near }
  shown = Extent { place: near, size: max(size, 0.0) }
  proof size_reaches(near, far, size)
  proof rule_keeps_within_half(shown, self)
  shown
}

fn shown_edge(edge: F64, start: F64) -> F64 {
  claim if (edge - start).abs() < 0.5 - 1e-9 {
    result == start
  } else if edge.abs() <= max_edge {
    is_nearest(result, edge)
  }

  claim if edge.abs() <= max_edge { (result - edge).abs() <= 0.5 + 1e-9 + sum_error }

  if is_at_start(edge, start) { start } else { nearest_pixel(edge) }
}

// Floats can leave a number that should be a half just short of one. Up to this far short still
// counts, or two edges that should be the same would often be rounded apart.
const allowance = 1e-9

fn is_at_start(edge: F64, start: F64) -> Bool { (edge - start).abs() < 0.5 - allowance }

// A half goes to the greater number.
fn nearest_pixel(edge: F64) -> F64 { (edge + (0.5 + allowance)).floor() }

// The rest of this file is only for claims. The error in floats grows with the numbers, so the
// claims are for places and sizes up to this, as README.md says.
const max_number = 1e5

// A right or bottom edge is a place plus a size, so it can be twice as far out. The rest is room
// for its error.
const max_edge = 3e5

// Floats near `max_edge` are 6e-11 apart, so a sum or two of them is off by less than this.
const sum_error = 2e-10

// Half a pixel, with room for the allowance of 1e-9 and for `sum_error`.
const half_pixel = 0.5 + 2e-9

// A plain frame's right or bottom edge is another sum than `Edges.far`. Each move can part the two
// by a little more, and this many keep them within 1e-4 (proofs/sums.stet).
const max_moves = 100

// Half a pixel, with room for that 1e-4.
const half_pixel_between_sums = 0.5002

// Whether a box is shown as the rules for whole pixels say, given where a plain frame has it.
internal spec fn is_rounded(shown: Rect, plain: Rect, actor: Actor, timeline: Timeline) -> Bool {
  x = Edges { ..Edges(actor.x, actor.width, timeline), near: plain.x }
  y = Edges { ..Edges(actor.y, actor.height, timeline), near: plain.y }
  horizontal(shown).follows_rule_for(x)
    and vertical(shown).follows_rule_for(y)
    and horizontal(shown).is_within_half_of(x)
    and vertical(shown).is_within_half_of(y)
}

// Whether a box's right and bottom edges are within half a pixel of a plain frame's.
internal spec fn has_far_edges_near(shown: Rect, plain: Rect) -> Bool {
  horizontal(shown).has_far_edge_near(horizontal(plain))
    and vertical(shown).has_far_edge_near(vertical(plain))
}

// Whether a box is within the limits of the proof of `has_far_edges_near`.
internal spec fn has_few_small_moves(actor: Actor, timeline: Timeline) -> Bool {
  is_in_limits(actor.x.so_far(timeline))
    and is_in_limits(actor.y.so_far(timeline))
    and is_in_limits(actor.width.so_far(timeline))
    and is_in_limits(actor.height.so_far(timeline))
}

spec fn is_in_limits(motion: Motion) -> Bool {
  motion.moves.size <= max_moves
    and motion.target.abs() <= max_number
    and every move in motion.moves { move.from.abs() <= max_number }
}

// That proof also needs moves to join up. Transition claims that they do, apart from those that
// began no later than a fade in. They may be a parent's, and are only as exact as its numbers were.
internal spec fn rides_in_smoothly(actor: Actor, timeline: Timeline) -> Bool {
  early_moves_join(actor.x.so_far(timeline), actor)
    and early_moves_join(actor.y.so_far(timeline), actor)
}

spec fn early_moves_join(motion: Motion, actor: Actor) -> Bool {
  every at, move in motion.moves {
    if actor.fades_in_from(move.began) { nearly_leads_to(move, motion.target_after(at + 1)) }
  }
}

spec fn nearly_leads_to(move: Move, to: F64) -> Bool {
  move.distance.abs() <= 3.0 * max_number and (move.from + move.distance - to).abs() <= 1e-9
}

spec fn horizontal(rect: Rect) -> Extent { Extent { place: rect.x, size: rect.width } }

spec fn vertical(rect: Rect) -> Extent { Extent { place: rect.y, size: rect.height } }

spec fn Edges.are_in_range(self) -> Bool { @near.abs() <= max_number and @far.abs() <= max_edge }

// Each edge is at its start or on the nearest whole number, and the far one isn't before the near
// one.
spec fn Extent.follows_rule_for(self, edges: Edges) -> Bool {
  if not edges.are_in_range() { return true }
  far = shown_edge(edges.far, edges.start.place + edges.start.size)
  @place == shown_edge(edges.near, edges.start.place) and @ends_at(max(far, @place))
}

// A size leads exactly from one whole number to another, but fractions add up with some error.
spec fn Extent.ends_at(self, far: F64) -> Bool {
  (@place + @size - far).abs() <= sum_error
    and (@place + @size == far or @place != @place.floor() or far != far.floor())
}

// A half can only go up.
spec fn is_nearest(shown: F64, exact: F64) -> Bool {
  shown == shown.floor() and -0.5 < shown - exact <= half_pixel
}

// Rounding has taken neither edge more than half a pixel.
spec fn Extent.is_within_half_of(self, edges: Edges) -> Bool {
  if not edges.are_in_range() { return true }
  (@place - edges.near).abs() <= half_pixel
    and (@place + @size - max(edges.near, edges.far)).abs() <= half_pixel
}

spec fn Extent.has_far_edge_near(self, plain: Extent) -> Bool {
  if not (plain.place.abs() <= max_number and 0.0 <= plain.size <= max_number) { return true }
  (@place + @size - (plain.place + plain.size)).abs() <= half_pixel_between_sums
}
