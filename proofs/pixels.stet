// Lemmas about how far rounding takes an edge, and about whole numbers in floats.

part of pixels

internal proof fn far_edges_are_near(actor: Actor, timeline: Timeline) {
  require actor.is_current(timeline.window()), actor.is_joined()
  claim if has_few_small_moves(actor, timeline) and rides_in_smoothly(actor, timeline) {
    has_far_edges_near(actor.on_screen(timeline, true), actor.on_screen(timeline, false))
  }

  if has_few_small_moves(actor, timeline) and rides_in_smoothly(actor, timeline) {
    // Each number's moves join up, so each edge's two sums stay close.
    limits_suffice(actor.x, timeline)
    limits_suffice(actor.y, timeline)
    limits_suffice(actor.width, timeline)
    limits_suffice(actor.height, timeline)
    sum_is_close(actor.x, actor.width, timeline)
    sum_is_close(actor.y, actor.height, timeline)
    far_edge_is_near(Edges(actor.x, actor.width, timeline), actor.width.value(timeline))
    far_edge_is_near(Edges(actor.y, actor.height, timeline), actor.height.value(timeline))
  }
}

// A plain frame shows a size that's below zero as zero.
proof fn far_edge_is_near(edges: Edges, size: F64) {
  require size.abs() <= 2e8, (edges.far - (edges.near + size)).abs() <= 1e-4
  claim edges.rounded().has_far_edge_near(Extent { place: edges.near, size: max(size, 0.0) })

  if edges.near.abs() <= max_number and size <= max_number {
    prove -1e9 <= edges.far <= max_edge
    if edges.far < -max_edge { inside_out_has_no_size(edges) }
    spec shown = edges.rounded()
    gaps_add(shown.place + shown.size, max(edges.near, edges.far), edges.near + max(size, 0.0))
  }
}

proof fn gaps_add(shown: F64, unrounded: F64, plain: F64) {
  require unrounded.abs() <= max_edge
  require (shown - unrounded).abs() <= half_pixel, (unrounded - plain).abs() <= 1.1e-4
  claim (shown - plain).abs() <= half_pixel_between_sums
}

// Nothing says that a size stays near zero once it's below it, so this covers one that doesn't.
proof fn inside_out_has_no_size(edges: Edges) {
  require edges.near.abs() <= max_number, -1e9 <= edges.far < -max_edge

  spec shown = edges.rounded()
  claim (shown.place + shown.size - edges.near).abs() <= half_pixel

  prove (shown.place - edges.near).abs() <= half_pixel
  spec far = shown_edge(edges.far, edges.start.place + edges.start.size)
  prove -2e9 <= far <= -2e5
  prove far - shown.place < 0.0
  prove if identical(far, shown.place + edges.start.size) { edges.start.size < 0.0 }
  prove shown.size == 0.0
}

proof fn rule_keeps_within_half(shown: Extent, edges: Edges) {
  claim if shown.follows_rule_for(edges) { shown.is_within_half_of(edges) }

  if shown.follows_rule_for(edges) and edges.are_in_range() {
    spec far = shown_edge(edges.far, edges.start.place + edges.start.size)
    prove (shown.place - edges.near).abs() <= 0.5 + 1.3e-9
    prove (far - edges.far).abs() <= 0.5 + 1.3e-9
    greater_edge_is_near(shown.place, far, shown.place + shown.size, edges)
  }
}

proof fn greater_edge_is_near(near: F64, far: F64, end: F64, edges: Edges) {
  require edges.are_in_range(), (end - max(far, near)).abs() <= sum_error
  require (near - edges.near).abs() <= 0.5 + 1.3e-9, (far - edges.far).abs() <= 0.5 + 1.3e-9
  claim (end - max(edges.near, edges.far)).abs() <= half_pixel
}

// A size leads from one edge to the other, whether it was worked out from them or they from it.
proof fn size_reaches(near: F64, far: F64, size: F64) {
  spec is_small = near.abs() <= max_number + 1.0 and far.abs() <= max_edge + 1.0
  claim if is_small and (identical(size, far - near) or identical(far, near + size)) {
    Extent { place: near, size: max(size, 0.0) }.ends_at(max(far, near))
  }

  if is_small and identical(far, near + size) {
    sum_reaches(near, size)
  } else if is_small {
    difference_reaches(near, far)
  }
}

proof fn sum_reaches(near: F64, size: F64) {
  require near.abs() <= max_number + 1.0, (near + size).abs() <= max_edge + 1.0
  claim Extent { place: near, size: max(size, 0.0) }.ends_at(max(near + size, near))

  prove near + max(size, 0.0) == max(near + size, near)
}

proof fn difference_reaches(near: F64, far: F64) {
  require near.abs() <= max_number + 1.0, far.abs() <= max_edge + 1.0
  claim Extent { place: near, size: max(far - near, 0.0) }.ends_at(max(far, near))

  if far > near {
    prove far - near > 0.0
    prove (near + (far - near) - far).abs() <= sum_error
    if is_small_and_whole(near) and is_small_and_whole(far) { size_is_exact(near, far) }
  } else {
    prove near + max(far - near, 0.0) == near
  }
}

// Whole numbers add up with no error, so a size leads from one rounded edge exactly to the other.
proof fn size_is_exact(near: F64, far: F64) {
  require is_small_and_whole(near), is_small_and_whole(far)
  claim near + (far - near) == far

  spec a = as_int(near)
  spec b = as_int(far)
  equal_floats_agree(far, near, F64(b), F64(a))
  equal_floats_agree(near, far - near, F64(a), F64(b - a))
}

spec fn is_small_and_whole(number: F64) -> Bool { number.abs() <= 1e6 and number == number.floor() }

spec fn as_int(number: F64) -> Int {
  require number.abs() <= 1e6
  claim F64(result) == number.floor() and -1_000_001 <= result <= 1_000_001

  number.floor().to_int() else 0
}

// Equal floats needn't be identical, since 0 equals -0.
proof fn equal_floats_agree(a: F64, b: F64, c: F64, d: F64) {
  require a == c, b == d, a.abs() <= 1e7, b.abs() <= 1e7
  claim a - b == c - d and a + b == c + d
}
