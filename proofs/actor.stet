// Lemmas about where a box shows, with whole pixels on and off.

part of actor

internal proof fn looks_alike(a: Actor, b: Actor, timeline: Timeline) {
  require a.looks_like(b, timeline)
  claim identical(a.on_screen(timeline, true), b.on_screen(timeline, true))
  claim identical(a.on_screen(timeline, false), b.on_screen(timeline, false))
  claim identical(a.opacity_at(timeline), b.opacity_at(timeline))
}

internal proof fn far_edges_are_near(actor: Actor, timeline: Timeline) {
  spec shown = actor.on_screen(timeline, true)
  spec exact = actor.on_screen(timeline, false)
  claim if actor.has_few_small_moves(timeline) { shown.ends_within_half_of(exact) }

  spec edges = actor.edges(timeline)
  if actor.has_few_small_moves(timeline) {
    sum_is_close(actor.x, actor.width, timeline)
    sum_is_close(actor.y, actor.height, timeline)
    ends_near(shown.x, shown.width, edges.left, edges.right, actor.width.value(timeline))
    ends_near(shown.y, shown.height, edges.top, edges.bottom, actor.height.value(timeline))
  }
}
