// A lemma about where a box shows.

part of actor

internal proof fn looks_alike(a: Actor, b: Actor, timeline: Timeline) {
  require a.looks_like(b, timeline)
  claim identical(a.on_screen(timeline, true), b.on_screen(timeline, true))
  claim identical(a.on_screen(timeline, false), b.on_screen(timeline, false))
  claim identical(a.opacity_at(timeline), b.opacity_at(timeline))
}
