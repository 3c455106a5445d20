// One box's journey through the layouts.

import ./geometry { Rect }
import ./layout { Slot }
import ./motion { Motion }
import ./timeline { Timeline }

// The motions are in page coordinates, so a box's course doesn't depend on its ancestors'.
internal type Actor {
  internal readonly parent: Text?,
  internal readonly clips_children: Bool,
  lifted_at: Duration?,  // When it changed parents, if it hasn't landed yet.
  x: Motion,
  y: Motion,
  width: Motion,
  height: Motion,
}

internal fn Actor.resting_in(slot: Slot) -> Actor {
  Actor {
    parent: slot.parent,
    clips_children: slot.clips_children,
    lifted_at: none,
    x: Motion.resting_at(slot.rect.x),
    y: Motion.resting_at(slot.rect.y),
    width: Motion.resting_at(slot.rect.width),
    height: Motion.resting_at(slot.rect.height),
  }
}

// Sends the box to its place in a new layout.
internal fn Actor.move_to(edit self, slot: Slot, timeline: Timeline) {
  if slot.parent != @parent { @lifted_at = timeline.now }
  @parent = slot.parent
  @clips_children = slot.clips_children
  @x.aim_at(slot.rect.x, timeline)
  @y.aim_at(slot.rect.y, timeline)
  @width.aim_at(slot.rect.width, timeline)
  @height.aim_at(slot.rect.height, timeline)
}

// This has to be called whenever the timeline advances.
internal fn Actor.advance(edit self, timeline: Timeline) {
  if @lifted_at is some(began) and timeline.is_over(began) { @lifted_at = none }
  @x.drop_finished_moves(timeline)
  @y.drop_finished_moves(timeline)
  @width.drop_finished_moves(timeline)
  @height.drop_finished_moves(timeline)
}

internal fn Actor.is_lifted(self) -> Bool { @lifted_at is not none }

internal fn Actor.is_at_rest(self) -> Bool {
  not @is_lifted()
    and @x.is_at_rest()
    and @y.is_at_rest()
    and @width.is_at_rest()
    and @height.is_at_rest()
}

internal fn Actor.target(self) -> Rect { Rect(@x.target, @y.target, @width.target, @height.target) }

internal fn Actor.on_screen(self, timeline: Timeline) -> Rect {
  // Rounding can take a size that's nearly zero just below it.
  Rect {
    x: @x.value(timeline),
    y: @y.value(timeline),
    width: max(@width.value(timeline), 0.0),
    height: max(@height.value(timeline), 0.0),
  }
}
