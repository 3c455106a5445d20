// Turns the boxes' state at one moment into instructions for drawing them.

import ./actor { Actor }
import ./geometry { Rect }
import ./timeline { Timeline }

// How to draw one box in one frame.
pub data Placement {
  key: Text,
  parent: Text?,    // The box to draw this one inside, which comes earlier in the frame.
  on_screen: Rect,  // Where the box appears.
}

// Returns the boxes from back to front. The actors have to be in tree order.
internal fn draw(actors: Map<Text, Actor>, timeline: Timeline) -> List<Placement> {
  actors.map((key, actor) => Placement {
    key,
    parent: actor.parent,
    on_screen: actor.on_screen(timeline),
  })
}
