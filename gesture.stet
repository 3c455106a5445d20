// Scrolls and drags, which move boxes at once, as if every layout had been supplied already moved.

import ./cast { Cast, differs_only_in_places, is_current, position_in }
import ./geometry { Rect, max_coordinate, shifted }
import ./lineage { Lineage }
import ./rewind
import ./timeline { Window }

// Each case holds the key that was to be scrolled or dragged.
pub type GestureError = unknown_key(Text) | invalid_distance(Text)

GestureError is Shown {
  fn text(self) -> Text {
    match self {
      :unknown_key(key) => "the latest layout has no box with the key '{key}'"
      :invalid_distance(key) =>
        "the distance for '{key}', or a place that it leads to, isn't within {max_coordinate} of 0"
    }
  }
}

internal type GestureKind = scroll | drag

internal data Gesture { kind: GestureKind, key: Str, dx: F64, dy: F64 }

// Moves the boxes, and returns whether that changed any of them.
internal fn Gesture.apply(
  self,
  edit cast: Cast,
  lineage: Lineage,
  window: ProofOnly<Window>,
) -> Bool fails GestureError {
  proved require lineage.is_current(window) and is_current(cast, window.timeline, window.latest)
  claim is_current(cast, window.timeline, window.latest) and differs_only_in_places(cast, old cast)
  claim if fails or not result { identical(cast, old cast) }
  claim every at in 0..cast.size {
    if not cast.value_at(at).is_leaving() and (old cast).value_at(at).target().is_valid() {
      cast.value_at(at).target().is_valid()
    }
  }

  if cast.get(@key)?.is_leaving() else true { fail :unknown_key(@key) }
  reached = @reached_in(cast)
  if not @has_valid_distance(cast, reached) { fail :invalid_distance(@key) }

  shares = rewind.shares(self, cast, reached, lineage, window)
  if (@dx == 0.0 and @dy == 0.0) or shares.all(share => share.is_nothing()) { return false }
  for at, share in shares {
    invariant differs_only_in_places(cast, old cast)
    invariant every i in at..cast.size { identical(cast.value_at(i), (old cast).value_at(i)) }
    invariant every i in 0..at {
      cast.value_at(i).is_current(window.timeline, window.latest)
        and identical(
          cast.value_at(i).target(),
          @moved_if(reached[i], (old cast).value_at(i).target()),
        )
    }

    cast.value_at(at).shift(@dx, @dy, share, window)
  }

  true
}

// Says for each box whether the gesture moves the place where it's going.
fn Gesture.reached_in(self, cast: Cast) -> List<Bool> {
  var reached = List<Bool>()
  for key, actor in cast {
    is_inside =
      actor.parent is some(parent) and (parent == @key or reached[position_in(cast, parent)])
    reached.push(is_inside or (@kind is :drag and key == @key))
  }

  reached
}

// Only the latest layout has to stay valid, so a box that's leaving may go anywhere.
fn Gesture.has_valid_distance(self, cast: Cast, reached: [Bool]) -> Bool {
  for at, is_reached in reached {
    actor = cast.value_at(at)
    if is_reached and not actor.is_leaving() and not @moved(actor.target()).is_valid() {
      return false
    }
  }

  @dx.abs() <= max_coordinate and @dy.abs() <= max_coordinate
}

fn Gesture.moved(self, rect: Rect) -> Rect {
  Rect { ..rect, x: shifted(rect.x, @dx), y: shifted(rect.y, @dy) }
}

spec fn Gesture.moved_if(self, is_reached: Bool, rect: Rect) -> Rect {
  if is_reached { @moved(rect) } else { rect }
}
