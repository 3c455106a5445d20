// Scrolls and drags, which move boxes at once, as if every layout had been supplied already moved.

part proofs/gesture

import ./cast {
  Cast, differs_only_in_places, is_at_rest, is_bound_for, is_current, is_grounded, is_joined,
  lists_parents_first, position_in,
}
import ./geometry { Rect, max_coordinate }
import ./layout { Layout, Slot }
import ./lineage { Lineage }
import ./rewind
import ./timeline { Window }

// Each case holds the key that was to be scrolled or dragged.
pub type GestureError = unknown_key(Text) | invalid_distance(Text)

GestureError is Shown {
  fn text(self) -> Text {
    match self {
      :unknown_key(key) => "the latest layout has no box with the key '{key}'"
      :invalid_distance(key) =>
        "the distance for '{key}', or a place that it leads to, isn't within {max_coordinate} of 0"
    }
  }
}

internal type GestureKind = scroll | drag

internal data Gesture { kind: GestureKind, key: Str, dx: F64, dy: F64 }

// Moves the boxes, and returns whether that changed any of them.
internal fn Gesture.apply(
  self,
  edit cast: Cast,
  lineage: Lineage,
  latest: ProofOnly<Layout>,
  window: ProofOnly<Window>,
) -> Bool fails GestureError {
  proved require is_bound_for(cast, latest) and lists_parents_first(cast)
  proved require lineage.is_current(window) and is_current(cast, window)
  proved require lineage.is_in_flight(cast)
  claim lineage.is_in_flight(cast)
  claim if is_joined(old cast) { is_joined(cast) }
  claim is_at_rest(cast) == is_at_rest(old cast)
  claim is_current(cast, window) and differs_only_in_places(cast, old cast)
  claim if @kind is :scroll { identical(cast.get(@key), (old cast).get(@key)) }
  claim every key, was in old cast {
    if was.has_no_moves() and (key == @key or is_grounded(old cast)) {
      cast.get(key) is some(actor) and actor.has_no_moves()
    }
  }

  claim if fails or not result { identical(cast, old cast) }
  claim if @refusal_by(latest) is some(reason) { fails error and error == reason } else { succeeds }
  claim if succeeds {
    every key, slot in latest.slots {
      cast.get(key) is some(actor)
        and actor.target().is_valid()
        and actor.target() == @place_of(latest, key, slot.rect)
    }
  }

  if cast.get(@key)?.is_leaving() else true { fail :unknown_key(@key) }
  reached = @reached_in(cast, latest)
  prove every key, slot in latest.slots {
    cast.get(key) is some(actor)
      and actor.target().is_valid()
      and actor.target() == slot.rect
      and @moves_alike(actor.target(), slot.rect)
  } by {
    equal_rects_move_alike(self, cast[key].target(), slot.rect)
  }

  prove @has_valid_distance(cast, reached) == (@refusal_by(latest) is none)
  if not @has_valid_distance(cast, reached) { fail :invalid_distance(@key) }

  prove if is_grounded(cast) { lineage.has_no_flights() }
  prove if is_at_rest(cast) { lineage.has_no_flights() }
  shares = rewind.shares(self, cast, reached, lineage, window)
  if (@dx == 0.0 and @dy == 0.0) or shares.all(share => share.is_nothing()) { return false }
  for at, share in shares {
    invariant differs_only_in_places(cast, old cast)
    invariant if is_joined(old cast) { is_joined(cast) }
    invariant is_at_rest(cast) == is_at_rest(old cast)
    invariant if @kind is :scroll { identical(cast.get(@key), (old cast).get(@key)) }
    invariant every i in 0..cast.size {
      if (old cast).value_at(i).has_no_moves() and shares[i].turn_count() == 0 {
        cast.value_at(i).has_no_moves()
      }
    }

    invariant every i in at..cast.size { identical(cast.value_at(i), (old cast).value_at(i)) }
    invariant every i in 0..at {
      cast.value_at(i).is_current(window)
        and (not (old cast).value_at(i).target().is_valid()
          or cast.value_at(i).target() == @moved_if(reached[i], (old cast).value_at(i).target()))
    }

    cast.value_at(at).shift(@dx, @dy, share, window)
  }

  true
}

// Says for each box whether the gesture moves the place where it's going.
fn Gesture.reached_in(self, cast: Cast, latest: ProofOnly<Layout>) -> List<Bool> {
  proved require is_bound_for(cast, latest) and lists_parents_first(cast)
  claim result.size == cast.size and @agrees_with(result, cast, latest)
  claim if cast.position(@key) is some(own) { result[own] == (@kind is :drag) }

  var reached = List<Bool>()
  for key, actor in cast {
    // Parents come first, so nothing before the key's own box is inside it.
    invariant if cast.position(@key) is some(own) {
      every at, is_reached in reached { at > own or is_reached == (at == own and @kind is :drag) }
    }

    is_inside =
      actor.parent is some(parent) and (parent == @key or reached[position_in(cast, parent)])
    reached.push(is_inside or (@kind is :drag and key == @key))
  }

  reached
}

// Only the latest layout has to stay valid, so a box that's leaving may go anywhere.
fn Gesture.has_valid_distance(self, cast: Cast, reached: [Bool]) -> Bool {
  for at, is_reached in reached {
    actor = cast.value_at(at)
    if is_reached and not actor.is_leaving() and not @moved(actor.target()).is_valid() {
      return false
    }
  }

  @dx.abs() <= max_coordinate and @dy.abs() <= max_coordinate
}

fn Gesture.moved(self, rect: Rect) -> Rect { Rect { ..rect, x: rect.x + @dx, y: rect.y + @dy } }

spec fn Gesture.moved_if(self, is_reached: Bool, rect: Rect) -> Rect {
  if is_reached { @moved(rect) } else { rect }
}

spec fn Gesture.agrees_with(self, reached: [Bool], cast: Cast, layout: Layout) -> Bool {
  every at, is_reached in reached {
    at < cast.size
      and (not layout.slots.has(cast.key_at(at)) or is_reached == @reaches(layout, cast.key_at(at)))
  }
}

spec fn Gesture.reaches(self, layout: Layout, key: Text) -> Bool {
  layout.is_inside(key, @key) or (@kind is :drag and key == @key)
}

// Where the gesture puts one of a layout's boxes.
internal spec fn Gesture.place_of(self, layout: Layout, key: Text, was: Rect) -> Rect {
  if not @reaches(layout, key) { return was }
  Rect { ..was, x: was.x + @dx, y: was.y + @dy }
}

internal spec fn Gesture.refusal_by(self, layout: Layout) -> GestureError? {
  if not layout.slots.has(@key) { return :unknown_key(@key) }
  is_valid = -1e15 <= @dx <= 1e15
    and -1e15 <= @dy <= 1e15
    and every key, slot in layout.slots { @place_of(layout, key, slot.rect).is_valid() }

  if is_valid { none } else { :invalid_distance(@key) }
}

// The boxes that the gesture reaches have moved by its distance, and nothing else has changed.
internal spec fn Gesture.leads_from(self, before: Layout, after: Layout) -> Bool {
  (every key: Text { after.slots.position(key) == before.slots.position(key) })
    and every key, was in before.slots {
      after.slots.get(key) == Slot { ..was, rect: @place_of(before, key, was.rect) }
    }
}
