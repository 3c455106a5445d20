// How far along a change is, given when it began.

// The shape of a move. None of these overshoots, so a size never goes below zero.
pub type Easing = ease_in_out | ease_out | linear

// Takes the share of the time that has passed, and returns the share of the distance.
table eased(easing: Easing, t: F64) -> F64 {
  :ease_in_out | _ => t * t * (3.0 - 2.0 * t)
  :ease_out    | _ => t * (3.0 - t * (3.0 - t))
  :linear      | _ => t
}

// A change that took no time would be a jump.
pub type PositiveDuration = Duration where it > 0s

// Every change takes the same time, so changes end in the order in which they began.
internal data Timeline { now: Duration, duration: PositiveDuration, easing: Easing }

internal fn Timeline.is_over(self, began: Duration) -> Bool { @now - began >= @duration }

// Runs from 0 to 1, for a change that has begun and isn't over.
internal fn Timeline.progress(self, began: Duration) -> F64 {
  eased(@easing, F64((@now - began).micros()) / F64(@duration.micros()))
}

// For proofs: the times at which a change that's still under way can have begun. `arrived` is the
// time of the latest layout, since no change begins after that.
internal data Window { timeline: Timeline, arrived: Duration }

// The window just as a layout arrives.
internal spec fn Timeline.window(self) -> Window { Window { timeline: self, arrived: @now } }

internal spec fn Window.has(self, began: Duration) -> Bool {
  began <= @arrived and not @timeline.is_over(began)
}
