// Whether a scroll or a drag moves one box. That can differ from one layout to the next, since a
// box may have been inside the key in only some of them.

import ./timeline { Window }

// Whether the box moves in the layouts that arrived before this time.
data Turn { at: Duration, is_moved: Bool }

// The turns are newest first, and `is_moved_last` is for the layouts that came after them all.
internal type Share { internal readonly is_moved_last: Bool, turns: List<Turn> }
  claim every j in 0..@turns.size {
    every i in 0..j { @turns[i].at >= @turns[j].at }
  }

internal fn Share.new(is_moved_last: Bool) -> Share { Share { is_moved_last, turns: [] } }

internal fn Share.is_nothing(self) -> Bool { not @is_moved_last and @turns.is_empty() }

internal fn Share.is_moved_first(self) -> Bool { @is_moved_after(0) }

internal fn Share.set_before(edit self, time: Duration, is_moved: Bool) {
  proved require @has_no_turn_before(time)
  claim @has_no_turn_before(time)

  if @turns.last()?.at == time { _ = @turns.pop() }
  @turns.push(Turn { at: time, is_moved })
}

// The share once the first few turns have passed.
fn Share.is_moved_after(self, count: Size) -> Bool {
  @turns.get(@turns.size - 1 - count)?.is_moved else @is_moved_last
}

// How far the box moves once the first few turns have passed.
internal fn Share.distance_after(self, distance: F64, count: Size) -> F64 {
  if @is_moved_after(count) { distance } else { 0.0 }
}

// When the share next changes, once the first few turns have passed.
internal fn Share.turn_after(self, count: Size) -> Duration? {
  @turns.get(@turns.size - 1 - count)?.at
}

internal spec fn Share.turn_count(self) -> Int { @turns.size }

internal spec fn Share.is_current(self, window: Window) -> Bool {
  every turn in @turns { window.has(turn.at) }
}

internal spec fn Share.has_no_turn_before(self, time: Duration) -> Bool {
  every turn in @turns { turn.at >= time }
}
