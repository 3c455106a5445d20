// How much of a scroll or a drag one box gets. That can differ from one layout to the next, since a
// box may have been inside the key in only some of them.

import ./timeline { Window }

// The layouts that arrived before this time get the distance this many times.
data Turn { at: Duration, times: F64 }

// The turns are newest first, and `latest` is for the layouts that came after them all.
internal type Share { internal readonly latest: F64, turns: List<Turn> }

internal fn Share.new(latest: F64) -> Share { Share { latest, turns: [] } }

internal fn Share.is_nothing(self) -> Bool { @latest == 0.0 and @turns.is_empty() }

internal fn Share.earliest(self) -> F64 { @times_after(0) }

// `time` is no later than any that was given before.
internal fn Share.set_before(edit self, time: Duration, times: F64) {
  if @turns.last()?.at == time { _ = @turns.pop() }
  @turns.push(Turn { at: time, times })
}

// The share once the first few turns have passed.
internal fn Share.times_after(self, count: Size) -> F64 {
  @turns.get(@turns.size - 1 - count)?.times else @latest
}

// When the share next changes, once the first few turns have passed.
internal fn Share.turn_after(self, count: Size) -> Duration? {
  @turns.get(@turns.size - 1 - count)?.at
}

internal spec fn Share.turn_count(self) -> Int { @turns.size }

internal spec fn Share.is_current(self, window: Window) -> Bool {
  every turn in @turns { window.has(turn.at) }
}
