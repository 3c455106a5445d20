// One number that's on its way to a target, such as a box's width.
//
// A new target doesn't cancel the moves that are under way. It adds one more, which covers the
// distance from the old target to the new one. So the number keeps its value and its momentum, and
// is always a weighted mean of its targets. The weights depend only on when the targets arrived, so
// two numbers that are the same distance apart in every layout stay that far apart in between.

part proofs/motion

import ./geometry { is_same_number }
import ./merge { Merge }
import ./share { Share }
import ./timeline { Timeline, Window }

internal data Move { from: F64, distance: F64, began: Duration }

// A box's right edge only stays with its neighbor's left one if `value_plus` does exactly the
// arithmetic of `add_move` and `value`, in the same order. So they all leave it to these two.
fn Move.new(from: F64, to: F64, began: Duration) -> Move {
  Move { from, distance: to - from, began }
}

fn Move.added_to(self, value: F64, timeline: Timeline) -> F64 {
  value + @distance * timeline.progress(@began)
}

// The moves are those that are under way, oldest first.
internal type Motion { internal readonly target: F64, internal readonly moves: List<Move> }

internal fn Motion.resting_at(target: F64) -> Motion { Motion { target, moves: [] } }

// A number that stays the same distance from this one, all the way to its own target. The
// copied moves keep their distances but their ends are rounded, so there may be gaps between them.
internal fn Motion.parallel_to(self, target: F64) -> Motion {
  offset = target - @target
  Motion { target, moves: @moves.map(move => Move { ..move, from: move.from + offset }) }
}

internal fn Motion.is_at_rest(self) -> Bool { @moves.is_empty() }

internal fn Motion.is_over(self, timeline: Timeline) -> Bool {
  @moves.all(move => timeline.is_over(move.began))
}

// Where the number would be if the moves that are under way hadn't begun.
internal fn Motion.start(self) -> F64 { @target_after(0) }

// Where the first few moves lead.
internal fn Motion.target_after(self, count: Int) -> F64 { @moves.get(count)?.from else @target }

// Leaves out a move that has only just begun, since it has had no effect yet.
fn Motion.moves_so_far(self, timeline: Timeline) -> [Move] {
  if @moves.last()?.began == timeline.now { @moves[..@moves.size - 1] } else { @moves }
}

// Any change to this has to be made in `value_plus` too.
internal fn Motion.value(self, timeline: Timeline) -> F64 {
  claim identical(result, @value_at(timeline))

  var value = @start()
  for move in @moves_so_far(timeline) { value = move.added_to(value, timeline) }
  value
}

// The value of one number that's sent to the sum of these two's targets. Floats round that a little
// differently from the sum of their values, and this gives a box's right edge exactly the value of
// its neighbor's left one.
internal fn Motion.value_plus(self, other: Motion, timeline: Timeline) -> F64 {
  spec a = @so_far(timeline)
  spec b = other.so_far(timeline)
  claim identical(result, sum_at(a, b, timeline))
  claim if @is_at_rest() and other.is_at_rest() { identical(result, @target + other.target) }

  (own, others) = (@moves_so_far(timeline), other.moves_so_far(timeline))
  var done = Merge {}, from = @start() + other.start(), value = from
  while done.advance(own.get(done.first)?.began, others.get(done.second)?.began) is some(began) {
    invariant identical(from, a.target_after(done.first) + b.target_after(done.second))
    invariant identical(
      sum_from(a, done.first, b, done.second, value, timeline),
      sum_at(a, b, timeline),
    )
    decreases own.size - done.first + others.size - done.second

    to = @target_after(done.first) + other.target_after(done.second)
    value = Move(from, to, began).added_to(value, timeline)
    from = to
  }

  value
}

internal fn Motion.aim_at(edit self, target: F64, timeline: Timeline) {
  proved require @is_current(timeline.window())
  claim @looks_like(old self, timeline)
  claim @stays_joined(old self)
  claim is_same_number(@target, target)

  if target == @target { return }

  // Targets that arrive together share a move, so that moves can't pile up while time is paused.
  if edit @moves.last() is some(newest) and newest.began == timeline.now {
    newest = Move(newest.from, target, timeline.now)
    @target = target
  } else {
    @add_move(target, timeline.now)
  }
}

// Adds to each of the number's targets so far its share of a distance. Where the share changes,
// that makes a move even if there was none. All the moves are made again from the new targets, so
// that rounding can't build up into a gap between the end of one and the start of the next.
internal fn Motion.shift(edit self, distance: F64, share: Share, window: ProofOnly<Window>) {
  proved require distance.is_finite()
  claim @stays_joined(old self)
  claim if share.is_moved_last {
    is_same_number(@target, old @target + distance) or (old @target).is_nan()
  }

  claim if not share.is_moved_last {
    is_same_number(@target, old @target) or (old @target).is_nan()
  }

  claim if (old self).is_at_rest() and share.turn_count() == 0 { @is_at_rest() }
  claim if @is_at_rest() { (old self).is_at_rest() }
  claim if (old self).is_current(window) and share.is_current(window) { @is_current(window) }

  if distance == 0.0 or share.is_nothing() { return }
  var done = Merge {}, remade = Motion.resting_at(@start() + share.distance_after(distance, 0))
  while done.advance(@moves.get(done.first)?.began, share.turn_after(done.second)) is some(began) {
    invariant 0 <= done.first <= @moves.size and 0 <= done.second <= share.turn_count()

    // The new moves so far lead where the old ones did, plus the share at that time.
    invariant identical(
      remade.target,
      @target_after(done.first) + share.distance_after(distance, done.second),
    )

    // They join up, and come before any that are still to be made.
    invariant every at in 0..remade.moves.size { remade.joins_up_at(at) }
    invariant if @is_in_order() {
      remade.is_in_order() and every move in remade.moves {
        move.began <= (@moves.get(done.first)?.began else move.began)
          and move.began <= (share.turn_after(done.second) else move.began)
      }
    }

    decreases @moves.size - done.first + share.turn_count() - done.second

    remade.add_move(@target_after(done.first) + share.distance_after(distance, done.second), began)
  }

  self = remade
}

// Any change to this has to be made in `value_plus` too.
fn Motion.add_move(edit self, target: F64, began: Duration) {
  @moves.push(Move(@target, target, began))
  @target = target
}

// This has to be called whenever the timeline advances.
internal fn Motion.drop_finished_moves(edit self, timeline: Timeline) {
  claim @stays_joined(old self)

  proof finished_moves_come_first(@moves, timeline)
  @moves.retain(move => not timeline.is_over(move.began))
}

internal spec fn Motion.is_in_order(self) -> Bool { is_oldest_first(@moves) }

spec fn is_oldest_first(moves: [Move]) -> Bool {
  every j in 0..moves.size {
    every i in 0..j { moves[i].began <= moves[j].began }
  }
}

// Whether a move covers just the distance to where the next one begins, or else to the target.
internal spec fn Motion.joins_up_at(self, at: Int) -> Bool {
  require 0 <= at < @moves.size

  identical(@moves[at].distance, @target_after(at + 1) - @moves[at].from)
}

// Whether a move that began at this time doesn't join up.
internal spec fn Motion.has_gap_at(self, time: Duration) -> Bool {
  any at, move in @moves { move.began == time and not @joins_up_at(at) }
}

// Moves that were in order still are, and have no new gap.
spec fn Motion.stays_joined(self, was: Motion) -> Bool {
  if not was.is_in_order() { return true }
  @is_in_order() and every time: Duration { was.has_gap_at(time) or not @has_gap_at(time) }
}

// The number as it was before any target that has only just arrived.
internal spec fn Motion.so_far(self, timeline: Timeline) -> Motion {
  moves = @moves_so_far(timeline)
  Motion { target: @target_after(moves.size), moves }
}

// Whether two numbers differ at most in a target that has only just arrived.
internal spec fn Motion.looks_like(self, other: Motion, timeline: Timeline) -> Bool {
  identical(@so_far(timeline), other.so_far(timeline))
    and identical(@start(), other.start())
    and identical(@value_at(timeline), other.value_at(timeline))
}

internal spec fn Motion.value_at(self, timeline: Timeline) -> F64 {
  moved(@start(), @moves_so_far(timeline), timeline)
}

internal spec fn moved(start: F64, moves: [Move], timeline: Timeline) -> F64 {
  last = moves.last() else return start
  moved(start, moves[..moves.size - 1], timeline) + last.distance * timeline.progress(last.began)
}

internal spec fn Motion.is_current(self, window: Window) -> Bool {
  every move in @moves { window.has(move.began) }
}

internal spec fn Motion.continues(self, was: Motion, timeline: Timeline) -> Bool {
  identical(@target, was.target)
    and identical(@moves, was.moves.filter(move => not timeline.is_over(move.began)))
}

// Whether some move began at this time or later.
internal spec fn Motion.has_move_from(self, time: Duration) -> Bool {
  any move in @moves { move.began >= time }
}

// Whether this number will be at rest by the time that the other is.
internal spec fn Motion.ends_by(self, other: Motion) -> Bool {
  claim if result and other.is_at_rest() { @is_at_rest() }

  prove @moves.size == 0 or not other.is_at_rest() or not other.has_move_from(@moves[0].began)

  every move in @moves { other.has_move_from(move.began) }
}
