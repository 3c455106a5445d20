// One number that's on its way to a target, such as a box's width.
//
// A new target doesn't cancel the moves that are under way. It adds one more, which covers the
// distance from the old target to the new one. So the number keeps its value and its momentum, and
// is always a weighted mean of its targets. The weights depend only on when the targets arrived, so
// two numbers that are the same distance apart in every layout stay that far apart in between.

part proofs/motion

import ./geometry { is_same_number }
import ./share { Share }
import ./timeline { Timeline, Window }

data Move { from: F64, distance: F64, began: Duration }

// The moves are those that are under way, oldest first.
internal type Motion { internal readonly target: F64, moves: List<Move> }

internal fn Motion.resting_at(target: F64) -> Motion { Motion { target, moves: [] } }

// A number that stays the same distance from this one, all the way to its own target.
internal fn Motion.parallel_to(self, target: F64) -> Motion {
  offset = target - @target
  Motion { target, moves: @moves.map(move => Move { ..move, from: move.from + offset }) }
}

internal fn Motion.is_at_rest(self) -> Bool { @moves.is_empty() }

internal fn Motion.is_over(self, timeline: Timeline) -> Bool {
  @moves.all(move => timeline.is_over(move.began))
}

// Where the number would be if the moves that are under way hadn't begun.
internal fn Motion.start(self) -> F64 { @target_after(0) }

internal fn Motion.value(self, timeline: Timeline) -> F64 {
  claim identical(result, @value_at(timeline))

  oldest = @moves.first() else return @target
  var value = oldest.from
  for move in @moves {
    if move.began < timeline.now { value += move.distance * timeline.progress(move.began) }
  }

  value
}

// The value of one number that's sent to the sum of these two's targets. Floats round that a little
// differently from the sum of their values, and this gives a box's right edge exactly the value of
// its neighbor's left one.
internal fn Motion.value_plus(self, other: Motion, timeline: Timeline) -> F64 {
  claim if @is_at_rest() and other.is_at_rest() { identical(result, @target + other.target) }
  claim if @past(timeline).has_few_small_moves(timeline)
      and other.past(timeline).has_few_small_moves(timeline) {
    (result - (@value_at(timeline) + other.value_at(timeline))).abs() <= 1e-4
  }

  sum_of(@past(timeline), other.past(timeline), timeline)
}

// A number as it was before any target that has only just arrived, which has no effect yet.
internal type Past { target: F64, moves: [Move] }

internal fn Motion.past(self, timeline: Timeline) -> Past {
  if @moves.last() is some(newest) and newest.began == timeline.now {
    Past { target: newest.from, moves: @moves[..@moves.size - 1] }
  } else {
    Past { target: @target, moves: @moves }
  }
}

fn Past.target_after(self, count: Int) -> F64 { @moves.get(count)?.from else @target }

// This has to do the same arithmetic as `add_move` and `value`, in the same order.
fn sum_of(a: Past, b: Past, timeline: Timeline) -> F64 {
  claim if a.moves.is_empty() and b.moves.is_empty() { identical(result, a.target + b.target) }

  spec has_few_small_moves = a.has_few_small_moves(timeline) and b.has_few_small_moves(timeline)
  claim if has_few_small_moves {
    (result - (a.value_after(a.moves.size, timeline) + b.value_after(b.moves.size, timeline))).abs()
      <= 1e-4
  }

  var a_done = 0, b_done = 0, from = a.target_after(0) + b.target_after(0), value = from
  loop {
    invariant 0 <= a_done <= a.moves.size and 0 <= b_done <= b.moves.size
    invariant identical(from, a.target_after(a_done) + b.target_after(b_done))
    invariant if has_few_small_moves {
      (value - (a.value_after(a_done, timeline) + b.value_after(b_done, timeline))).abs()
        <= F64(a_done + b_done + 1) * 4e-7
    }

    decreases a.moves.size - a_done + b.moves.size - b_done

    (next_a, next_b) = (a.moves.get(a_done)?.began, b.moves.get(b_done)?.began)
    began = earlier(next_a, next_b) else return value
    spec a_was = a_done
    spec b_was = b_done
    if next_a == began { a_done += 1 }
    if next_b == began { b_done += 1 }
    proof sum_keeps_up(a, a_was, a_done, b, b_was, b_done, value, began, timeline)
    target = a.target_after(a_done) + b.target_after(b_done)
    value += (target - from) * timeline.progress(began)
    from = target
  }
}

internal fn Motion.aim_at(edit self, target: F64, timeline: Timeline) {
  claim identical(@value_at(timeline), (old self).value_at(timeline))
  claim identical(@start(), (old self).start())
  claim identical(@past(timeline), (old self).past(timeline))
  claim is_same_number(@target, target)

  if target == @target { return }

  // Targets that arrive together share a move, so that moves can't pile up while time is paused.
  if edit @moves.last() is some(newest) and newest.began == timeline.now {
    newest.distance = target - newest.from
    @target = target
  } else {
    @add_move(target, timeline.now)
  }
}

// Adds to each of the number's targets so far its share of a distance. Where the share changes,
// that makes a move even if there was none. All the moves are made again from the new targets, so
// that rounding can't build up into a gap between the end of one and the start of the next.
internal fn Motion.shift(edit self, distance: F64, share: Share, window: ProofOnly<Window>) {
  proved require distance.is_finite()
  claim if share.is_moved_last {
    is_same_number(@target, old @target + distance) or (old @target).is_nan()
  }

  claim if not share.is_moved_last {
    is_same_number(@target, old @target) or (old @target).is_nan()
  }

  claim if (old self).is_at_rest() and share.turn_count() == 0 { @is_at_rest() }
  claim if @is_at_rest() { (old self).is_at_rest() }
  claim if (old self).is_current(window) and share.is_current(window) { @is_current(window) }

  if distance == 0.0 or share.is_nothing() { return }
  var remade = Motion.resting_at(@start() + share.distance_after(distance, 0))
  var moves_done = 0, turns_done = 0
  loop {
    invariant 0 <= moves_done <= @moves.size and 0 <= turns_done <= share.turn_count()

    // The new moves so far lead where the old ones did, plus the share at that time.
    invariant identical(
      remade.target,
      @target_after(moves_done) + share.distance_after(distance, turns_done),
    )

    decreases @moves.size - moves_done + share.turn_count() - turns_done

    next_move = @moves.get(moves_done)?.began
    next_turn = share.turn_after(turns_done)
    began = earlier(next_move, next_turn) else break
    if next_move == began { moves_done += 1 }
    if next_turn == began { turns_done += 1 }
    target = @target_after(moves_done) + share.distance_after(distance, turns_done)
    remade.add_move(target, began)
  }

  self = remade
}

fn earlier(a: Duration?, b: Duration?) -> Duration? {
  if a is some(first) and b is some(second) { min(first, second) } else { a else b }
}

// Where the first few moves lead.
fn Motion.target_after(self, count: Int) -> F64 { @moves.get(count)?.from else @target }

fn Motion.add_move(edit self, target: F64, began: Duration) {
  @moves.push(Move { from: @target, distance: target - @target, began })
  @target = target
}

// This has to be called whenever the timeline advances.
internal fn Motion.drop_finished_moves(edit self, timeline: Timeline) {
  @moves.retain(move => not timeline.is_over(move.began))
}

internal spec fn Motion.value_at(self, timeline: Timeline) -> F64 {
  if @moves.size == 0 { @target } else { moved(@moves[0].from, @moves, timeline) }
}

spec fn moved(start: F64, moves: [Move], timeline: Timeline) -> F64 {
  last = moves.last() else return start
  before = moved(start, moves[..moves.size - 1], timeline)
  if last.began < timeline.now {
    before + last.distance * timeline.progress(last.began)
  } else {
    before
  }
}

internal spec fn Motion.is_current(self, window: Window) -> Bool {
  every move in @moves { window.has(move.began) }
}

internal spec fn Motion.continues(self, was: Motion, timeline: Timeline) -> Bool {
  identical(@target, was.target)
    and identical(@moves, was.moves.filter(move => not timeline.is_over(move.began)))
}

// Whether some move began at this time or later.
internal spec fn Motion.has_move_from(self, time: Duration) -> Bool {
  any move in @moves { move.began >= time }
}

// Whether this number will be at rest by the time that the other is.
internal spec fn Motion.ends_by(self, other: Motion) -> Bool {
  claim if result and other.is_at_rest() { @is_at_rest() }

  prove @moves.size == 0 or not other.is_at_rest() or not other.has_move_from(@moves[0].began)

  every move in @moves { other.has_move_from(move.began) }
}

// The number has up to 100 moves, within 100,000 of zero, and each ends where the next begins.
internal spec fn Past.has_few_small_moves(self, timeline: Timeline) -> Bool {
  @moves.size <= 100 and @target.abs() <= 1e5 and every at, move in @moves {
    move.from.abs() <= 1e5
      and move.distance.abs() <= 3e5
      and (move.from + move.distance - @target_after(at + 1)).abs() <= 1e-9
      and move.began < timeline.now
      and not timeline.is_over(move.began)
  }
}
