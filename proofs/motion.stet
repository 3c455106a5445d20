// A lemma for the proof that moves join up, and terms for the proofs about a sum of two numbers.

part of motion

spec fn finished_count(moves: [Move], timeline: Timeline) -> Int {
  moves.count(move => timeline.is_over(move.began))
}

// The moves that are over are the first few, so dropping them leaves no gap among the rest.
proof fn finished_moves_come_first(moves: [Move], timeline: Timeline) {
  decreases moves.size
  claim if is_oldest_first(moves) {
    identical(
      moves.filter(move => not timeline.is_over(move.began)),
      moves[finished_count(moves, timeline)..],
    )
  }

  if is_oldest_first(moves) and moves.last() is some(last) {
    finished_moves_come_first(moves[..moves.size - 1], timeline)
  }
}

// What `value_plus` works out. As it reads only the moves so far, a new target can't make it jump.
spec fn sum_at(a: Motion, b: Motion, timeline: Timeline) -> F64 {
  sum_from(a, 0, b, 0, a.start() + b.start(), timeline)
}

// Adds to a sum the moves that are left after the first few of each number's, oldest first. Two
// that began together count as one.
internal spec fn sum_from(
  a: Motion,
  a_done: Int,
  b: Motion,
  b_done: Int,
  sum: F64,
  timeline: Timeline,
) -> F64 {
  require 0 <= a_done <= a.moves.size, 0 <= b_done <= b.moves.size
  decreases a.moves.size - a_done + b.moves.size - b_done

  if a_done == a.moves.size and b_done == b.moves.size { return sum }
  (a_next, b_next) = (a.done_next(a_done, b, b_done), b.done_next(b_done, a, a_done))
  began = if a_next > a_done { a.moves[a_done].began } else { b.moves[b_done].began }
  from = a.target_after(a_done) + b.target_after(b_done)
  to = a.target_after(a_next) + b.target_after(b_next)
  sum_from(a, a_next, b, b_next, sum + (to - from) * timeline.progress(began), timeline)
}

// Counts one more move as done, unless the other number has one left that began earlier.
internal spec fn Motion.done_next(self, done: Int, other: Motion, other_done: Int) -> Int {
  next = @moves.get(done) else return done
  if other.moves.get(other_done) is some(its) and its.began < next.began { done } else { done + 1 }
}
