// A lemma for the proof that moves join up.

part of motion

spec fn finished_count(moves: [Move], timeline: Timeline) -> Int {
  moves.count(move => timeline.is_over(move.began))
}

// So dropping them leaves no gap among the rest.
proof fn finished_moves_come_first(moves: [Move], timeline: Timeline) {
  decreases moves.size
  claim if is_oldest_first(moves) {
    identical(
      moves.filter(move => not timeline.is_over(move.began)),
      moves[finished_count(moves, timeline)..],
    )
  }

  if is_oldest_first(moves) and moves.last() is some(last) {
    finished_moves_come_first(moves[..moves.size - 1], timeline)
  }
}
