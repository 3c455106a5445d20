import ./timeline { Easing }

fn at(now: Duration, easing: Easing = :linear) -> Timeline {
  Timeline { now, duration: 1s, easing }
}

fn Motion.advance(edit self, timeline: Timeline) -> F64 {
  @drop_finished_moves(timeline)
  @value(timeline)
}

test "a number travels to its target, and ends exactly there" {
  var motion = Motion.resting_at(0.7)
  motion.aim_at(0.1, at(5s))
  expect motion.advance(at(5s)) == 0.7
  expect (motion.advance(at(5.5s)) - 0.4).abs() < 1e-12 and not motion.is_at_rest()
  expect motion.advance(at(6s)) == 0.1 and motion.is_at_rest()
}

test "a second target adds a move to the first" {
  var motion = Motion.resting_at(0.0)
  motion.aim_at(100.0, at(0s))
  motion.aim_at(20.0, at(500ms))
  expect motion.advance(at(500ms)) == 50.0
  expect motion.advance(at(750ms)) == 55.0
  expect motion.advance(at(1s)) == 60.0
  expect motion.advance(at(1.5s)) == 20.0 and motion.is_at_rest()
}

test "the same target again doesn't delay the end" {
  var motion = Motion.resting_at(0.0)
  motion.aim_at(100.0, at(0s))
  motion.aim_at(100.0, at(900ms))
  expect motion.advance(at(1s)) == 100.0 and motion.is_at_rest()
}

test "a number that eases in and out keeps its speed when it's turned around" {
  var motion = Motion.resting_at(0.0)
  motion.aim_at(100.0, at(0s, :ease_in_out))
  before = motion.advance(at(499ms, :ease_in_out))
  motion.aim_at(0.0, at(500ms, :ease_in_out))
  after = motion.advance(at(501ms, :ease_in_out))
  expect ((after - 50.0) - (50.0 - before)).abs() < 0.001 and after > 50.1
}

test "targets that arrive while time is paused take no more memory" {
  var motion = Motion.resting_at(0.0)
  for target in 1..=1000 { motion.aim_at(F64(target), at(0s)) }
  expect motion.moves.size == 1 and motion.advance(at(500ms)) == 500.0
}

test "many shifts take no more memory than one, and leave no gap before the end" {
  var motion = Motion.resting_at(0.3), share = Share(true)
  motion.aim_at(100.1, at(0s))
  share.set_before(500ms, false)
  window = Window { timeline: at(500ms), arrived: 500ms }
  for _ in 0..1000 { motion.shift(1e12 / 7.0, share, proof_only(window)) }
  motion.shift(-motion.target, Share(true), proof_only(window))
  expect motion.moves.map(move => move.began) == [0s, 500ms]
  expect motion.moves[1].from + motion.moves[1].distance == motion.target
}

test "a sum has exactly the value of one number that's sent to the sums of the targets" (
  steps: [(u8, u8, u8)],
) {
  var a = Motion.resting_at(0.1), b = Motion.resting_at(0.7), sum = Motion.resting_at(0.1 + 0.7)
  var now = 0s
  for (wait, a_step, b_step) in steps {
    now += Int(wait % 4) * 170ms
    for_now = at(now, :ease_out)
    _ = (a.advance(for_now), b.advance(for_now), sum.advance(for_now))
    a.aim_at(F64(a_step) / 3.0, for_now)
    b.aim_at(F64(b_step) / 7.0, for_now)
    sum.aim_at(a.target + b.target, for_now)
    expect a.value_plus(b, for_now) == sum.value(for_now)
  }
}

test "a move that's copied from a number far away needn't join up" {
  var parent = Motion.resting_at(1e15 - 10.0)
  parent.aim_at(1e15, at(0s))
  child = parent.parallel_to(0.3)
  expect child.start() + child.moves[0].distance == 0.25 and child.target == 0.3
}
