// Lemmas about how far floats can put `value_plus` from the sum of two values.

part of pixels

// What the lemmas below need of a number.
spec fn is_summable(motion: Motion, timeline: Timeline) -> Bool {
  motion.moves.size <= max_moves
    and motion.target.abs() <= max_number
    and every at, move in motion.moves {
      move.from.abs() <= max_number
        and nearly_leads_to(move, motion.target_after(at + 1))
        and timeline.window().has(move.began)
    }
}

proof fn limits_suffice(motion: Motion, timeline: Timeline) {
  spec past = motion.so_far(timeline)

  require is_in_limits(past), motion.is_current(timeline.window())
  require every at, move in past.moves {
    not motion.has_gap_at(move.began) or nearly_leads_to(move, past.target_after(at + 1))
  }

  claim is_summable(past, timeline)

  prove every at, move in past.moves { nearly_leads_to(move, past.target_after(at + 1)) } by {
    prove motion.has_gap_at(move.began) or motion.joins_up_at(at)
    distance_reaches(move, past.target_after(at + 1))
  }
}

proof fn distance_reaches(move: Move, to: F64) {
  require move.from.abs() <= max_number, to.abs() <= max_number
  claim if identical(move.distance, to - move.from) { nearly_leads_to(move, to) }
}

// Where the first few moves have got to.
spec fn value_after(motion: Motion, count: Int, timeline: Timeline) -> F64 {
  require 0 <= count <= motion.moves.size

  moved(motion.target_after(0), motion.moves[..count], timeline)
}

// What one moment adds to a number: a move, or none if the distance is zero.
spec data Step { from: F64, to: F64, distance: F64, before: F64, after: F64 }

spec fn step_of(motion: Motion, done: Int, next_done: Int, timeline: Timeline) -> Step {
  require 0 <= done <= next_done <= motion.moves.size

  Step {
    from: motion.target_after(done),
    to: motion.target_after(next_done),
    distance: if next_done > done { motion.moves[done].distance } else { 0.0 },
    before: value_after(motion, done, timeline),
    after: value_after(motion, next_done, timeline),
  }
}

spec fn Step.is_in_range(self, progress: F64) -> Bool {
  @from.abs() <= 1e5
    and @to.abs() <= 1e5
    and @distance.abs() <= 3e5
    and (@from + @distance - @to).abs() <= 1e-9
    and @before.abs() <= 1.1e8
    and (@after - (@before + @distance * progress)).abs() <= 1e-9
}

proof fn progress_is_bounded(timeline: Timeline, began: Duration) {
  require began <= timeline.now, not timeline.is_over(began)
  claim timeline.progress(began).abs() <= 3.2

  prove 0 <= (timeline.now - began).micros() < timeline.duration.micros()
}

proof fn size_adds(value: F64, distance: F64, progress: F64, count: Int) {
  require 0 < count <= 100, value.abs() <= F64(count) * 1e6
  require distance.abs() <= 3e5, progress.abs() <= 3.2
  claim (value + distance * progress).abs() <= F64(count + 1) * 1e6
}

proof fn value_is_bounded(motion: Motion, count: Int, timeline: Timeline) {
  require is_summable(motion, timeline), 0 <= count <= motion.moves.size
  decreases count
  claim value_after(motion, count, timeline).abs() <= F64(count + 1) * 1e6

  if count > 0 {
    spec move = motion.moves[count - 1]
    value_is_bounded(motion, count - 1, timeline)
    progress_is_bounded(timeline, move.began)
    size_adds(
      value_after(motion, count - 1, timeline),
      move.distance,
      timeline.progress(move.began),
      count,
    )
  }
}

proof fn step_is_in_range(
  motion: Motion,
  done: Int,
  next_done: Int,
  began: Duration,
  timeline: Timeline,
) {
  require is_summable(motion, timeline), goes_to(motion, done, next_done, began)
  require timeline.progress(began).abs() <= 3.2
  claim step_of(motion, done, next_done, timeline).is_in_range(timeline.progress(began))

  value_is_bounded(motion, done, timeline)
  prove value_after(motion, done, timeline).abs() <= 1.1e8
  prove motion.target_after(done).abs() <= 1e5 and motion.target_after(next_done).abs() <= 1e5
  spec step = step_of(motion, done, next_done, timeline)
  spec progress = timeline.progress(began)
  if next_done > done {
    prove nearly_leads_to(motion.moves[done], step.to)
    prove identical(step.after, step.before + step.distance * progress)
    move_is_in_range(step, progress)
  } else {
    pause_is_in_range(step, progress)
  }
}

proof fn move_is_in_range(step: Step, progress: F64) {
  require step.from.abs() <= 1e5, step.to.abs() <= 1e5, step.before.abs() <= 1.1e8
  require step.distance.abs() <= 3e5, (step.from + step.distance - step.to).abs() <= 1e-9
  require progress.abs() <= 3.2, identical(step.after, step.before + step.distance * progress)
  claim step.is_in_range(progress)
}

proof fn pause_is_in_range(step: Step, progress: F64) {
  require step.from.abs() <= 1e5, step.before.abs() <= 1.1e8, progress.abs() <= 3.2
  require identical((step.to, step.distance, step.after), (step.from, 0.0, step.before))
  claim step.is_in_range(progress)
}

proof fn errors_add(a: Step, b: Step, sum: F64, progress: F64, steps: Int, next_steps: Int) {
  require a.is_in_range(progress), b.is_in_range(progress), progress.abs() <= 3.2
  require 0 <= steps < next_steps <= 200,
    (sum - (a.before + b.before)).abs() <= F64(steps + 1) * 4e-7

  spec distance = (a.to + b.to) - (a.from + b.from)
  claim (sum + distance * progress - (a.after + b.after)).abs() <= F64(next_steps + 1) * 4e-7
}

spec fn goes_to(motion: Motion, done: Int, next_done: Int, began: Duration) -> Bool {
  0 <= done <= next_done <= motion.moves.size
    and (next_done == done or (next_done == done + 1 and motion.moves[done].began == began))
}

proof fn sum_keeps_up(
  a: Motion,
  a_was: Int,
  a_done: Int,
  b: Motion,
  b_was: Int,
  b_done: Int,
  sum: F64,
  began: Duration,
  timeline: Timeline,
) {
  require goes_to(a, a_was, a_done, began),
    goes_to(b, b_was, b_done, began),
    a_was + b_was < a_done + b_done

  spec x = step_of(a, a_was, a_done, timeline)
  spec y = step_of(b, b_was, b_done, timeline)
  spec was_close = is_summable(a, timeline)
    and is_summable(b, timeline)
    and (sum - (x.before + y.before)).abs() <= F64(a_was + b_was + 1) * 4e-7
  spec next = sum + ((x.to + y.to) - (x.from + y.from)) * timeline.progress(began)
  claim if was_close {
    (next - (x.after + y.after)).abs() <= F64(a_done + b_done + 1) * 4e-7
  }

  if was_close {
    progress_is_bounded(timeline, began)
    step_is_in_range(a, a_was, a_done, began, timeline)
    step_is_in_range(b, b_was, b_done, began, timeline)
    errors_add(x, y, sum, timeline.progress(began), a_was + b_was, a_done + b_done)
  }
}

proof fn rest_keeps_up(
  a: Motion,
  a_done: Int,
  b: Motion,
  b_done: Int,
  sum: F64,
  timeline: Timeline,
) {
  require is_summable(a, timeline), is_summable(b, timeline)
  require 0 <= a_done <= a.moves.size, 0 <= b_done <= b.moves.size
  require (sum - (value_after(a, a_done, timeline) + value_after(b, b_done, timeline))).abs()
    <= F64(a_done + b_done + 1) * 4e-7
  decreases a.moves.size - a_done + b.moves.size - b_done

  spec exact = value_after(a, a.moves.size, timeline) + value_after(b, b.moves.size, timeline)
  claim (sum_from(a, a_done, b, b_done, sum, timeline) - exact).abs() <= 1e-4

  if a_done < a.moves.size or b_done < b.moves.size {
    spec a_next = a.done_next(a_done, b, b_done)
    spec b_next = b.done_next(b_done, a, a_done)
    spec began = if a_next > a_done { a.moves[a_done].began } else { b.moves[b_done].began }
    spec from = a.target_after(a_done) + b.target_after(b_done)
    spec to = a.target_after(a_next) + b.target_after(b_next)
    sum_keeps_up(a, a_done, a_next, b, b_done, b_next, sum, began, timeline)
    rest_keeps_up(a, a_next, b, b_next, sum + (to - from) * timeline.progress(began), timeline)
  } else {
    prove identical(sum_from(a, a_done, b, b_done, sum, timeline), sum)
    prove F64(a_done + b_done + 1) * 4e-7 <= 1e-4
    prove identical(exact, value_after(a, a_done, timeline) + value_after(b, b_done, timeline))
    prove (sum - exact).abs() <= 1e-4
  }
}

proof fn sum_is_close(a: Motion, b: Motion, timeline: Timeline) {
  require is_summable(a.so_far(timeline), timeline), is_summable(b.so_far(timeline), timeline)
  claim (a.value_plus(b, timeline) - (a.value_at(timeline) + b.value_at(timeline))).abs() <= 1e-4
  claim b.value_at(timeline).abs() <= 2e8

  value_is_bounded(b.so_far(timeline), b.so_far(timeline).moves.size, timeline)
  rest_keeps_up(a.so_far(timeline), 0, b.so_far(timeline), 0, a.start() + b.start(), timeline)
}
