// Lemmas about how far floats can put `value_plus` from the sum of two values.

part of motion

// Where the first few moves have got to.
spec fn Past.value_after(self, count: Int, timeline: Timeline) -> F64 {
  require 0 <= count <= @moves.size

  moved(@target_after(0), @moves[..count], timeline)
}

// What one moment adds to a number: a move, or none if the distance is zero.
spec data Step { from: F64, to: F64, distance: F64, before: F64, after: F64 }

spec fn Past.step(self, done: Int, next_done: Int, timeline: Timeline) -> Step {
  require 0 <= done <= next_done <= @moves.size

  Step {
    from: @target_after(done),
    to: @target_after(next_done),
    distance: if next_done > done { @moves[done].distance } else { 0.0 },
    before: @value_after(done, timeline),
    after: @value_after(next_done, timeline),
  }
}

spec fn Step.is_in_range(self, progress: F64) -> Bool {
  @from.abs() <= 1e5
    and @to.abs() <= 1e5
    and @distance.abs() <= 3e5
    and (@from + @distance - @to).abs() <= 1e-9
    and @before.abs() <= 1.1e8
    and (@after - (@before + @distance * progress)).abs() <= 1e-9
}

proof fn progress_is_bounded(timeline: Timeline, began: Duration) {
  require began < timeline.now, not timeline.is_over(began)
  claim timeline.progress(began).abs() <= 3.2

  prove 0 < (timeline.now - began).micros() < timeline.duration.micros()
}

proof fn value_steps(past: Past, done: Int, timeline: Timeline) {
  require past.has_few_small_moves(timeline), 0 <= done < past.moves.size

  spec move = past.moves[done]
  claim identical(
    past.value_after(done + 1, timeline),
    past.value_after(done, timeline) + move.distance * timeline.progress(move.began),
  )
}

proof fn size_adds(value: F64, distance: F64, progress: F64, count: Int) {
  require 0 < count <= 100, value.abs() <= F64(count) * 1e6
  require distance.abs() <= 3e5, progress.abs() <= 3.2
  claim (value + distance * progress).abs() <= F64(count + 1) * 1e6
}

proof fn value_is_bounded(past: Past, count: Int, timeline: Timeline) {
  require past.has_few_small_moves(timeline), 0 <= count <= past.moves.size
  decreases count
  claim past.value_after(count, timeline).abs() <= F64(count + 1) * 1e6

  if count > 0 {
    spec move = past.moves[count - 1]
    value_is_bounded(past, count - 1, timeline)
    progress_is_bounded(timeline, move.began)
    size_adds(
      past.value_after(count - 1, timeline),
      move.distance,
      timeline.progress(move.began),
      count,
    )
  }
}

proof fn step_is_in_range(
  past: Past,
  done: Int,
  next_done: Int,
  began: Duration,
  timeline: Timeline,
) {
  require past.has_few_small_moves(timeline), past.goes_to(done, next_done, began)
  require timeline.progress(began).abs() <= 3.2
  claim past.step(done, next_done, timeline).is_in_range(timeline.progress(began))

  value_is_bounded(past, done, timeline)
  prove past.value_after(done, timeline).abs() <= 1.1e8
  if next_done > done { value_steps(past, done, timeline) }
}

proof fn errors_add(a: Step, b: Step, sum: F64, progress: F64, steps: Int, next_steps: Int) {
  require a.is_in_range(progress), b.is_in_range(progress), progress.abs() <= 3.2
  require 0 <= steps < next_steps <= 200,
    (sum - (a.before + b.before)).abs() <= F64(steps + 1) * 4e-7

  spec distance = (a.to + b.to) - (a.from + b.from)
  claim (sum + distance * progress - (a.after + b.after)).abs() <= F64(next_steps + 1) * 4e-7
}

spec fn Past.goes_to(self, done: Int, next_done: Int, began: Duration) -> Bool {
  0 <= done <= next_done <= @moves.size
    and (next_done == done or (next_done == done + 1 and @moves[done].began == began))
}

proof fn sum_keeps_up(
  a: Past,
  a_was: Int,
  a_done: Int,
  b: Past,
  b_was: Int,
  b_done: Int,
  sum: F64,
  began: Duration,
  timeline: Timeline,
) {
  require a.goes_to(a_was, a_done, began),
    b.goes_to(b_was, b_done, began),
    a_was + b_was < a_done + b_done

  spec x = a.step(a_was, a_done, timeline)
  spec y = b.step(b_was, b_done, timeline)
  spec was_close = a.has_few_small_moves(timeline)
    and b.has_few_small_moves(timeline)
    and (sum - (x.before + y.before)).abs() <= F64(a_was + b_was + 1) * 4e-7
  spec next = sum + ((x.to + y.to) - (x.from + y.from)) * timeline.progress(began)
  claim if was_close {
    (next - (x.after + y.after)).abs() <= F64(a_done + b_done + 1) * 4e-7
  }

  if was_close {
    progress_is_bounded(timeline, began)
    step_is_in_range(a, a_was, a_done, began, timeline)
    step_is_in_range(b, b_was, b_done, began, timeline)
    errors_add(x, y, sum, timeline.progress(began), a_was + b_was, a_done + b_done)
  }
}
