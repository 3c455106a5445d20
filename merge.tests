test "two lists are passed in order of time, and a tie is passed once" {
  (first, second) = ([1s, 3s], [2s, 3s, 4s])
  var done = Merge {}, steps = List<(Duration, Int, Int)>()
  while done.advance(first.get(done.first), second.get(done.second)) is some(time) {
    steps.push((time, done.first, done.second))
  }

  expect steps == [(1s, 1, 0), (2s, 1, 1), (3s, 2, 2), (4s, 2, 3)]
}
