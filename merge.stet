// Walks through two lists together, in order of time.

// How many of each list's items have been passed.
internal data Merge { first: Int = 0, second: Int = 0 }

// Takes the time of each list's next item, if it has one. Passes the earlier, or both if they tie,
// and returns its time. Without `inline`, a scroll takes more instructions.
internal inline fn Merge.advance(edit self, first: Duration?, second: Duration?) -> Duration? {
  time = try earlier(first, second)
  if first == time { @first += 1 }
  if second == time { @second += 1 }
  time
}

fn earlier(a: Duration?, b: Duration?) -> Duration? {
  if a is some(first) and b is some(second) { min(first, second) } else { a else b }
}
