// Lemmas about whole numbers in floats.

part of geometry

proof fn is_within_half(place: F64, size: F64, near: F64, far: F64, start: F64, start_size: F64) {
  claim if is_rounded_span(place, size, near, far, start, start_size) {
    is_span_within_half(place, size, near, far)
  }
}

internal proof fn ends_near(place: F64, size: F64, near: F64, far: F64, exact_size: F64) {
  require is_span_within_half(place, size, near, far), (far - (near + exact_size)).abs() <= 1e-4
  claim ends_within_half(place + size, near, max(exact_size, 0.0))
}

proof fn size_reaches(near: F64, far: F64) {
  claim if is_small_and_whole(near) and is_small_and_whole(far) { near + (far - near) == far }

  if is_small_and_whole(near) and is_small_and_whole(far) { size_is_exact(near, far) }
}

// Whole numbers add up with no error, so a size leads from one rounded edge exactly to the other.
proof fn size_is_exact(near: F64, far: F64) {
  require is_small_and_whole(near), is_small_and_whole(far)
  claim near + (far - near) == far

  spec a = as_int(near)
  spec b = as_int(far)
  equal_floats_agree(far, near, F64(b), F64(a))
  equal_floats_agree(near, far - near, F64(a), F64(b - a))
}

spec fn is_small_and_whole(number: F64) -> Bool { number.abs() <= 1e6 and number == number.floor() }

spec fn as_int(number: F64) -> Int {
  require number.abs() <= 1e6
  claim F64(result) == number.floor() and -1_000_001 <= result <= 1_000_001

  number.floor().to_int() else 0
}

// Equal floats needn't be identical, since 0 equals -0.
proof fn equal_floats_agree(a: F64, b: F64, c: F64, d: F64) {
  require a == c, b == d, a.abs() <= 1e7, b.abs() <= 1e7
  claim a - b == c - d and a + b == c + d
}
