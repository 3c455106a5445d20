expect eased(:ease_in_out, 0.25) == 0.15625
expect eased(:ease_out, 0.5) == 0.875
expect eased(:linear, 0.25) == 0.25

test "every easing rises from 0 to 1 in small steps" {
  easing = each(Easing.all)
  expect eased(easing, 0.0) == 0.0 and eased(easing, 1.0) == 1.0
  for step in 0..1000 {
    rise = eased(easing, F64(step + 1) / 1000.0) - eased(easing, F64(step) / 1000.0)
    expect 0.0 < rise <= 0.003
  }
}
