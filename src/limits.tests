import ./helpers { baseline_of, number }

test "a reading on a control limit is inside it, and the least bit more is outside" {
  // The mean is 10 and the deviation is 0.1. In floats, 10.3 comes out above the upper limit.
  good = baseline_of("9.9 10.0 10.1")
  expect not control_limit(:above).is_passed(good, number(each("10.3", "10.300", "10", "0")))
  expect control_limit(:above).is_passed(good, number("10.3000000000000000000000001"))
  expect not control_limit(:below).is_passed(good, number(each("9.7", "9.700", "10", "20")))
  expect control_limit(:below).is_passed(good, number("9.6999999999999999999999999"))
}

test "a reading on the mean is on neither side" {
  mean = Limit { side: each(Side.all), distance: Deviations.of(0) }
  expect not mean.is_passed(baseline_of("0.1 0.2 0.3"), number("0.2"))
}

test "a mean that never ends isn't rounded" {
  third = baseline_of("0 0 1")
  below = Limit { side: :below, distance: Deviations.of(0) }
  expect below.is_passed(third, number("0.333333333333333333333333333333"))
  expect not below.is_passed(third, number("0.333333333333333333333333333334"))
}

test "a printed limit is the last number that's inside" (
  a: i16,
  b: i16,
  side: Side,
  count: u8,
  places: u8,
) {
  good = baseline_of("{a} {b} 0.5")
  limit = Limit { side, distance: Deviations.of(count) }
  printed = limit.rounded(good, places)
  expect not limit.is_passed(good, printed)
  expect limit.is_passed(good, printed.step(if side is :above { 1 } else { -1 }))
}
