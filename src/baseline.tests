import ./helpers { baseline_of, number, numbers }

test "the deviation is the sample's, with n - 1 below the line" {
  baseline = baseline_of("2 4 4 4 5 5 7 9")
  expect baseline.mean.compare(Fraction.of(5)) == 0
  expect baseline.variance.compare(Fraction.of(32, 7)) == 0
  expect "{baseline.deviation().round(9)}" == "2.138089935"
}

test "readings may differ in sign and in their number of places" {
  baseline = baseline_of("-1 0.5 1.500")
  expect baseline.mean.compare(Fraction.of(1, 3)) == 0
  expect baseline.variance.compare(Fraction.of(19, 12)) == 0
}

test "a tiny spread around a huge mean isn't lost" {
  baseline = baseline_of("99999999999999999999.999 100000000000000000000 100000000000000000000.001")
  expect baseline.mean.compare(number("100000000000000000000").fraction()) == 0
  expect baseline.variance.compare(Fraction.of(1, 1_000_000)) == 0
}

test "too few readings give no baseline" {
  expect estimate(numbers(each("", "1", "1 2", "1 1")), 3) == :too_short
  expect estimate(numbers("1 2 3"), 3) is :usable(_)
}

test "equal readings give no baseline, however they're written" {
  expect estimate(numbers("1.5 1.50 +01.500"), 3) == :no_variation
}
