// A cavity's mean and sample standard deviation, with nothing rounded.
part proofs/baseline

import big { Integer }
import ./fraction { Fraction, Ratio }
import ./line { Line }
import ./number { Number, power_of_ten }

// The deviation is the square root of `variance`.
pub data Baseline { mean: Fraction, variance: Fraction } where variance.sign() > 0

pub type Estimate = usable(Baseline) | too_short | no_variation

// How many readings to estimate from. It takes two to have a deviation at all.
pub type SampleSize = Int where it >= 2, "must be 2 or more"

// A value as a whole number of 10^-places, where `places` is at least the value's own.
pub spec fn units_of(value: Number, places: Int) -> Int {
  value.units.value() * big.power(10, places - value.places)
}

pub spec fn total_of(values: [Number], places: Int) -> Int {
  values.sum(value => units_of(value, places))
}

// Σx / n
pub spec fn mean_of(values: [Number], places: Int) -> Ratio {
  Ratio { top: total_of(values, places), bottom: big.power(10, places) * values.size }
}

pub spec fn squared(x: Int) -> Int { x * x }

// Σ(x - mean)² / (n - 1), where each x - mean is put over the mean's denominator.
pub spec fn sample_variance_of(values: [Number], places: Int) -> Ratio {
  mean = mean_of(values, places)
  Ratio {
    top: values.sum(value => squared(units_of(value, places) * values.size - mean.top)),
    bottom: squared(mean.bottom) * (values.size - 1),
  }
}

pub spec fn varies(values: [Number]) -> Bool {
  any value in values {
    value.ratio().exceeds(values[0].ratio()) or values[0].ratio().exceeds(value.ratio())
  }
}

pub fn most_places(values: [Number]) -> Size {
  claim every value in values { value.places <= result }
  claim result == 0 or any value in values { value.places == result }

  var most: Size = 0
  for value in values { most = max(most, value.places) }
  most
}

pub fn estimate(values: [Number], min_readings: SampleSize) -> Estimate {
  claim (result is :too_short) == (values.size < min_readings)
  claim (result is :usable(_)) == (values.size >= min_readings and varies(values))
  claim if result is :usable(baseline) {
    baseline.mean.ratio() == mean_of(values, most_places(values))
      and baseline.variance.ratio() == sample_variance_of(values, most_places(values))
  }

  if values.size < min_readings { return :too_short }
  first = values[0].fraction()
  if values.all(value => value.fraction().compare(first) == 0) { return :no_variation }

  sums = add_up(values)
  proof the_sums_give_the_variance(values, sums.places)
  :usable(Baseline { mean: sums.mean(values.size), variance: sums.variance(values.size) })
}

pub fn average(values: [Number]) -> Fraction {
  require values.size > 0
  claim result.ratio() == mean_of(values, most_places(values))

  add_up(values).mean(values.size)
}

// The sum of some values in units of 10^-places, and the sum of their squares.
data Sums { places: Size, total: Integer, squares: Integer }

spec fn squares_of(values: [Number], places: Int) -> Int {
  values.sum(value => squared(units_of(value, places)))
}

spec fn Sums.are_of(self, values: [Number]) -> Bool {
  @total.value() == total_of(values, @places)
    and @squares.value() == squares_of(values, @places)
    and every value in values { value.places <= @places }
}

// It adds up each half by itself, so that one very long value only lengthens a few of the sums.
fn add_up(values: [Number]) -> Sums {
  require values.size > 0
  claim result.places == most_places(values) and result.are_of(values)

  if values is [only] {
    return Sums { places: only.places, total: only.units, squares: only.units.mul(only.units) }
  }

  half = values.size / 2
  var left = add_up(values[..half]), right = add_up(values[half..])
  places = max(left.places, right.places)
  proof widening_scales_the_sums(values[..half], left.places, places)
  proof widening_scales_the_sums(values[half..], right.places, places)
  left.widen(places)
  right.widen(places)
  Sums { places, total: left.total.add(right.total), squares: left.squares.add(right.squares) }
}

fn Sums.widen(edit self, places: Size) {
  require @places <= places
  spec factor = big.power(10, places - (old @places))
  claim @places == places
  claim @total.value() == (old @total).value() * factor
  claim @squares.value() == (old @squares).value() * squared(factor)

  if @places == places { return }
  scale = power_of_ten(places - @places)
  self = Sums { places, total: @total.mul(scale), squares: @squares.mul(scale.mul(scale)) }
}

fn Sums.mean(self, count: Size) -> Fraction {
  Fraction { numerator: @total, denominator: power_of_ten(@places).mul_int(count) }
}

// A baseline's file has this fraction as it's written here, so it mustn't be reduced.
fn Sums.variance(self, count: Size) -> Fraction {
  bottom = power_of_ten(@places).mul_int(count)
  Fraction {
    numerator: @squares.mul_int(count).sub(@total.mul(@total)).mul_int(count),
    denominator: bottom.mul(bottom).mul_int(count - 1),
  }
}

// Whether its denominators are those that `count` readings with so many places give.
pub spec fn Baseline.has_scale_of(self, count: Int, places: Int) -> Bool {
  bottom = @mean.ratio().bottom
  bottom == big.power(10, places) * count
    and @variance.ratio().bottom == squared(bottom) * (count - 1)
}

pub fn Baseline.has_scale(self, count: Size, places: Size) -> Bool {
  claim result == @has_scale_of(count, places)

  // `places` comes from a file, and could ask for a power of ten that takes hours to work out.
  bottom = @mean.denominator
  proof ten_outgrows_two(bottom.magnitude.bit_length(), places)
  if places >= bottom.magnitude.bit_length() { return false }

  bottom.compare(power_of_ten(places).mul_int(count)) == 0
    and @variance.denominator.compare(bottom.mul(bottom).mul_int(count - 1)) == 0
}

proof fn ten_outgrows_two(bits: Int, places: Int) {
  claim if bits <= places { big.power(2, bits) <= big.power(10, places) }
}

pub fn Baseline.deviation(self) -> Line {
  claim result.center.sign() == 0 and result.square.ratio() == @variance.ratio()

  Line(Fraction.of(0), Fraction.of(1), @variance)
}
