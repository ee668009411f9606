// A cavity's mean and sample standard deviation, with nothing rounded.
import big { Integer }
import ./fraction { Fraction, Ratio }
import ./line { Line }
import ./number { Number, power_of_ten }

// The deviation is the square root of `variance`.
pub data Baseline { mean: Fraction, variance: Fraction } where variance.sign() > 0

pub type Estimate = usable(Baseline) | too_short | no_variation

// It takes two readings to have a deviation at all.
pub type MinReadings = Int where it >= 2, "must be 2 or more"

// A value as a whole number of 10^-places, where `places` is at least the value's own.
pub spec fn units_of(value: Number, places: Int) -> Int {
  value.units.value() * big.power(10, places - value.places)
}

pub spec fn total_of(values: [Number], places: Int) -> Int {
  values.sum(value => units_of(value, places))
}

// Σx / n
pub spec fn mean_of(values: [Number], places: Int) -> Ratio {
  Ratio { top: total_of(values, places), bottom: big.power(10, places) * values.size }
}

pub spec fn squared(x: Int) -> Int { x * x }

// Σ(x - mean)² / (n - 1), where each x - mean is put over the mean's denominator.
pub spec fn sample_variance_of(values: [Number], places: Int) -> Ratio {
  mean = mean_of(values, places)
  Ratio {
    top: values.sum(value => squared(units_of(value, places) * values.size - mean.top)),
    bottom: squared(mean.bottom) * (values.size - 1),
  }
}

pub spec fn varies(values: [Number]) -> Bool {
  any value in values {
    value.ratio().exceeds(values[0].ratio()) or values[0].ratio().exceeds(value.ratio())
  }
}

pub fn most_places(values: [Number]) -> Size {
  claim every value in values { value.places <= result }
  claim result == 0 or any value in values { value.places == result }

  var most: Size = 0
  for value in values { most = max(most, value.places) }
  most
}

pub fn estimate(values: [Number], min_readings: MinReadings) -> Estimate {
  claim (result is :too_short) == (values.size < min_readings)
  claim (result is :usable(_)) == (values.size >= min_readings and varies(values))
  claim if result is :usable(baseline) {
    baseline.mean.ratio() == mean_of(values, most_places(values))
      and baseline.variance.ratio() == sample_variance_of(values, most_places(values))
  }

  if values.size < min_readings { return :too_short }
  first = values[0].fraction()
  if values.all(value => value.fraction().compare(first) == 0) { return :no_variation }

  places = most_places(values)
  mean = find_mean(values, places)
  :usable(Baseline { mean, variance: find_variance(values, places, mean) })
}

pub fn average(values: [Number]) -> Fraction {
  require values.size > 0
  claim result.ratio() == mean_of(values, most_places(values))

  find_mean(values, most_places(values))
}

fn in_units(value: Number, places: Size) -> Integer {
  require value.places <= places
  claim result.value() == units_of(value, places)

  value.units.mul(power_of_ten(places - value.places))
}

fn find_mean(values: [Number], places: Size) -> Fraction {
  claim result.ratio() == mean_of(values, places)

  var total = Integer.from_int(0)
  for value in values { total = total.add(in_units(value, places)) }

  Fraction { numerator: total, denominator: power_of_ten(places).mul_int(values.size) }
}

fn find_variance(values: [Number], places: Size, mean: Fraction) -> Fraction {
  proved require mean.ratio() == mean_of(values, places)
  claim result.ratio() == sample_variance_of(values, places)

  var squares = Integer.from_int(0)
  for at, value in values {
    invariant squares.value()
      == values[..at].sum(each => squared(units_of(each, places) * values.size - mean.ratio().top))

    offset = in_units(value, places).mul_int(values.size).sub(mean.numerator)
    squares = squares.add(offset.mul(offset))
  }

  Fraction {
    numerator: squares,
    denominator: mean.denominator.mul(mean.denominator).mul_int(values.size - 1),
  }
}

// Whether its denominators are those that `count` readings with so many places give.
pub spec fn Baseline.has_scale_of(self, count: Int, places: Int) -> Bool {
  bottom = @mean.ratio().bottom
  bottom == big.power(10, places) * count
    and @variance.ratio().bottom == squared(bottom) * (count - 1)
}

pub fn Baseline.has_scale(self, count: Size, places: Size) -> Bool {
  claim result == @has_scale_of(count, places)

  // `places` comes from a file, and could ask for a power of ten that takes hours to work out.
  bottom = @mean.denominator
  proof ten_outgrows_two(bottom.magnitude.bit_length(), places)
  if places >= bottom.magnitude.bit_length() { return false }

  bottom.compare(power_of_ten(places).mul_int(count)) == 0
    and @variance.denominator.compare(bottom.mul(bottom).mul_int(count - 1)) == 0
}

proof fn ten_outgrows_two(bits: Int, places: Int) {
  claim if bits <= places { big.power(2, bits) <= big.power(10, places) }
}

pub fn Baseline.deviation(self) -> Line {
  claim result.center.sign() == 0 and result.square.ratio() == @variance.ratio()

  Line(Fraction.of(0), Fraction.of(1), @variance)
}
