// Capability indices, which compare a baseline's spread with the part's tolerance.
import ./baseline { Baseline }
import ./fraction { Fraction, Ratio }
import ./line { Line, signed_square_of }
import ./number { Number }

const index_places = 3

// A part may have a limit on one side only.
pub data Tolerance { lower: Number?, upper: Number? }

// The convention: a value that's exactly on a limit is inside it.
pub spec fn Tolerance.is_broken_by(self, value: Number) -> Bool {
  (@lower is some(lower) and lower.ratio().exceeds(value.ratio()))
    or (@upper is some(upper) and value.ratio().exceeds(upper.ratio()))
}

pub fn Tolerance.excludes(self, value: Number) -> Bool {
  claim result == @is_broken_by(value)

  (@lower is some(lower) and lower.exceeds(value))
    or (@upper is some(upper) and value.exceeds(upper))
}

pub fn Tolerance.has_limit(self) -> Bool { @lower is not none or @upper is not none }

// An index is none if it needs a limit that the tolerance doesn't have.
pub data Indices { cp: Number?, cpl: Number?, cpu: Number?, cpk: Number? }

// Whether index × deviations × √variance > room, compared by the signed squares of both sides.
pub spec fn overstates(index: Ratio, room: Ratio, deviations: Int, baseline: Baseline) -> Bool {
  signed_square_of(index)
    .times(Ratio { top: deviations * deviations, bottom: 1 })
    .times(baseline.variance.ratio())
    .exceeds(signed_square_of(room))
}

// Whether `index` is room / (deviations × √variance), rounded down.
pub spec fn is_index(index: Number, room: Ratio, deviations: Int, baseline: Baseline) -> Bool {
  next = Ratio { ..index.ratio(), top: index.units.value() + 1 }
  index.places == 3
    and not overstates(index.ratio(), room, deviations, baseline)
    and overstates(next, room, deviations, baseline)
}

// Whether `cpk` is more than the exact index of either side.
pub spec fn Tolerance.is_flattered_by(self, cpk: Number, baseline: Baseline) -> Bool {
  mean = baseline.mean.ratio()
  (@lower is some(lower) and overstates(cpk.ratio(), mean.minus(lower.ratio()), 3, baseline))
    or (@upper is some(upper) and overstates(cpk.ratio(), upper.ratio().minus(mean), 3, baseline))
}

pub fn indices(baseline: Baseline, tolerance: Tolerance) -> Indices {
  spec mean = baseline.mean.ratio()
  claim if tolerance.lower is some(lower) {
    result.cpl is some(cpl) and is_index(cpl, mean.minus(lower.ratio()), 3, baseline)
  }

  claim if tolerance.upper is some(upper) {
    result.cpu is some(cpu) and is_index(cpu, upper.ratio().minus(mean), 3, baseline)
  }

  claim if tolerance.lower is some(lower) and tolerance.upper is some(upper) {
    result.cp is some(cp) and is_index(cp, upper.ratio().minus(lower.ratio()), 6, baseline)
  }

  // No index is made up for a limit that the part doesn't have.
  claim (result.cpl is none) == (tolerance.lower is none)
  claim (result.cpu is none) == (tolerance.upper is none)
  claim (result.cp is none) == (tolerance.lower is none or tolerance.upper is none)

  // Cpk is the index of one side, and never better than either side's.
  claim result.cpk == result.cpl or result.cpk == result.cpu
  claim if result.cpl is some(cpl) { result.cpk is some(cpk) and not cpk.exceeds(cpl) }
  claim if result.cpu is some(cpu) { result.cpk is some(cpk) and not cpk.exceeds(cpu) }
  claim if result.cpk is some(cpk) { not tolerance.is_flattered_by(cpk, baseline) }

  cpl = tolerance.lower.map(lower => index(baseline.mean.sub(lower.fraction()), 3, baseline))
  cpu = tolerance.upper.map(upper => index(upper.fraction().sub(baseline.mean), 3, baseline))
  cp = tolerance.width().map(width => index(width, 6, baseline))
  cpk = lesser(cpl, cpu)

  // The lesser index doesn't overstate the lower side,
  proof if cpk is some(less) and cpl is some(own) and tolerance.lower is some(lower) {
    less_overstates_less(less, own, mean.minus(lower.ratio()), baseline)
  }

  // nor the upper.
  proof if cpk is some(less) and cpu is some(own) and tolerance.upper is some(upper) {
    less_overstates_less(less, own, upper.ratio().minus(mean), baseline)
  }

  Indices { cp, cpl, cpu, cpk }
}

// An index that's no higher than a side's own doesn't overstate that side.
proof fn less_overstates_less(less: Number, own: Number, room: Ratio, baseline: Baseline) {
  require room.bottom > 0, is_index(own, room, 3, baseline)
  require less.places == 3, not less.ratio().exceeds(own.ratio())
  claim not overstates(less.ratio(), room, 3, baseline)

  (low, high) = (signed_square_of(less.ratio()).top, signed_square_of(own.ratio()).top)
  prove low <= high
}

fn Tolerance.width(self) -> Fraction? { (try @upper).fraction().sub((try @lower).fraction()) }

fn lesser(a: Number?, b: Number?) -> Number? {
  if a is some(first) and b is some(second) and first.exceeds(second) { b } else { a else b }
}

// It's rounded down, so that an index just short of a target such as 1.33 doesn't seem to meet it.
fn index(room: Fraction, deviations: Int, baseline: Baseline) -> Number {
  require deviations == 3 or deviations == 6
  claim is_index(result, room.ratio(), deviations, baseline)

  spread_squared = Fraction.of(deviations * deviations).mul(baseline.variance)
  exact = Line(Fraction.of(0), room, spread_squared.reciprocal())
  rounded = exact.round_down(index_places)
  proof above_is_overstated(exact, rounded.ratio(), room.ratio(), deviations, baseline)
  proof above_is_overstated(exact, rounded.stepped(1), room.ratio(), deviations, baseline)
  rounded
}

proof fn above_is_overstated(exact: Line, x: Ratio, room: Ratio, count: Int, baseline: Baseline) {
  spec variance = baseline.variance.ratio()
  spec per_spread = Ratio { top: variance.bottom, bottom: count * count * variance.top }

  require exact.center.ratio() == Ratio { top: 0, bottom: 1 }
  require exact.square.ratio() == signed_square_of(room).times(per_spread)

  claim (exact.position_of(x) is :above) == overstates(x, room, count, baseline)
}
