// The lines that readings are judged against, and the convention for a reading that's on one.
part proofs/limits

import big { Integer }
import ./baseline { Baseline }
import ./fraction { Fraction, Ratio }
import ./line { Line, positions_keep_order }
import ./number { Number }

pub type Side = above | below

// A distance from the mean, in standard deviations.
pub data Deviations { count: Number } where not count.units.negative

// The line that lies so many deviations to one side of the mean. With none, it's the mean itself.
pub data Limit { side: Side, distance: Deviations }

pub fn Deviations.of(count: u8) -> Deviations {
  Deviations { count: Number { units: Integer.from_int(count), places: 0 } }
}

pub fn control_limit(side: Side) -> Limit {
  claim result.side == side and result.distance.count.ratio() == Ratio { top: 3, bottom: 1 }

  Limit { side, distance: Deviations.of(3) }
}

// How far a value is from the mean, counting toward the limit's side as positive.
pub spec fn Limit.offset_of(self, baseline: Baseline, value: Number) -> Ratio {
  offset = value.ratio().minus(baseline.mean.ratio())
  if @side is :above { offset } else { offset.negated() }
}

// The convention: a value is beyond a limit of k deviations only if its offset is strictly more
// than k × √variance, which is to say that it's positive and offset² > k² × variance.
pub spec fn Limit.is_passed_by(self, baseline: Baseline, value: Number) -> Bool {
  opaque

  offset = @offset_of(baseline, value)
  k = @distance.count.ratio()
  offset.top > 0 and offset.times(offset).exceeds(k.times(k).times(baseline.variance.ratio()))
}

// Whether a value is beyond neither control limit.
pub spec fn is_inside(baseline: Baseline, value: Number) -> Bool {
  not control_limit(:above).is_passed_by(baseline, value)
    and not control_limit(:below).is_passed_by(baseline, value)
}

fn Limit.line(self, baseline: Baseline) -> Line {
  claim every value: Number {
    @is_passed_by(baseline, value) == is_outside(result, @side, value.ratio())
  }

  k = @distance.count.fraction()
  Line(baseline.mean, if @side is :above { k } else { k.neg() }, baseline.variance)
}

pub fn Limit.is_passed(self, baseline: Baseline, value: Number) -> Bool {
  claim result == @is_passed_by(baseline, value)

  position = @line(baseline).position(value)
  if @side is :above { position is :above } else { position is :below }
}

pub proof fn the_same_limit_gives_the_same_verdict(
  a: Limit,
  b: Limit,
  baseline: Baseline,
  value: Number,
) {
  spec j = a.distance.count.ratio()
  spec k = b.distance.count.ratio()

  require a.side == b.side, not j.exceeds(k), not k.exceeds(j)

  claim a.is_passed_by(baseline, value) == b.is_passed_by(baseline, value)

  offset = a.offset_of(baseline, value)
  equal_distances_agree(offset.times(offset), j, k, baseline.variance.ratio())
}

// Wherever the deviation can be written down, the squares give the same verdict as the plain
// comparison. So a value that's exactly on a limit, or on the mean, is never beyond it.
pub proof fn squaring_tips_nothing(limit: Limit, baseline: Baseline, value: Number, sd: Fraction) {
  require sd.sign() > 0
  require not sd.ratio().times(sd.ratio()).exceeds(baseline.variance.ratio())
  require not baseline.variance.ratio().exceeds(sd.ratio().times(sd.ratio()))
  claim limit.is_passed_by(baseline, value)
    == limit.offset_of(baseline, value).exceeds(limit.distance.count.ratio().times(sd.ratio()))

  offset = limit.offset_of(baseline, value)
  compare_by_squares(offset, limit.distance.count.ratio(), sd.ratio(), baseline.variance.ratio())
}

// The comparison that a person makes with a printed limit.
pub spec fn is_past(value: Number, printed: Number, side: Side) -> Bool {
  if side is :above {
    value.ratio().exceeds(printed.ratio())
  } else {
    printed.ratio().exceeds(value.ratio())
  }
}

// Rounds the limit for printing, to the last number that isn't beyond it. So a reading with no more
// places than that is beyond the printed limit exactly when it's beyond the true one.
pub fn Limit.rounded(self, baseline: Baseline, places: Size) -> Number {
  claim result.places == places
  claim every value: Number {
    if value.places <= places {
      @is_passed_by(baseline, value) == is_past(value, result, @side)
    }
  }

  line = @line(baseline)
  printed = if @side is :above { line.round_down(places) } else { line.round_up(places) }
  prove every value: Number {
    if value.places <= places {
      @is_passed_by(baseline, value) == is_past(value, printed, @side)
    }
  } by {
    rounding_tips_nothing(line, @side, printed, value)
  }

  printed
}
