// How far a mean has moved from a baseline's, and whether that's drift. A deviation is a square
// root, so sizes in deviations are compared by their squares.
part proofs/moves

import ./baseline { Baseline }
import ./fraction { Fraction, Ratio }
import ./limits { Deviations, Side }
import ./line { Line }
import ./number { Number }

const deviation_places = 2

// `amount` is a later mean minus the frozen one, and `variance` is the frozen variance.
pub data Move { amount: Fraction, variance: Fraction } where variance.sign() > 0

pub fn Move.of(mean: Fraction, baseline: Baseline) -> Move {
  claim result.amount.ratio() == mean.ratio().minus(baseline.mean.ratio())
  claim result.variance == baseline.variance

  Move { amount: mean.sub(baseline.mean), variance: baseline.variance }
}

// Whether |distance| is strictly more than threshold × √variance.
pub spec fn passes(distance: Ratio, threshold: Deviations, variance: Fraction) -> Bool {
  distance.squared().exceeds(threshold.count.ratio().squared().times(variance.ratio()))
}

// Wherever the deviation can be written down, the squares give the same verdict as the plain
// comparison. So a move that's exactly on its threshold is steady, and any larger one isn't.
pub proof fn squaring_tips_no_move(move: Move, threshold: Deviations, sd: Fraction) {
  spec amount = move.amount.ratio()
  spec reach = threshold.count.ratio().times(sd.ratio())

  require sd.sign() > 0
  require not sd.ratio().squared().exceeds(move.variance.ratio())
  require not move.variance.ratio().exceeds(sd.ratio().squared())

  claim passes(amount, threshold, move.variance)
    == (amount.exceeds(reach) or amount.negated().exceeds(reach))

  limits.compare_by_squares(amount, threshold.count.ratio(), sd.ratio(), move.variance.ratio())
  limits.compare_by_squares(
    amount.negated(),
    threshold.count.ratio(),
    sd.ratio(),
    move.variance.ratio(),
  )
}

fn is_past(distance: Fraction, threshold: Deviations, variance: Fraction) -> Bool {
  claim result == passes(distance.ratio(), threshold, variance)

  count = threshold.count.fraction()
  distance.mul(distance).compare(count.mul(count).mul(variance)) > 0
}

// The side that it has drifted to, or none if it's steady.
pub fn Move.drift(self, threshold: Deviations) -> Side? {
  claim (result is not none) == passes(@amount.ratio(), threshold, @variance)
  claim if result is some(side) {
    if side is :above { @amount.ratio().top > 0 } else { @amount.ratio().top < 0 }
  }

  if not is_past(@amount, threshold, @variance) { return none }
  if @amount.sign() > 0 { Side.above } else { Side.below }
}

// Whether the mold's move is within the threshold of this one, and within half of its size.
pub fn Move.is_with(self, mold_move: Fraction, threshold: Deviations) -> Bool {
  spec distance = @amount.ratio().minus(mold_move.ratio())
  spec twice = distance.times(Ratio { top: 2, bottom: 1 })
  claim result
    == (not passes(distance, threshold, @variance)
      and not twice.squared().exceeds(@amount.ratio().squared()))

  // A cavity's drift is never put down to a mold that stayed still, or went the other way.
  claim if result { mold_move.sign() == @amount.sign() }

  proof within_half_is_the_same_way(@amount.ratio(), mold_move.ratio())
  gap = @amount.sub(mold_move)
  doubled = gap.mul(Fraction.of(2))
  not is_past(gap, threshold, @variance) and doubled.mul(doubled).compare(@amount.mul(@amount)) <= 0
}

// The square of the move in deviations, which is exact, and puts moves in the order of their size.
pub fn Move.squared_size(self) -> Fraction {
  spec variance = @variance.ratio()
  claim result.ratio()
    == @amount.ratio().squared().times(Ratio { top: variance.bottom, bottom: variance.top })

  @amount.mul(@amount).mul(@variance.reciprocal())
}

// Whether |count| × √variance is less than the size of the move.
pub spec fn Move.is_understated_by(self, count: Ratio) -> Bool {
  @amount.ratio().squared().exceeds(count.squared().times(@variance.ratio()))
}

// It's rounded away from zero, so that a move just past a threshold doesn't seem to be on it.
pub fn Move.in_deviations(self) -> Number {
  spec sign = @amount.sign()
  claim result.places == 2 and result.units.sign() == sign
  claim not @is_understated_by(result.ratio())
  claim sign == 0 or @is_understated_by(result.stepped(-sign))

  exact = Line(Fraction.of(0), @amount, @variance.reciprocal())
  rounded = if @amount.sign() < 0 {
    exact.round_down(deviation_places)
  } else {
    exact.round_up(deviation_places)
  }

  proof falling_short(self, exact, rounded.ratio())
  proof falling_short(self, exact, rounded.stepped(if @amount.sign() < 0 { 1 } else { -1 }))
  rounded
}
