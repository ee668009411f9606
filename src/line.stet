// A line on a control chart, such as the mean plus three deviations. A deviation is a square root,
// which no decimal can hold, so a line keeps the square and compares squares.
part proofs/line

import big { Integer }
import ./fraction { Fraction, Ratio }
import ./number { Number, power_of_ten }

// The number `center + √square`, or `center - √-square` if `square` is negative.
pub data Line { center: Fraction, square: Fraction }

pub type Position = below | on | above

// The square of a number, with that number's sign. It keeps any two numbers in their order.
pub spec fn signed_square_of(x: Ratio) -> Ratio {
  if x.top < 0 { x.times(x).negated() } else { x.times(x) }
}

pub spec fn Line.position_of(self, x: Ratio) -> Position {
  offset = signed_square_of(x.minus(@center.ratio()))
  if offset.exceeds(@square.ratio()) {
    :above
  } else if @square.ratio().exceeds(offset) {
    :below
  } else {
    :on
  }
}

// A higher number is never lower against a line, and only one number is on it.
pub proof fn positions_keep_order(line: Line, high: Ratio, low: Ratio) {
  require high.bottom > 0, low.bottom > 0, not low.exceeds(high)
  claim if line.position_of(low) is :above { line.position_of(high) is :above }
  claim if line.position_of(high) is :below { line.position_of(low) is :below }
  claim if high.exceeds(low) {
    line.position_of(high) is :above or line.position_of(low) is :below
  }

  center = line.center.ratio()
  shifting_keeps_order(high, low, center)
  signed_squares_keep_order(high.minus(center), low.minus(center))
  signed_squares_keep_order(low.minus(center), high.minus(center))
}

fn signed_square(x: Fraction) -> Fraction {
  claim result.ratio() == signed_square_of(x.ratio())

  if x.sign() < 0 { x.mul(x).neg() } else { x.mul(x) }
}

// The line at `center + multiple × √radicand`.
pub fn Line.new(center: Fraction, multiple: Fraction, radicand: Fraction) -> Line {
  require radicand.sign() >= 0
  claim result.center == center
  claim result.square.ratio() == signed_square_of(multiple.ratio()).times(radicand.ratio())

  Line { center, square: signed_square(multiple).mul(radicand) }
}

pub fn Line.at(height: Fraction) -> Line {
  claim result.center == height and result.square.sign() == 0

  Line { center: height, square: Fraction.of(0) }
}

pub fn Line.position(self, value: Number) -> Position {
  claim result == @position_of(value.ratio())

  order = signed_square(value.fraction().sub(@center)).compare(@square)
  if order > 0 { :above } else if order < 0 { :below } else { :on }
}

// Returns the highest number with this many places that isn't above the line.
pub fn Line.round_down(self, places: Size) -> Number {
  claim result.places == places
  claim @position_of(result.ratio()) is not :above
  claim @position_of(result.stepped(1)) is :above

  var floor = Number { units: @estimate(places), places }
  while @position(floor) is :above { floor = floor.step(-1) }
  while @position(floor.step(1)) is not :above { floor = floor.step(1) }
  floor
}

// Returns the lowest number with this many places that isn't below the line.
pub fn Line.round_up(self, places: Size) -> Number {
  claim result.places == places
  claim @position_of(result.ratio()) is not :below
  claim @position_of(result.stepped(-1)) is :below

  floor = @round_down(places)
  proof positions_keep_order(self, floor.ratio(), floor.stepped(-1))

  if @position(floor) is :on { floor } else { floor.step(1) }
}

// Rounds to the nearest number with this many places. A tie goes up.
pub fn Line.round(self, places: Size) -> Number {
  spec half = Ratio { top: 5, bottom: big.power(10, places + 1) }
  claim result.places == places
  claim @position_of(result.ratio().minus(half)) is not :above
  claim @position_of(result.stepped(1).minus(half)) is :above

  minus_half = Number { units: Integer.from_int(-5), places: places + 1 }
  raised = Line { ..self, center: @center.sub(minus_half.fraction()) }
  nearest = raised.round_down(places)
  proof raising_a_line(self, raised, half, nearest.ratio())
  proof raising_a_line(self, raised, half, nearest.stepped(1))
  nearest
}

// Returns the line's height in units of 10^-places, to within two units.
fn Line.estimate(self, places: Size) -> Integer {
  root = scaled(@square, 2 * places).magnitude.sqrt()
  scaled(@center, places).add(Integer.from_sign_and_magnitude(@square.sign() < 0, root))
}

fn scaled(x: Fraction, places: Size) -> Integer {
  x.numerator.mul(power_of_ten(places)).div_rounded(x.denominator, :down)
    else panic("a denominator is never zero")
}
