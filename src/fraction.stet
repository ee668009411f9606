// Exact fractions of any size. Nothing here rounds, and nothing is reduced to its lowest terms.
import big { Integer }
import system

pub data Fraction { numerator: Integer, denominator: Integer } where denominator.sign() > 0

// A fraction as claims see it, with the arithmetic that's taught in school.
pub spec data Ratio { top: Int, bottom: Int }

pub spec fn Ratio.minus(self, other: Ratio) -> Ratio {
  Ratio { top: @top * other.bottom - other.top * @bottom, bottom: @bottom * other.bottom }
}

pub spec fn Ratio.times(self, other: Ratio) -> Ratio {
  Ratio { top: @top * other.top, bottom: @bottom * other.bottom }
}

pub spec fn Ratio.negated(self) -> Ratio { Ratio { top: -@top, bottom: @bottom } }

pub spec fn Ratio.squared(self) -> Ratio { @times(self) }

pub spec fn Ratio.exceeds(self, other: Ratio) -> Bool { @top * other.bottom > other.top * @bottom }

pub spec fn Fraction.ratio(self) -> Ratio {
  Ratio { top: @numerator.value(), bottom: @denominator.value() }
}

pub fn Fraction.of(numerator: Int, denominator: Int = 1) -> Fraction {
  require denominator > 0
  claim result.ratio() == Ratio { top: numerator, bottom: denominator }

  Fraction { numerator: Integer.from_int(numerator), denominator: Integer.from_int(denominator) }
}

pub fn Fraction.sign(self) -> Int {
  claim result == if @ratio().top > 0 { 1 } else if @ratio().top < 0 { -1 } else { 0 }

  @numerator.sign()
}

pub fn Fraction.neg(self) -> Fraction {
  claim result.ratio() == @ratio().negated()

  Fraction { numerator: @numerator.neg(), denominator: @denominator }
}

pub fn Fraction.sub(self, other: Fraction) -> Fraction {
  claim result.ratio() == @ratio().minus(other.ratio())

  Fraction {
    numerator: @numerator.mul(other.denominator).sub(other.numerator.mul(@denominator)),
    denominator: @denominator.mul(other.denominator),
  }
}

pub fn Fraction.mul(self, other: Fraction) -> Fraction {
  claim result.ratio() == @ratio().times(other.ratio())

  Fraction {
    numerator: @numerator.mul(other.numerator),
    denominator: @denominator.mul(other.denominator),
  }
}

pub fn Fraction.reciprocal(self) -> Fraction {
  require @sign() > 0
  claim result.ratio() == Ratio { top: @ratio().bottom, bottom: @ratio().top }

  Fraction { numerator: @denominator, denominator: @numerator }
}

// Returns -1, 0 or 1 as this is less than, equal to or greater than `other`. Unlike `==`, it takes
// 1/2 and 2/4 for the same number.
pub fn Fraction.compare(self, other: Fraction) -> Int {
  claim (result > 0) == @ratio().exceeds(other.ratio())
  claim (result < 0) == other.ratio().exceeds(@ratio())

  @numerator.mul(other.denominator).compare(other.numerator.mul(@denominator))
}

// A file holds a fraction as text, such as "1003/100", which no JSON reader will round.
pub Fraction is Shown {
  fn text(self) -> Text { "{@numerator}/{@denominator}" }
}

pub Fraction is FromText {
  misfit = "must be a fraction, such as 1003/100"

  fn read(text: Str) -> Fraction? {
    (top, bottom) = text.cut('/')
    numerator = try Integer.parse_decimal(top, system.no_limit)
    denominator = try Integer.parse_decimal(try bottom, system.no_limit)
    if denominator.sign() > 0 { Fraction { numerator, denominator } } else { none }
  }
}

pub proof fn a_fraction_reads_back(fraction: Fraction) {
  claim Fraction.read(fraction.text()) == fraction
}
