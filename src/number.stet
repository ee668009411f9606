// Decimal numbers as people write them, with any number of digits.
import big { Integer, Nat }
import system
import ./fraction { Fraction, Ratio }

// The number `units / 10^places`. It keeps its trailing zeros, so 1.50 prints as it was written.
pub data Number { units: Integer, places: Size }

pub spec fn Number.ratio(self) -> Ratio {
  Ratio { top: @units.value(), bottom: big.power(10, @places) }
}

// The number with as many places that has `count` more in its last digit.
pub spec fn Number.stepped(self, count: Int) -> Ratio {
  Ratio { top: @units.value() + count, bottom: big.power(10, @places) }
}

// A value with no more places than `mark` can't fall between it and its neighbors.
pub proof fn none_lies_between(mark: Number, value: Number) {
  require value.places <= mark.places
  claim value.ratio().exceeds(mark.ratio()) == not mark.stepped(1).exceeds(value.ratio())
  claim mark.ratio().exceeds(value.ratio()) == not value.ratio().exceeds(mark.stepped(-1))

  powers_add(value.places, mark.places - value.places)
}

pub proof fn powers_add(a: Int, b: Int) {
  require a >= 0, b >= 0
  claim big.power(10, a + b) == big.power(10, a) * big.power(10, b)
}

pub fn power_of_ten(exponent: Size) -> Integer {
  claim result.value() == big.power(10, exponent)

  Integer.from_int(10).pow(exponent)
}

pub fn Number.fraction(self) -> Fraction {
  claim result.ratio() == @ratio()

  Fraction { numerator: @units, denominator: power_of_ten(@places) }
}

pub fn Number.exceeds(self, other: Number) -> Bool {
  claim result == @ratio().exceeds(other.ratio())

  @fraction().compare(other.fraction()) > 0
}

// Adds `count` to the last digit.
pub fn Number.step(self, count: Int) -> Number {
  Number { units: @units.add_int(count), places: @places }
}

pub Number is Shown {
  fn text(self) -> Text {
    sign = if @units.negative { "-" } else { "" }
    digits = @units.magnitude.decimal().pad_start(@places + 1, '0')
    if @places == 0 { return "{sign}{digits}" }
    "{sign}{digits.first_bytes(digits.size - @places)}.{digits.last_bytes(@places)}"
  }
}

spec fn unsigned_part(text: [u8]) -> [u8] {
  if text.size > 0 and text[0] is '+' | '-' { text[1..] } else { text }
}

spec fn digits_of(text: [u8]) -> [u8] { unsigned_part(text).filter(byte => byte != '.') }

spec fn places_of(text: [u8]) -> Int {
  if unsigned_part(text).find_where(byte => byte == '.') is some(point) {
    unsigned_part(text).size - point - 1
  } else {
    0
  }
}

// After any sign, it has at least one digit, at most one point, and nothing else.
spec fn is_decimal(text: [u8]) -> Bool {
  digits = digits_of(text)
  digits.size > 0
    and unsigned_part(text).size <= digits.size + 1
    and every digit in digits { '0' <= digit <= '9' }
}

spec fn value_of_decimal(text: [u8]) -> Ratio {
  units = value_of_digits(digits_of(text), 10)
  Ratio {
    top: if text.size > 0 and text[0] == '-' { -units } else { units },
    bottom: big.power(10, places_of(text)),
  }
}

pub Number is FromText {
  misfit = "must be a decimal number, such as 12.05"

  fn read(text: Str) -> Number? {
    claim (result is not none) == is_decimal(text)
    claim if result is some(number) {
      number.ratio() == value_of_decimal(text) and number.places == places_of(text)
    }

    is_negative = text.starts_with("-")
    unsigned = text.strip_prefix("-") else text.trim_prefix("+")
    (whole, after_point) = unsigned.cut('.')
    decimals = after_point else ""
    prove unsigned == unsigned_part(text)
    prove decimals.size == places_of(text)
    prove whole.bytes.filter(byte => byte != '.') == whole.bytes
    prove digits_of(text) == whole.bytes + decimals.bytes.filter(byte => byte != '.')
    digits = try Nat.parse_decimal("{whole}{decimals}", system.no_limit)
    Number { units: Integer.from_sign_and_magnitude(is_negative, digits), places: decimals.size }
  }
}
