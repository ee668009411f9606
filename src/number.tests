import ./helpers { number }

test "a number is read digit for digit" {
  expect number("12.050") == Number { units: Integer.from_int(12050), places: 3 }
  expect number("-.5") == Number { units: Integer.from_int(-5), places: 1 }
  expect number("+007.") == Number { units: Integer.from_int(7), places: 0 }
  expect number("-0.0") == Number { units: Integer.from_int(0), places: 1 }
}

test "anything but a plain decimal is refused" {
  text = each("", ".", "-", "+-1", "-+1", "--1", "1.2.3", "1.-2", "1,5", "1e3", "NaN", " 1", "٣")
  expect Number.read(text) is none
}

test "a number prints as it was written" {
  text = each("0", "-3", "0.001", "-0.050", "10.020000000000001", "98765432109876543210.0123456789")
  expect "{number(text)}" == text
}

test "what's printed reads back the same" (units: Int, places: u8) {
  written = Number { units: Integer.from_int(units), places }
  expect Number.read("{written}") == written
}

test "decimals that a float would blur stay exact" {
  tenth = number("0.3").fraction().sub(number("0.2").fraction())
  expect tenth.compare(number("0.10").fraction()) == 0
  expect tenth.compare(number("0.1000000000000000000000001").fraction()) == -1
  expect tenth.mul(tenth.neg()).compare(Fraction.of(-1, 100)) == 0
}
