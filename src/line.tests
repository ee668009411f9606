import ./helpers { number }

fn line(center: Str, multiple: Int, radicand: Str) -> Line {
  Line(number(center).fraction(), Fraction.of(multiple), number(radicand).fraction())
}

test "a number exactly on a line is on it, where floats would put it to one side" {
  upper = line("0.7", 3, "0.01")
  expect upper.position(number("1.0")) == :on
  expect upper.position(number("1.000000000000000000000000000001")) == :above
  expect upper.position(number("0.999999999999999999999999999999")) == :below

  lower = line("0.7", -3, "0.01")
  expect lower.position(number("0.4")) == :on
  expect lower.position(number("0.400000000000000000000000000001")) == :above
  expect lower.position(number("0.399999999999999999999999999999")) == :below
}

test "no decimal is on an irrational line" {
  root_two = line("0", 1, "2")
  expect root_two.position(number("1.414213562373095048801688724209")) == :below
  expect root_two.position(number("1.414213562373095048801688724210")) == :above
  expect root_two.position(number("-1.5")) == :below
}

test "a line rounds down, up and to the nearest" {
  expect "{line("0", 1, "2").round_down(30)}" == "1.414213562373095048801688724209"
  expect "{line("0", 1, "2").round_up(2)}" == "1.42"
  expect "{line("0", -1, "2").round_down(2)}" == "-1.42"
  expect "{line("0", -1, "2").round_up(2)}" == "-1.41"
  expect "{line("0", -1, "2").round(2)}" == "-1.41"
  expect "{line("1", 1, "0.0625").round(1)}" == "1.3"
  expect "{line("1", 1, "0.0624").round(1)}" == "1.2"
}

test "a line that needs no rounding gets none" (center: i16, multiple: i8, root: u8) {
  exact = line("{center}", multiple, "{Int(root) * root}")
  expected = number("{center + Int(multiple) * root}.00")
  expect exact.round_down(2) == expected
  expect exact.round_up(2) == expected
  expect exact.round(2) == expected
}

test "a tie is rounded up, on either side of zero" {
  expect "{Line.at(Fraction.of(1, 8)).round(2)}" == "0.13"
  expect "{Line.at(Fraction.of(-1, 8)).round(2)}" == "-0.12"
}
