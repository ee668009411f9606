import ./helpers { number }

fn move(amount: Str, variance: Str = "1") -> Move {
  Move { amount: number(amount).fraction(), variance: number(variance).fraction() }
}

fn deviations(count: Str) -> Deviations { Deviations { count: number(count) } }

test "a move exactly on its threshold is steady, where floats would put it past" {
  expect move(each("2.1", "-2.1", "0"), variance: "0.49").drift(deviations("3")) is none
  expect move("2.1000000000000000000000001", variance: "0.49").drift(deviations("3")) == :above
  expect move("-2.1000000000000000000000001", variance: "0.49").drift(deviations("3")) == :below
}

test "a threshold that no decimal can hold is still exact" {
  expect move("0.707106781186547524400844362104", variance: "2").drift(deviations("0.5")) is none
  expect move("0.707106781186547524400844362105", variance: "2").drift(deviations("0.5")) == :above
}

test "a move in deviations is rounded away from zero" {
  (amount, variance, printed) = each(
    ("0", "1", "0.00"),
    ("3", "4", "1.50"),
    ("-3", "4", "-1.50"),
    ("1.00000000000000000000001", "1", "1.01"),
    ("-1.00000000000000000000001", "1", "-1.01"),
    ("-0.000001", "1", "-0.01"),
    ("2", "2", "1.42"),
  )
  expect "{move(amount, variance).in_deviations()}" == printed
}

test "a move is with the mold up to its threshold, and up to half its size" {
  (amount, mold_move, is_with) = each(
    ("5", "4", true),
    ("5", "6", true),
    ("5", "3.99999999999999999999", false),
    ("5", "6.00000000000000000001", false),
    ("-1.2", "-0.6", true),
    ("-1.2", "-1.8", true),
    ("-1.2", "-0.59999999999999999999", false),
    ("-1.2", "-1.80000000000000000001", false),
  )
  expect move(amount, variance: "4").is_with(number(mold_move).fraction(), deviations("0.5"))
    == is_with
}
