import ./helpers { number }

// Returns Cp, Cpl, Cpu and Cpk for a mean of 10. A dash is a missing limit or index.
fn indices_for(lower: Str, upper: Str, variance: Str = "0.01") -> Text {
  found = indices(
    Baseline { mean: Fraction.of(10), variance: number(variance).fraction() },
    Tolerance { lower: Number.read(lower), upper: Number.read(upper) },
  )
  [found.cp, found.cpl, found.cpu, found.cpk].map(each => each.map(n => "{n}") else "-").join(" ")
}

test "Cpk goes by the nearer limit" {
  expect indices_for("9.7", "10.6") == "1.500 1.000 2.000 1.000"
  expect indices_for("9.4", "10.3") == "1.500 2.000 1.000 1.000"
  expect indices_for("9.7", "10.3") == "1.000 1.000 1.000 1.000"
  expect indices_for("0", "15", variance: "2") == "1.767 2.357 1.178 1.178"
}

test "an index just short of a target isn't rounded up to it" {
  expect indices_for("-", "10.399") == "- - 1.330 1.330"
  expect indices_for("-", "10.39899999999999999999") == "- - 1.329 1.329"
}

test "a mean on a limit gives 0, and one outside it gives less" {
  expect indices_for("10", "-") == "- 0.000 - 0.000"
  expect indices_for("10.00001", "-") == "- -0.001 - -0.001"
  expect indices_for("9", "9.9") == "1.500 3.333 -0.334 -0.334"
}
