// Returns the names of the rules that come after the two control limits.
fn names(patterns: [Text]) -> List<Text> { rule_set(patterns)[2..].map(rule => "{rule}") }

test "the default rules are Western Electric's" {
  expect rule_set([]).map(rule => "{rule}") == [
    "1 reading above mean + 3 sd",
    "1 reading below mean - 3 sd",
    "2 of 3 above mean + 2 sd",
    "2 of 3 below mean - 2 sd",
    "4 of 5 above mean + 1 sd",
    "4 of 5 below mean - 1 sd",
    "8 in a row above the mean",
    "8 in a row below the mean",
  ]
}

test "each form of pattern is read" {
  expect names(["7 above"]) == ["7 in a row above the mean"]
  expect names([" 10  of 11 below "]) == ["10 of 11 below the mean"]
  expect names(["3 below 1.5"]) == ["3 in a row below mean - 1.5 sd"]
  expect names(["9 of 10 same-side"]) == ["9 of 10 above the mean", "9 of 10 below the mean"]
  expect names(["6 rising", "5 falling"]) == ["6 in a row rising", "5 in a row falling"]
  expect names(["2 trending"]) == ["2 in a row rising", "2 in a row falling"]
}

test "a rule that's given twice is checked once" {
  expect names(["1 beyond 3"]).is_empty()
  expect names(["8 above", "8 of 8 beyond 0"])
    == ["8 in a row above the mean", "8 in a row below the mean"]
}

test "rules that differ in just one way are all kept" {
  patterns: List<Text> = [
    "2 of 3 above 2", "1 of 3 above 2", "2 of 4 above 2", "2 of 3 below 2", "2 of 3 above 0.2",
  ]
  expect names(patterns + ["3 rising", "4 rising", "3 falling"]).size == 8
}

test "a pattern that means nothing is refused" {
  pattern = each(
    "",
    "8",
    "above",
    "0 above",
    "-1 above",
    "2.5 above",
    "8 over",
    "8 beyond",
    "8 above -1",
    "8 above x",
    "8 above 1 2",
    "8 same-side 1",
    "4 of 3 above",
    "0 of 3 above",
    "2 of above",
    "1 rising",
    "2 of 3 rising",
    "99999999999999999999 above",
  )
  expect rule_set(["8 above", pattern]) fails BadPattern { .. }
}
