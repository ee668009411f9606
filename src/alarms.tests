import ./fraction { Fraction }
import ./helpers { numbers }

// Applies a pattern to shots 1, 2, 3 and so on, against a mean of 0 and a deviation of 1. Each
// alarm is given as the shot that raised it, and the shots behind it.
fn alarms_for(pattern: Str, values: Str, seen: Shot = 0) -> List<Text> {
  var series = List<Reading>()
  for at, value in numbers(values) { series.push(Reading { shot: at + 1, value }) }
  standard = Baseline { mean: Fraction.of(0), variance: Fraction.of(1) }
  rules.rule_set([pattern])[2..]
    .flat_map(rule => find("A", rule, standard, Series.of("A", series), seen))
    .map(alarm => "{alarm.shot}: {alarm.readings.map(each => each.shot)}")
}

test "a long run is one alarm, with all of its readings" {
  expect alarms_for("3 above", "-1 1 1 1 1 -1 1 1 1") == ["4: [2, 3, 4, 5]", "9: [7, 8, 9]"]
}

test "a reading on the mean ends a run on either side" {
  expect alarms_for("3 same-side", "1 1 0 1 1 0.00 -1 -1 -0 -1 -1").is_empty()
}

test "only the readings beyond the line are behind an alarm" {
  expect alarms_for("2 of 3 beyond 2", "0 2.1 2 2.1 0") == ["4: [2, 4]"]
}

test "readings on opposite sides don't add up" {
  expect alarms_for("2 of 3 beyond 2", "2.1 -2.1 0").is_empty()
}

test "a trend counts readings, and includes the one that it started from" {
  expect alarms_for("3 rising", "1 2 1 2 3 4 0") == ["5: [3, 4, 5, 6]"]
  expect alarms_for("3 trending", "1 2 3 2 1") == ["3: [1, 2, 3]", "5: [3, 4, 5]"]
}

test "an equal reading ends a trend" {
  expect alarms_for("3 trending", "1 2 2.0 3 3 2 2 1").is_empty()
}

test "old readings raise no alarm, but count toward one that a new reading raises" {
  expect alarms_for("3 above", "1 1 1 -1 1 1 1", seen: 6) == ["7: [5, 6, 7]"]
  expect alarms_for("3 rising", "1 2 3 0", seen: 2) == ["3: [1, 2, 3]"]
  expect alarms_for("2 of 3 beyond 2", "2.1 0 2.1", seen: 2) == ["3: [1, 3]"]
  expect alarms_for("2 of 3 beyond 2", "2.1 2.1 0", seen: 2).is_empty()
}

test "an old run that's still going is raised by its first new reading" {
  expect alarms_for("3 above", "1 1 1 1 1 1", seen: 4) == ["5: [3, 4, 5, 6]"]
  expect alarms_for("3 rising", "1 2 3 4 5 6", seen: 4) == ["5: [3, 4, 5, 6]"]
}
