import ./helpers { good_mold, good_readings_with, number }

pub fn standings_for(more_rows: Str, lower: Str = "-", upper: Str = "-") -> Standings {
  tolerance = Tolerance { lower: Number.read(lower), upper: Number.read(upper) }
  criteria = Criteria { latest: 2, threshold: Deviations.of(1), tolerance }
  judge_mold(good_mold(), good_readings_with(more_rows), criteria)
}

fn ranking_for(more_rows: Str) -> List<Text> {
  standings = standings_for(more_rows)
  ranking(standings).map(row => "{row.cavity}")
}

fn recent_of(standing: Standing?) -> Recent {
  some(:judged(_, recent)) = standing?.verdict else panic("the cavity should be judged")
  recent
}

test "a window is a cavity's last readings by shot, however far apart they are" {
  recent = recent_of(standings_for("90,A,-1\n5,A,50\n7,A,-2.5\n91,B,0\n").get("A"))
  expect recent.first == 7 and recent.last == 90 and recent.drift == :below
  expect recent.mean.compare(Fraction.of(-7, 4)) == 0
}

test "each cavity is judged by its own baseline" {
  standings = standings_for("5,A,2\n6,A,2\n5,B,102\n6,B,102\n")
  expect recent_of(standings.get("A")).drift == :above
  expect recent_of(standings.get("B")).drift is none
}

test "readings in the stretch don't fill a window, and a missing baseline is the first reason" {
  expect standings_for("5,new,1\n5,C,1\n5,A,0\n").map((name, each) => "{name} {each.verdict}") == [
    "A not_judged(too_few(1, 2))",
    "B not_judged(no_later_readings)",
    "C not_judged(no_variation)",
    "D not_judged(no_later_readings)",
    "new not_judged(not_in_baseline)",
  ]
}

test "cavities are ranked by the size of their move in deviations, and ties keep their order" {
  rows = "5,new,1\n5,D,-2\n6,D,-2\n5,B,120\n6,B,120\n5,A,3\n"
  expect ranking_for(rows) == ["B", "D", "A", "C", "new"]
  expect ranking_for(rows + "6,A,1.0000000000000000000001\n") == ["A", "B", "D", "C", "new"]
  expect ranking_for(rows + "6,A,-3\n") == ["B", "D", "A", "C", "new"]
}

test "all later readings past a limit are scrap, in a window or not, and none on a limit is" {
  rows = "1,A,9\n5,A,-2.0000000000000000000001\n6,A,2.01\n7,A,-2.0\n8,A,2.00\n5,C,3\n5,new,-3\n"
  listed = standings_for(rows, "-2", "2")
    .map((name, each) => "{name} {each.scrap.map(reading => reading.shot)}")
  expect listed == ["A [5, 6]", "B []", "C [5]", "D []", "new [5]"]
  expect standings_for(rows).all((_, each) => each.scrap.is_empty())
}

test "a window's Cpk comes from its own mean and deviation" {
  rows = "5,A,0\n6,A,4\n7,A,6\n5,B,7\n6,B,7.0\n"
  expect recent_of(standings_for(rows, "-20", "8").get("A")).cpk == number("0.707")
  expect recent_of(standings_for(rows, "8").get("A")).cpk == number("-0.708")
  expect recent_of(standings_for(rows).get("A")).cpk is none
  expect recent_of(standings_for(rows, "-20", "8").get("B")).cpk is none
}
