import ./mold { Stretch }

// A has mean 0 and deviation 1, B has mean 100 and deviation 10, and C has no variation.
const good = "shot,cavity,value\n2,A,-1\n3,A,0\n4,A,1\n2,B,90\n3,B,100\n4,B,110\n2,C,1\n3,C,1\n"

fn findings_for(more_rows: Str, patterns: [Text] = []) -> Findings {
  frozen = mold.freeze(readings.parse(good), Stretch { first: 2, last: 4 }, 2)
  check(frozen, readings.parse(good + more_rows), rules.rule_set(patterns))
}

fn alarms_of(finding: Finding?) -> List<Text> {
  :drifting(raised) = (finding?.verdict else return []) else return []
  raised.map(alarm => "{alarm.cavity} at {alarm.shot}: {alarm.rule}")
}

test "each cavity is judged by its own baseline" {
  findings = findings_for("5,A,100\n5,B,100\n")
  expect alarms_of(findings.get("A")) == ["A at 5: 1 reading above mean + 3 sd"]
  expect findings.get("B") == Finding { earlier: 3, later: 1, verdict: :in_control }
}

test "readings before the stretch or in it raise nothing, and start no run" {
  expect findings_for("1,A,99\n5,A,1\n", ["2 above"]).get("A")
    == Finding { earlier: 4, later: 1, verdict: :in_control }
}

test "a run carries on over shots that weren't measured" {
  expect alarms_of(findings_for("5,A,1\n500,A,1\n", ["2 above"]).get("A"))
    == ["A at 500: 2 in a row above the mean"]
}

test "alarms are in the order of their shots, and then of the rules" {
  expect alarms_of(findings_for("5,A,2.5\n6,A,3.5\n7,A,-4\n").get("A")) == [
    "A at 6: 1 reading above mean + 3 sd",
    "A at 6: 2 of 3 above mean + 2 sd",
    "A at 7: 1 reading below mean - 3 sd",
  ]
}

test "a cavity that can't be judged isn't in control" {
  expect findings_for("5,C,1\n5,new,1\n").map((name, finding) => "{name} {finding.verdict}")
    == ["A no_later_readings", "B no_later_readings", "C no_baseline", "new no_baseline"]
}
