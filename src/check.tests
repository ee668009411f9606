import ./csv_file
import ./helpers { good_mold, good_readings_with }
import ./mold { Stretch }

fn findings_for(more_rows: Str, patterns: [Text] = [], seen: Shot = 4) -> Findings {
  judge_mold(good_mold(), good_readings_with(more_rows), rules.rule_set(patterns), seen)
}

fn alarms_of(finding: Finding?) -> List<Text> {
  :out_of_control(_, raised) = (finding?.verdict else return []) else return []
  raised.map(alarm => "{alarm.cavity} at {alarm.shot}: {alarm.rule}")
}

test "each cavity is judged by its own baseline" {
  findings = findings_for("5,A,100\n5,B,100\n")
  expect alarms_of(findings.get("A")) == ["A at 5: 1 reading above mean + 3 sd"]
  expect findings.get("B") == Finding { earlier: 3, later: 1, verdict: :in_control }
}

test "readings before the stretch or in it raise nothing, and start no run" {
  expect findings_for("1,A,99\n5,A,1\n", ["2 above"]).get("A")
    == Finding { earlier: 4, later: 1, verdict: :in_control }
}

test "a run carries on over shots that weren't measured" {
  expect alarms_of(findings_for("5,A,1\n500,A,1\n", ["2 above"]).get("A"))
    == ["A at 500: 2 in a row above the mean"]
}

test "alarms are in the order of their shots, and then of the rules" {
  expect alarms_of(findings_for("5,A,2.5\n6,A,3.5\n7,A,-4\n").get("A")) == [
    "A at 6: 1 reading above mean + 3 sd",
    "A at 6: 2 of 3 above mean + 2 sd",
    "A at 7: 1 reading below mean - 3 sd",
  ]
}

test "a cavity that can't be judged isn't in control" {
  expect findings_for("5,C,1\n5,new,1\n").map((name, finding) => "{name} {finding.verdict}") == [
    "A not_judged(no_later_readings)",
    "B not_judged(no_later_readings)",
    "C not_judged(no_variation)",
    "D not_judged(no_later_readings)",
    "new not_judged(not_in_baseline)",
  ]
}

test "readings that were already seen are counted as earlier, and can't pass or fail a cavity" {
  findings = findings_for("5,A,99\n5,B,100\n7,A,0\n", seen: each(5, 6))
  expect findings.get("A") == Finding { earlier: 4, later: 1, verdict: :in_control }
  expect findings.get("B")
    == Finding { earlier: 4, later: 0, verdict: :not_judged(:no_later_readings) }
}

// The rest of this file compares the path from CSV to alarms with a plain model, which works in
// whole numbers. The numbers are few and small, so that readings often land exactly on a line.
type Value = Int where -4 <= it <= 4
type Count = Int where 1 <= it <= 4
type Distance = Int where 0 <= it <= 3

type Pattern =
  | zone(needed: Count, spare: Distance, is_above: Bool, distance: Distance)
  | trend(steps: Count, is_rising: Bool)

data ModelAlarm { shot: Int, shots: List<Int> }

fn Pattern.words(self) -> Text {
  match self {
    :zone(needed, spare, is_above, distance) =>
      "{needed} of {needed + spare} {if is_above { "above" } else { "below" }} {distance}"
    :trend(steps, is_rising) => "{steps + 1} {if is_rising { "rising" } else { "falling" }}"
  }
}

fn model_is_beyond(base: [Value], value: Int, is_above: Bool, distance: Int) -> Bool {
  n = base.size
  offset = (n * value - base.sum()) * (if is_above { 1 } else { -1 })
  spread = n * base.sum(x => x * x) - base.sum() * base.sum()
  offset > 0 and offset * offset * (n - 1) > distance * distance * spread * n
}

// Returns the positions behind the pattern if the value at `at` completes it, and otherwise none.
fn Pattern.completed_by(self, base: [Value], later: [Value], at: Int) -> List<Int>? {
  var behind = List<Int>()
  match self {
    :zone(needed, spare, is_above, distance) => {
      for i in max(at + 1 - needed - spare, 0)..=at {
        if model_is_beyond(base, later[i], is_above, distance) { behind.push(i) }
      }

      if behind.size < needed or not behind.has(at) { return none }
    }
    :trend(steps, is_rising) => {
      if at < steps { return none }
      for i in at - steps..=at { behind.push(i) }
      if not behind[1..].all(i => if is_rising {
        later[i] > later[i - 1]
      } else {
        later[i] < later[i - 1]
      }) {
        return none
      }
    }
  }

  behind
}

// The first `stale` of the later values are old news.
fn model_alarms(pattern: Pattern, base: [Value], later: [Value], stale: Size) -> List<ModelAlarm> {
  var found = List<ModelAlarm>()
  for at in stale..later.size {
    behind = (pattern.completed_by(base, later, at) else continue).map(i => base.size + i)

    // Two trends that only touch at one reading don't have a step in common.
    shared = if pattern is :trend(_, _) { behind[1] } else { behind[0] }
    if found.last() is some(latest) and latest.shots.has(shared) {
      for shot in behind { found[found.size - 1].shots.push_unique(shot) }
    } else {
      found.push(ModelAlarm { shot: base.size + at, shots: behind })
    }
  }

  found
}

test "alarms match a plain model" (
  extra: List<Value>,
  later: List<Value>,
  pattern: Pattern,
  cut: u8,
) {
  stale = each(0, cut % (later.size + 2))
  var base: List<Value> = [-1, 0, 1]
  base.extend(extra.first_items(extra.size % 3))

  // The rows are in reverse, beside another cavity's. A value v is written as 12.3 + v / 1000.
  var text = "shot,cavity,value\n"
  for shot, value in reverse base + later {
    text.add("{shot},A,12.{300 + value}{"0".repeat(shot % 3)}\n{shot},B,{shot}\n")
  }

  measured = csv_file.parse(text)
  saved = mold.freeze(measured, Stretch { first: 0, last: base.size - 1 }, 3).encode()
  chosen = rules.rule_set([pattern.words()])
  finding = judge_mold(mold.decode(saved), measured, chosen, base.size - 1 + stale).get("A")
    else panic("A was measured")

  var patterns: List<Pattern> = [:zone(1, 0, true, 3), :zone(1, 0, false, 3)]
  patterns.push_unique(pattern)
  expected =
    patterns.flat_map(each => model_alarms(each, base, later, stale)).sorted_by(each => each.shot)
  expect finding.earlier == base.size + min(stale, later.size)
  expect finding.later == max(later.size - stale, 0)
  match finding.verdict {
    :out_of_control(_, raised) => expect raised.map(alarm => ModelAlarm {
      shot: alarm.shot,
      shots: alarm.readings.map(reading => reading.shot),
    }) == expected
    :in_control => expect expected.is_empty() and stale < later.size
    :not_judged(reason) => expect reason == :no_later_readings and stale >= later.size
  }
}
