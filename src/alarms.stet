// Applies one rule to one cavity's readings.
part proofs/alarms

import ./baseline { Baseline }
import ./limits { Limit }
import ./readings { Reading, Series, Shot }
import ./rules { Direction, Rule, TrendLength }
import ./runs { Run, Window }

// `shot` is the one that first completed the pattern. `readings` goes on for as long as it held.
pub data Alarm { cavity: Text, rule: Rule, shot: Shot, readings: List<Reading> }

// Whether the reading at `at` counts toward the rule. An equal reading neither rises nor falls.
pub spec fn counts(rule: Rule, baseline: Baseline, series: [Reading], at: Int) -> Bool {
  0 <= at < series.size and match rule {
    :beyond(_, limit) => limit.is_passed_by(baseline, series[at].value)
    :trend(_, :rising) => at > 0 and series[at].value.ratio().exceeds(series[at - 1].value.ratio())
    :trend(_, :falling) => at > 0 and series[at - 1].value.ratio().exceeds(series[at].value.ratio())
  }
}

pub spec fn marks_of(rule: Rule, baseline: Baseline, series: [Reading]) -> [Bool] {
  range_list(0, series.size).map(at => counts(rule, baseline, series, at))
}

// Six readings in a row make five steps.
pub fn window_of(rule: Rule) -> Window {
  match rule {
    :beyond(window, _) => window
    :trend(length, _) => Window { needed: length - 1, size: length - 1 }
  }
}

// Whether the reading at `at` completes the rule's pattern.
pub spec fn completes(rule: Rule, baseline: Baseline, series: [Reading], at: Int) -> Bool {
  window_of(rule).is_met_at(marks_of(rule, baseline, series), at)
}

// `completes` shares `window_of` with the code, so these two say what it means without that.
pub proof fn a_trend_is_so_many_readings(
  length: TrendLength,
  direction: Direction,
  baseline: Baseline,
  series: [Reading],
  at: Int,
) {
  require 0 <= at < series.size
  claim completes(:trend(length, direction), baseline, series, at)
    == (at + 1 >= length and is_trend(series[at + 1 - length..at + 1], direction))

  rule = Rule.trend(length, direction)
  runs.a_full_window_has_no_gaps(window_of(rule), marks_of(rule, baseline, series), at)
  if at + 1 >= length {
    marked_steps_make_a_trend(length, direction, baseline, series, at + 1 - length, at)
  }
}

pub proof fn a_zone_counts_the_latest_readings(
  window: Window,
  limit: Limit,
  baseline: Baseline,
  series: [Reading],
  at: Int,
) {
  require 0 <= at < series.size

  spec latest = series[max(at + 1 - window.size, 0)..at + 1]
  claim completes(:beyond(window, limit), baseline, series, at)
    == (limit.is_passed_by(baseline, series[at].value)
      and latest.count(reading => limit.is_passed_by(baseline, reading.value)) >= window.needed)
}

// So no pattern is missed when `rule_set` keeps just one spelling of a rule.
pub proof fn the_same_rule_finds_the_same_patterns(
  a: Rule,
  b: Rule,
  baseline: Baseline,
  series: [Reading],
  at: Int,
) {
  require not rules.differ(a, b)
  claim completes(a, baseline, series, at) == completes(b, baseline, series, at)

  if a is :beyond(_, first) and b is :beyond(_, second) {
    prove every reading in series {
      first.is_passed_by(baseline, reading.value) == second.is_passed_by(baseline, reading.value)
    } by {
      limits.the_same_limit_gives_the_same_verdict(first, second, baseline, reading.value)
    }
  }
}

// Whether each reading is higher than the one before it, or each is lower.
pub spec fn is_trend(readings: [Reading], direction: Direction) -> Bool {
  every i in 1..readings.size { is_step(readings[i - 1], readings[i], direction) }
}

pub spec fn is_step(earlier: Reading, later: Reading, direction: Direction) -> Bool {
  opaque

  match direction {
    :rising => later.value.ratio().exceeds(earlier.value.ratio())
    :falling => earlier.value.ratio().exceeds(later.value.ratio())
  }
}

// Whether `behind` is just the run's marked readings, in order. A trend's also has the reading that
// it started from.
pub spec fn is_evidence(
  behind: [Reading],
  rule: Rule,
  series: [Reading],
  marks: [Bool],
  run: Run,
) -> Bool {
  run.start <= run.end < series.size
    and marks.size == series.size
    and if rule is :trend(_, _) {
      run.start > 0 and behind == series[run.start - 1..run.end + 1]
    } else {
      behind == range_list(run.start, run.end + 1).filter(at => marks[at]).map(at => series[at])
    }
}

// Readings up to the shot `seen` raise no alarm, but count toward a pattern that a later one
// completes.
pub fn find(
  cavity: Str,
  rule: Rule,
  baseline: Baseline,
  series: Series,
  seen: Shot,
) -> List<Alarm> {
  spec readings = series.readings

  // No pattern is missed, and nor is any reading that counts toward it.
  claim every at in 0..readings.size {
    if readings[at].shot > seen and completes(rule, baseline, readings, at) {
      any alarm in result {
        every i in window_of(rule).start_for(at)..=at {
          if counts(rule, baseline, readings, i) { alarm.readings.has(readings[i]) }
        }
      }
    }
  }

  // No alarm is false, or is put down to another cavity or rule.
  claim every alarm in result {
    alarm.cavity == cavity and alarm.rule == rule and any at in 0..readings.size {
      readings[at].shot == alarm.shot and completes(rule, baseline, readings, at)
    }
  }

  // No alarm is old news.
  claim every alarm in result { alarm.shot > seen }

  // An alarm is about one whole run. It has the shot that raised it, and just that run's readings.
  claim every alarm in result {
    any run: Run {
      run.is_whole(window_of(rule), marks_of(rule, baseline, readings), series.count_through(seen))
        and alarm.shot == readings[run.raised].shot
        and is_evidence(alarm.readings, rule, readings, marks_of(rule, baseline, readings), run)
    }
  }

  // No run is reported twice.
  claim every i in 1..result.size { result[i - 1].shot < result[i].shot }

  // No reading that's on a limit, or inside it, is ever blamed for passing it.
  claim if rule is :beyond(_, limit) {
    every alarm in result {
      every reading in alarm.readings { limit.is_passed_by(baseline, reading.value) }
    }
  }

  // The readings of a trend's alarm show that trend by themselves.
  claim if rule is :trend(length, direction) {
    every alarm in result {
      alarm.readings.size >= length and is_trend(alarm.readings, direction)
    }
  }

  marks = mark(rule, baseline, series.readings)
  from = series.count_through(seen)
  found = window_of(rule).find_runs(marks, from)

  // Only marked readings are listed for a zone, and each of those is beyond its limit.
  prove if rule is :beyond(_, limit) {
    every at in 0..marks.size {
      marks[at] == limit.is_passed_by(baseline, readings[at].value)
    }
  }

  prove if rule is :trend(length, direction) {
    every run in found {
      run.start > 0
        and run.end + 2 - run.start >= length
        and is_trend(readings[run.start - 1..run.end + 1], direction)
    }
  } by {
    runs_are_trends(rule, baseline, readings, from, found)
  }

  found.map(run => Alarm {
    cavity,
    rule,
    shot: series.readings[run.raised].shot,
    readings: evidence(rule, series.readings, marks, from, run),
  })
}

fn mark(rule: Rule, baseline: Baseline, series: [Reading]) -> List<Bool> {
  claim result == marks_of(rule, baseline, series)

  var marks = List<Bool>()
  for at, reading in series {
    marks.push(match rule {
      :beyond(_, limit) => limit.is_passed(baseline, reading.value)
      :trend(_, :rising) => at > 0 and reading.value.exceeds(series[at - 1].value)
      :trend(_, :falling) => at > 0 and series[at - 1].value.exceeds(reading.value)
    })
  }

  marks
}

// Returns the marked readings of a run, after the one that a trend started from.
fn evidence(rule: Rule, series: [Reading], marks: [Bool], from: Size, run: Run) -> List<Reading> {
  require marks.size == series.size
  proved require run.is_whole(window_of(rule), marks, from)
  proved require if rule is :trend(_, _) { not marks[0] }
  claim is_evidence(result, rule, series, marks, run)
  claim every at in run.start..=run.end {
    if marks[at] { result.has(series[at]) }
  }

  claim if rule is :beyond(_, _) {
    every reading in result {
      any at in 0..marks.size { marks[at] and series[at] == reading }
    }
  }

  prove if rule is :trend(_, _) {
    every at in run.start..=run.end { marks[at] }
  } by {
    runs.a_run_in_a_row_has_no_gaps(window_of(rule), marks, from, run)
  }

  var behind = List<Reading>()
  if rule is :trend(_, _) { behind.push(series[run.start - 1]) }
  for at in run.start..run.end + 1 {
    invariant behind
      == if rule is :trend(_, _) {
        series[run.start - 1..at]
      } else {
        range_list(run.start, at).filter(i => marks[i]).map(i => series[i])
      }

    if marks[at] { behind.push(series[at]) }
  }

  behind
}
