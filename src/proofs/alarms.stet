// Ties a trend's marks to its readings.
part of alarms

proof fn marked_steps_make_a_trend(
  length: TrendLength,
  direction: Direction,
  baseline: Baseline,
  series: [Reading],
  first: Int,
  last: Int,
) {
  require 0 <= first <= last < series.size

  spec marks = marks_of(:trend(length, direction), baseline, series)
  spec stretch = series[first..last + 1]
  claim is_trend(stretch, direction) == every at in first + 1..=last { marks[at] }

  prove every i in 1..stretch.size {
    marks[first + i] == is_step(stretch[i - 1], stretch[i], direction)
  }
}

proof fn runs_are_trends(
  rule: Rule,
  baseline: Baseline,
  series: [Reading],
  from: Size,
  found: [Run],
) {
  spec marks = marks_of(rule, baseline, series)

  require every run in found { run.is_whole(window_of(rule), marks, from) }

  claim if rule is :trend(length, direction) {
    every run in found {
      run.start > 0
        and run.end + 2 - run.start >= length
        and is_trend(series[run.start - 1..run.end + 1], direction)
    }
  }

  if rule is :trend(length, direction) {
    prove every run in found {
      run.start > 0
        and run.end + 2 - run.start >= length
        and is_trend(series[run.start - 1..run.end + 1], direction)
    } by {
      runs.a_run_in_a_row_has_no_gaps(window_of(rule), marks, from, run)
      prove marks[run.start]
      marked_steps_make_a_trend(length, direction, baseline, series, run.start - 1, run.end)
    }
  }
}
