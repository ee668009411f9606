// The `check` command: gives each cavity its verdict on the readings that came after the baseline.
import ./alarms { Alarm, completes }
import ./baseline { Baseline }
import ./judging { Reason, map_cavities, obstacle, readiness }
import ./limits { control_limit, is_inside }
import ./mold { Mold }
import ./readings { Measured, Reading, Series, Shot }
import ./rules { Rule, control_rule }

// A cavity's baseline and its frozen readings' places, which give the limits that alarms print.
pub data Reference { baseline: Baseline, places: Size }

pub type Verdict =
  | in_control
  | out_of_control(reference: Reference, alarms: List<Alarm>)  // in the order that they were raised
  | not_judged(reason: Reason)

// `later` counts the cavity's readings that are new, and `earlier` the rest.
pub data Finding { earlier: Size, later: Size, verdict: Verdict }

pub type Findings = Map<Text, Finding>

// Whether a reading after the shot `seen` completes a pattern, wherever in the series that began.
pub spec fn has_pattern(chosen: [Rule], baseline: Baseline, series: [Reading], seen: Shot) -> Bool {
  any rule in chosen {
    any at in 0..series.size {
      series[at].shot > seen and completes(rule, baseline, series, at)
    }
  }
}

// Whether the cavity has a baseline and later readings, and none of them is beyond a control limit.
pub spec fn is_within_limits(frozen: Mold, cavity: Str, series: Series, seen: Shot) -> Bool {
  opaque

  frozen.cavities.get(cavity) is some(known)
    and known.baseline is :usable(baseline)
    and any reading in series.readings { reading.shot > seen }
    and every reading in series.readings {
      reading.shot <= seen or is_inside(baseline, reading.value)
    }
}

pub spec fn all_within_limits(frozen: Mold, measured: Measured, seen: Shot) -> Bool {
  every name, _ in frozen.cavities { measured.has(name) }
    and every name, series in measured { is_within_limits(frozen, name, series, seen) }
}

pub spec fn has_control_rules(chosen: [Rule]) -> Bool {
  chosen.has(control_rule(:above)) and chosen.has(control_rule(:below))
}

proof fn one_reading_beyond_a_limit_is_a_pattern(
  chosen: [Rule],
  baseline: Baseline,
  series: [Reading],
  seen: Shot,
) {
  require has_control_rules(chosen)
  claim has_pattern(chosen, baseline, series, seen)
    or every reading in series { reading.shot <= seen or is_inside(baseline, reading.value) }
}

// Yesterday's check had the first `count` readings, and today's has them all and starts after
// those. Between them they find a pattern just when one check of everything would.
pub proof fn no_pattern_falls_between_two_checks(
  chosen: [Rule],
  baseline: Baseline,
  series: [Reading],
  count: Size,
  seen_yesterday: Shot,
  seen_today: Shot,
) {
  require count <= series.size, seen_yesterday <= seen_today
  require every at, reading in series { (at < count) == (reading.shot <= seen_today) }
  claim has_pattern(chosen, baseline, series, seen_yesterday)
    == (has_pattern(chosen, baseline, series[..count], seen_yesterday)
      or has_pattern(chosen, baseline, series, seen_today))

  // Whether a reading completes a pattern doesn't depend on any that come after it.
  prove every rule in chosen {
    every at in 0..count {
      completes(rule, baseline, series[..count], at) == completes(rule, baseline, series, at)
    }
  }
}

// `seen` is the last shot that's old news.
pub fn judge_mold(frozen: Mold, measured: Measured, chosen: [Rule], seen: Shot) -> Findings {
  require seen >= frozen.stretch.last
  claim every name, series in measured {
    result.get(name) == judge_cavity(frozen, name, series, chosen, seen)
  }

  claim every name, _ in frozen.cavities {
    measured.has(name)
      or result.get(name) == judge_cavity(frozen, name, Series.empty(), chosen, seen)
  }

  claim every name, _ in result { measured.has(name) or frozen.cavities.has(name) }
  claim every name, _ in frozen.cavities { result.has(name) }

  claim every name, finding in result {
    if finding.verdict is :in_control and has_control_rules(chosen) {
      measured.get(name) is some(series) and is_within_limits(frozen, name, series, seen)
    }
  }

  map_cavities(frozen, measured, (name, series) => judge_cavity(frozen, name, series, chosen, seen))
}

pub fn judge_cavity(
  frozen: Mold,
  cavity: Str,
  series: Series,
  chosen: [Rule],
  seen: Shot,
) -> Finding {
  require seen >= frozen.stretch.last

  spec watched = series.readings.filter(reading => reading.shot > frozen.stretch.last)
  spec judged = series.readings.filter(reading => reading.shot > seen)
  claim if obstacle(frozen, cavity, judged.size, 1) is some(reason) {
    result.verdict == :not_judged(reason)
  } else {
    result.verdict is not :not_judged(_)
  }

  claim if frozen.cavities.get(cavity) is some(known) and known.baseline is :usable(baseline) {
    (result.verdict is :out_of_control(_, _)) == has_pattern(chosen, baseline, watched, seen)
      and if judged.size > 0 {
        result.verdict == apply_rules(
          cavity,
          baseline,
          known.places,
          series.after(frozen.stretch.last),
          chosen,
          seen,
        )
      }
  }

  // A cavity is never passed without having been looked at.
  claim if result.verdict is :in_control {
    any reading in series.readings { reading.shot > seen }
  }

  claim if result.verdict is :in_control and has_control_rules(chosen) {
    is_within_limits(frozen, cavity, series, seen)
  }

  claim result.later == judged.size and result.earlier + result.later == series.readings.size

  earlier = series.count_through(seen)
  later = series.readings.size - earlier
  verdict: Verdict = match readiness(frozen, cavity, later, needed: 1) {
    // Old readings stay in, or a pattern that's split between two mornings would be seen on
    // neither.
    :ready(baseline, places) =>
      apply_rules(cavity, baseline, places, series.after(frozen.stretch.last), chosen, seen)
    :not_ready(reason) => :not_judged(reason)
  }

  Finding { earlier, later, verdict }
}

fn apply_rules(
  cavity: Str,
  baseline: Baseline,
  places: Size,
  series: Series,
  chosen: [Rule],
  seen: Shot,
) -> Verdict {
  spec is_alarmed = has_pattern(chosen, baseline, series.readings, seen)
  claim (result is :out_of_control(_, _)) == is_alarmed
  claim (result is :in_control) == not is_alarmed
  claim if result is :in_control and has_control_rules(chosen) {
    every reading in series.readings { reading.shot <= seen or is_inside(baseline, reading.value) }
  }

  claim if result is :out_of_control(used, _) { used == Reference { baseline, places } }
  claim if result is :out_of_control(_, all) { all.sorted((a, b) => a.shot < b.shot) }
  claim if result is :out_of_control(_, all) {
    is_permutation(all, chosen.flat_map(rule => alarms.find(cavity, rule, baseline, series, seen)))
  }

  var raised = List<Alarm>()
  for done, rule in chosen {
    invariant raised.is_empty() == not has_pattern(chosen[..done], baseline, series.readings, seen)

    raised.append(alarms.find(cavity, rule, baseline, series, seen))
  }

  prove if has_control_rules(chosen) and raised.is_empty() {
    every reading in series.readings { reading.shot <= seen or is_inside(baseline, reading.value) }
  } by {
    one_reading_beyond_a_limit_is_a_pattern(chosen, baseline, series.readings, seen)
  }

  if raised.is_empty() { return :in_control }
  raised.sort_by_int(alarm => alarm.shot)
  :out_of_control(Reference { baseline, places }, raised)
}
