// Gives each cavity of a mold its verdict on the readings that came after the baseline.
import ./alarms { Alarm, completes }
import ./baseline { Baseline }
import ./limits { control_limit }
import ./mold { Mold }
import ./readings { Measured, Reading, Series }
import ./rules { Rule, control_rule }

pub type Verdict =
  | in_control
  | out_of_control(alarms: List<Alarm>)  // in the order that they were raised
  | no_baseline
  | no_later_readings

// `later` counts the cavity's readings after the stretch, and `earlier` the rest.
pub data Finding { earlier: Size, later: Size, verdict: Verdict }

pub type Findings = Map<Text, Finding>

pub spec fn has_pattern(chosen: [Rule], baseline: Baseline, series: [Reading]) -> Bool {
  any rule in chosen {
    any at in 0..series.size { completes(rule, baseline, series, at) }
  }
}

// Whether the cavity has a baseline and later readings, and none of them is beyond a control limit.
pub spec fn is_within_limits(frozen: Mold, cavity: Str, series: Series) -> Bool {
  opaque

  frozen.cavities.get(cavity) is some(known)
    and known.baseline is :usable(baseline)
    and any reading in series.readings { reading.shot > frozen.stretch.last }
    and every reading in series.readings {
      reading.shot <= frozen.stretch.last or is_inside(baseline, reading)
    }
}

pub spec fn all_within_limits(frozen: Mold, measured: Measured) -> Bool {
  every name, _ in frozen.cavities { measured.has(name) }
    and every name, series in measured { is_within_limits(frozen, name, series) }
}

pub spec fn is_inside(baseline: Baseline, reading: Reading) -> Bool {
  not control_limit(:above).is_passed_by(baseline, reading.value)
    and not control_limit(:below).is_passed_by(baseline, reading.value)
}

pub spec fn has_control_rules(chosen: [Rule]) -> Bool {
  chosen.has(control_rule(:above)) and chosen.has(control_rule(:below))
}

proof fn one_stray_reading_is_a_pattern(chosen: [Rule], baseline: Baseline, series: [Reading]) {
  require has_control_rules(chosen)
  claim has_pattern(chosen, baseline, series)
    or every reading in series { is_inside(baseline, reading) }
}

// Covers the baseline's cavities, and then any that only the readings have.
pub fn check(frozen: Mold, measured: Measured, chosen: [Rule]) -> Findings {
  claim every name, series in measured { result.get(name) == judge(frozen, name, series, chosen) }
  claim every name, _ in frozen.cavities {
    measured.has(name) or result.get(name) == judge(frozen, name, Series.empty(), chosen)
  }

  claim every name, _ in result { measured.has(name) or frozen.cavities.has(name) }
  claim every name, _ in frozen.cavities { result.has(name) }

  claim every name, finding in result {
    if finding.verdict is :in_control and has_control_rules(chosen) {
      measured.get(name) is some(series) and is_within_limits(frozen, name, series)
    }
  }

  var findings = Findings()
  for name, _ in frozen.cavities { findings[name] = judge(frozen, name, Series.empty(), chosen) }

  for name, series in measured { findings[name] = judge(frozen, name, series, chosen) }
  findings
}

pub fn judge(frozen: Mold, cavity: Str, series: Series, chosen: [Rule]) -> Finding {
  spec judged = series.readings.filter(reading => reading.shot > frozen.stretch.last)
  claim if frozen.cavities.get(cavity) is some(known) and known.baseline is :usable(baseline) {
    (result.verdict is :out_of_control(_)) == has_pattern(chosen, baseline, judged)
      and (result.verdict is :no_later_readings) == (judged.size == 0)
      and result.verdict is not :no_baseline
      and result.verdict == apply_rules(cavity, baseline, series.after(frozen.stretch.last), chosen)
  } else {
    result.verdict is :no_baseline
  }

  // A cavity is never passed without having been looked at.
  claim if result.verdict is :in_control {
    any reading in series.readings { reading.shot > frozen.stretch.last }
  }

  claim if result.verdict is :in_control and has_control_rules(chosen) {
    is_within_limits(frozen, cavity, series)
  }

  claim result.later == judged.size and result.earlier + result.later == series.readings.size

  later = series.after(frozen.stretch.last)
  verdict = if frozen.cavities.get(cavity) is some(known) and known.baseline is :usable(baseline) {
    apply_rules(cavity, baseline, later, chosen)
  } else {
    Verdict.no_baseline
  }

  Finding {
    earlier: series.readings.size - later.readings.size,
    later: later.readings.size,
    verdict,
  }
}

fn apply_rules(cavity: Str, baseline: Baseline, series: Series, chosen: [Rule]) -> Verdict {
  claim (result is :out_of_control(_)) == has_pattern(chosen, baseline, series.readings)
  claim if result is :in_control { series.readings.size > 0 }
  claim (result is :no_later_readings) == (series.readings.size == 0) and result is not :no_baseline
  claim if result is :in_control and has_control_rules(chosen) {
    every reading in series.readings { is_inside(baseline, reading) }
  }

  // A cavity with no pattern is passed, unless it has no readings.
  claim (result is :in_control)
    == (series.readings.size > 0 and not has_pattern(chosen, baseline, series.readings))
  claim if result is :out_of_control(all) { all.sorted((a, b) => a.shot < b.shot) }
  claim if result is :out_of_control(all) {
    is_permutation(all, chosen.flat_map(rule => alarms.find(cavity, rule, baseline, series)))
  }

  if series.readings.is_empty() { return :no_later_readings }
  var raised = List<Alarm>()
  for done, rule in chosen {
    invariant raised.is_empty() == not has_pattern(chosen[..done], baseline, series.readings)

    raised.append(alarms.find(cavity, rule, baseline, series))
  }

  prove if has_control_rules(chosen) and raised.is_empty() {
    every reading in series.readings { is_inside(baseline, reading) }
  } by {
    one_stray_reading_is_a_pattern(chosen, baseline, series.readings)
  }

  if raised.is_empty() { return :in_control }
  raised.sort_by_int(alarm => alarm.shot)
  :out_of_control(raised)
}
