// Gives each cavity of a mold its verdict on the readings that came after the baseline.
import ./alarms { Alarm, completes }
import ./baseline { Baseline }
import ./mold { Mold }
import ./readings { Measured, Reading, Series }
import ./rules { Rule }

pub type Verdict =
  | in_control
  | out_of_control(alarms: List<Alarm>)  // in the order that they were raised
  | no_baseline
  | no_later_readings

// `later` counts the cavity's readings after the stretch, and `earlier` the rest.
pub data Finding { earlier: Size, later: Size, verdict: Verdict }

pub type Findings = Map<Text, Finding>

pub spec fn has_pattern(chosen: [Rule], baseline: Baseline, series: [Reading]) -> Bool {
  any rule in chosen {
    any at in 0..series.size { completes(rule, baseline, series, at) }
  }
}

// Covers the baseline's cavities, and then any that only the readings have.
pub fn check(frozen: Mold, measured: Measured, chosen: [Rule]) -> Findings {
  claim every name, series in measured { result.get(name) == judge(frozen, name, series, chosen) }
  claim every name, _ in frozen.cavities {
    measured.has(name) or result.get(name) == judge(frozen, name, Series.empty(), chosen)
  }

  var findings = Findings()
  for name, _ in frozen.cavities { findings[name] = judge(frozen, name, Series.empty(), chosen) }

  for name, series in measured { findings[name] = judge(frozen, name, series, chosen) }
  findings
}

pub fn judge(frozen: Mold, cavity: Str, series: Series, chosen: [Rule]) -> Finding {
  spec judged = series.readings.filter(reading => reading.shot > frozen.stretch.last)
  claim if frozen.cavities.get(cavity) is some(known) and known.baseline is :usable(baseline) {
    (result.verdict is :out_of_control(_)) == has_pattern(chosen, baseline, judged)
      and result.verdict == apply_rules(cavity, baseline, series.after(frozen.stretch.last), chosen)
  } else {
    result.verdict is :no_baseline
  }

  // A cavity is never passed without having been looked at.
  claim if result.verdict is :in_control {
    any reading in series.readings { reading.shot > frozen.stretch.last }
  }

  later = series.after(frozen.stretch.last)
  verdict = if frozen.cavities.get(cavity) is some(known) and known.baseline is :usable(baseline) {
    apply_rules(cavity, baseline, later, chosen)
  } else {
    Verdict.no_baseline
  }

  Finding {
    earlier: series.readings.size - later.readings.size,
    later: later.readings.size,
    verdict,
  }
}

fn apply_rules(cavity: Str, baseline: Baseline, series: Series, chosen: [Rule]) -> Verdict {
  claim (result is :out_of_control(_)) == has_pattern(chosen, baseline, series.readings)
  claim if result is :in_control { series.readings.size > 0 }
  claim if result is :out_of_control(all) {
    is_permutation(all, chosen.flat_map(rule => alarms.find(cavity, rule, baseline, series)))
  }

  if series.readings.is_empty() { return :no_later_readings }
  var raised = List<Alarm>()
  for done, rule in chosen {
    invariant raised.is_empty() == not has_pattern(chosen[..done], baseline, series.readings)

    raised.append(alarms.find(cavity, rule, baseline, series))
  }

  if raised.is_empty() { return :in_control }
  raised.sort_by_int(alarm => alarm.shot)
  :out_of_control(raised)
}
