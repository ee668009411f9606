// Which cavities there are to judge, whether each can be, and what by. The commands share this, so
// they agree.
import ./baseline { Baseline }
import ./mold { Cavity, Mold }
import ./readings { Measured, Series }

// Why a cavity isn't judged.
pub type Reason =
  | not_in_baseline
  | too_short
  | no_variation
  | no_later_readings
  | too_few(later: Size, needed: Int)

// `places` is the most decimal places that any of the cavity's frozen readings has.
pub type Readiness = ready(baseline: read Baseline, places: Size) | not_ready(Reason)

// The first thing that keeps a cavity with so many later readings from being judged, if any does.
pub spec fn obstacle(frozen: Mold, cavity: Str, later: Size, needed: Int) -> Reason? {
  known = frozen.cavities.get(cavity) else return Reason.not_in_baseline
  if known.baseline is :too_short { return Reason.too_short }
  if known.baseline is :no_variation { return Reason.no_variation }
  if later == 0 { return Reason.no_later_readings }
  if later < needed { Reason.too_few(later, needed) } else { none }
}

// Goes by a frozen cavity's baseline alone.
pub fn baseline_readiness(cavity: Cavity) -> Readiness {
  match cavity.baseline {
    :usable(baseline) => :ready(baseline, cavity.places)
    :too_short => :not_ready(:too_short)
    :no_variation => :not_ready(:no_variation)
  }
}

// The cavity has `later` readings to be judged on, and the command takes at least `needed`.
pub fn readiness(frozen: Mold, cavity: Str, later: Size, needed: Int) -> Readiness {
  claim match result {
    :ready(baseline, places) => obstacle(frozen, cavity, later, needed) is none
      and frozen.cavities.get(cavity) is some(known)
      and known.baseline == :usable(baseline)
      and known.places == places
    :not_ready(reason) => obstacle(frozen, cavity, later, needed) == reason
  }

  saved = frozen.cavities.get(cavity) else return :not_ready(:not_in_baseline)
  by_baseline = baseline_readiness(saved)
  if by_baseline is :not_ready(_) { return by_baseline }
  if later == 0 { return :not_ready(:no_later_readings) }
  if later < needed { return :not_ready(:too_few(later, needed)) }
  by_baseline
}

// Covers the baseline's cavities, and then any that only the readings have.
pub fn map_cavities<T: Owned>(
  frozen: Mold,
  measured: Measured,
  judge: fn(Str, Series) -> T,
) -> Map<Text, T> {
  claim every name, series in measured {
    result.get(name) is some(own) and identical(own, judge(name, series))
  }

  claim every name, _ in frozen.cavities {
    measured.has(name)
      or (result.get(name) is some(own) and identical(own, judge(name, Series.empty())))
  }

  claim every name, _ in result { measured.has(name) or frozen.cavities.has(name) }

  var judged = Map<Text, T>()
  for name, _ in frozen.cavities { judged[name] = judge(name, Series.empty()) }
  for name, series in measured { judged[name] = judge(name, series) }
  judged
}
