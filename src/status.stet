// The `status` command: says where each cavity stands now, going by its latest readings.
import ./baseline { Baseline, SampleSize, average, estimate, mean_of, most_places, varies }
import ./capability { Tolerance, indices }
import ./check
import ./fraction { Fraction }
import ./judging { Reason, map_cavities, obstacle, readiness }
import ./limits { Deviations, Side }
import ./mold { Mold }
import ./moves { Move, passes }
import ./number { Number }
import ./readings { Measured, Reading, Series, Shot }
import ./rules { Rule }

// `latest` is how many readings make a cavity's window.
pub data Criteria { latest: SampleSize, threshold: Deviations, tolerance: Tolerance }

// What a cavity's window shows. `drift` is none if it's steady.
pub data Recent { first: Shot, last: Shot, mean: Fraction, move: Move, drift: Side?, cpk: Number? }

// `places` is that of the cavity's frozen readings, which its numbers are printed by.
pub type Verdict = judged(places: Size, recent: Recent) | not_judged(reason: Reason)

// `scrap` is all of the cavity's later readings that are out of tolerance, in shot order.
pub data Standing { verdict: Verdict, scrap: List<Reading> }

pub type Standings = Map<Text, Standing>

pub fn judge_mold(frozen: Mold, measured: Measured, criteria: Criteria) -> Standings {
  // A cavity's standing comes from its own readings, and no other's.
  claim every name, series in measured {
    result.get(name) == judge_cavity(frozen, name, series, criteria)
  }

  claim every name, _ in frozen.cavities {
    measured.has(name) or result.get(name) == judge_cavity(frozen, name, Series.empty(), criteria)
  }

  claim every name, _ in result { measured.has(name) or frozen.cavities.has(name) }

  map_cavities(frozen, measured, (name, series) => judge_cavity(frozen, name, series, criteria))
}

pub fn judge_cavity(frozen: Mold, cavity: Str, series: Series, criteria: Criteria) -> Standing {
  spec after = series.readings.filter(reading => reading.shot > frozen.stretch.last)
  spec reason_due = obstacle(frozen, cavity, after.size, criteria.latest)
  claim match result.verdict {
    :judged(places, recent) => reason_due is none
      and frozen.cavities.get(cavity) is some(known)
      and known.baseline is :usable(baseline)
      and places == known.places
      and after.size >= criteria.latest
      and recent.describes(after[after.size - criteria.latest..], baseline, criteria)
    :not_judged(reason) => reason_due == reason
  }

  claim result.scrap == after.filter(reading => criteria.tolerance.is_broken_by(reading.value))

  later = series.after(frozen.stretch.last).readings
  verdict: Verdict = match readiness(frozen, cavity, later.size, needed: criteria.latest) {
    :ready(baseline, places) =>
      :judged(places, describe(later.last_items(criteria.latest), baseline, criteria))
    :not_ready(reason) => :not_judged(reason)
  }

  Standing { verdict, scrap: later.filter(reading => criteria.tolerance.excludes(reading.value)) }
}

pub spec fn Recent.describes(
  self,
  window: [Reading],
  baseline: Baseline,
  criteria: Criteria,
) -> Bool {
  values = window.map(reading => reading.value)
  mean = mean_of(values, most_places(values))
  amount = mean.minus(baseline.mean.ratio())
  is_drifted = passes(amount, criteria.threshold, baseline.variance)
  window.first()?.shot == @first
    and window.last()?.shot == @last
    and @mean.ratio() == mean
    and @move.amount.ratio() == amount
    and @move.variance == baseline.variance
    and (@drift == :above) == (is_drifted and amount.top > 0)
    and (@drift == :below) == (is_drifted and amount.top < 0)
    and (@drift is none) == not is_drifted
    and @cpk == window_cpk(values, criteria.tolerance)
}

fn describe(window: [Reading], baseline: Baseline, criteria: Criteria) -> Recent {
  require window.size > 0
  claim result.describes(window, baseline, criteria)

  values = window.map(reading => reading.value)
  mean = average(values)
  move = Move.of(mean, baseline)
  Recent {
    first: window[0].shot,
    last: window[window.size - 1].shot,
    mean,
    move,
    drift: move.drift(criteria.threshold),
    cpk: window_cpk(values, criteria.tolerance),
  }
}

// It goes by the window's own mean and deviation, so that it falls as a cavity drifts.
pub fn window_cpk(values: [Number], tolerance: Tolerance) -> Number? {
  claim (result is none)
    == ((tolerance.lower is none and tolerance.upper is none) or not varies(values))
  claim if estimate(values, 2) is :usable(spread) { result == indices(spread, tolerance).cpk }

  // The window never looks further inside either limit than it is.
  claim if result is some(cpk) and estimate(values, 2) is :usable(spread) {
    not tolerance.is_flattered_by(cpk, spread)
  }

  if not tolerance.has_limit() { return none }
  :usable(spread) = estimate(values, 2) else return none
  indices(spread, tolerance).cpk
}

// `status` and `check` agree on which cavities have nothing to be judged by.
pub proof fn check_gives_the_same_reasons(
  frozen: Mold,
  cavity: Str,
  series: Series,
  criteria: Criteria,
  chosen: [Rule],
) {
  claim if judge_cavity(frozen, cavity, series, criteria) returns ours {
    if check.judge_cavity(frozen, cavity, series, chosen, frozen.stretch.last) returns theirs {
      if theirs.verdict is :not_judged(reason) {
        ours.verdict == :not_judged(reason) and reason is not :too_few(_, _)
      } else {
        ours.verdict is :judged(_, _) | :not_judged(:too_few(_, _))
      }
    }
  }
}

pub fn Standing.recent(self) -> read Recent? {
  if @verdict is :judged(_, recent) { recent } else { none }
}

// It borrows the standing, whose scrap may be millions of readings.
pub data Ranked { cavity: Str, standing: read Standing }

// The cavities, from the largest move in deviations to the smallest, and then the unjudged.
pub fn ranking(standings: Standings) -> List<Ranked> {
  // No cavity is left out of the table, or given another's standing.
  claim result.size == standings.size and every name, standing in standings {
    any row in result { row.cavity == name and row.standing == standing }
  }

  var sizes = standings.map((cavity, standing) => {
    (Ranked { cavity, standing }, standing.recent().map(it => it.move.squared_size()))
  })

  sizes.sort_with((a, b) => is_larger(a.1, b.1))
  sizes.map(((row, _)) => row)
}

fn is_larger(a: Fraction?, b: Fraction?) -> Bool {
  if a is some(first) and b is some(second) { first.compare(second) > 0 } else { a is not none }
}
