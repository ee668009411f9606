// Finds strays: frozen readings that are beyond their own baseline's control limits, as a mistyped
// one may be.
import ./baseline { Baseline, most_places }
import ./fraction { Fraction, Ratio }
import ./judging { baseline_readiness }
import ./limits { control_limit, is_inside }
import ./mold { Mold }
import ./readings { Measured, Reading, readings_for }

// `count` of the cavity's `total` readings in the stretch are strays.
pub data Strays { cavity: Text, count: Size, total: Size, farthest: Reading }

// Returns none if the cavity has no strays, or no limits.
pub fn find(frozen: Mold, measured: Measured, cavity: Str) -> Strays? {
  spec own = readings_for(cavity, measured)
    .filter(reading => frozen.stretch.first <= reading.shot <= frozen.stretch.last)

  claim if frozen.cavities.get(cavity) is some(known) and known.baseline is :usable(baseline) {
    (result is none) == every reading in own { is_inside(baseline, reading.value) }
      and if result is some(found) {
        found.cavity == cavity
          and found.total == own.size
          and found.count == own.count(reading => not is_inside(baseline, reading.value))
          and is_first_farthest(
            found.farthest,
            own.filter(reading => not is_inside(baseline, reading.value)),
            baseline.mean,
          )
      }
  } else {
    result is none
  }

  :ready(baseline, _) = baseline_readiness(try frozen.cavities.get(cavity)) else return none
  series = try measured.get(cavity)
  in_stretch = series.readings.filter(reading => frozen.stretch.has(reading.shot))
  beyond = beyond_limits(baseline, in_stretch)
  if beyond.is_empty() { return none }
  Strays {
    cavity,
    count: beyond.size,
    total: in_stretch.size,
    farthest: farthest(beyond, baseline.mean),
  }
}

// The limits are rounded to the readings' places, which tips none of them across, and saves
// squaring each one.
fn beyond_limits(baseline: Baseline, judged: [Reading]) -> List<Reading> {
  claim result == judged.filter(reading => not is_inside(baseline, reading.value))

  places = most_places(judged.map(reading => reading.value))
  lower = control_limit(:below).rounded(baseline, places).fraction()
  upper = control_limit(:above).rounded(baseline, places).fraction()
  judged.filter(reading => {
    value = reading.value.fraction()
    value.compare(lower) < 0 or value.compare(upper) > 0
  })
}

spec fn distance_of(reading: Reading, mean: Fraction) -> Ratio {
  offset = reading.value.ratio().minus(mean.ratio())
  if offset.top < 0 { offset.negated() } else { offset }
}

fn distance(reading: Reading, mean: Fraction) -> Fraction {
  claim result.ratio() == distance_of(reading, mean)

  offset = reading.value.fraction().sub(mean)
  Fraction { ..offset, numerator: offset.numerator.abs() }
}

// None of the readings is farther from the mean than this one, and all before it are nearer.
pub spec fn is_first_farthest(chosen: Reading, among: [Reading], mean: Fraction) -> Bool {
  any at in 0..among.size {
    among[at] == chosen
      and every other in 0..at { is_farther(chosen, among[other], mean) }
      and every other in 0..among.size { not is_farther(among[other], chosen, mean) }
  }
}

spec fn is_farther(a: Reading, b: Reading, mean: Fraction) -> Bool {
  distance_of(a, mean).exceeds(distance_of(b, mean))
}

fn farthest(among: [Reading], mean: Fraction) -> Reading {
  require among.size > 0
  claim is_first_farthest(result, among, mean)

  var best = 0
  for at in 1..among.size {
    invariant every other in 0..best { is_farther(among[best], among[other], mean) }
    invariant every other in 0..at { not is_farther(among[other], among[best], mean) }

    if distance(among[at], mean).compare(distance(among[best], mean)) > 0 { best = at }
  }

  among[best]
}
