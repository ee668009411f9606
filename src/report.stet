// The words and tables that the commands print.
import printf
import unicode
import ./alarms { Alarm }
import ./baseline { Baseline }
import ./capability { Tolerance, indices }
import ./check { Finding, Findings, Reference }
import ./fraction { Fraction }
import ./judging { Reason, baseline_readiness }
import ./limits { control_limit }
import ./line { Line }
import ./mold { Cavity, Mold }
import ./number { Number }
import ./readings { Reading, Shot }
import ./rules
import ./status { Criteria, Ranked, Recent, Standing, Standings }
import ./strays { Strays }
import ./whole_mold

// Statistics are printed with this many more decimal places than the baseline's readings have.
const extra_places = 2
const readings_per_line = 5

fn printed_places(frozen_places: Size) -> Size { frozen_places + extra_places }

pub fn baselines(frozen: Mold) -> Text {
  var rows: List<List<Text>> = [["cavity", "readings", "mean", "sd", "lower limit", "upper limit"]]
  for name, cavity in frozen.cavities {
    rows.push([name, "{cavity.count}"] + statistics(frozen, cavity))
  }

  "{heading(frozen)}\n\n{number_table(rows)}"
}

fn heading(frozen: Mold) -> Text {
  "Baseline: shots {frozen.stretch.first} to {frozen.stretch.last}"
}

fn statistics(frozen: Mold, cavity: Cavity) -> List<Text> {
  baseline_cells(frozen, cavity, (baseline, frozen_places) => {
    places = printed_places(frozen_places)
    [
      "{Line.at(baseline.mean).round(places)}",
      "{baseline.deviation().round(places)}",
      "{control_limit(:below).rounded(baseline, places)}",
      "{control_limit(:above).rounded(baseline, places)}",
    ]
  })
}

pub fn stray_warning(found: Strays) -> Text {
  "cavity {printf.replace_control_chars(found.cavity)} has {found.count} of {found.total} "
    + "readings beyond its own limits, the farthest at {reading_words(found.farthest)}"
}

pub fn capabilities(frozen: Mold, tolerance: Tolerance) -> Text {
  var rows: List<List<Text>> = [["cavity", "readings", "Cp", "Cpl", "Cpu", "Cpk"]]
  for name, cavity in frozen.cavities {
    rows.push(
      [name, "{cavity.count}"] + baseline_cells(frozen, cavity, (baseline, _) => {
        found = indices(baseline, tolerance)
        [or_dash(found.cp), or_dash(found.cpl), or_dash(found.cpu), or_dash(found.cpk)]
      })
    )
  }

  "{heading_with(frozen, tolerance)}\n\n{number_table(rows)}"
}

fn heading_with(frozen: Mold, tolerance: Tolerance) -> Text {
  if not tolerance.has_limit() { return heading(frozen) }
  "{heading(frozen)}. Tolerance: {tolerance_words(tolerance)}"
}

fn tolerance_words(tolerance: Tolerance) -> Text {
  var words = List<Text>()
  if tolerance.lower is some(lower) { words.push("at least {lower}") }
  if tolerance.upper is some(upper) { words.push("at most {upper}") }
  words.join(", ")
}

fn or_dash(index: Number?) -> Text {
  if index is some(known) { "{known}" } else { "-" }
}

// Returns four cells about a cavity's baseline. If it has none, they're dashes, and why follows.
fn baseline_cells(
  frozen: Mold,
  cavity: Cavity,
  cells: fn(Baseline, Size) -> List<Text>,
) -> List<Text> {
  match baseline_readiness(cavity) {
    :ready(baseline, places) => cells(baseline, places)
    :not_ready(reason) => List<Text>.filled(4, "-") + [reason_words(frozen, reason)]
  }
}

fn reason_words(frozen: Mold, reason: Reason, since: Shot? = none) -> Text {
  match reason {
    :not_in_baseline => "not in the baseline"
    :too_short => "baseline too short: needs {frozen.min_readings} readings"
    :no_variation => "baseline has no variation"
    :no_later_readings if since is some(first) => "no readings from shot {first} on"
    :no_later_readings => "no readings after shot {frozen.stretch.last}"
    :too_few(later, needed) => "has {later} of {needed} later readings"
  }
}

// Lays out a name and five numbers in each row, which may end with a remark.
fn number_table(rows: [List<Text>]) -> Text {
  unicode.format_table(rows, [:left, :right, :right, :right, :right, :right])
}

// Every alarm, and then a line for each cavity, which comes last so that it stays on the screen.
pub fn for_check(frozen: Mold, findings: Findings, patterns: [Text], since: Shot?) -> Text {
  judged = since.map(first => "shots from {first} on") else "later shots"
  var text = "{heading(frozen)}. Only {judged} are judged.\n{rules_line(patterns)}\n\n"
  var rows: List<List<Text>> = [["cavity", "earlier", "later", "verdict"]]
  for name, finding in findings {
    if finding.verdict is :out_of_control(reference, raised) {
      for alarm in raised { text.add(alarm_lines(reference, alarm)) }
      text.add("\n")
    }

    verdict = finding_words(frozen, finding, since)
    rows.push([name, "{finding.earlier}", "{finding.later}", verdict])
  }

  text + unicode.format_table(rows, [:left, :right, :right])
}

fn rules_line(patterns: [Text]) -> Text {
  typed = rules.in_force(patterns).map(pattern => pattern.words().list().join(" "))
  "Rules: control limits, {typed.join(", ")}"
}

fn alarm_lines(reference: Reference, alarm: Alarm) -> Text {
  var text = "ALARM cavity {printf.replace_control_chars(alarm.cavity)}, shot {alarm.shot}: "
  text.add("{alarm.rule}")
  if alarm.rule is :beyond(_, limit) {
    text.add(" ({limit.rounded(reference.baseline, printed_places(reference.places))})")
  }

  text + "\n" + reading_lines(alarm.readings)
}

fn reading_lines(listed: [Reading]) -> Text {
  var text = ""
  for group in listed.chunks(readings_per_line) {
    text.add("  {group.map(reading => reading_words(reading)).join(", ")}\n")
  }

  text
}

fn reading_words(reading: Reading) -> Text { "shot {reading.shot}: {reading.value}" }

fn finding_words(frozen: Mold, finding: Finding, since: Shot?) -> Text {
  match finding.verdict {
    :in_control => "in control"
    :out_of_control(_, raised) => "OUT OF CONTROL: {raised.size.with_noun("alarm", "alarms")}, starting at shot {raised[0].shot}"
    :not_judged(reason) => "NOT JUDGED: {reason_words(frozen, reason, since)}"
  }
}

// All the scrap, and then a line for each cavity, which comes last so that it stays on the screen.
pub fn for_status(frozen: Mold, standings: Standings, criteria: Criteria) -> Text {
  var text = "{heading_with(frozen, criteria.tolerance)}\n\n"
  for name, standing in standings {
    if standing.scrap.is_empty() { continue }
    text.add("OUT OF TOLERANCE cavity {printf.replace_control_chars(name)}\n")
    text.add("{reading_lines(standing.scrap)}\n")
  }

  mold_move = whole_mold.mold_move(standings)
  text.add("Latest {criteria.latest} readings, threshold {criteria.threshold.count} sd. ")
  text.add("Whole mold moved: {mold_move_words(standings, mold_move)}\n\n")

  var rows: List<List<Text>> = [
    ["cavity", "shots", "mean", "moved", "in sd", "Cpk", "out", "verdict"],
  ]
  for Ranked { cavity, standing } in status.ranking(standings) {
    out = if criteria.tolerance.has_limit() { "{standing.scrap.size}" } else { "-" }
    verdict = standing_words(frozen, standing, criteria, mold_move)
    rows.push([cavity] + window_cells(standing) + [out, verdict])
  }

  text + unicode.format_table(rows, [:left, :right, :right, :right, :right, :right, :right])
}

fn mold_move_words(standings: Standings, mold_move: Fraction?) -> Text {
  known = mold_move else return "unknown"
  var places: Size = 0
  for _, standing in standings {
    if standing.verdict is :judged(frozen_places, _) {
      places = max(places, printed_places(frozen_places))
    }
  }

  "{Line.at(known).round(places)}"
}

// Returns five cells about a cavity's window, which are dashes if it isn't judged.
fn window_cells(standing: Standing) -> List<Text> {
  :judged(frozen_places, recent) = standing.verdict else return List<Text>.filled(5, "-")
  places = printed_places(frozen_places)
  [
    "{recent.first}-{recent.last}",
    "{Line.at(recent.mean).round(places)}",
    "{Line.at(recent.move.amount).round(places)}",
    "{recent.move.in_deviations()}",
    or_dash(recent.cpk),
  ]
}

fn standing_words(
  frozen: Mold,
  standing: Standing,
  criteria: Criteria,
  mold_move: Fraction?,
) -> Text {
  match standing.verdict {
    :judged(_, recent) => drift_words(recent, criteria, mold_move)
    :not_judged(reason) => "NOT JUDGED: {reason_words(frozen, reason)}"
  }
}

fn drift_words(recent: Recent, criteria: Criteria, mold_move: Fraction?) -> Text {
  side = recent.drift else return "steady"
  words: Text = if side is :above { "DRIFTED up" } else { "DRIFTED down" }
  known = mold_move else return words
  words
    + if recent.move.is_with(known, criteria.threshold) { " with the mold" } else { " on its own" }
}
