// The words and tables that the commands print. Numbers are only ever rounded here, for printing.
import unicode
import ./baseline { Baseline }
import ./limits { control_limit }
import ./line { Line }
import ./mold { Cavity, Mold }

// Statistics are printed with this many more decimal places than the baseline's readings have.
const extra_places = 2

fn printed_places(cavity: Cavity) -> Size { cavity.places + extra_places }

pub fn baselines(frozen: Mold) -> Text {
  var rows: List<List<Text>> = [["cavity", "readings", "mean", "sd", "lower limit", "upper limit"]]
  for name, cavity in frozen.cavities {
    rows.push([name, "{cavity.count}"] + statistics(frozen, cavity))
  }

  "{heading(frozen)}\n\n{number_table(rows)}"
}

fn heading(frozen: Mold) -> Text {
  "Baseline: shots {frozen.stretch.first} to {frozen.stretch.last}"
}

fn statistics(frozen: Mold, cavity: Cavity) -> List<Text> {
  places = printed_places(cavity)
  baseline_cells(frozen, cavity, 4, baseline => [
    "{Line.at(baseline.mean).round(places)}",
    "{baseline.deviation().round(places)}",
    "{control_limit(:below).rounded(baseline, places)}",
    "{control_limit(:above).rounded(baseline, places)}",
  ])
}

// Returns `count` cells about a cavity's baseline. If it has none, they're dashes, and why follows.
fn baseline_cells(
  frozen: Mold,
  cavity: Cavity,
  count: Size,
  cells: fn(Baseline) -> List<Text>,
) -> List<Text> {
  dashes = List<Text>.filled(count, "-")
  match cavity.baseline {
    :usable(baseline) => cells(baseline)
    :too_short => dashes + ["baseline too short: needs {frozen.min_readings} readings"]
    :no_variation => dashes + ["baseline has no variation"]
  }
}

// Lays out a name and five numbers in each row, which may end with a remark.
fn number_table(rows: [List<Text>]) -> Text {
  unicode.format_table(rows, [:left, :right, :right, :right, :right, :right])
}
