// Compares all that `status` prints with a plain model, which works in whole numbers. The numbers
// are few and small, so that moves often tie, or land exactly on a threshold.
import unicode
import server/scenarios { CommandResult, run_command }
import ./fixtures { Small, with_tool, write_rows }

type Smalls = List<Small> where it.size <= 5
type Spread = Int where 1 <= it <= 2
type Zeros = Int where 0 <= it <= 2
type Halves = Int where 1 <= it <= 4
type Latest = Int where 2 <= it <= 3

// Its baseline is -spread, 0, spread and any extra reading, each written with `zeros` places.
data ModelCavity { spread: Spread, extra: Small?, zeros: Zeros, later: Smalls }
type ModelCavities = List<ModelCavity> where 1 <= it.size <= 7

// A mean of two, three or four whole numbers is a whole number of twelfths. So the model keeps a
// mean or a move in 24ths, and a variance in 24ths of a 24th.
const unit = 24

fn model_mean(values: [Small]) -> Int { values.sum() * unit / values.size }

fn model_variance(values: [Small]) -> Int {
  values.sum(value => (value * unit - model_mean(values)).pow(2)) / (values.size - 1)
}

fn ModelCavity.base(self) -> List<Small> {
  var values: List<Small> = [-@spread, 0, @spread]
  if @extra is some(extra) { values.push(extra) }
  values
}

fn ModelCavity.variance(self) -> Int { model_variance(@base()) }

fn ModelCavity.moved(self, latest: Latest) -> Int {
  model_mean(@later.last_items(latest)) - model_mean(@base())
}

fn model_decimal(units: Int, places: Size) -> Text {
  scale = 10.pow(places)
  "{if units < 0 { "-" } else { "" }}{units.abs() / scale}.{(units.abs() % scale).zero_pad(places)}"
}

fn model_nearest(amount: Int, places: Size) -> Text {
  model_decimal((amount * 10.pow(places) + unit / 2).floor_div(unit), places)
}

// Returns |top| / √square, rounded up or down to a whole number, with the sign of `top`.
fn model_quotient(top: Int, square: Int, away_from_zero: Bool) -> Int {
  size = (top * top / square).isqrt()
  top.sign() * if away_from_zero and size * size * square < top * top { size + 1 } else { size }
}

fn model_cpk(window: [Small], lower: Small?, upper: Small?) -> Text {
  mean = model_mean(window)
  rooms = [lower.map(limit => mean - limit * unit), upper.map(limit => limit * unit - mean)]
  room = rooms.filter_map(each => each).min() else return "-"
  if model_variance(window) == 0 { return "-" }
  model_decimal(model_quotient(1000 * room, 9 * model_variance(window), room < 0), 3)
}

fn model_verdict(moved: Int, variance: Int, halves: Halves, mold_moved: Int?) -> Text {
  if 4 * moved * moved <= halves * halves * variance { return "steady" }
  drifted = "DRIFTED {if moved > 0 { "up" } else { "down" }}"
  gap = (moved - (mold_moved else return drifted)).abs()
  is_with = 4 * gap * gap <= halves * halves * variance and 2 * gap <= moved.abs()
  "{drifted} {if is_with { "with the mold" } else { "on its own" }}"
}

data ModelOptions { latest: Latest, halves: Halves, lower: Small?, upper: Small? }

fn ModelOptions.threshold(self) -> Text { model_decimal(5 * @halves, 1) }

fn ModelOptions.arguments(self) -> Text {
  var typed = "--latest {@latest} --beyond {@threshold()}"
  if @lower is some(limit) { typed.add(" --lower {limit}") }
  if @upper is some(limit) { typed.add(" --upper {limit}") }
  typed
}

// A cavity is named by its position. The stretch ends at shot 3, and the later rows are in reverse.
fn input_rows(cavities: [ModelCavity]) -> Text {
  var rows = ""
  for name, cavity in cavities {
    for at, value in cavity.base() {
      rows.add("{3 - at},{name},{value}.{"0".repeat(cavity.zeros)}\n")
    }

    for at, value in reverse cavity.later { rows.add("{4 + 2 * at},{name},{value}\n") }
  }

  rows
}

fn model_heading(options: ModelOptions) -> Text {
  var limits = List<Text>()
  if options.lower is some(limit) { limits.push("at least {limit}") }
  if options.upper is some(limit) { limits.push("at most {limit}") }
  if limits.is_empty() { return "Baseline: shots 0 to 3" }
  "Baseline: shots 0 to 3. Tolerance: {limits.join(", ")}"
}

fn model_scrap(cavity: ModelCavity, options: ModelOptions) -> List<Text> {
  var scrap = List<Text>()
  for at, value in cavity.later {
    if value < (options.lower else value) or value > (options.upper else value) {
      scrap.push("shot {4 + 2 * at}: {value}")
    }
  }

  scrap
}

fn model_mold_move(judged: [ModelCavity], latest: Latest) -> Int? {
  moved = judged.map(cavity => cavity.moved(latest)).sorted()
  if moved.size < 3 { return none }
  (a, b) = (moved[(moved.size - 1) / 2], moved[moved.size / 2])
  if a * b < 0 { 0 } else if a.abs() < b.abs() { a } else { b }
}

// The table is sorted by this. With numbers this small, sizes that differ at all differ in their
// first twelve places.
fn model_rank(cavity: ModelCavity, latest: Latest) -> Int {
  if cavity.later.size < latest { return 1 }
  move = cavity.moved(latest)
  -move * move * 10.pow(12) / cavity.variance()
}

// A cavity's cells in the table, after its name.
fn model_cells(cavity: ModelCavity, options: ModelOptions, mold_moved: Int?) -> List<Text> {
  has_limit = options.lower is not none or options.upper is not none
  out = if has_limit { "{model_scrap(cavity, options).size}" } else { "-" }
  (count, latest) = (cavity.later.size, options.latest)
  if count < latest {
    reason = if count == 0 {
      "no readings after shot 3"
    } else {
      "has {count} of {latest} later readings"
    }

    return ["-", "-", "-", "-", "-", out, "NOT JUDGED: {reason}"]
  }

  window = cavity.later.last_items(latest)
  move = cavity.moved(latest)
  [
    "{4 + 2 * (count - latest)}-{2 + 2 * count}",
    model_nearest(model_mean(window), cavity.zeros + 2),
    model_nearest(move, cavity.zeros + 2),
    model_decimal(model_quotient(100 * move, cavity.variance(), true), 2),
    model_cpk(window, options.lower, options.upper),
    out,
    model_verdict(move, cavity.variance(), options.halves, mold_moved),
  ]
}

fn model_table(cavities: [ModelCavity], options: ModelOptions, mold_moved: Int?) -> Text {
  var lines: List<List<Text>> = [
    ["cavity", "shots", "mean", "moved", "in sd", "Cpk", "out", "verdict"],
  ]
  names = List.filled_by(cavities.size, at => at)
  for name in names.sorted_by(at => model_rank(cavities[at], options.latest)) {
    lines.push(["{name}"] + model_cells(cavities[name], options, mold_moved))
  }

  unicode.format_table(lines, [:left, :right, :right, :right, :right, :right, :right])
}

fn model_result(cavities: [ModelCavity], options: ModelOptions) -> CommandResult {
  var stdout = "{model_heading(options)}\n\n"
  for name, cavity in cavities {
    scrap = model_scrap(cavity, options)
    if not scrap.is_empty() {
      stdout.add("OUT OF TOLERANCE cavity {name}\n  {scrap.join(", ")}\n\n")
    }
  }

  judged = cavities.filter(cavity => cavity.later.size >= options.latest)
  mold_moved = model_mold_move(judged, options.latest)
  places = (judged.map(cavity => cavity.zeros).max() else 0) + 2
  mold_words = mold_moved.map(it => model_nearest(it, places)) else "unknown"
  stdout.add("Latest {options.latest} readings, threshold {options.threshold()} sd. ")
  stdout.add("Whole mold moved: {mold_words}\n\n")
  stdout.add(model_table(cavities, options, mold_moved))

  has_trouble = stdout.contains("DRIFTED") or stdout.contains("OUT OF TOLERANCE")
  exit_code = if has_trouble { 1 } else if judged.size < cavities.size { 3 } else { 0 }
  CommandResult { exit_code, stdout }
}

test "status matches a plain model" (cavities: ModelCavities, options: ModelOptions)
    with scenarios {
  with_tool(() => {
    write_rows("all.csv", input_rows(cavities))
    _ = run_command("freeze all.csv --from 0 --to 3 --min-readings 3 -o base")
    result = run_command("status base all.csv {options.arguments()}")
    if options.lower is some(low) and options.upper is some(high) and low >= high {
      expect result.exit_code == 2 and result.stdout.is_empty()
    } else {
      expect result == model_result(cavities, options)
    }
  })
}
