// Reads measurements from CSV, and sorts them by cavity and shot.
import csv
import ./number { Number }

// The number of a cycle of the machine, which makes one part in each cavity.
pub type Shot = Int where it >= 0

pub data Reading { shot: Shot, value: Number }

// One cavity's readings. All that's said of readings "in a row" rests on their order.
pub type Series { pub readonly readings: List<Reading> }
  // They're in the order that the parts were made, and no shot has two.
  claim every later in 0..@readings.size {
    every earlier in 0..later { @readings[earlier].shot < @readings[later].shot }
  }

pub type Measured = Map<Text, Series>

pub type InputError =
  | missing_column(name: Text)
  | bad_shot(line: Size)
  | blank_cavity(line: Size)
  | bad_value(line: Size)
  | repeated_shot(cavity: Text, shot: Shot)

pub InputError is Shown {
  fn text(self) -> Text {
    match self {
      :missing_column(name) => "the header has no column called {name}"
      :bad_shot(line) => "line {line}: the shot must be a whole number, 0 or more"
      :blank_cavity(line) => "line {line}: the cavity is blank"
      :bad_value(line) => "line {line}: the value must be a decimal number, such as 12.05"
      :repeated_shot(cavity, shot) => "cavity {cavity} has more than one reading for shot {shot}"
    }
  }
}

pub fn Series.empty() -> Series { Series { readings: [] } }

// Sorts a cavity's readings by shot.
pub fn Series.of(cavity: Str, take readings: List<Reading>) -> Series {
  claim if succeeds { is_permutation(result.readings, old readings) }
  claim succeeds == has_distinct_shots(old readings)

  readings.sort_by_int(reading => reading.shot)
  for i in 1..readings.size {
    shot = readings[i].shot
    if shot == readings[i - 1].shot { fail InputError.repeated_shot(cavity, shot) }
  }

  Series { readings }
}

pub spec fn has_distinct_shots(readings: [Reading]) -> Bool {
  every j in 0..readings.size {
    every i in 0..j { readings[i].shot != readings[j].shot }
  }
}

pub fn Series.after(self, shot: Shot) -> Series {
  claim result.readings == @readings.filter(reading => reading.shot > shot)

  Series { readings: @readings.filter(reading => reading.shot > shot) }
}

pub fn Series.last_shot(self) -> Shot? {
  claim every reading in @readings { result is some(last) and reading.shot <= last }
  claim if result is some(last) {
    any reading in @readings { reading.shot == last }
  }

  @readings.last()?.shot
}

// Returns the cavities in the order that the text first names them.
pub fn parse(text: Str) -> Measured {
  var rows = csv.named_reader(text, ',')
  rows.rename_columns(name => name.trim().lower_ascii())
  shot_column = find_column(rows.names, "shot")
  cavity_column = find_column(rows.names, "cavity")
  value_column = find_column(rows.names, "value")

  var by_cavity = Map<Text, List<Reading>>()
  while rows.next() {
    // A spreadsheet saves a blank row as a row of empty cells.
    if rows.row.all(cell => cell.is_blank()) { continue }

    shot = parse_shot(rows.row[shot_column].trim()) else fail InputError.bad_shot(rows.line)
    cavity = rows.row[cavity_column].trim()
    if cavity.is_empty() { fail InputError.blank_cavity(rows.line) }
    value = Number.read(rows.row[value_column].trim()) else fail InputError.bad_value(rows.line)
    by_cavity.get_or_insert(cavity, []).push(Reading { shot, value })
  }

  var measured = Measured()
  for cavity, readings in take by_cavity { measured[cavity] = Series.of(cavity, readings) }
  measured
}

fn find_column(names: [Text], name: Str) -> Size {
  names.find_where(each => each == name) else fail InputError.missing_column(name)
}

fn parse_shot(text: Str) -> Shot? { Shot.of(try text.to_int()) }
