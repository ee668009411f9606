// Reads measurements from CSV, and sorts them by cavity and shot.
import csv
import ./number { Number }

// The number of a cycle of the machine, which makes one part in each cavity.
pub type Shot = Int where it >= 0

pub data Reading { shot: Shot, value: Number }

// Each cavity's readings, in the order that its parts were made.
pub type Measured = Map<Text, List<Reading>>

pub type InputError =
  | missing_column(name: Text)
  | bad_shot(line: Size)
  | blank_cavity(line: Size)
  | bad_value(line: Size)
  | repeated_shot(cavity: Text, shot: Shot)

pub InputError is Shown {
  fn text(self) -> Text {
    match self {
      :missing_column(name) => "the header has no column called {name}"
      :bad_shot(line) => "line {line}: the shot must be a whole number, 0 or more"
      :blank_cavity(line) => "line {line}: the cavity is blank"
      :bad_value(line) => "line {line}: the value must be a decimal number, such as 12.05"
      :repeated_shot(cavity, shot) => "cavity {cavity} has more than one reading for shot {shot}"
    }
  }
}

// Returns the cavities in the order that the text first names them.
pub fn parse(text: Str) -> Measured {
  var rows = csv.named_reader(text, ',')
  rows.rename_columns(name => name.trim().lower_ascii())
  shot_column = find_column(rows.names, "shot")
  cavity_column = find_column(rows.names, "cavity")
  value_column = find_column(rows.names, "value")

  var by_cavity = Map<Text, List<Reading>>()
  while rows.next() {
    // A spreadsheet saves a blank row as a row of empty cells.
    if rows.row.all(cell => cell.is_blank()) { continue }

    shot = parse_shot(rows.row[shot_column].trim()) else fail InputError.bad_shot(rows.line)
    cavity = rows.row[cavity_column].trim()
    if cavity.is_empty() { fail InputError.blank_cavity(rows.line) }
    value = Number.read(rows.row[value_column].trim()) else fail InputError.bad_value(rows.line)
    by_cavity.get_or_insert(cavity, []).push(Reading { shot, value })
  }

  for cavity, edit series in by_cavity { sort_by_shot(cavity, edit series) }
  by_cavity
}

fn find_column(names: [Text], name: Str) -> Size {
  names.find_where(each => each == name) else fail InputError.missing_column(name)
}

fn parse_shot(text: Str) -> Shot? { Shot.of(try text.to_int()) }

fn sort_by_shot(cavity: Str, edit readings: List<Reading>) {
  readings.sort_by_int(reading => reading.shot)
  for i in 1..readings.size {
    shot = readings[i].shot
    if shot == readings[i - 1].shot { fail InputError.repeated_shot(cavity, shot) }
  }
}
