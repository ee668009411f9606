// Reads measurements from CSV, and sorts them by cavity and shot.
import csv
import unicode
import ./number { Number }

// The number of a cycle of the machine, which makes one part in each cavity.
pub type Shot = Int where it >= 0

pub data Reading { shot: Shot, value: Number }

// One cavity's readings. All that's said of readings "in a row" rests on their order.
pub type Series { pub readonly readings: List<Reading> }
  // They're in the order that the parts were made, and no shot has two.
  claim every later in 0..@readings.size {
    every earlier in 0..later { @readings[earlier].shot < @readings[later].shot }
  }

pub type Measured = Map<Text, Series>

pub type InputError =
  | zero_byte(line: Size)
  | missing_column(name: Text)
  | repeated_column(name: Text)
  | line_break(line: Size)
  | bad_shot(line: Size)
  | blank_cavity(line: Size)
  | bad_value(line: Size)

pub InputError is Shown {
  fn text(self) -> Text {
    match self {
      :zero_byte(line) => "line {line}: there's a zero byte, so the file may be damaged"
      :missing_column(name) => "the header has no column called {name}"
      :repeated_column(name) => "the header has more than one column called {name}"
      :line_break(line) => "line {line}: a quote opens a cell that holds a line break"
      :bad_shot(line) => "line {line}: the shot must be a whole number, 0 or more"
      :blank_cavity(line) => "line {line}: the cavity is blank"
      :bad_value(line) => "line {line}: the value must be a decimal number, such as 12.05"
    }
  }
}

pub data RepeatedShot { cavity: Text, shot: Shot }

pub RepeatedShot is Shown {
  fn text(self) -> Text {
    "cavity {@cavity} has more than one reading for shot {@shot}"
  }
}

// A cavity and shot that's in two files, which are given by their positions.
pub data Overlap { cavity: Text, shot: Shot, first: Size, second: Size }

pub fn Series.empty() -> Series {
  claim result.readings.size == 0

  Series { readings: [] }
}

// Sorts a cavity's readings by shot.
pub fn Series.of(cavity: Str, take readings: List<Reading>) -> Series {
  claim if succeeds { is_permutation(result.readings, old readings) }
  claim succeeds == has_distinct_shots(old readings)

  readings.sort_by_int(reading => reading.shot)
  for i in 1..readings.size {
    shot = readings[i].shot
    if shot == readings[i - 1].shot { fail RepeatedShot { cavity, shot } }
  }

  Series { readings }
}

pub spec fn has_distinct_shots(readings: [Reading]) -> Bool {
  every j in 0..readings.size {
    every i in 0..j { readings[i].shot != readings[j].shot }
  }
}

pub fn Series.after(self, shot: Shot) -> Series {
  claim result.readings == @readings.filter(reading => reading.shot > shot)

  Series { readings: @readings.filter(reading => reading.shot > shot) }
}

// How many readings there are up to and including this shot.
pub fn Series.count_through(self, shot: Shot) -> Size {
  claim result == @readings.count(reading => reading.shot <= shot)
  claim every at, reading in @readings { (at < result) == (reading.shot <= shot) }

  @readings.partition_point(reading => reading.shot <= shot)
}

pub fn Series.last_shot(self) -> Shot? {
  claim every reading in @readings { result is some(last) and reading.shot <= last }
  claim if result is some(last) {
    any reading in @readings { reading.shot == last }
  }

  @readings.last()?.shot
}

// Where a row has each of its cells, and how many it has in all.
data Columns { shot: Size, cavity: Size, value: Size, count: Size }

spec fn Columns.fit(self, names: [Text]) -> Bool {
  @count == names.size
    and is_only_column(names, @shot, "shot")
    and is_only_column(names, @cavity, "cavity")
    and is_only_column(names, @value, "value")
}

spec fn is_only_column(names: [Text], at: Size, name: Str) -> Bool {
  names.get(at) == name and names.count(each => each == name) == 1
}

data Row { cavity: Str, reading: Reading }

spec fn is_one_line(cells: [Text]) -> Bool {
  every cell in cells { not cell.bytes.has('\n') and not cell.bytes.has('\r') }
}

// The readings in these rows that name the cavity.
spec fn readings_of(cavity: Str, rows: [CallOf<read_row>]) -> [Reading] {
  rows.flat_map(call => if call.result is some(some(row)) and row.cavity == cavity {
    [row.reading]
  } else {
    []
  })
}

// Returns the cavities in the order that the text first names them.
pub fn parse(text: Str) -> Measured {
  // Each row's reading reaches the cavity that it names, once, and a cavity has no others.
  claim if succeeds {
    every cavity: Text {
      if result.get(cavity) is some(series) {
        is_permutation(series.readings, readings_of(cavity, read_row.calls))
      } else {
        readings_of(cavity, read_row.calls).is_empty()
      }
    }
  }

  // No row, not even the header or a blank one, runs over a line break and hides the next line.
  claim if succeeds {
    every csv.Reader.next(reader) returned has_row { not has_row or is_one_line(reader.row) }
  }

  // It has no zero bytes, which a power cut can leave in place of any number of lines.
  claim if succeeds { not text.bytes.has(0) }

  if text.bytes.find(0) is some(at) {
    fail InputError.zero_byte(1 + text.bytes[..at].count(byte => byte == '\n'))
  }

  // `csv.named_reader` would refuse a repeated name even among the columns that are ignored.
  var rows = csv.reader(text, ',')
  names = read_header(edit rows)
  sort_each(group_by_cavity(rows, names))
}

// Returns the names in the first row that isn't blank, or no names if there's no such row.
fn read_header(edit rows: csv.Reader) -> List<Text> {
  // Only blank rows are passed over, so no reading above the header is lost.
  claim before csv.Reader.next {
    every csv.Reader.next(reader) returned _ {
      every cell in reader.row { cell.is_blank() }
    }
  }

  claim if succeeds {
    last csv.Reader.next(reader) returned has_row
      and if has_row {
        any cell in reader.row { not cell.is_blank() }
      } else {
        result.is_empty()
      }
  }

  while next_row(edit rows) {
    if not is_blank_row(rows.row) {
      return rows.row.map(name => unicode.trim(name).lower_ascii())
    }
  }

  []
}

// A spreadsheet saves a blank row as a row of empty cells.
fn is_blank_row(cells: [Text]) -> Bool { cells.all(cell => cell.is_blank()) }

// A row has to be one line, or two stray quotes would make one cell of all the rows between them.
fn next_row(edit rows: csv.Reader) -> Bool {
  has_row = rows.next() catch e {
    // If the row had already run over a line, that's the first thing wrong with it.
    if e.line > rows.line { fail InputError.line_break(rows.line) }
    fail e
  }

  if has_row and rows.row.any(cell => cell.has('\n') or cell.has('\r')) {
    fail InputError.line_break(rows.line)
  }

  has_row
}

fn group_by_cavity(take rows: csv.Reader, names: [Text]) -> Map<Text, List<Reading>> {
  claim if succeeds {
    every cavity: Text {
      (result.get(cavity) else []) == readings_of(cavity, read_row.calls)
    }
  }

  // Every row is read, once, by the header's columns.
  claim before read_row(cells, columns, _) {
    last csv.Reader.next(reader) returned true and cells == reader.row and columns.fit(names)
  }

  claim if succeeds {
    last csv.Reader.next returned false and read_row.calls.size == csv.Reader.next.calls.size - 1
  }

  columns = find_columns(names)
  var by_cavity = Map<Text, List<Reading>>()
  while next_row(edit rows) {
    invariant read_row.calls.size == csv.Reader.next.calls.size
    invariant every cavity: Text {
      (by_cavity.get(cavity) else []) == readings_of(cavity, read_row.calls)
    }

    row = read_row(rows.row, columns, rows.line) else continue
    by_cavity.get_or_insert(row.cavity, []).push(row.reading)
  }

  by_cavity
}

pub spec fn readings_for(cavity: Str, measured: Measured) -> [Reading] {
  if measured.get(cavity) is some(series) { series.readings } else { [] }
}

pub spec fn readings_in(cavity: Str, files: [Measured]) -> [Reading] {
  files.flat_map(file => readings_for(cavity, file))
}

// Joins several files' readings, with the cavities in the order that the files first name them.
pub fn combine(take files: List<Measured>) -> Measured {
  // A cavity gets its own readings from every file, each once, and no others.
  claim if succeeds {
    every cavity: Text {
      is_permutation(readings_for(cavity, result), readings_in(cavity, old files))
    }
  }

  // The readings are moved, since a copy would double the memory. So just their shots are kept, to
  // say where a repeat came from.
  shots = files.map(file => shots_by_cavity(file))
  sort_each(gather(files)) catch e { fail find_overlap(shots, e.cavity, e.shot) }
}

// Baselines, alarms and verdicts are worked out from each cavity's series, and never see the files.
pub proof fn the_split_changes_no_series(one: List<Measured>, other: List<Measured>, cavity: Text) {
  require is_permutation(readings_in(cavity, one), readings_in(cavity, other))
  claim if combine(one) returns a and combine(other) returns b {
    readings_for(cavity, a) == readings_for(cavity, b)
  }

  if combine(one) returns a and combine(other) returns b {
    permutation_sorted(readings_for(cavity, a), readings_for(cavity, b), (x, y) => x.shot < y.shot)
  }
}

fn gather(take files: List<Measured>) -> Map<Text, List<Reading>> {
  claim every cavity: Text {
    (result.get(cavity) else []) == readings_in(cavity, old files)
  }

  var by_cavity = Map<Text, List<Reading>>()
  for file in take files { add_file(edit by_cavity, file) }

  by_cavity
}

// Moves the readings out of `file` a cavity at a time, so that none is copied.
fn add_file(edit by_cavity: Map<Text, List<Reading>>, take file: Measured) {
  claim every cavity: Text {
    (by_cavity.get(cavity) else [])
      == ((old by_cavity).get(cavity) else []) + readings_for(cavity, old file)
  }

  cavities = file.keys()
  for at, cavity in cavities {
    invariant every name: Text { file.has(name) == cavities[at..].has(name) }
    invariant every name: Text {
      (by_cavity.get(name) else []) + readings_for(name, file)
        == ((old by_cavity).get(name) else []) + readings_for(name, old file)
    }

    series = file.swap_remove(cavity) else panic("it's one of the file's cavities")
    by_cavity.get_or_insert(cavity, []).append(take series.readings)
  }
}

type Shots = Map<Text, List<Shot>>

fn shots_by_cavity(file: Measured) -> Shots {
  var shots = Shots()
  for cavity, series in file { shots[cavity] = series.readings.map(reading => reading.shot) }
  shots
}

fn find_overlap(files: [Shots], cavity: Str, shot: Shot) -> Overlap {
  var holders = List<Size>()
  for at, file in files {
    if file.get(cavity) is some(shots) and shots.has(shot) { holders.push(at) }
  }

  [first, second, ..] = holders else panic("no one file has a shot twice")
  Overlap { cavity, shot, first, second }
}

fn sort_each(take by_cavity: Map<Text, List<Reading>>) -> Measured {
  claim if succeeds {
    every cavity: Text {
      if (old by_cavity).get(cavity) is some(readings) {
        result.get(cavity) is some(series) and is_permutation(series.readings, readings)
      } else {
        not result.has(cavity)
      }
    }
  }

  var measured = Measured()
  for cavity, readings in take by_cavity { measured[cavity] = Series.of(cavity, readings) }
  measured
}

fn find_columns(names: [Text]) -> Columns {
  claim if succeeds { result.fit(names) }

  Columns {
    shot: find_column(names, "shot"),
    cavity: find_column(names, "cavity"),
    value: find_column(names, "value"),
    count: names.size,
  }
}

fn find_column(names: [Text], name: Str) -> Size {
  if names.count(each => each == name) > 1 { fail InputError.repeated_column(name) }
  names.find_where(each => each == name) else fail InputError.missing_column(name)
}

// Returns none for a blank row.
fn read_row(cells: [Text], columns: Columns, line: Size) -> Row? {
  claim if succeeds {
    if result is some(row) {
      cells.size == columns.count
        and row.cavity == unicode.trim(cells[columns.cavity])
        and parsed_int(unicode.trim(cells[columns.shot])) == row.reading.shot
        and Number.read(unicode.trim(cells[columns.value])) == row.reading.value
    } else {
      every cell in cells { cell.is_blank() }
    }
  }

  if is_blank_row(cells) { return none }
  if cells.size != columns.count { fail csv.ParseError { line, kind: :wrong_cell_count } }

  shot = parse_shot(unicode.trim(cells[columns.shot])) else fail InputError.bad_shot(line)
  cavity = unicode.trim(cells[columns.cavity])
  if cavity.is_empty() { fail InputError.blank_cavity(line) }
  value = Number.read(unicode.trim(cells[columns.value])) else fail InputError.bad_value(line)
  Row { cavity, reading: Reading { shot, value } }
}

fn parse_shot(text: Str) -> Shot? { Shot.of(try text.to_int()) }
