// Reads one CSV file of readings.
import csv
import unicode
import ./number { Number }
import ./readings { Measured, Reading, Shot, sort_each }

pub type InputError =
  | zero_byte(line: Size)
  | missing_column(name: Text)
  | repeated_column(name: Text)
  | line_break(line: Size)
  | bad_shot(line: Size)
  | blank_cavity(line: Size)
  | bad_value(line: Size)

pub InputError is Shown {
  fn text(self) -> Text {
    match self {
      :zero_byte(line) => "line {line}: there's a zero byte, so the file may be damaged"
      :missing_column(name) => "the header has no column called {name}"
      :repeated_column(name) => "the header has more than one column called {name}"
      :line_break(line) => "line {line}: a quote opens a cell that holds a line break"
      :bad_shot(line) => "line {line}: the shot must be a whole number, 0 or more"
      :blank_cavity(line) => "line {line}: the cavity is blank"
      :bad_value(line) => "line {line}: the value must be a decimal number, such as 12.05"
    }
  }
}

// Where a row has each of its cells, and how many it has in all.
data Columns { shot: Size, cavity: Size, value: Size, count: Size }

spec fn Columns.fit(self, names: [Text]) -> Bool {
  @count == names.size
    and is_only_column(names, @shot, "shot")
    and is_only_column(names, @cavity, "cavity")
    and is_only_column(names, @value, "value")
}

spec fn is_only_column(names: [Text], at: Size, name: Str) -> Bool {
  names.get(at) == name and names.count(each => each == name) == 1
}

data Row { cavity: Str, reading: Reading }

spec fn is_one_line(cells: [Text]) -> Bool {
  every cell in cells { not cell.bytes.has('\n') and not cell.bytes.has('\r') }
}

// The readings in these rows that name the cavity.
spec fn readings_of(cavity: Str, rows: [CallOf<read_row>]) -> [Reading] {
  rows.flat_map(call => if call.result is some(some(row)) and row.cavity == cavity {
    [row.reading]
  } else {
    []
  })
}

// Returns the cavities in the order that the text first names them.
pub fn parse(text: Str) -> Measured {
  // Each row's reading reaches the cavity that it names, once, and a cavity has no others.
  claim if succeeds {
    every cavity: Text {
      if result.get(cavity) is some(series) {
        is_permutation(series.readings, readings_of(cavity, read_row.calls))
      } else {
        readings_of(cavity, read_row.calls).is_empty()
      }
    }
  }

  // No row, not even the header or a blank one, runs over a line break and hides the next line.
  claim if succeeds {
    every csv.Reader.next(reader) returned has_row { not has_row or is_one_line(reader.row) }
  }

  // It has no zero bytes, which a power cut can leave in place of any number of lines.
  claim if succeeds { not text.bytes.has(0) }

  if text.bytes.find(0) is some(at) {
    fail InputError.zero_byte(1 + text.bytes[..at].count(byte => byte == '\n'))
  }

  // `csv.named_reader` would refuse a repeated name even among the columns that are ignored.
  var rows = csv.reader(text, ',')
  names = read_header(edit rows)
  sort_each(group_by_cavity(rows, names))
}

// Returns the names in the first row that isn't blank, or no names if there's no such row.
fn read_header(edit rows: csv.Reader) -> List<Text> {
  // Only blank rows are passed over, so no reading above the header is lost.
  claim before csv.Reader.next {
    every csv.Reader.next(reader) returned _ {
      every cell in reader.row { cell.is_blank() }
    }
  }

  claim if succeeds {
    last csv.Reader.next(reader) returned has_row
      and if has_row {
        any cell in reader.row { not cell.is_blank() }
      } else {
        result.is_empty()
      }
  }

  while next_row(edit rows) {
    if not is_blank_row(rows.row) {
      return rows.row.map(name => unicode.trim(name).lower_ascii())
    }
  }

  []
}

// A spreadsheet saves a blank row as a row of empty cells.
fn is_blank_row(cells: [Text]) -> Bool { cells.all(cell => cell.is_blank()) }

// A row has to be one line, or two stray quotes would make one cell of all the rows between them.
fn next_row(edit rows: csv.Reader) -> Bool {
  has_row = rows.next() catch e {
    // If the row had already run over a line, that's the first thing wrong with it.
    if e.line > rows.line { fail InputError.line_break(rows.line) }
    fail e
  }

  if has_row and rows.row.any(cell => cell.has('\n') or cell.has('\r')) {
    fail InputError.line_break(rows.line)
  }

  has_row
}

fn group_by_cavity(take rows: csv.Reader, names: [Text]) -> Map<Text, List<Reading>> {
  claim if succeeds {
    every cavity: Text {
      (result.get(cavity) else []) == readings_of(cavity, read_row.calls)
    }
  }

  // Every row is read, once, by the header's columns.
  claim before read_row(cells, columns, _) {
    last csv.Reader.next(reader) returned true and cells == reader.row and columns.fit(names)
  }

  claim if succeeds {
    last csv.Reader.next returned false and read_row.calls.size == csv.Reader.next.calls.size - 1
  }

  columns = find_columns(names)
  var by_cavity = Map<Text, List<Reading>>()
  while next_row(edit rows) {
    invariant read_row.calls.size == csv.Reader.next.calls.size
    invariant every cavity: Text {
      (by_cavity.get(cavity) else []) == readings_of(cavity, read_row.calls)
    }

    row = read_row(rows.row, columns, rows.line) else continue
    by_cavity.get_or_insert(row.cavity, []).push(row.reading)
  }

  by_cavity
}

fn find_columns(names: [Text]) -> Columns {
  claim if succeeds { result.fit(names) }

  Columns {
    shot: find_column(names, "shot"),
    cavity: find_column(names, "cavity"),
    value: find_column(names, "value"),
    count: names.size,
  }
}

fn find_column(names: [Text], name: Str) -> Size {
  if names.count(each => each == name) > 1 { fail InputError.repeated_column(name) }
  names.find_where(each => each == name) else fail InputError.missing_column(name)
}

// Returns none for a blank row.
fn read_row(cells: [Text], columns: Columns, line: Size) -> Row? {
  claim if succeeds {
    if result is some(row) {
      cells.size == columns.count
        and row.cavity == unicode.trim(cells[columns.cavity])
        and parsed_int(unicode.trim(cells[columns.shot])) == row.reading.shot
        and Number.read(unicode.trim(cells[columns.value])) == row.reading.value
    } else {
      every cell in cells { cell.is_blank() }
    }
  }

  if is_blank_row(cells) { return none }
  if cells.size != columns.count { fail csv.ParseError { line, kind: :wrong_cell_count } }

  shot = parse_shot(unicode.trim(cells[columns.shot])) else fail InputError.bad_shot(line)
  cavity = unicode.trim(cells[columns.cavity])
  if cavity.is_empty() { fail InputError.blank_cavity(line) }
  value = Number.read(unicode.trim(cells[columns.value])) else fail InputError.bad_value(line)
  Row { cavity, reading: Reading { shot, value } }
}

fn parse_shot(text: Str) -> Shot? { Shot.of(try text.to_int()) }
