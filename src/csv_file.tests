import ./helpers { FewShots, Name }
import ./readings { RepeatedShot, Series }

fn summary(text: Str) -> List<Text> {
  parse(text).map((cavity, series) => {
    "{cavity}: {series.readings.map(each => "{each.shot}={each.value}").join(" ")}"
  })
}

test "rows in any order are sorted by cavity and shot" {
  expect summary("shot,cavity,value\n10,B,1.0\n9,A,2\n9,B,-3.50\n2,A,4\n")
    == ["B: 9=-3.50 10=1.0", "A: 2=4 9=2"]
}

test "a spreadsheet's export is read" {
  expect summary("\u{feff}Value, Operator ,CAVITY,Shot\r\n 1.5 ,\"Ng, A\", A 1 , 7\r\n,,,\r\n\r\n")
    == ["A 1: 7=1.5"]
}

test "other columns are ignored, even if they share a name" {
  expect summary("shot,cavity,value,unit,weight,{each("unit", "Unit")}\n7,A,1.5,mm,2,g\n")
    == ["A: 7=1.5"]
}

test "a line of spaces is a blank row" {
  expect summary("shot,cavity,value\n7,A,1.5\n  \n8,A,2\n") == ["A: 7=1.5 8=2"]
}

test "spaces around a cell are dropped, even those that aren't ASCII" {
  space = each("\u{a0}", "\u{202f}", "\u{3000}")
  header = "shot,cavity,value\n"
  expect summary("{header}7,A,1.5\n8,A{space},2\n") == ["A: 7=1.5 8=2"]
  expect summary("shot{space},cavity,{space}value\n{space}7,A,1.5{space}\n") == ["A: 7=1.5"]
  expect parse("{header}7,{space},1.5\n") fails InputError.blank_cavity(2)
}

test "a header alone has no cavities" { expect summary("shot,cavity,value\n").is_empty() }

test "a bad row is refused, with its line" {
  header = "shot,cavity,value\n1,A,1\n"
  expect parse(
    header + each("x,A,1", "-1,A,1", "2.5,A,1", "99999999999999999999,A,1")
  ) fails InputError.bad_shot(3)
  expect parse(header + "2, ,1") fails InputError.blank_cavity(3)
  expect parse(header + each("2,A,", "2,A,n/a", "2,A,\"1,5\"")) fails InputError.bad_value(3)
  expect parse(header + "2,A,1,5") fails csv.ParseError { line: 3, kind: :wrong_cell_count }
}

test "no cell may hold a line break, in any column or in the header" {
  cut = each("\n", "\r\n", "\r")
  expect parse(
    each("shot,cavity,value,\"by{cut}whom\"\n", "\"shot{cut}\",cavity,value\n")
  ) fails InputError.line_break(1)

  row = each(`"2|",A,1,`, `2,"A|B",1,`, `2,A,"|1",`, `2,A,1,"two|lines"`, `,,,"|"`)
  expect parse(
    "shot,cavity,value,note\n1,A,1,\n\n{row.replace("|", cut)}\n"
  ) fails InputError.line_break(4)
}

test "a stray quote is blamed on its own line, whatever comes after it" {
  later = each(`"`, `"ok"`, `2" gauge`, `","`)
  expect parse(
    "shot,cavity,value,note\n1,A,1,\"\n2,A,9,x\n3,A,1,{later}\n"
  ) fails InputError.line_break(2)
}

test "a missing column is refused" {
  expect parse("shot,value\n") fails InputError.missing_column("cavity")
  expect parse("") fails InputError.missing_column("shot")
}

test "a header can't name one of our columns twice, since either could be meant" {
  name = each("shot", "cavity", "value")
  expect parse("shot,cavity,value, {name.upper_ascii()}\n") fails InputError.repeated_column(name)
}

test "a row has to be as wide as the header, even if our cells are all there" {
  row = each("1,A,1", "1,A,1,5,mm", "1,A,1,mm,")
  expect parse("shot,cavity,value,unit\n{row}") fails csv.ParseError {
    line: 2,
    kind: :wrong_cell_count,
  }
}

test "a cavity can't have two readings for one shot, even equal ones" {
  expect parse("shot,cavity,value\n1,A,1\n2,A,1\n1,B,1\n1,A,1\n") fails RepeatedShot {
    cavity: "A",
    shot: 1,
  }
}

test "a series is in the order of its shots, and not of their digits" {
  expect summary("shot,cavity,value\n{Int.max_value()},A,1\n10,A,2\n0,A,3\n09,A,4\n")
    == ["A: 0=3 9=4 10=2 {Int.max_value()}=1"]
  expect parse("shot,cavity,value\n7,A,1\n+07,A,2\n") fails RepeatedShot { cavity: "A", shot: 7 }
}

test "each row reaches its own cavity, and no other" (rows: List<(Name, FewShots)>) {
  var distinct = List<(Name, FewShots)>()
  for row in rows { distinct.push_unique(row) }

  // Each row's value is its position in the file.
  var text = "value,shot,cavity\n", names = List<Name>()
  for at, (name, shot) in distinct {
    text.add("{at},{shot},{name.text}\n")
    names.push_unique(name)
  }

  expect summary(text) == names.map(name => {
    own = List
      .filled_by(41, shot => shot)
      .filter_map(shot => distinct.find((name, shot)).map(at => "{shot}={at}"))
    "{name.text}: {own.join(" ")}"
  })
}

// Headings that mean nothing to us, some of which look like each other or like ours.
table Other | heading: Str {
  unit      | "unit"
  capital   | " Unit"
  unnamed   | ""
  plural    | "values"
}

type FewCells = Int where 1 <= it <= 8

test "other columns and blank rows change nothing, wherever they are" (
  others: List<(Other, u8)>,
  blanks: List<(FewCells, u8)>,
) {
  var rows: List<List<Text>> = [["shot", "cavity", "value"], ["7", "A", "1.5"], ["8", "B", "2"]]
  for (other, place) in others {
    at = Int(place) % (rows[0].size + 1)
    for line in 0..rows.size {
      rows[line].insert(at, if line == 0 { other.heading } else { "9" })
    }
  }

  for (width, place) in blanks {
    rows.insert(Int(place) % (rows.size + 1), List<Text>.filled(width, " "))
  }

  expect summary(rows.map(cells => cells.join(",")).join("\n")) == ["A: 7=1.5", "B: 8=2"]
}

table BlankCell | text: Str {
  empty         | ""
  spaces        | " \t "
  quoted        | `" "`
  no_break      | "\u{a0}"
  zero_width    | "\u{200b}"
}

type BlankRow = List<BlankCell> where it.size <= 5

test "a blank row of any kind changes only the line numbers after it" (
  blanks: List<(BlankRow, u8)>,
  has_byte_order_mark: Bool,
) {
  var lines: List<Text> = ["shot,cavity,value", "7,A,1.5", "8,B,2"]
  for (cells, place) in blanks {
    lines.insert(Int(place) % (lines.size + 1), cells.map(cell => cell.text).join(","))
  }

  text = (if has_byte_order_mark { "\u{feff}" } else { "" }) + lines.join(each("\n", "\r\n"))
  expect summary(text) == ["A: 7=1.5", "B: 8=2"]
  index = lines.find("8,B,2") else panic("no row was removed")
  expect parse(text.replace("B,2", "B,two")) fails InputError.bad_value(index + 1)
}

// What people type in a column of notes. It's whole if it leaves no quote unmatched.
table Note | text: Str         | is_whole: Bool {
  empty    | ""                | true
  plain    | "new resin"       | true
  quoted   | `"ok, 2"" gauge"` | true
  ditto    | `"`               | false
  opening  | `"see`            | false
  closing  | `below"`          | false
  doubled  | `"2""`            | false
}

type Line = reading(Note) | note_alone(Note) | empty
type Lines = List<Line> where it.size <= 6

test "every line is one reading or is blank, or else the first that isn't is named" (
  heading: Note,
  lines: Lines,
) {
  ending = each("\n", "\r\n")
  var text = "shot,cavity,value,{heading.text}{ending}", shots = List<Int>()
  var first_bad: Int? = if heading.is_whole { none } else { 1 }
  for at, line in lines {
    line_number = at + 2
    match line {
      :reading(note) => {
        text.add("{line_number},A,1,{note.text}")
        shots.push(line_number)
        if not note.is_whole { first_bad = first_bad else line_number }
      }
      :note_alone(note) => {
        text.add(",,,{note.text}")
        if note != :empty { first_bad = first_bad else line_number }
      }
      :empty => {}
    }

    text.add(ending)
  }

  measured = parse(text) catch e {
    expect first_bad is some(bad) and "{e} ".replace(":", " ").contains("line {bad} ")
    return
  }

  expect first_bad is none
  expect (measured.get("A") else Series.empty()).readings.map(each => each.shot) == shots
}

test "a file is refused wherever it's zeroed, with the line where that starts" (
  block: (u8, u8),
  others: List<(u8, FewCells)>,
) {
  lines: List<Text> = [
    "",
    "time,shot,cavity,value,note",
    "08:00,1,A,1.5,",
    "",
    ",,",
    `08:01,2,A,9,"ok, 2"""`,
    "08:02,3,B,2,x",
    "",
  ]
  var damaged = lines.join(each("\n", "\r\n")).into_bytes()
  for (place, length) in [(block.0, Int(block.1) + 1)] + others.map(it => (it.0, Int(it.1))) {
    start = Int(place) % damaged.size
    for at in start..min(start + length, damaged.size) { damaged[at] = 0 }
  }

  text = damaged.utf8() else panic("it's all ASCII")
  index = text.lines().find_where(line => line.bytes.has(0)) else panic("a block was zeroed")
  outcome = "{summary(text)}" catch e { "{e}" }
  expect outcome == "line {index + 1}: there's a zero byte, so the file may be damaged"
}
