import ./csv_file { parse }
import ./helpers { FewShots, Name }
import ./readings { RepeatedShot }

fn combined(files: [Str]) -> Measured {
  combine(files.map(rows => parse("shot,cavity,value\n{rows}")))
}

test "a cavity and shot can't be in two files, even with equal values" {
  expect combined([
    "1,B,1\n",
    "1,A,1\n",
    "",
    "2,A,1\n01,A,{each(1, 2)}\n",
    "1,A,1\n",
  ]) fails Overlap { cavity: "A", shot: 1, first: 1, second: 3 }
}

type FileNumber = Int where 0 <= it <= 3

test "several files are read as one file of all their rows" (
  rows: List<(FileNumber, Name, FewShots)>,
) {
  var distinct = List<(FileNumber, Name, FewShots)>()
  for row in rows { distinct.push_unique(row) }

  // Every other file has its columns in another order.
  var whole = "shot,cavity,value\n", files = List<Measured>()
  for number in 0..4 {
    var text = if number % 2 == 0 { "shot,cavity,value\n" } else { "value,cavity,shot\n" }
    for at, (file, name, shot) in distinct {
      if file != number { continue }
      row = "{shot},{name.text},{at}\n"
      whole.add(row)
      text.add(if number % 2 == 0 { row } else { "{at},{name.text},{shot}\n" })
    }

    files.push(parse(text))
  }

  joined = combine(files) catch Overlap { cavity, shot, first, second } {
    expect parse(whole) fails RepeatedShot { cavity, shot }
    expect first < second and [first, second].all(file => {
      distinct.any(row => row.0 == file and row.1.text == cavity and row.2 == shot)
    })

    return
  }

  expect joined == parse(whole) and joined.keys() == parse(whole).keys()
}
