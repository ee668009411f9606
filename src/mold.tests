import ./csv_file
import ./fraction { Fraction }

const measured = """
  shot,cavity,value
  1,A,500
  2,A,9.9
  3,A,10.00
  4,A,10.1
  5,A,500
  2,B,7
  3,B,7
  4,B,7
  4,C,1
  5,D,1
  """

fn frozen(text: Str, last: Shot = 4) -> Mold {
  freeze(csv_file.parse(text), Stretch { first: 2, last }, 3)
}

test "each cavity is frozen from its own readings in the stretch, including both ends" {
  cavities = frozen(measured).cavities
  expect cavities.get("A") is some(Cavity { count: 3, places: 2, baseline: :usable(a) })
    and a.mean.compare(Fraction.of(10)) == 0
    and a.variance.compare(Fraction.of(1, 100)) == 0
  expect cavities.get("B") == Cavity { count: 3, places: 0, baseline: :no_variation }
  expect cavities.get("C") == Cavity { count: 1, places: 0, baseline: :too_short }
  expect cavities.get("D") == Cavity { count: 0, places: 0, baseline: :too_short }
}

test "a value that's read twice counts twice" {
  cavity = frozen("shot,cavity,value\n2,A,1\n3,A,1\n4,A,2\n").cavities.get("A")
  expect cavity is some(Cavity { count: 3, baseline: :usable(a), .. })
    and a.mean.compare(Fraction.of(4, 3)) == 0
    and a.variance.compare(Fraction.of(1, 3)) == 0
}

test "a stretch can't end after the readings do" {
  expect frozen(measured, last: 5).stretch.last == 5
  expect frozen(measured, last: 6) fails FreezeError.ends_early(5)
  expect frozen("shot,cavity,value\n") fails FreezeError.no_readings
}

test "a saved mold reads back the same" (a: Int, b: Int, places: u8) {
  mold = frozen("{measured}\n2,E,{a}\n3,E,{b}.{"0".repeat(places)}1\n4,E,0")
  expect decode(mold.encode()) == mold
}

test "a baseline with thousands of digits reads back too" {
  mold = frozen("{measured}\n2,E,1\n3,E,2\n4,E,0.{"3".repeat(6000)}")
  expect decode(mold.encode()) == mold
}

test "a file whose counts or places don't go with its fractions is refused" {
  saved = frozen(measured).encode()
  (was, now, cavity) = each(
    (`"places": 2`, `"places": 100000000`, "A"),
    (`"places": 2`, `"places": 72057594037927936`, "A"),
    (`"places": 2`, `"places": 3`, "A"),
    (`"places": 2`, `"places": 1`, "A"),
    (`"count": 3`, `"count": 4`, "A"),
    (`"min_readings": 3`, `"min_readings": 4`, "A"),
    ("3000/300", "3000/30", "A"),
    ("1800/180000", "1800/18000", "A"),
    (`"count": 1`, `"count": 3`, "C"),
    (`"too_short"`, `"no_variation"`, "C"),
  )
  expect saved.contains(was)
  expect decode(saved.replace(was, now)) fails Inconsistent { cavity }
}

test "a file with an impossible variance is refused" {
  saved = frozen(measured).encode()
  expect saved.contains("1800/180000")
  damaged = saved.replace("1800/180000", each("0/1", "-1/1", "1/0", "1/-1", "0.01"))
  expect decode(damaged) fails json.Error { .. }
}

test "a change to anything that a file says is refused, even if its numbers still agree" {
  saved = frozen(measured).encode()
  (was, now) = each(
    (`"first": 2`, `"first": 1`),
    (`"last": 4`, `"last": 39`),
    (`"min_readings": 3`, `"min_readings": 2`),
    (`"A"`, `"A "`),
    ("3000/300", "3001/300"),
    ("1800/180000", "91800/180000"),
    (`"count": 1`, `"count": 2`),
    (`"places": 0`, `"places": 1`),
    (`"checksum": "`, `"checksum": "0`),
  )
  expect saved.contains(was)
  expect decode(saved.replace(was, now)) fails WrongChecksum {}
}

test "a cavity can't be added, removed, moved or given another's baseline" {
  mold = frozen(measured)
  [a, b, c, d] = mold.cavities.values() else panic("it has four cavities")
  expect mold.cavities.keys() == ["A", "B", "C", "D"]

  cavities: Map<Text, Cavity> = each(
    Map.of_pairs([("A", a), ("B", b), ("C", c), ("D", d), ("E", a)]),
    Map.of_pairs([("A", a), ("B", b), ("C", c)]),
    Map.of_pairs([("B", b), ("A", a), ("C", c), ("D", d)]),
    Map.of_pairs([("A", b), ("B", a), ("C", c), ("D", d)]),
    Map.of_pairs([("A", Cavity { ..a, baseline: :no_variation }), ("B", b), ("C", c), ("D", d)]),
  )
  expect decode(Mold { ..mold, cavities }.encode()) fails WrongChecksum {}
}

test "a spoiled checksum doesn't pass for an old file's lack of one" {
  mold = frozen(measured)
  line = `"checksum": "` + mold.expected_checksum() + `"`
  expect mold.encode().contains(line)
  spoiled = each("", `"checksum": null`, `"checksum": ""`, line.replace("checksum", "Checksum"))
  expect decode(mold.encode().replace(line, spoiled)) fails
}

test "after a slip anywhere in a file, it's refused or it's read just as it was frozen" (
  place: u16,
  removed: u8,
  typed: u8?,
) {
  mold = frozen(measured)
  var saved = mold.encode().into_bytes()
  at = Int(place) % saved.size
  saved.remove_range(at, min(at + removed % 3, saved.size))
  if typed is some(byte) { saved.insert(at, byte) }

  loaded = decode(saved) catch _ { return }
  expect loaded == mold and loaded.cavities.keys() == mold.cavities.keys()
}

test "other indentation and line endings aren't damage" {
  mold = frozen(measured)
  saved = mold.encode().replace("  ", each("", "\t", "    ")).replace("\n", each("\n", "\r\n", ""))
  expect decode(saved) == mold
}

// This checksum was worked out apart from the program. If it's refused, so are users' files.
test "a file that's already frozen keeps its checksum" {
  saved = `{"stretch":{"first":2,"last":4},"min_readings":3,"cavities":{"µ \"1\"\t/\\":{`
    + `"count":3,"places":1,"baseline":{"usable":{"mean":"-300/30","variance":"1800/1800"}}},`
    + `"B":{"count":3,"places":0,"baseline":"no_variation"},`
    + `"C":{"count":1,"places":0,"baseline":"too_short"}},"checksum":"65dd6b052eafb3d2"}`
  expect decode(saved).checksum == "65dd6b052eafb3d2"
}
