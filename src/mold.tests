import ./fraction { Fraction }

const measured = """
  shot,cavity,value
  1,A,500
  2,A,9.9
  3,A,10.00
  4,A,10.1
  5,A,500
  2,B,7
  3,B,7
  4,B,7
  4,C,1
  5,D,1
  """

fn frozen(text: Str, last: Shot = 4) -> Mold {
  freeze(readings.parse(text), Stretch { first: 2, last }, 3)
}

test "each cavity is frozen from its own readings in the stretch, including both ends" {
  cavities = frozen(measured).cavities
  expect cavities.get("A") is some(Cavity { count: 3, places: 2, baseline: :usable(a) })
    and a.mean.compare(Fraction.of(10)) == 0
    and a.variance.compare(Fraction.of(1, 100)) == 0
  expect cavities.get("B") == Cavity { count: 3, places: 0, baseline: :no_variation }
  expect cavities.get("C") == Cavity { count: 1, places: 0, baseline: :too_short }
  expect cavities.get("D") == Cavity { count: 0, places: 0, baseline: :too_short }
}

test "a value that's read twice counts twice" {
  cavity = frozen("shot,cavity,value\n2,A,1\n3,A,1\n4,A,2\n").cavities.get("A")
  expect cavity is some(Cavity { count: 3, baseline: :usable(a), .. })
    and a.mean.compare(Fraction.of(4, 3)) == 0
    and a.variance.compare(Fraction.of(1, 3)) == 0
}

test "a stretch can't end after the readings do" {
  expect frozen(measured, last: 5).stretch.last == 5
  expect frozen(measured, last: 6) fails FreezeError.ends_early(5)
  expect frozen("shot,cavity,value\n") fails FreezeError.no_readings
}

test "a saved mold reads back the same" (a: Int, b: Int, places: u8) {
  mold = frozen("{measured}\n2,E,{a}\n3,E,{b}.{"0".repeat(places)}1\n4,E,0")
  expect decode(mold.encode()) == mold
}

test "a baseline with thousands of digits reads back too" {
  mold = frozen("{measured}\n2,E,1\n3,E,2\n4,E,0.{"3".repeat(6000)}")
  expect decode(mold.encode()) == mold
}

test "a file whose counts or places don't go with its fractions is refused" {
  saved = frozen(measured).encode()
  (was, now, cavity) = each(
    (`"places": 2`, `"places": 100000000`, "A"),
    (`"places": 2`, `"places": 72057594037927936`, "A"),
    (`"places": 2`, `"places": 3`, "A"),
    (`"places": 2`, `"places": 1`, "A"),
    (`"count": 3`, `"count": 4`, "A"),
    (`"min_readings": 3`, `"min_readings": 4`, "A"),
    ("3000/300", "3000/30", "A"),
    ("1800/180000", "1800/18000", "A"),
    (`"count": 1`, `"count": 3`, "C"),
    (`"too_short"`, `"no_variation"`, "C"),
  )
  expect saved.contains(was)
  expect decode(saved.replace(was, now)) fails Inconsistent { cavity }
}

test "a file with an impossible variance is refused" {
  saved = frozen(measured).encode()
  expect saved.contains("1800/180000")
  damaged = saved.replace("1800/180000", each("0/1", "-1/1", "1/0", "1/-1", "0.01"))
  expect decode(damaged) fails json.Error { .. }
}
