// What the modules' own tests share.
import ./baseline { Baseline, estimate }
import ./csv_file
import ./mold { Mold, Stretch }
import ./number { Number }
import ./readings { Measured }

pub fn number(text: Str) -> Number {
  Number.read(text) else panic("a test's number is misspelled")
}

pub fn numbers(text: Str) -> List<Number> { text.words().map(word => number(word)) }

pub fn baseline_of(values: Str) -> Baseline {
  :usable(found) = estimate(numbers(values), 2) else panic("the baseline should be usable")
  found
}

// A and D have mean 0 and deviation 1, B has mean 100 and deviation 10, and C has no variation.
const good = "shot,cavity,value\n2,A,-1\n3,A,0\n4,A,1\n2,B,90\n3,B,100\n4,B,110\n2,C,1\n3,C,1\n"
  + "2,D,-1\n3,D,0\n4,D,1\n"

pub fn good_readings_with(more_rows: Str) -> Measured { csv_file.parse(good + more_rows) }

pub fn good_mold() -> Mold {
  mold.freeze(csv_file.parse(good), Stretch { first: 2, last: 4 }, 2)
}

// Names that a careless comparison would take for one another.
pub table Name | text: Str {
  one          | "1"
  zero_one     | "01"
  capital_a    | "A"
  small_a      | "a"
}

pub type FewShots = Int where 0 <= it <= 40
