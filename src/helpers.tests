import ./number { Number }

pub fn number(text: Str) -> Number {
  Number.read(text) else panic("a test's number is misspelled")
}
