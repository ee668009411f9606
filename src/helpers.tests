import ./number { Number }

pub fn number(text: Str) -> Number {
  Number.read(text) else panic("a test's number is misspelled")
}

pub fn numbers(text: Str) -> List<Number> { text.words().map(word => number(word)) }
