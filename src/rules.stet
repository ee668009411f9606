// The patterns that raise an alarm, and the words that a user sets them with.
import ./limits { Deviations, Limit, Side, control_limit }
import ./number { Number }
import ./runs { Window }

pub type Direction = rising | falling

// It takes two readings to rise or fall.
pub type TrendLength = Int where it >= 2

pub type Rule =
  | beyond(window: Window, limit: Limit)              // so many readings beyond one limit
  | trend(length: TrendLength, direction: Direction)  // each reading past the one before it

pub Rule is Shown {
  fn text(self) -> Text {
    match self {
      :beyond(window, limit) => "{window_words(window)} {limit_words(limit)}"
      :trend(length, direction) => "{length} in a row {direction.name}"
    }
  }
}

fn window_words(window: Window) -> Text {
  if window.size == 1 {
    "1 reading"
  } else if window.needed == window.size {
    "{window.size} in a row"
  } else {
    "{window.needed} of {window.size}"
  }
}

fn limit_words(limit: Limit) -> Text {
  if limit.distance.count.units.is_zero() { return "{limit.side.name} the mean" }
  match limit.side {
    :above => "above mean + {limit.distance.count} sd"
    :below => "below mean - {limit.distance.count} sd"
  }
}

pub data BadPattern { pattern: Text }

pub BadPattern is Shown {
  fn text(self) -> Text {
    "'{@pattern}' isn't a rule. Write one like '8 same-side', '8 above', '2 of 3 beyond 2', "
      + "'4 of 5 below 1.5' or '6 rising'"
  }
}

// The Western Electric rules, apart from the control limits.
const default_patterns: List<Text> = ["2 of 3 beyond 2", "4 of 5 beyond 1", "8 same-side"]

// The user's patterns replace the default ones.
pub fn in_force(patterns: [Text]) -> [Text] {
  if patterns.is_empty() { default_patterns[..] } else { patterns }
}

pub fn control_rule(side: Side) -> Rule {
  claim result is :beyond(window, limit) and window.size == 1 and limit == control_limit(side)

  :beyond(Window { needed: 1, size: 1 }, control_limit(side))
}

// Whether two rules differ in more than how a distance is written, as 3 and 3.0 don't.
pub spec fn differ(a: Rule, b: Rule) -> Bool {
  opaque

  if a is :beyond(window_a, limit_a) and b is :beyond(window_b, limit_b) {
    (x, y) = (limit_a.distance.count.ratio(), limit_b.distance.count.ratio())
    window_a != window_b or limit_a.side != limit_b.side or x.exceeds(y) or y.exceeds(x)
  } else {
    a != b
  }
}

fn Rule.is_same_as(self, other: Rule) -> Bool {
  claim result == not differ(self, other)

  if self is :beyond(window, limit) and other is :beyond(other_window, other_limit) {
    window == other_window
      and limit.side == other_limit.side
      and limit.distance.count.fraction().compare(other_limit.distance.count.fraction()) == 0
  } else {
    self == other
  }
}

spec fn covers(chosen: [Rule], rule: Rule) -> Bool {
  any kept in chosen { not differ(kept, rule) }
}

// Adds the rule, unless it's there already in some spelling.
fn add_rule(edit chosen: List<Rule>, rule: Rule) {
  claim chosen == if covers(old chosen, rule) { old chosen } else { old chosen + [rule] }
  claim covers(chosen, rule)

  if not chosen.any(kept => kept.is_same_as(rule)) { chosen.push(rule) }
}

// Returns the control limits, and then the rules for these patterns, or for the default ones if
// there are none.
pub fn rule_set(patterns: [Text]) -> List<Rule> {
  claim if succeeds {
    result.has(control_rule(:above)) and result.has(control_rule(:below))
  }

  // No rule that was asked for is dropped, and no other is added.
  spec asked = if patterns.is_empty() { default_patterns[..] } else { patterns }
  claim succeeds == every pattern in asked { parse(pattern) is not none }
  claim if succeeds {
    every pattern in asked {
      parse(pattern) is some(given) and every rule in given { covers(result, rule) }
    }
  }

  claim if succeeds {
    every rule in result {
      rule == control_rule(:above)
        or rule == control_rule(:below)
        or any pattern in asked { parse(pattern) is some(given) and given.has(rule) }
    }
  }

  // No rule is there twice, to raise each of its alarms twice.
  claim if succeeds {
    every later in 0..result.size {
      every earlier in 0..later { differ(result[earlier], result[later]) }
    }
  }

  var chosen: List<Rule> = [control_rule(:above), control_rule(:below)]
  for pattern in in_force(patterns) {
    for rule in parse(pattern) else fail BadPattern { pattern } { add_rule(edit chosen, rule) }
  }

  chosen
}

// Whether these words ask for the rule, as the table in README.md has it.
spec fn asks_for(words: [[u8]], rule: Rule) -> Bool {
  match rule {
    :trend(length, direction) => words.size == 2
      and parsed_int(words[0]) == length
      and (words[1] == direction.name or words[1] == "trending")
    :beyond(window, limit) => if words.size >= 3 and words[1] == "of" {
      parsed_int(words[0]) == window.needed
        and parsed_int(words[2]) == window.size
        and names_limit(words[3..], limit)
    } else {
      words.size >= 1
        and parsed_int(words[0]) == window.needed
        and window.size == window.needed
        and names_limit(words[1..], limit)
    }
  }
}

spec fn names_limit(words: [[u8]], limit: Limit) -> Bool {
  match words {
    [side] =>
      (side == limit.side.name or side == "same-side") and Number.read("0") == limit.distance.count
    [side, distance] => (side == limit.side.name or side == "beyond")
      and is_utf8(distance)
      and Number.read(distance) == limit.distance.count
    else => false
  }
}

// A pattern that covers both sides, or both directions, gives a rule for each.
fn parse(pattern: Str) -> List<Rule>? {
  claim if result is some(given) { given.size > 0 }
  claim every rule: Rule {
    (result is some(given) and given.has(rule)) == asks_for(pattern.word_list(), rule)
  }

  words = pattern.words().list()
  match words {
    [length, "rising"] => trends(length, [:rising])
    [length, "falling"] => trends(length, [:falling])
    [length, "trending"] => trends(length, [:rising, :falling])
    [needed, "of", size, ..] => zones(try parse_window(needed, size), words[3..])
    [size, ..] => zones(try parse_window(size, size), words[1..])
    [] => none
  }
}

fn trends(count: Str, directions: [Direction]) -> List<Rule>? {
  length = try TrendLength.of(try count.to_int())
  directions.map(direction => Rule.trend(length, direction))
}

fn parse_window(needed_word: Str, size_word: Str) -> Window? {
  needed = try needed_word.to_int()
  size = try size_word.to_int()
  if 1 <= needed <= size { Window { needed, size } } else { none }
}

fn zones(window: Window, words: [Str]) -> List<Rule>? {
  match words {
    ["same-side"] => zones_on(Side.all, window, "0")
    ["beyond", distance] => zones_on(Side.all, window, distance)
    [side] => zones_on([try Side.from_name(side)], window, "0")
    [side, distance] => zones_on([try Side.from_name(side)], window, distance)
    else => none
  }
}

fn zones_on(sides: [Side], window: Window, distance: Str) -> List<Rule>? {
  count = try Number.read(distance)
  if count.units.negative { return none }
  sides.map(side => Rule.beyond(window, Limit { side, distance: Deviations { count } }))
}
