// The frozen baselines of a whole mold, and the file that keeps them.
import crc
import json { Json }
import ./baseline { Estimate, SampleSize, estimate, most_places }
import ./number { Number }
import ./readings { Measured, Reading, Shot }

// The shots of good production, including both ends.
pub data Stretch { first: Shot, last: Shot } where first <= last

// `count` is how many readings the cavity has in the stretch, and `places` the most decimal places
// that any of them has.
pub data Cavity { count: Size, places: Size, baseline: Estimate }

// `checksum` is none only in a file that was frozen before there were checksums.
pub data Mold {
  stretch: Stretch,
  min_readings: SampleSize,
  cavities: Map<Text, Cavity>,
  checksum: Text? = none,
} where cavities.size > 0, "it has no cavities"

pub Mold is Json {
  is_saved = true
  null_is_none = false
}

pub type FreezeError = no_readings | ends_early(last_shot: Shot)

pub FreezeError is Shown {
  fn text(self) -> Text {
    match self {
      :no_readings => "there are no readings"
      :ends_early(last_shot) => "the readings end at shot {last_shot}, before the stretch does"
    }
  }
}

// A saved cavity that `freeze` couldn't have made.
pub data Inconsistent { cavity: Text }

pub Inconsistent is Shown {
  fn text(self) -> Text {
    "the numbers for cavity {@cavity} don't agree with each other"
  }
}

pub data WrongChecksum {}

pub WrongChecksum is Shown {
  fn text(self) -> Text {
    "it doesn't match its checksum, so it has changed since it was frozen"
  }
}

pub spec fn Cavity.is_consistent_with(self, min_readings: Int) -> Bool {
  (@baseline is :too_short) == (@count < min_readings)
    and if @baseline is :usable(baseline) { baseline.has_scale_of(@count, @places) }
}

fn Cavity.is_consistent(self, min_readings: SampleSize) -> Bool {
  claim result == @is_consistent_with(min_readings)

  match @baseline {
    :too_short => @count < min_readings
    :no_variation => @count >= min_readings
    :usable(baseline) => @count >= min_readings and baseline.has_scale(@count, @places)
  }
}

pub fn Stretch.has(self, shot: Shot) -> Bool { @first <= shot <= @last }

pub fn Stretch.values(self, readings: [Reading]) -> List<Number> {
  // Each value is there as many times as it was read in the stretch, so none has too much weight.
  claim every value: Number {
    result.count_of(value)
      == readings.count(reading => @first <= reading.shot <= @last and reading.value == value)
  }

  claim every reading in readings {
    if @first <= reading.shot <= @last { result.has(reading.value) }
  }

  claim result.size == readings.count(reading => @first <= reading.shot <= @last)

  readings.filter(each => @has(each.shot)).map(each => each.value)
}

pub fn freeze_cavity(readings: [Reading], stretch: Stretch, min_readings: SampleSize) -> Cavity {
  claim result.baseline == estimate(stretch.values(readings), min_readings)
  claim result.count == stretch.values(readings).size
  claim result.places == most_places(stretch.values(readings))

  // So `decode` never takes a cavity that was really frozen for a damaged one.
  claim result.is_consistent_with(min_readings)

  values = stretch.values(readings)
  Cavity {
    count: values.size,
    places: most_places(values),
    baseline: estimate(values, min_readings),
  }
}

pub proof fn new_readings_never_move_a_baseline(
  before: [Reading],
  new: [Reading],
  after: [Reading],
  stretch: Stretch,
  min_readings: SampleSize,
) {
  require after == before + new, every reading in new { reading.shot > stretch.last }
  claim if freeze_cavity(before, stretch, min_readings) returns was {
    if freeze_cavity(after, stretch, min_readings) returns now { now == was }
  }
}

pub fn freeze(measured: Measured, stretch: Stretch, min_readings: SampleSize) -> Mold {
  // Every cavity is frozen, and from its own readings.
  claim if succeeds {
    result.stretch == stretch and every name, series in measured {
      result.cavities.get(name) == freeze_cavity(series.readings, stretch, min_readings)
    }
  }

  // No other cavity is made up.
  claim if succeeds {
    result.min_readings == min_readings and every name, _ in result.cavities { measured.has(name) }
  }

  claim if succeeds {
    result.is_consistent() and result.checksum == result.expected_checksum()
  }

  // It's refused just when no reading is as late as the stretch's end.
  claim succeeds == any _, series in measured {
    any reading in series.readings { reading.shot >= stretch.last }
  }

  // Only shots after the stretch are ever judged, so a stretch that reached into the future would
  // hide the shots up to its end.
  last_shot =
    measured.filter_map((_, series) => series.last_shot()).max() else fail FreezeError.no_readings
  if last_shot < stretch.last { fail FreezeError.ends_early(last_shot) }

  var cavities = Map<Text, Cavity>()
  for name, series in measured {
    cavities[name] = freeze_cavity(series.readings, stretch, min_readings)
  }

  var mold = Mold { stretch, min_readings, cavities }
  mold.checksum = mold.expected_checksum()
  mold
}

// The CRC-64 of all the rest, as JSON with no spacing. It's taken from the values and not from a
// file's bytes, so the layout doesn't matter. Changing it would refuse every file that has one.
pub fn Mold.expected_checksum(self) -> Text {
  crc.crc64(0, json.encode(Mold { ..self, checksum: none })).hex(16)
}

pub spec fn Mold.is_intact(self) -> Bool { @checksum is none or @checksum == @expected_checksum() }

pub fn Mold.usable_count(self) -> Int { @cavities.count((_, each) => each.baseline is :usable(_)) }

pub spec fn Mold.is_consistent(self) -> Bool {
  every _, cavity in @cavities { cavity.is_consistent_with(@min_readings) }
}

pub fn Mold.encode(self) -> Text { json.pretty(json.encode(self)) + "\n" }

pub fn decode(saved: [u8]) -> Mold {
  claim if succeeds { result.is_consistent() and result.is_intact() }
  claim if json.decode_saved<Mold>(saved) returns read {
    if read.is_consistent() and read.is_intact() {
      succeeds and identical(result, read)
    } else {
      fails
    }
  }

  mold = json.decode_saved<Mold>(saved)
  for name, cavity in mold.cavities {
    if not cavity.is_consistent(mold.min_readings) { fail Inconsistent { cavity: name } }
  }

  if mold.checksum is some(checksum) and checksum != mold.expected_checksum() {
    fail WrongChecksum {}
  }

  mold
}
