// Each cavity's readings, in shot order.
import ./number { Number }

// The number of a cycle of the machine, which makes one part in each cavity.
pub type Shot = Int where it >= 0

pub data Reading { shot: Shot, value: Number }

// One cavity's readings. All that's said of readings "in a row" rests on their order.
pub type Series { pub readonly readings: List<Reading> }
  // They're in the order that the parts were made, and no shot has two.
  claim every later in 0..@readings.size {
    every earlier in 0..later { @readings[earlier].shot < @readings[later].shot }
  }

pub type Measured = Map<Text, Series>

pub data RepeatedShot { cavity: Text, shot: Shot }

pub RepeatedShot is Shown {
  fn text(self) -> Text {
    "cavity {@cavity} has more than one reading for shot {@shot}"
  }
}

pub fn Series.empty() -> Series {
  claim result.readings.size == 0

  Series { readings: [] }
}

// Sorts a cavity's readings by shot.
pub fn Series.of(cavity: Str, take readings: List<Reading>) -> Series {
  claim if succeeds { is_permutation(result.readings, old readings) }
  claim succeeds == has_distinct_shots(old readings)

  readings.sort_by_int(reading => reading.shot)
  for i in 1..readings.size {
    shot = readings[i].shot
    if shot == readings[i - 1].shot { fail RepeatedShot { cavity, shot } }
  }

  Series { readings }
}

pub spec fn has_distinct_shots(readings: [Reading]) -> Bool {
  every j in 0..readings.size {
    every i in 0..j { readings[i].shot != readings[j].shot }
  }
}

pub fn Series.into_readings(take self) -> List<Reading> { take @readings }

pub fn Series.after(self, shot: Shot) -> Series {
  claim result.readings == @readings.filter(reading => reading.shot > shot)

  Series { readings: @readings.filter(reading => reading.shot > shot) }
}

// How many readings there are up to and including this shot.
pub fn Series.count_through(self, shot: Shot) -> Size {
  claim result == @readings.count(reading => reading.shot <= shot)
  claim every at, reading in @readings { (at < result) == (reading.shot <= shot) }

  @readings.partition_point(reading => reading.shot <= shot)
}

pub fn Series.last_shot(self) -> Shot? {
  claim every reading in @readings { result is some(last) and reading.shot <= last }
  claim if result is some(last) {
    any reading in @readings { reading.shot == last }
  }

  @readings.last()?.shot
}

pub spec fn readings_for(cavity: Str, measured: Measured) -> [Reading] {
  if measured.get(cavity) is some(series) { series.readings } else { [] }
}

pub fn sort_each(take by_cavity: Map<Text, List<Reading>>) -> Measured {
  claim if succeeds {
    every cavity: Text {
      if (old by_cavity).get(cavity) is some(readings) {
        result.get(cavity) is some(series) and is_permutation(series.readings, readings)
      } else {
        not result.has(cavity)
      }
    }
  }

  var measured = Measured()
  for cavity, readings in take by_cavity { measured[cavity] = Series.of(cavity, readings) }
  measured
}
