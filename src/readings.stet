// Each cavity's readings, in shot order.
import ./number { Number }

// The number of a cycle of the machine, which makes one part in each cavity.
pub type Shot = Int where it >= 0

pub data Reading { shot: Shot, value: Number }

// One cavity's readings. All that's said of readings "in a row" rests on their order.
pub type Series { pub readonly readings: List<Reading> }
  // They're in the order that the parts were made, and no shot has two.
  claim every later in 0..@readings.size {
    every earlier in 0..later { @readings[earlier].shot < @readings[later].shot }
  }

pub type Measured = Map<Text, Series>

pub data RepeatedShot { cavity: Text, shot: Shot }

pub RepeatedShot is Shown {
  fn text(self) -> Text {
    "cavity {@cavity} has more than one reading for shot {@shot}"
  }
}

// A cavity and shot that's in two files, which are given by their positions.
pub data Overlap { cavity: Text, shot: Shot, first: Size, second: Size }

pub fn Series.empty() -> Series {
  claim result.readings.size == 0

  Series { readings: [] }
}

// Sorts a cavity's readings by shot.
pub fn Series.of(cavity: Str, take readings: List<Reading>) -> Series {
  claim if succeeds { is_permutation(result.readings, old readings) }
  claim succeeds == has_distinct_shots(old readings)

  readings.sort_by_int(reading => reading.shot)
  for i in 1..readings.size {
    shot = readings[i].shot
    if shot == readings[i - 1].shot { fail RepeatedShot { cavity, shot } }
  }

  Series { readings }
}

pub spec fn has_distinct_shots(readings: [Reading]) -> Bool {
  every j in 0..readings.size {
    every i in 0..j { readings[i].shot != readings[j].shot }
  }
}

pub fn Series.after(self, shot: Shot) -> Series {
  claim result.readings == @readings.filter(reading => reading.shot > shot)

  Series { readings: @readings.filter(reading => reading.shot > shot) }
}

// How many readings there are up to and including this shot.
pub fn Series.count_through(self, shot: Shot) -> Size {
  claim result == @readings.count(reading => reading.shot <= shot)
  claim every at, reading in @readings { (at < result) == (reading.shot <= shot) }

  @readings.partition_point(reading => reading.shot <= shot)
}

pub fn Series.last_shot(self) -> Shot? {
  claim every reading in @readings { result is some(last) and reading.shot <= last }
  claim if result is some(last) {
    any reading in @readings { reading.shot == last }
  }

  @readings.last()?.shot
}

pub spec fn readings_for(cavity: Str, measured: Measured) -> [Reading] {
  if measured.get(cavity) is some(series) { series.readings } else { [] }
}

pub spec fn readings_in(cavity: Str, files: [Measured]) -> [Reading] {
  files.flat_map(file => readings_for(cavity, file))
}

// Joins several files' readings, with the cavities in the order that the files first name them.
pub fn combine(take files: List<Measured>) -> Measured {
  // A cavity gets its own readings from every file, each once, and no others.
  claim if succeeds {
    every cavity: Text {
      is_permutation(readings_for(cavity, result), readings_in(cavity, old files))
    }
  }

  // The readings are moved, since a copy would double the memory. So just their shots are kept, to
  // say where a repeat came from.
  shots = files.map(file => shots_by_cavity(file))
  sort_each(gather(files)) catch e { fail find_overlap(shots, e.cavity, e.shot) }
}

// Baselines, alarms and verdicts are worked out from each cavity's series, and never see the files.
pub proof fn the_split_changes_no_series(one: List<Measured>, other: List<Measured>, cavity: Text) {
  require is_permutation(readings_in(cavity, one), readings_in(cavity, other))
  claim if combine(one) returns a and combine(other) returns b {
    readings_for(cavity, a) == readings_for(cavity, b)
  }

  if combine(one) returns a and combine(other) returns b {
    permutation_sorted(readings_for(cavity, a), readings_for(cavity, b), (x, y) => x.shot < y.shot)
  }
}

fn gather(take files: List<Measured>) -> Map<Text, List<Reading>> {
  claim every cavity: Text {
    (result.get(cavity) else []) == readings_in(cavity, old files)
  }

  var by_cavity = Map<Text, List<Reading>>()
  for file in take files { add_file(edit by_cavity, file) }

  by_cavity
}

// Moves the readings out of `file` a cavity at a time, so that none is copied.
fn add_file(edit by_cavity: Map<Text, List<Reading>>, take file: Measured) {
  claim every cavity: Text {
    (by_cavity.get(cavity) else [])
      == ((old by_cavity).get(cavity) else []) + readings_for(cavity, old file)
  }

  cavities = file.keys()
  for at, cavity in cavities {
    invariant every name: Text { file.has(name) == cavities[at..].has(name) }
    invariant every name: Text {
      (by_cavity.get(name) else []) + readings_for(name, file)
        == ((old by_cavity).get(name) else []) + readings_for(name, old file)
    }

    series = file.swap_remove(cavity) else panic("it's one of the file's cavities")
    by_cavity.get_or_insert(cavity, []).append(take series.readings)
  }
}

type Shots = Map<Text, List<Shot>>

fn shots_by_cavity(file: Measured) -> Shots {
  var shots = Shots()
  for cavity, series in file { shots[cavity] = series.readings.map(reading => reading.shot) }
  shots
}

fn find_overlap(files: [Shots], cavity: Str, shot: Shot) -> Overlap {
  var holders = List<Size>()
  for at, file in files {
    if file.get(cavity) is some(shots) and shots.has(shot) { holders.push(at) }
  }

  [first, second, ..] = holders else panic("no one file has a shot twice")
  Overlap { cavity, shot, first, second }
}

pub fn sort_each(take by_cavity: Map<Text, List<Reading>>) -> Measured {
  claim if succeeds {
    every cavity: Text {
      if (old by_cavity).get(cavity) is some(readings) {
        result.get(cavity) is some(series) and is_permutation(series.readings, readings)
      } else {
        not result.has(cavity)
      }
    }
  }

  var measured = Measured()
  for cavity, readings in take by_cavity { measured[cavity] = Series.of(cavity, readings) }
  measured
}
