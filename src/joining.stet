// Joins the readings of several files, as if they were one.
import ./readings { Measured, Reading, Shot, readings_for, sort_each }

// A cavity and shot that's in two files, which are given by their positions.
pub data Overlap { cavity: Text, shot: Shot, first: Size, second: Size }

pub spec fn readings_in(cavity: Str, files: [Measured]) -> [Reading] {
  files.flat_map(file => readings_for(cavity, file))
}

// Returns the cavities in the order that the files first name them.
pub fn combine(take files: List<Measured>) -> Measured {
  // A cavity gets its own readings from every file, each once, and no others.
  claim if succeeds {
    every cavity: Text {
      is_permutation(readings_for(cavity, result), readings_in(cavity, old files))
    }
  }

  // The readings are moved, since a copy would double the memory. So just their shots are kept, to
  // say where a repeat came from.
  shots = files.map(file => shots_by_cavity(file))
  sort_each(gather(files)) catch e { fail find_overlap(shots, e.cavity, e.shot) }
}

// Baselines, alarms and verdicts are worked out from each cavity's series, and never see the files.
pub proof fn the_split_changes_no_series(one: List<Measured>, other: List<Measured>, cavity: Text) {
  require is_permutation(readings_in(cavity, one), readings_in(cavity, other))
  claim if combine(one) returns a and combine(other) returns b {
    readings_for(cavity, a) == readings_for(cavity, b)
  }

  if combine(one) returns a and combine(other) returns b {
    permutation_sorted(readings_for(cavity, a), readings_for(cavity, b), (x, y) => x.shot < y.shot)
  }
}

fn gather(take files: List<Measured>) -> Map<Text, List<Reading>> {
  claim every cavity: Text {
    (result.get(cavity) else []) == readings_in(cavity, old files)
  }

  var by_cavity = Map<Text, List<Reading>>()
  for file in take files { add_file(edit by_cavity, file) }

  by_cavity
}

// Moves the readings out of `file` a cavity at a time, so that none is copied.
fn add_file(edit by_cavity: Map<Text, List<Reading>>, take file: Measured) {
  claim every cavity: Text {
    (by_cavity.get(cavity) else [])
      == ((old by_cavity).get(cavity) else []) + readings_for(cavity, old file)
  }

  cavities = file.keys()
  for at, cavity in cavities {
    invariant every name: Text { file.has(name) == cavities[at..].has(name) }
    invariant every name: Text {
      (by_cavity.get(name) else []) + readings_for(name, file)
        == ((old by_cavity).get(name) else []) + readings_for(name, old file)
    }

    series = file.swap_remove(cavity) else panic("it's one of the file's cavities")
    by_cavity.get_or_insert(cavity, []).append(series.into_readings())
  }
}

type Shots = Map<Text, List<Shot>>

fn shots_by_cavity(file: Measured) -> Shots {
  var shots = Shots()
  for cavity, series in file { shots[cavity] = series.readings.map(reading => reading.shot) }
  shots
}

fn find_overlap(files: [Shots], cavity: Str, shot: Shot) -> Overlap {
  var holders = List<Size>()
  for at, file in files {
    if file.get(cavity) is some(shots) and shots.has(shot) { holders.push(at) }
  }

  [first, second, ..] = holders else panic("no one file has a shot twice")
  Overlap { cavity, shot, first, second }
}
