// `freeze`'s warning of strays: frozen readings that are beyond their own control limits.
import server/scenarios { CommandResult, read_file, run_command }
import ./fixtures { Small, refusal, with_tool, write_rows }

// A cavity's rows for shots 1 to `count`, which have the usual value but for the odd ones.
fn stretch_rows(cavity: Str, count: Int, usual: Str, odd: [(Int, Str)]) -> Text {
  var rows = ""
  for shot in reverse 1..=count {
    rows.add("{shot},{cavity},{odd.first_where(each => each.0 == shot)?.1 else usual}\n")
  }

  rows
}

fn stray_warning(cavity: Str, share: Str, farthest: Str) -> Text {
  "drift: warning: cavity {cavity} has {share} readings beyond its own limits, "
    + "the farthest at shot {farthest}\n"
}

test "freeze warns of a reading beyond its own limits, and not of one on a limit" with scenarios {
  with_tool(() => {
    write_rows("typo.csv", stretch_rows("A", 27, "10.0", [(3, "7.0"), (10, "14.0"), (20, "9.0")]))
    stdout = """
      Baseline: shots 1 to 27

      cavity  readings    mean     sd  lower limit  upper limit
      A             27  10.000  1.000        7.000       13.000

      """
    expect run_command("freeze typo.csv --from 1 --to 27 -o typo.json")
      == CommandResult { stdout, stderr: stray_warning("A", "1 of 27", "10: 14.0") }
    expect run_command("show typo.json") == CommandResult { stdout }
  })
}

test "freeze names the earlier of two strays as far out, and none outside the stretch"
    with scenarios {
  with_tool(() => {
    rows = stretch_rows("B", 33, "20.0", [(5, "16.0"), (12, "24.0")])
    write_rows("tie.csv", "34,B,99.0\n{rows}0,B,1.0\n")
    expect run_command("freeze tie.csv --from 1 --to 33 -o tie.json") == CommandResult {
      stdout: """
        Baseline: shots 1 to 33

        cavity  readings    mean     sd  lower limit  upper limit
        B             33  20.000  1.000       17.000       23.000

        """,
      stderr: stray_warning("B", "2 of 33", "5: 16.0"),
    }
  })
}

test "a stray is judged exactly, and printed whole as an alarm would print it" with scenarios {
  with_tool(() => {
    // With 13 at shot 2, both odd readings would be exactly on a limit.
    barely = "13.{"0".repeat(1500)}1"
    write_rows("typo.csv", stretch_rows("A\u{1b}E", 19, "10", [(1, "7"), (2, "+0{barely}")]))
    expect run_command("freeze typo.csv --from 1 --to 19 --min-readings 3 -o base").stderr
      == stray_warning("A\u{fffd}E", "1 of 19", "2: {barely}")
  })
}

test "there's no warning of strays in a baseline that's too short, or isn't saved" with scenarios {
  with_tool(() => {
    write_rows(
      "typo.csv",
      stretch_rows("A", 19, "1", [(2, "9")]) + stretch_rows("B", 20, "1", [(3, "9")]),
    )
    command = "freeze typo.csv --from 1 --to 20 -o base"
    result = run_command(command)
    expect result.exit_code == 3 and result.stderr == stray_warning("B", "1 of 20", "3: 9")
    expect run_command(command)
      == refusal("base already exists, and a baseline never replaces a file")
  })
}

type StretchShot = Int where 0 <= it <= 41
type Typos = List<(StretchShot, Small)> where it.size <= 4

// It's measured from shot `first` to 41, and reads 0 but for its typos.
data TypedCavity { first: StretchShot, typos: Typos }
type TypedCavities = List<TypedCavity> where 1 <= it.size <= 4

fn TypedCavity.value(self, shot: Int) -> Int { @typos.first_where(it => it.0 == shot)?.1 else 0 }

fn TypedCavity.typed(self, shot: Int) -> Text { "{@value(shot)}.{"0".repeat(1 + shot % 3)}" }

// The warning that it should get for shots 1 to 40, worked out in whole numbers.
fn TypedCavity.model_warning(self, name: Str) -> Text {
  shots = List.filled_by(40, at => at + 1).filter(shot => shot >= @first)
  count = shots.size
  total = shots.sum(shot => @value(shot))
  squares = shots.map(shot => (@value(shot) * count - total).pow(2))
  beyond = squares.filter(square => square * (count - 1) > 9 * squares.sum())
  largest = beyond.max() else return ""
  shot = shots[squares.find(largest) else panic("it's one of the squares")]
  stray_warning(name, "{beyond.size} of {count}", "{shot}: {@typed(shot)}")
}

test "freeze warns of just the cavities with a frozen reading beyond their limits" (
  cavities: TypedCavities,
) with scenarios {
  var rows = "", stderr = ""
  for at, cavity in cavities {
    name = "{9 - at}"
    for shot in reverse cavity.first..=41 { rows.add("{shot},{name},{cavity.typed(shot)}\n") }
    stderr.add(cavity.model_warning(name))
  }

  with_tool(() => {
    write_rows("all.csv", rows)
    result = run_command("freeze all.csv --from 1 --to 40 --min-readings 3 -o base")
    if read_file("base") is none {
      expect stderr.is_empty()
      expect result.stderr == "drift: no cavity has a usable baseline, so nothing was saved\n"
    } else {
      expect result == CommandResult { ..run_command("show base"), stderr }
    }
  })
}
