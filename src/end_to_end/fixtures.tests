// What the tests in this folder share. They run the real main on a simulated machine.
import server/scenarios { CommandResult, run_command, write_file }
import /src/main

pub const header = "shot,cavity,value\n"

pub fn write_rows(file: Str, rows: Str) { write_file(file, "{header}{rows}") }

pub fn refusal(message: Str) -> CommandResult {
  CommandResult { exit_code: 2, stderr: "drift: {message}\n" }
}

pub fn cut_warning(file: Str) -> Text {
  "drift: warning: {file} doesn't end in a line break, so it may be cut short\n"
}

// In shots 1 to 3, cavity A has mean 10 and deviation 0.1, and B has mean 21 and deviation √3.
pub const good = """
  shot,cavity,value
  1,A,9.9
  1,B,20
  2,A,10.0
  2,B,20
  3,A,10.1
  3,B,23

  """

pub const freeze_good = "freeze good.csv --from 1 --to 3 --min-readings 3 -o base"

pub const good_table = """
  Baseline: shots 1 to 3

  cavity  readings    mean     sd  lower limit  upper limit
  A              3  10.000  0.100        9.700       10.300
  B              3   21.00   1.73        15.81        26.19

  """

// The machine starts with good.csv, and nothing frozen.
pub fn with_tool(scene: fn()) {
  scenarios.run(main.main, autostart: false, files: [("good.csv", good)], scene)
}

// Freezes good.csv as `base`, and checks these rows against it.
pub fn check_rows(rows: Str, options: Str = "") -> CommandResult {
  _ = run_command(freeze_good)
  run_command("check base - {options}", input: "{header}{rows}")
}

// Freezes `base` from first.csv and second.csv, in which A has mean 10 and B has mean 20, each with
// deviation 1. idle.csv has no readings.
pub fn with_shifts(scene: fn()) {
  with_tool(() => {
    write_rows("first.csv", "1,A,9.0\n1,B,19.0\n2,A,10.0\n")
    write_file(
      "second.csv",
      "Value,Cavity,Shot,note\n20.0,B,2,\"ok, 2\"\" gauge\"\n21.0,B,3,\n11.0,A,3,\n",
    )
    write_rows("idle.csv", "")
    _ = run_command("freeze first.csv second.csv --from 1 --to 3 --min-readings 3 -o base")
    scene()
  })
}

// Adds mon.csv to the shifts. In it, B is out of limits at shot 4, and A at shot 5.
pub fn with_monday(scene: fn()) {
  with_shifts(() => {
    write_rows(
      "mon.csv",
      "4,A,10.0\n4,B,16.0\n5,A,14.0\n5,B,20.0\n6,A,10.0\n6,B,20.0\n"
        + "7,A,10.0\n7,B,20.0\n8,A,10.0\n8,B,20.0\n9,A,10.0\n9,B,20.0\n",
    )
    scene()
  })
}

// Freezes `base` from mixed.csv. A has mean 10 and deviation 0.1, and B mean 10.2 and deviation
// 0.2, but C has no variation and D is too short.
pub fn with_mixed_mold(scene: fn()) {
  with_tool(() => {
    write_rows(
      "mixed.csv",
      "1,A,9.9\n2,A,10.0\n3,A,10.1\n1,B,10.0\n2,B,10.2\n3,B,10.4\n"
        + "1,C,10.0\n2,C,10.00\n3,C,10\n1,D,10.1\n2,D,10.2\n",
    )
    _ = run_command("freeze mixed.csv --from 1 --to 3 --min-readings 3 -o base")
    scene()
  })
}

// A file that an earlier version froze. A has mean 10 and B has mean 20, each with deviation 1.
pub const old_baseline = `{"stretch": {"first": 1, "last": 3}, "min_readings": 3, "cavities": {`
  + `"A": {"count": 3, "places": 1, "baseline": {"usable": {"mean": "300/30", "variance": "1800/1800"}}},`
  + `"B": {"count": 3, "places": 1, "baseline": {"usable": {"mean": "600/30", "variance": "1800/1800"}}}}}`

type Shift = Int where 0 <= it <= 2
type Value = Int where 0 <= it <= 9

// For each shot, which of three files has it, and the two cavities' values.
pub type Shots = List<(Shift, Value, Value)> where 4 <= it.size <= 16

// A drawn reading. There are few of them, so that they often tie.
pub type Small = Int where -4 <= it <= 4
