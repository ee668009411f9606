// These tests run the real main on a simulated machine.
import server/scenarios {
  CommandResult, check_all_or_nothing, check_concurrent, read_file, run_command, write_file,
}
import unicode
import ./helpers { number }

// In shots 1 to 3, cavity A has mean 10 and deviation 0.1, and B has mean 21 and deviation √3.
const good = """
  shot,cavity,value
  1,A,9.9
  1,B,20
  2,A,10.0
  2,B,20
  3,A,10.1
  3,B,23

  """

const freeze_good = "freeze good.csv --from 1 --to 3 --min-readings 3 -o base"

const good_table = """
  Baseline: shots 1 to 3

  cavity  readings    mean     sd  lower limit  upper limit
  A              3  10.000  0.100        9.700       10.300
  B              3   21.00   1.73        15.81        26.19

  """

// A file that an earlier version froze. A has mean 10 and B has mean 20, each with deviation 1.
const old_baseline = `{"stretch": {"first": 1, "last": 3}, "min_readings": 3, "cavities": {`
  + `"A": {"count": 3, "places": 1, "baseline": {"usable": {"mean": "300/30", "variance": "1800/1800"}}},`
  + `"B": {"count": 3, "places": 1, "baseline": {"usable": {"mean": "600/30", "variance": "1800/1800"}}}}}`

fn with_tool(scene: fn()) {
  scenarios.run(main, autostart: false, files: [("good.csv", good)], scene)
}

fn refusal(message: Str) -> CommandResult {
  CommandResult { exit_code: 2, stderr: "drift: {message}\n" }
}

test "freeze saves the baselines, and show prints them again" with scenarios {
  with_tool(() => {
    expect run_command(freeze_good) == CommandResult { stdout: good_table }
    expect run_command("show base") == CommandResult { stdout: good_table }
  })
}

test "a cavity that's too short or flat is named, and the others are frozen" with scenarios {
  with_tool(() => {
    write_file("good.csv", good + "1,C,5\n2,C,5\n3,C,5.0\n3,D,5\n")
    expected = CommandResult {
      exit_code: 3,
      stdout: good_table
        + "C              3       -      -            -            -  baseline has no variation\n"
        + "D              1       -      -            -            -  "
        + "baseline too short: needs 3 readings\n",
    }

    expect run_command(freeze_good) == expected
    expect run_command("show base") == expected
  })
}

test "with no usable cavity, nothing is saved" with scenarios {
  with_tool(() => {
    result = run_command("freeze - --from 1 --to 3 -o base", input: good)
    expect result.exit_code == 2 and result.stdout.count("needs 20 readings") == 2
    expect result.stderr == "drift: no cavity has a usable baseline, so nothing was saved\n"
    expect read_file("base") is none
  })
}

test "freeze never replaces a baseline, or its own input" with scenarios {
  with_tool(() => {
    _ = run_command(freeze_good)
    out = each("base", "good.csv")
    before = read_file(out)
    expect run_command("freeze good.csv --from 2 --to 3 --min-readings 2 -o {out}")
      == refusal("{out} already exists, and a baseline never replaces a file")
    expect read_file(out) == before
  })
}

test "of two freezes at once, only one is kept" with scenarios {
  with_tool(
    () => check_concurrent(
      freeze_good,
      each("freeze good.csv --from 2 --to 3 --min-readings 2 -o base", "show base"),
    )
  )
}

test "whatever fails, a baseline is saved whole or not at all" with scenarios {
  with_tool(() => check_all_or_nothing(freeze_good, reads: ["show base"]))
}

// A cavity's rows for shots 1 to `count`, which have the usual value but for the odd ones.
fn stretch_rows(cavity: Str, count: Int, usual: Str, odd: [(Int, Str)]) -> Text {
  var rows = ""
  for shot in reverse 1..=count {
    rows.add("{shot},{cavity},{odd.first_where(each => each.0 == shot)?.1 else usual}\n")
  }

  rows
}

fn stray_warning(cavity: Str, share: Str, farthest: Str) -> Text {
  "drift: warning: cavity {cavity} has {share} readings beyond its own limits, "
    + "the farthest at shot {farthest}\n"
}

test "freeze warns of a reading beyond its own limits, and not of one on a limit" with scenarios {
  with_tool(() => {
    write_rows("typo.csv", stretch_rows("A", 27, "10.0", [(3, "7.0"), (10, "14.0"), (20, "9.0")]))
    stdout = """
      Baseline: shots 1 to 27

      cavity  readings    mean     sd  lower limit  upper limit
      A             27  10.000  1.000        7.000       13.000

      """
    expect run_command("freeze typo.csv --from 1 --to 27 -o typo.json")
      == CommandResult { stdout, stderr: stray_warning("A", "1 of 27", "10: 14.0") }
    expect run_command("show typo.json") == CommandResult { stdout }
  })
}

test "freeze names the earlier of two strays as far out, and none outside the stretch"
    with scenarios {
  with_tool(() => {
    rows = stretch_rows("B", 33, "20.0", [(5, "16.0"), (12, "24.0")])
    write_rows("tie.csv", "34,B,99.0\n{rows}0,B,1.0\n")
    expect run_command("freeze tie.csv --from 1 --to 33 -o tie.json") == CommandResult {
      stdout: """
        Baseline: shots 1 to 33

        cavity  readings    mean     sd  lower limit  upper limit
        B             33  20.000  1.000       17.000       23.000

        """,
      stderr: stray_warning("B", "2 of 33", "5: 16.0"),
    }
  })
}

test "a stray is judged exactly, and printed whole as an alarm would print it" with scenarios {
  with_tool(() => {
    // With 13 at shot 2, both odd readings would be exactly on a limit.
    barely = "13.{"0".repeat(1500)}1"
    write_rows("typo.csv", stretch_rows("A\u{1b}E", 19, "10", [(1, "7"), (2, "+0{barely}")]))
    expect run_command("freeze typo.csv --from 1 --to 19 --min-readings 3 -o base").stderr
      == stray_warning("A\u{fffd}E", "1 of 19", "2: {barely}")
  })
}

test "there's no warning of strays in a baseline that's too short, or isn't saved" with scenarios {
  with_tool(() => {
    write_rows(
      "typo.csv",
      stretch_rows("A", 19, "1", [(2, "9")]) + stretch_rows("B", 20, "1", [(3, "9")]),
    )
    command = "freeze typo.csv --from 1 --to 20 -o base"
    result = run_command(command)
    expect result.exit_code == 3 and result.stderr == stray_warning("B", "1 of 20", "3: 9")
    expect run_command(command)
      == refusal("base already exists, and a baseline never replaces a file")
  })
}

type StretchShot = Int where 0 <= it <= 41
type Typos = List<(StretchShot, Small)> where it.size <= 4

// It's measured from shot `first` to 41, and reads 0 but for its typos.
data TypedCavity { first: StretchShot, typos: Typos }
type TypedCavities = List<TypedCavity> where 1 <= it.size <= 4

fn TypedCavity.value(self, shot: Int) -> Int { @typos.first_where(it => it.0 == shot)?.1 else 0 }

fn TypedCavity.typed(self, shot: Int) -> Text { "{@value(shot)}.{"0".repeat(1 + shot % 3)}" }

// The warning that it should get for shots 1 to 40, worked out in whole numbers.
fn TypedCavity.model_warning(self, name: Str) -> Text {
  shots = List.filled_by(40, at => at + 1).filter(shot => shot >= @first)
  count = shots.size
  total = shots.sum(shot => @value(shot))
  squares = shots.map(shot => (@value(shot) * count - total).pow(2))
  beyond = squares.filter(square => square * (count - 1) > 9 * squares.sum())
  largest = beyond.max() else return ""
  shot = shots[squares.find(largest) else panic("it's one of the squares")]
  stray_warning(name, "{beyond.size} of {count}", "{shot}: {@typed(shot)}")
}

test "freeze warns of just the cavities with a frozen reading beyond their limits" (
  cavities: TypedCavities,
) with scenarios {
  var rows = "", stderr = ""
  for at, cavity in cavities {
    name = "{9 - at}"
    for shot in reverse cavity.first..=41 { rows.add("{shot},{name},{cavity.typed(shot)}\n") }
    stderr.add(cavity.model_warning(name))
  }

  with_tool(() => {
    write_rows("all.csv", rows)
    result = run_command("freeze all.csv --from 1 --to 40 --min-readings 3 -o base")
    if read_file("base") is none {
      expect stderr.is_empty()
      expect result.stderr == "drift: no cavity has a usable baseline, so nothing was saved\n"
    } else {
      expect result == CommandResult { ..run_command("show base"), stderr }
    }
  })
}

test "bad input is refused, with the reason" with scenarios {
  with_tool(() => {
    expect run_command("show nothing") == refusal("nothing: no such file or folder")
    expect run_command("show good.csv").stderr.contains("good.csv isn't a baseline file")
    expect run_command("freeze good.csv --from 1 --to 4 -o base")
      == refusal("good.csv: the readings end at shot 3, before the stretch does")
    expect run_command("freeze good.csv --from 3 --to 2 -o base").stderr.contains("--from is after")
    expect run_command("{freeze_good} --min-readings 1").stderr.contains("must be 2 or more")

    write_file("good.csv", good + "4,A,ten\n")
    expect run_command(freeze_good)
      == refusal("good.csv: line 8: the value must be a decimal number, such as 12.05")
    write_file("good.csv", good + "4,A\n")
    expect run_command(freeze_good).stderr.contains("line 8")
    write_file("good.csv", "shot,cavity,value\n")
    expect run_command(freeze_good) == refusal("good.csv: there are no readings")
    write_file("good.csv", [0xff, 0xfe, '\n'])
    expect run_command(freeze_good) == refusal("good.csv: it isn't UTF-8 text")
    expect read_file("base") is none
  })
}

test "one bad row refuses the whole file, so nothing is frozen or judged" with scenarios {
  with_tool(() => {
    (rows, reason) = each(
      (good + "4.5,A,10\n", "line 8: the shot must be a whole number, 0 or more"),
      (good + "4,,10\n", "line 8: the cavity is blank"),
      (good + "2,B,20\n", "cavity B has more than one reading for shot 2"),
      ("shot,cavity\n4,A\n", "the header has no column called value"),
    )
    write_file("bad.csv", rows)
    _ = run_command(freeze_good)
    expect run_command(
      each("check base bad.csv", "freeze bad.csv --from 1 --to 3 --min-readings 3 -o new")
    ) == refusal("bad.csv: {reason}")
    expect read_file("new") is none
  })
}

test "blank rows above the header are skipped, and still count as lines" with scenarios {
  with_tool(() => {
    write_file("good.csv", ",,\n   \n\n,,,,\n" + good)
    expect run_command(freeze_good) == CommandResult { stdout: good_table }
    write_file("low.csv", ",,\r\n \r\nshot,cavity,value\r\n4,A,10.0\r\n5,A,oops\r\n")
    expect run_command("{each("check", "status")} base low.csv")
      == refusal("low.csv: line 5: the value must be a decimal number, such as 12.05")
    write_file("blank.csv", ",,\n \n")
    expect run_command("check base blank.csv")
      == refusal("blank.csv: the header has no column called shot")
  })
}

test "ditto marks can't swallow the readings between them" with scenarios {
  with_tool(() => {
    write_file(
      "ditto.csv",
      "shot,cavity,value,note\n4,B,20.1,new resin\n4,A,10.1,\"\n5,A,15.9,x\n5,B,19.9,\"\n",
    )
    _ = run_command(freeze_good)
    expect run_command(
      each("check base ditto.csv", "freeze ditto.csv --from 4 --to 4 --min-readings 2 -o new")
    ) == refusal("ditto.csv: line 3: a quote opens a cell that holds a line break")
    expect read_file("new") is none
  })
}

test "zero bytes can't swallow the readings that they replace" with scenarios {
  with_tool(() => {
    write_file(
      "cut.csv",
      "time,shot,cavity,value\n08:00,4,A,10.0\n08:{"\u{0}".repeat(15)}02,6,A,10.1\n",
    )
    _ = run_command(freeze_good)
    expect run_command(
      each(
        "check base good.csv cut.csv",
        "status base good.csv cut.csv",
        "freeze good.csv cut.csv --from 1 --to 6 --min-readings 3 -o new",
      )
    ) == refusal("cut.csv: line 3: there's a zero byte, so the file may be damaged")
    expect read_file("new") is none
  })
}

test "every command refuses a baseline with more places than its mean has" with scenarios {
  with_tool(() => {
    _ = run_command(freeze_good)
    saved = read_file("base") else panic("it was just frozen")
    write_file("base", saved.replace(`"places": 1`, `"places": 100000000`))
    expect run_command(each("show base", "check base good.csv", "capability base --lower 1"))
      == refusal(
        "base isn't a baseline file, or is damaged: the numbers for cavity A don't agree with each other"
      )
  })
}

test "the places of a cavity with no baseline are never used" with scenarios {
  with_tool(() => {
    saved =
      old_baseline.replace(`"B":`, `"C": {"count": 1, "places": 5, "baseline": "too_short"}, "B":`)
    write_file("old", saved)
    expected = run_command("show old")
    expect expected.exit_code == 3
    write_file("old", saved.replace(`"places": 5`, `"places": 72057594037927936`))
    expect run_command("show old") == expected
  })
}

test "every command refuses a baseline that was edited" with scenarios {
  with_tool(() => {
    _ = run_command(freeze_good)
    saved = read_file("base") else panic("it was just frozen")
    write_file("base", saved.replace(`"last": 3`, `"last": 39`))
    expect run_command(each("show base", "check base good.csv", "capability base --lower 1"))
      == refusal(
        "base isn't a baseline file, or is damaged: "
          + "it doesn't match its checksum, so it has changed since it was frozen"
      )
  })
}

test "a baseline with no checksum gets a warning, and the same answer" with scenarios {
  with_shifts(() => {
    _ = run_command(freeze_shifts)
    write_file("old", old_baseline)
    write_file("late.csv", "shot,cavity,value\n4,A,13.1\n")
    (command, rest) = each(("show", ""), ("check", "late.csv"), ("capability", "--lower 1"))
    new = run_command("{command} base {rest}")
    expect new.exit_code != 2 and new.stderr.is_empty()
    expect run_command("{command} old {rest}") == CommandResult {
      ..new,
      stderr: "drift: warning: old has no checksum, so a change to it may go unnoticed\n",
    }

    expect read_file("old") == old_baseline
  })
}

fn check_rows(rows: Str, options: Str = "") -> CommandResult {
  _ = run_command(freeze_good)
  run_command("check base - {options}", input: "shot,cavity,value\n{rows}")
}

test "readings on the limits are in control" with scenarios {
  with_tool(() => {
    expect check_rows("4,A,10.3\n5,A,9.7\n4,B,26.19\n5,B,15.81\n") == CommandResult {
      stdout: """
        Baseline: shots 1 to 3. Only later shots are judged.
        Rules: control limits, 2 of 3 beyond 2, 4 of 5 beyond 1, 8 same-side

        cavity  earlier  later  verdict
        A             0      2  in control
        B             0      2  in control

        """,
    }
  })
}

fn cut_warning(file: Str) -> Text {
  "drift: warning: {file} doesn't end in a line break, so it may be cut short\n"
}

test "a file with no last line break gets a warning, and the same answer" with scenarios {
  with_tool(() => {
    expect run_command("freeze - --from 1 --to 3 --min-readings 3 -o base", input: good.trim_end())
      == CommandResult { stdout: good_table, stderr: cut_warning("-") }

    // These are in control, out of control, not judged and refused.
    text = "shot,cavity,value" + each("\n4,A,10.1\n4,B,23", "\n4,A,11", "", "\n4,A")
    write_file("live.csv", text + each("\n", "\r\n"))
    whole = run_command("check base live.csv")
    expect not whole.stderr.contains("cut short")

    write_file("live.csv", text)
    expect run_command("check base live.csv")
      == CommandResult { ..whole, stderr: cut_warning("live.csv") + whole.stderr }
  })
}

test "a file that's cut anywhere but between lines gets a warning" with scenarios {
  with_tool(() => {
    _ = run_command(freeze_good)
    text = "shot,cavity,value,note\r\n4,A,10.38,\"5 µm\"\r\n"
    size = each(0..=text.size)
    write_file("live.csv", text.bytes[..size])
    expect run_command("check base live.csv").stderr.starts_with(cut_warning("live.csv"))
      == (size != 24 and size != text.size)
  })
}

test "a printed limit is in control, and the next number out raises an alarm" (
  a: i16,
  b: i16,
  is_upper: Bool,
) with scenarios {
  with_tool(() => {
    write_file("good.csv", "shot,cavity,value\n1,A,{a}\n2,A,{b}.0\n3,A,0.5\n")
    row = run_command(freeze_good).stdout.lines()[3].words().list()
    limit = number(row[if is_upper { 5 } else { 4 }])
    stray = limit.step(if is_upper { 1 } else { -1 })
    rule = if is_upper { "above mean + 3 sd" } else { "below mean - 3 sd" }

    expect check_rows("4,A,{limit}\n").exit_code == 0
    result = check_rows("4,A,{stray}\n")
    expect result.exit_code == 1
    expect result.stdout.contains(
      "ALARM cavity A, shot 4: 1 reading {rule} ({limit})\n  shot 4: {stray}\n"
    )
  })
}

test "each cavity's alarms are printed with its own limit and readings" with scenarios {
  with_tool(() => {
    expect check_rows("6,B,15.8\n6,A,9.6\n4,B,27\n5,A,10\n4,A,10.4\n5,B,21\n") == CommandResult {
      exit_code: 1,
      stdout: """
        Baseline: shots 1 to 3. Only later shots are judged.
        Rules: control limits, 2 of 3 beyond 2, 4 of 5 beyond 1, 8 same-side

        ALARM cavity A, shot 4: 1 reading above mean + 3 sd (10.300)
          shot 4: 10.4
        ALARM cavity A, shot 6: 1 reading below mean - 3 sd (9.700)
          shot 6: 9.6

        ALARM cavity B, shot 4: 1 reading above mean + 3 sd (26.19)
          shot 4: 27
        ALARM cavity B, shot 6: 1 reading below mean - 3 sd (15.81)
          shot 6: 15.8

        cavity  earlier  later  verdict
        A             0      3  OUT OF CONTROL: 2 alarms, starting at shot 4
        B             0      3  OUT OF CONTROL: 2 alarms, starting at shot 4

        """,
    }
  })
}

test "an alarm names the cavity, the rule and the readings" with scenarios {
  with_tool(() => {
    rows = "3,A,10.1\n4,A,10\n4,B,21.5\n5,B,22\n6,B,23\n7,B,22\n8,B,22\n9,B,26.20\n"
    expect check_rows(rows, "--rule '5 above' -r '3 rising'") == CommandResult {
      exit_code: 1,
      stdout: """
        Baseline: shots 1 to 3. Only later shots are judged.
        Rules: control limits, 5 above, 3 rising

        ALARM cavity B, shot 6: 3 in a row rising
          shot 4: 21.5, shot 5: 22, shot 6: 23
        ALARM cavity B, shot 8: 5 in a row above the mean (21.00)
          shot 4: 21.5, shot 5: 22, shot 6: 23, shot 7: 22, shot 8: 22
          shot 9: 26.20
        ALARM cavity B, shot 9: 1 reading above mean + 3 sd (26.19)
          shot 9: 26.20

        cavity  earlier  later  verdict
        A             1      1  in control
        B             0      6  OUT OF CONTROL: 3 alarms, starting at shot 6

        """,
    }
  })
}

test "a cavity that can't be judged says why, and only an alarm outranks it" with scenarios {
  with_tool(() => {
    write_file("good.csv", good + "1,C,5\n2,C,5\n3,C,5\n3,D,5\n")
    expect check_rows("4,A,10\n4,C,9\n4,D,9\n4,E,9\n") == CommandResult {
      exit_code: 3,
      stdout: """
        Baseline: shots 1 to 3. Only later shots are judged.
        Rules: control limits, 2 of 3 beyond 2, 4 of 5 beyond 1, 8 same-side

        cavity  earlier  later  verdict
        A             0      1  in control
        B             0      0  NOT JUDGED: no readings after shot 3
        C             0      1  NOT JUDGED: baseline has no variation
        D             0      1  NOT JUDGED: baseline too short: needs 3 readings
        E             0      1  NOT JUDGED: not in the baseline

        """,
    }

    expect check_rows("").exit_code == 3
    expect check_rows("4,A,11\n").exit_code == 1
  })
}

test "check goes by the frozen file, even if the stretch's readings have changed" with scenarios {
  with_tool(() => {
    result = check_rows("1,A,0\n2,A,11\n3,A,22\n4,A,11\n")
    expect result.stdout.contains("cavity A, shot 4: 1 reading above mean + 3 sd (10.300)")
    expect run_command("show base") == CommandResult { stdout: good_table }
  })
}

test "a rule that's spelled two ways raises each alarm once" with scenarios {
  with_tool(() => {
    rows = "4,A,10.2\n5,A,10.4\n"
    once = check_rows(rows, "-r '2 above 1.5'")
    expect once.stdout.contains("OUT OF CONTROL: 2 alarms")
    again = each("1 beyond 3.0", "2 above 1.50")
    expect check_rows(rows, "-r '2 above 1.5' -r '{again}'") == CommandResult {
      ..once,
      stdout: once.stdout.replace("limits, 2 above 1.5\n", "limits, 2 above 1.5, {again}\n"),
    }
  })
}

test "a misspelled rule is refused" with scenarios {
  with_tool(() => {
    result = check_rows("4,A,10\n", "--rule '8 abov'")
    expect result.exit_code == 2 and result.stdout.is_empty()
    expect result.stderr.starts_with("drift: '8 abov' isn't a rule")
  })
}

test "a cavity's name can't forge a line of the report" with scenarios {
  with_tool(() => {
    // A terminal takes this for a new line, though a file doesn't.
    name = "A\u{1b}Eforged"
    write_file("good.csv", good.replace("A", name))
    report = check_rows("4,{name},11\n").stdout
    expect report.contains("ALARM") and not report.contains("\u{1b}")

    // Only a baseline can bring a name with a real line break.
    write_file("old", old_baseline.replace(`"A"`, `"A\nforged"`))
    shown = run_command(each("show old", "check old good.csv")).stdout
    expect shown.contains("forged") and not shown.contains("\nforged")
  })
}

const freeze_shifts = "freeze first.csv second.csv --from 1 --to 3 --min-readings 3 -o base"

fn with_shifts(scene: fn()) {
  with_tool(() => {
    write_file("first.csv", "shot,cavity,value\n1,A,9.0\n1,B,19.0\n2,A,10.0\n")
    write_file(
      "second.csv",
      "Value,Cavity,Shot,note\n20.0,B,2,\"ok, 2\"\" gauge\"\n21.0,B,3,\n11.0,A,3,\n",
    )
    write_file("idle.csv", "shot,cavity,value\n")
    scene()
  })
}

const shifts_table = """
  Baseline: shots 1 to 3

  cavity  readings    mean     sd  lower limit  upper limit
  A              3  10.000  1.000        7.000       13.000
  B              3  20.000  1.000       17.000       23.000

  """

test "a baseline is frozen from several files, each with its own header" with scenarios {
  with_shifts(() => {
    expect run_command(freeze_shifts) == CommandResult { stdout: shifts_table }
    expect run_command("freeze first.csv idle.csv --from 1 --to 3 -o new")
      == refusal("first.csv, idle.csv: the readings end at shot 2, before the stretch does")
  })
}

test "a run is found across a shift change" with scenarios {
  with_shifts(() => {
    _ = run_command(freeze_shifts)
    write_file(
      "tue.csv",
      "Value,Cavity,Shot\n10.5,A,8\n20.0,B,8\n10.2,A,9\n20.3,B,9\n"
        + "10.6,A,10\n19.7,B,10\n10.1,A,11\n20.1,B,11\n",
    )
    monday = "shot,cavity,value\n4,A,10.1\n4,B,20.1\n5,A,10.4\n5,B,19.9\n"
      + "6,A,10.2\n6,B,20.2\n7,A,10.3\n7,B,19.8\n"
    files = each("tue.csv idle.csv -", "idle.csv - tue.csv")
    expect run_command("check base {files} --rule '7 same-side'", input: monday) == CommandResult {
      exit_code: 1,
      stdout: """
        Baseline: shots 1 to 3. Only later shots are judged.
        Rules: control limits, 7 same-side

        ALARM cavity A, shot 10: 7 in a row above the mean (10.000)
          shot 4: 10.1, shot 5: 10.4, shot 6: 10.2, shot 7: 10.3, shot 8: 10.5
          shot 9: 10.2, shot 10: 10.6, shot 11: 10.1

        cavity  earlier  later  verdict
        A             0      8  OUT OF CONTROL: 1 alarm, starting at shot 10
        B             0      8  in control

        """,
    }
  })
}

test "one bad file refuses the whole run, and is named with its own line" with scenarios {
  with_shifts(() => {
    _ = run_command(freeze_shifts)
    (text, message) = each(
      ("shot,cavity,value\n4,A,10\n5,,10\n", "bad.csv: line 3: the cavity is blank"),
      (
        "shot,cavity,value,\"checked\r\nby\"\r\n4,A,10.1,QC\r\n",
        "bad.csv: line 1: a quote opens a cell that holds a line break",
      ),
      (
        "shot,cavity,value\n4,A,10\n4,A,10\n",
        "bad.csv: cavity A has more than one reading for shot 4",
      ),
      (
        "shot,cavity,value\n4,A,10\n2,A,10.0\n",
        "cavity A has a reading for shot 2 in both first.csv and bad.csv",
      ),
    )
    write_file("bad.csv", text)
    files = "idle.csv first.csv second.csv bad.csv idle.csv"
    expect run_command(
      each("check base {files}", "freeze {files} --from 1 --to 3 --min-readings 3 -o new")
    ) == refusal(message)
    expect read_file("new") is none
  })
}

test "it takes at least one file, and standard input at most once" with scenarios {
  with_shifts(() => {
    _ = run_command(freeze_shifts)
    (files, reason) =
      each(("", "READINGS"), ("- -", "- only once"), ("- idle.csv -", "- only once"))
    result = run_command(
      each("check base {files}", "freeze {files} --from 1 --to 3 --min-readings 3 -o new"),
      input: good,
    )
    expect result.exit_code == 2 and result.stdout.is_empty() and result.stderr.contains(reason)
    expect read_file("new") is none
  })
}

test "each file that may be cut short gets its own warning" with scenarios {
  with_shifts(() => {
    _ = run_command(freeze_shifts)
    write_file("live.csv", "shot,cavity,value\n4,A,10.1")
    result = run_command("check base live.csv idle.csv -", input: "shot,cavity,value\n4,B,23")
    expect result.exit_code == 0 and result.stderr == cut_warning("live.csv") + cut_warning("-")
  })
}

// For each shot, which of three files has it, and the two cavities' values.
type Shift = Int where 0 <= it <= 2
type Value = Int where 0 <= it <= 9
type Shots = List<(Shift, Value, Value)> where 4 <= it.size <= 16

test "how the readings are split among files changes no baseline, alarm or verdict" (shots: Shots)
    with scenarios {
  with_tool(() => {
    var whole = "shot,cavity,value\n"
    var parts = List<Text>.filled(3, whole)
    for shot, (shift, a, b) in shots {
      rows = "{shot},A,{a}\n{shot},B,0.{b}\n"
      whole.add(rows)
      parts[shift].add(rows)
    }

    write_file("whole.csv", whole)
    for shift, part in parts { write_file("{shift}.csv", part) }

    options = "--from 0 --to 2 --min-readings 3"
    expect run_command("freeze 0.csv 1.csv 2.csv {options} -o split")
      == run_command("freeze whole.csv {options} -o base")
    expect read_file("split") == read_file("base")

    patterns = "-r '2 same-side' -r '3 trending'"
    expect run_command("check base 0.csv 1.csv 2.csv {patterns}")
      == run_command("check base whole.csv {patterns}")
  })
}

test "capability prints each cavity's indices" with scenarios {
  with_tool(() => {
    _ = run_command(freeze_good)
    expect run_command("capability base --lower 9.7 --upper 10.6") == CommandResult {
      stdout: """
        Baseline: shots 1 to 3. Tolerance: at least 9.7, at most 10.6

        cavity  readings     Cp    Cpl     Cpu     Cpk
        A              3  1.500  1.000   2.000   1.000
        B              3  0.086  2.174  -2.002  -2.002

        """,
    }
  })
}

test "capability takes a single limit, and has no index for a flat cavity" with scenarios {
  with_tool(() => {
    write_file("good.csv", good + "1,C,5\n2,C,5\n3,C,5\n")
    _ = run_command(freeze_good)
    expect run_command("capability base --lower -2") == CommandResult {
      exit_code: 3,
      stdout: """
        Baseline: shots 1 to 3. Tolerance: at least -2

        cavity  readings  Cp     Cpl  Cpu     Cpk
        A              3   -  40.000    -  40.000
        B              3   -   4.426    -   4.426
        C              3   -       -    -       -  baseline has no variation

        """,
    }
  })
}

test "a tolerance has to make sense" with scenarios {
  with_tool(() => {
    _ = run_command(freeze_good)
    (options, reason) = each(
      ("", "--lower or --upper is needed"),
      ("--lower 2 --upper 1", "--lower has to be less than --upper"),
      ("--lower 1 --upper 1.0", "--lower has to be less than --upper"),
      ("--upper 1,5", "must be a decimal number"),
    )
    result = run_command("capability base {options}")
    expect result.exit_code == 2 and result.stderr.contains(reason)
  })
}

fn write_rows(file: Str, rows: Str) { write_file(file, "shot,cavity,value\n{rows}") }

// Freezes b.json, in which A has mean 10 and B has mean 20, each with deviation 1. In mon.csv, B is
// out of limits at shot 4, and A at shot 5.
fn with_monday(scene: fn()) {
  with_tool(() => {
    write_rows("good.csv", "1,A,9.0\n1,B,19.0\n2,A,10.0\n2,B,20.0\n3,A,11.0\n3,B,21.0\n")
    expect run_command("freeze good.csv --from 1 --to 3 --min-readings 3 -o b.json")
      == CommandResult { stdout: shifts_table }
    write_rows(
      "mon.csv",
      "4,A,10.0\n4,B,16.0\n5,A,14.0\n5,B,20.0\n6,A,10.0\n6,B,20.0\n"
        + "7,A,10.0\n7,B,20.0\n8,A,10.0\n8,B,20.0\n9,A,10.0\n9,B,20.0\n",
    )
    scene()
  })
}

test "--since drops the alarms before its shot, and keeps one at it" with scenarios {
  with_monday(() => {
    expect run_command("check b.json good.csv mon.csv") == CommandResult {
      exit_code: 1,
      stdout: """
        Baseline: shots 1 to 3. Only later shots are judged.
        Rules: control limits, 2 of 3 beyond 2, 4 of 5 beyond 1, 8 same-side

        ALARM cavity A, shot 5: 1 reading above mean + 3 sd (13.000)
          shot 5: 14.0

        ALARM cavity B, shot 4: 1 reading below mean - 3 sd (17.000)
          shot 4: 16.0

        cavity  earlier  later  verdict
        A             3      6  OUT OF CONTROL: 1 alarm, starting at shot 5
        B             3      6  OUT OF CONTROL: 1 alarm, starting at shot 4

        """,
    }

    expect run_command("check b.json good.csv mon.csv --since 5") == CommandResult {
      exit_code: 1,
      stdout: """
        Baseline: shots 1 to 3. Only shots from 5 on are judged.
        Rules: control limits, 2 of 3 beyond 2, 4 of 5 beyond 1, 8 same-side

        ALARM cavity A, shot 5: 1 reading above mean + 3 sd (13.000)
          shot 5: 14.0

        cavity  earlier  later  verdict
        A             4      5  OUT OF CONTROL: 1 alarm, starting at shot 5
        B             4      5  in control

        """,
    }

    expect run_command("check b.json good.csv mon.csv --since 6") == CommandResult {
      stdout: """
        Baseline: shots 1 to 3. Only shots from 6 on are judged.
        Rules: control limits, 2 of 3 beyond 2, 4 of 5 beyond 1, 8 same-side

        cavity  earlier  later  verdict
        A             5      4  in control
        B             5      4  in control

        """,
    }
  })
}

test "check says which rules it used, as they were typed" with scenarios {
  with_monday(() => {
    options = "--since 9 --rule '6 trending' --rule ' 3  above 1.50' --rule '6 trending'"
    expect run_command("check b.json mon.csv {options}") == CommandResult {
      stdout: """
        Baseline: shots 1 to 3. Only shots from 9 on are judged.
        Rules: control limits, 6 trending, 3 above 1.50, 6 trending

        cavity  earlier  later  verdict
        A             5      1  in control
        B             5      1  in control

        """,
    }
  })
}

// Patterns, some of which are one rule in two spellings, or the control limits again.
table Spelling | words: Str {
  run          | "2 above"
  same_run     | "+02 of 2 above 0.0"
  zone         | "2 of 3 beyond 1.50"
  trend        | "3 trending"
  limits       | "1 beyond 3"
}

table Gap    | text: Str {
  space      | " "
  spaces     | "   "
  tab        | "\t"
  line_break | "\r\n"
}

type TypedRules = List<(Spelling, Gap)> where it.size <= 4

test "every report names its rules, and asking for those gives the same report" (
  typed: TypedRules,
  shots: Shots,
) with scenarios {
  var rows = "", options = ""
  for at, (_, a, b) in shots { rows.add("{4 + at},A,{6 + a}\n{4 + at},B,{16 + b}\n") }
  for (spelling, gap) in typed {
    options.add(" -r '{" {spelling.words} ".replace(" ", gap.text)}'")
  }

  named: List<Str> = if typed.is_empty() {
    ["2 of 3 beyond 2", "4 of 5 beyond 1", "8 same-side"]
  } else {
    typed.map(rule => rule.0.words)
  }

  with_monday(() => {
    write_rows("all.csv", rows)
    result = run_command("check b.json all.csv{options}")
    expect result.stdout.lines()[1] == "Rules: control limits, {named.join(", ")}"
    expect run_command("check b.json all.csv -r '{named.join("' -r '")}'") == result
  })
}

test "--since needn't be a shot that was measured" with scenarios {
  with_monday(() => {
    write_rows("tue.csv", "11,A,10.5\n11,B,20.0\n12,A,10.2\n12,B,19.5\n13,A,10.4\n13,B,20.5\n")
    expect run_command("check b.json tue.csv mon.csv --since 10 -r '3 above'") == CommandResult {
      exit_code: 1,
      stdout: """
        Baseline: shots 1 to 3. Only shots from 10 on are judged.
        Rules: control limits, 3 above

        ALARM cavity A, shot 13: 3 in a row above the mean (10.000)
          shot 11: 10.5, shot 12: 10.2, shot 13: 10.4

        cavity  earlier  later  verdict
        A             6      3  OUT OF CONTROL: 1 alarm, starting at shot 13
        B             6      3  in control

        """,
    }
  })
}

test "a cavity with no readings from --since on isn't judged" with scenarios {
  with_monday(() => {
    write_rows("wed.csv", "4,C,5.0\n14,A,10.0\n15,A,9.5\n15,C,5.0\n")
    expect run_command("check b.json mon.csv wed.csv --since 14") == CommandResult {
      exit_code: 3,
      stdout: """
        Baseline: shots 1 to 3. Only shots from 14 on are judged.
        Rules: control limits, 2 of 3 beyond 2, 4 of 5 beyond 1, 8 same-side

        cavity  earlier  later  verdict
        A             6      2  in control
        B             6      0  NOT JUDGED: no readings from shot 14 on
        C             1      1  NOT JUDGED: not in the baseline

        """,
    }

    last = Int.max_value()
    beyond = run_command("check b.json mon.csv --since {last}")
    expect beyond.exit_code == 3 and not beyond.stdout.contains("ALARM")
    expect beyond.stdout.count("NOT JUDGED: no readings from shot {last} on\n") == 2
  })
}

test "a run that's split between two mornings is reported on the second" with scenarios {
  with_monday(() => {
    write_rows("tue.csv", "10,A,10.5\n11,A,10.2\n11,B,20.0\n")
    write_rows("wed.csv", "12,A,10.4\n12,B,20.0\n")
    expect run_command("check b.json mon.csv tue.csv --since 10 -r '3 above'").exit_code == 0
    expect run_command("check b.json mon.csv tue.csv wed.csv --since 12 -r '3 above'")
      == CommandResult {
        exit_code: 1,
        stdout: """
          Baseline: shots 1 to 3. Only shots from 12 on are judged.
          Rules: control limits, 3 above

          ALARM cavity A, shot 12: 3 in a row above the mean (10.000)
            shot 10: 10.5, shot 11: 10.2, shot 12: 10.4

          cavity  earlier  later  verdict
          A             8      1  OUT OF CONTROL: 1 alarm, starting at shot 12
          B             7      1  in control

          """,
      }
  })
}

test "--since has to be a whole number after the stretch, and only check takes it" with scenarios {
  with_monday(() => {
    result = run_command(
      each(
        "check b.json mon.csv --since {each("3", "0", "-1", "4.5", "4.0", "1e1", "four", "''", "")}",
        "check b.json mon.csv --since 9223372036854775808",
        "status b.json mon.csv --since 4",
        "show b.json --since 4",
        "capability b.json --lower 1 --since 4",
        "freeze good.csv --from 1 --to 3 --min-readings 3 -o new --since 4",
      )
    )
    expect result.exit_code == 2 and result.stdout.is_empty() and result.stderr.contains("--since")
  })
}

test "rows before --since are still refused and warned of" with scenarios {
  with_monday(() => {
    write_rows("bad.csv", "4,A,oops\n6,A,10.0\n6,B,20.0\n")
    expect run_command("check b.json bad.csv --since 6")
      == refusal("bad.csv: line 2: the value must be a decimal number, such as 12.05")
    expect run_command("check b.json mon.csv mon.csv --since 10")
      == refusal("cavity A has a reading for shot 4 in both mon.csv and mon.csv")
    expect run_command("check b.json - mon.csv --since 6", input: good.trim_end()).stderr
      == cut_warning("-")
  })
}

test "--since the first shot after the stretch changes only the wording" (shots: Shots)
    with scenarios {
  with_monday(() => {
    var rows = ""
    for shot, (shift, a, b) in shots {
      rows.add("{shot},A,{6 + a}\n")
      if shift == 0 { rows.add("{shot},B,{16 + b}\n") }
    }

    write_rows("all.csv", rows)
    command = "check b.json all.csv -r '2 of 3 same-side' -r '3 trending'"
    plain = run_command(command)
    expect run_command("{command} --since 4") == CommandResult {
      ..plain,
      stdout: plain.stdout
        .replace("later shots", "shots from 4 on")
        .replace("after shot 3", "from shot 4 on"),
    }
  })
}

// Freezes b.json, in which A, B and C have mean 10 and deviation 1, and D mean 10 and deviation 2.
fn with_four_cavities(scene: fn()) {
  with_tool(() => {
    write_rows(
      "base.csv",
      "1,A,9.0\n1,B,9.0\n1,C,9.0\n1,D,8.00\n2,A,10.0\n2,B,10.0\n2,C,10.0\n2,D,10.00\n"
        + "3,A,11.0\n3,B,11.0\n3,C,11.0\n3,D,12.00\n",
    )
    expect run_command("freeze base.csv --from 1 --to 3 --min-readings 3 -o b.json")
      == CommandResult {
        stdout: """
          Baseline: shots 1 to 3

          cavity  readings     mean      sd  lower limit  upper limit
          A              3   10.000   1.000        7.000       13.000
          B              3   10.000   1.000        7.000       13.000
          C              3   10.000   1.000        7.000       13.000
          D              3  10.0000  2.0000       4.0000      16.0000

          """,
      }

    scene()
  })
}

test "status names the one cavity that drifted, across two files" with scenarios {
  with_four_cavities(() => {
    write_rows("tue.csv", "6,A,11.5\n6,B,10.1\n6,C,13.0\n6,D,8.50\n")
    write_rows(
      "mon.csv",
      "4,A,14.0\n4,B,10.0\n4,C,11.0\n4,D,10.00\n5,A,10.5\n5,B,9.5\n5,C,12.0\n5,D,8.00\n",
    )
    expect run_command("status b.json tue.csv mon.csv --latest 2") == CommandResult {
      exit_code: 1,
      stdout: """
        Baseline: shots 1 to 3

        Latest 2 readings, threshold 1 sd. Whole mold moved: 0.0000

        cavity  shots    mean    moved  in sd  Cpk  out  verdict
        C         5-6  12.500    2.500   2.50    -    -  DRIFTED up on its own
        A         5-6  11.000    1.000   1.00    -    -  steady
        D         5-6  8.2500  -1.7500  -0.88    -    -  steady
        B         5-6   9.800   -0.200  -0.20    -    -  steady

        """,
    }
  })
}

test "status tells a cavity that moved with the mold from one that moved on its own"
    with scenarios {
  with_four_cavities(() => {
    write_rows(
      "step.csv",
      "4,A,7.5\n4,B,8.0\n4,C,5.0\n4,D,7.00\n5,A,6.5\n5,B,8.0\n5,C,5.2\n5,D,7.00\n",
    )
    expect run_command("status b.json step.csv --latest 2 --lower 4") == CommandResult {
      exit_code: 1,
      stdout: """
        Baseline: shots 1 to 3. Tolerance: at least 4

        Latest 2 readings, threshold 1 sd. Whole mold moved: -3.0000

        cavity  shots    mean    moved  in sd    Cpk  out  verdict
        C         4-5   5.100   -4.900  -4.90  2.592    0  DRIFTED down on its own
        A         4-5   7.000   -3.000  -3.00  1.414    0  DRIFTED down with the mold
        B         4-5   8.000   -2.000  -2.00      -    0  DRIFTED down with the mold
        D         4-5  7.0000  -3.0000  -1.50      -    0  DRIFTED down with the mold

        """,
    }
  })
}

fn status_of_four(a: Str, b: Str, c: Str, d: Str) -> CommandResult {
  var rows = ""
  for (name, value) in [("A", a), ("B", b), ("C", c), ("D", d)] {
    rows.add(stretch_rows(name, 5, value, [(1, "9.0"), (2, "10.0"), (3, "11.0")]))
  }

  write_rows("all.csv", rows)
  _ = run_command("freeze all.csv --from 1 --to 3 --min-readings 3 -o b.json")
  run_command("status b.json all.csv --latest 2")
}

test "half of a mold doesn't pass for the whole of it" with scenarios {
  with_tool(() => {
    expect status_of_four("12.0", "12.0", "10.0", "10.0") == CommandResult {
      exit_code: 1,
      stdout: """
        Baseline: shots 1 to 3

        Latest 2 readings, threshold 1 sd. Whole mold moved: 0.000

        cavity  shots    mean  moved  in sd  Cpk  out  verdict
        A         4-5  12.000  2.000   2.00    -    -  DRIFTED up on its own
        B         4-5  12.000  2.000   2.00    -    -  DRIFTED up on its own
        C         4-5  10.000  0.000   0.00    -    -  steady
        D         4-5  10.000  0.000   0.00    -    -  steady

        """,
    }
  })
}

test "a mold of four has moved as far as three of its cavities have" with scenarios {
  with_tool(() => {
    expect status_of_four("6.8", "7.5", "8.0", "10.5") == CommandResult {
      exit_code: 1,
      stdout: """
        Baseline: shots 1 to 3

        Latest 2 readings, threshold 1 sd. Whole mold moved: -2.000

        cavity  shots    mean   moved  in sd  Cpk  out  verdict
        A         4-5   6.800  -3.200  -3.20    -    -  DRIFTED down on its own
        B         4-5   7.500  -2.500  -2.50    -    -  DRIFTED down with the mold
        C         4-5   8.000  -2.000  -2.00    -    -  DRIFTED down with the mold
        D         4-5  10.500   0.500   0.50    -    -  steady

        """,
    }
  })
}

test "status lists all later scrap, even of a cavity that isn't judged" with scenarios {
  with_four_cavities(() => {
    write_rows(
      "scrap.csv",
      "4,A,7.9\n4,B,11.0\n4,C,12.5\n4,X,1\n5,A,11.5\n5,B,11.6\n5,X,2\n6,A,10.0\n6,X,3\n"
        + "7,A,10.0\n7,B,12.0\n7,X,4\n8,X,5\n9,X,6\n10,X,8.5\n",
    )
    expect run_command("status b.json base.csv scrap.csv --latest 2 --lower 8.5 --upper 11.5")
      == CommandResult {
        exit_code: 1,
        stdout: """
          Baseline: shots 1 to 3. Tolerance: at least 8.5, at most 11.5

          OUT OF TOLERANCE cavity A
            shot 4: 7.9

          OUT OF TOLERANCE cavity B
            shot 5: 11.6, shot 7: 12.0

          OUT OF TOLERANCE cavity C
            shot 4: 12.5

          OUT OF TOLERANCE cavity X
            shot 4: 1, shot 5: 2, shot 6: 3, shot 7: 4, shot 8: 5
            shot 9: 6

          Latest 2 readings, threshold 1 sd. Whole mold moved: unknown

          cavity  shots    mean  moved  in sd     Cpk  out  verdict
          B         5-7  11.800  1.800   1.80  -0.354    2  DRIFTED up
          A         6-7  10.000  0.000   0.00       -    1  steady
          C           -       -      -      -       -    1  NOT JUDGED: has 1 of 2 later readings
          D           -       -      -      -       -    0  NOT JUDGED: no readings after shot 3
          X           -       -      -      -       -    6  NOT JUDGED: not in the baseline

          """,
      }
  })
}

test "a move that's barely past its threshold has drifted, and looks it" with scenarios {
  with_four_cavities(() => {
    write_rows(
      "close.csv",
      "4,A,11.0\n4,B,11.0\n4,C,9.9\n4,D,10.00\n5,A,11.0\n5,B,11.0000000000000000000001\n"
        + "5,C,9.9\n5,D,10.00\n",
    )
    expect run_command("status b.json close.csv --latest 2") == CommandResult {
      exit_code: 1,
      stdout: """
        Baseline: shots 1 to 3

        Latest 2 readings, threshold 1 sd. Whole mold moved: 0.0000

        cavity  shots     mean   moved  in sd  Cpk  out  verdict
        B         4-5   11.000   1.000   1.01    -    -  DRIFTED up on its own
        A         4-5   11.000   1.000   1.00    -    -  steady
        C         4-5    9.900  -0.100  -0.10    -    -  steady
        D         4-5  10.0000  0.0000   0.00    -    -  steady

        """,
    }
  })
}

test "a steady mold with no scrap exits with 0" with scenarios {
  with_four_cavities(() => {
    write_rows(
      "calm.csv",
      "4,A,11.0\n4,B,8.0\n4,C,10.0\n4,D,11.00\n5,A,11.5\n5,B,8.5\n5,C,10.0\n5,D,12.00\n"
        + "6,A,12.0\n6,B,9.0\n6,C,10.1\n6,D,13.00\n",
    )
    expect run_command("status b.json calm.csv --latest 3 --beyond 1.5 --upper 13")
      == CommandResult {
        stdout: """
          Baseline: shots 1 to 3. Tolerance: at most 13

          Latest 3 readings, threshold 1.5 sd. Whole mold moved: 0.0333

          cavity  shots     mean   moved  in sd     Cpk  out  verdict
          A         4-6   11.500   1.500   1.50   1.000    0  steady
          B         4-6    8.500  -1.500  -1.50   3.000    0  steady
          D         4-6  12.0000  2.0000   1.00   0.333    0  steady
          C         4-6   10.033   0.033   0.04  17.128    0  steady

          """,
      }
  })
}

test "status needs 20 later readings by default, and doesn't look at those before them"
    with scenarios {
  with_four_cavities(() => {
    var rows = "4,A,10.0\n4,B,13.0\n"
    for shot in 5..=24 {
      if shot <= 22 { rows.add("{shot},A,10.0\n") }
      rows.add("{shot},B,{if shot % 2 == 1 { "9.5" } else { "10.5" }}\n")
    }

    write_rows("few.csv", rows)
    expect run_command("status b.json few.csv") == CommandResult {
      exit_code: 3,
      stdout: """
        Baseline: shots 1 to 3

        Latest 20 readings, threshold 1 sd. Whole mold moved: unknown

        cavity  shots    mean  moved  in sd  Cpk  out  verdict
        B        5-24  10.000  0.000   0.00    -    -  steady
        A           -       -      -      -    -    -  NOT JUDGED: has 19 of 20 later readings
        C           -       -      -      -    -    -  NOT JUDGED: no readings after shot 3
        D           -       -      -      -    -    -  NOT JUDGED: no readings after shot 3

        """,
    }
  })
}

test "status refuses options that make no sense" with scenarios {
  with_four_cavities(() => {
    (options, reason) = each(
      ("--latest 1", "--latest: must be 2 or more"),
      ("--latest -2", "--latest: must be 2 or more"),
      ("--latest 2.5", "--latest has to be an integer"),
      ("--beyond 0.00", "--beyond: must be above 0"),
      ("--beyond -1", "--beyond: must be above 0"),
      ("--beyond 1e1", "--beyond must be a decimal number"),
      ("--lower 1 --upper 1.0", "--lower has to be less than --upper"),
      ("--rule '7 above'", "unknown option"),
    )
    result = run_command("status b.json base.csv {options}")
    expect result.exit_code == 2 and result.stdout.is_empty() and result.stderr.contains(reason)
  })
}

test "status reads, refuses and warns of files as check does" with scenarios {
  with_shifts(() => {
    _ = run_command(freeze_shifts)
    write_file("old", old_baseline)
    write_file("edited", (read_file("base") else panic("it was just frozen")).replace("3", "4"))
    write_rows("bad.csv", "4,A,ten\n")
    files = each(
      "old first.csv",
      "edited first.csv",
      "base bad.csv",
      "base first.csv first.csv",
      "base idle.csv -",
    )
    input = "shot,cavity,value\n4,A,10"
    checked = run_command("check {files}", input: input)
    result = run_command("status {files}", input: input)
    expect not checked.stderr.is_empty()
    expect result.stderr == checked.stderr and result.exit_code == checked.exit_code
  })
}

test "scrap alone exits with 1, and an unusable baseline gets check's words" with scenarios {
  with_tool(() => {
    write_file("good.csv", good + "1,C,5\n2,C,5\n3,C,5\n3,D\u{1b}E,5\n")
    _ = run_command(freeze_good)
    write_rows("late.csv", "4,C,5\n5,C,5\n4,D\u{1b}E,31\n")
    expect run_command("status base late.csv --latest 2 --upper 30") == CommandResult {
      exit_code: 1,
      stdout: """
        Baseline: shots 1 to 3. Tolerance: at most 30

        OUT OF TOLERANCE cavity D\u{fffd}E
          shot 4: 31

        Latest 2 readings, threshold 1 sd. Whole mold moved: unknown

        cavity  shots  mean  moved  in sd  Cpk  out  verdict
        A           -     -      -      -    -    0  NOT JUDGED: no readings after shot 3
        B           -     -      -      -    -    0  NOT JUDGED: no readings after shot 3
        C           -     -      -      -    -    0  NOT JUDGED: baseline has no variation
        D\u{fffd}E         -     -      -      -    -    1  NOT JUDGED: baseline too short: needs 3 readings

        """,
    }
  })
}

// The rest of this file compares all that `status` prints with a plain model, which works in whole
// numbers. The numbers are few and small, so that moves often tie, or land exactly on a threshold.
type Small = Int where -4 <= it <= 4
type Smalls = List<Small> where it.size <= 5
type Spread = Int where 1 <= it <= 2
type Halves = Int where 1 <= it <= 4
type Latest = Int where 2 <= it <= 3

// Its baseline is -spread, 0, spread and any extra reading, each written with `zeros` places.
data ModelCavity { spread: Spread, extra: Small?, zeros: Shift, later: Smalls }
type ModelCavities = List<ModelCavity> where 1 <= it.size <= 7

// A mean of two, three or four whole numbers is a whole number of twelfths. So the model keeps a
// mean or a move in 24ths, and a variance in 24ths of a 24th.
const unit = 24

fn model_mean(values: [Small]) -> Int { values.sum() * unit / values.size }

fn model_variance(values: [Small]) -> Int {
  values.sum(value => (value * unit - model_mean(values)).pow(2)) / (values.size - 1)
}

fn ModelCavity.base(self) -> List<Small> {
  var values: List<Small> = [-@spread, 0, @spread]
  if @extra is some(extra) { values.push(extra) }
  values
}

fn ModelCavity.variance(self) -> Int { model_variance(@base()) }

fn ModelCavity.moved(self, latest: Latest) -> Int {
  model_mean(@later.last_items(latest)) - model_mean(@base())
}

fn model_decimal(units: Int, places: Size) -> Text {
  scale = 10.pow(places)
  "{if units < 0 { "-" } else { "" }}{units.abs() / scale}.{(units.abs() % scale).zero_pad(places)}"
}

fn model_nearest(amount: Int, places: Size) -> Text {
  model_decimal((amount * 10.pow(places) + unit / 2).floor_div(unit), places)
}

// Returns |top| / √square, rounded up or down to a whole number, with the sign of `top`.
fn model_quotient(top: Int, square: Int, away_from_zero: Bool) -> Int {
  size = (top * top / square).isqrt()
  top.sign() * if away_from_zero and size * size * square < top * top { size + 1 } else { size }
}

fn model_cpk(window: [Small], lower: Small?, upper: Small?) -> Text {
  mean = model_mean(window)
  rooms = [lower.map(limit => mean - limit * unit), upper.map(limit => limit * unit - mean)]
  room = rooms.filter_map(each => each).min() else return "-"
  if model_variance(window) == 0 { return "-" }
  model_decimal(model_quotient(1000 * room, 9 * model_variance(window), room < 0), 3)
}

fn model_verdict(moved: Int, variance: Int, halves: Halves, mold_moved: Int?) -> Text {
  if 4 * moved * moved <= halves * halves * variance { return "steady" }
  drifted = "DRIFTED {if moved > 0 { "up" } else { "down" }}"
  gap = (moved - (mold_moved else return drifted)).abs()
  is_with = 4 * gap * gap <= halves * halves * variance and 2 * gap <= moved.abs()
  "{drifted} {if is_with { "with the mold" } else { "on its own" }}"
}

test "status matches a plain model" (
  cavities: ModelCavities,
  latest: Latest,
  halves: Halves,
  lower: Small?,
  upper: Small?,
) with scenarios {
  var rows = "", options = "--latest {latest} --beyond {model_decimal(5 * halves, 1)}"
  var limits = List<Text>()
  if lower is some(limit) {
    options.add(" --lower {limit}")
    limits.push("at least {limit}")
  }

  if upper is some(limit) {
    options.add(" --upper {limit}")
    limits.push("at most {limit}")
  }

  // The stretch ends at shot 3, and the later rows are in reverse.
  for name, cavity in cavities {
    for at, value in cavity.base() {
      rows.add("{3 - at},{name},{value}.{"0".repeat(cavity.zeros)}\n")
    }

    for at, value in reverse cavity.later { rows.add("{4 + 2 * at},{name},{value}\n") }
  }

  judged = cavities.filter(cavity => cavity.later.size >= latest)
  moved = judged.map(cavity => cavity.moved(latest)).sorted()
  mold_moved: Int? = if moved.size < 3 {
    none
  } else {
    (a, b) = (moved[(moved.size - 1) / 2], moved[moved.size / 2])
    if a * b < 0 { 0 } else if a.abs() < b.abs() { a } else { b }
  }

  var expected = "Baseline: shots 0 to 3"
  expected.add(if limits.is_empty() { "\n\n" } else { ". Tolerance: {limits.join(", ")}\n\n" })
  var ranked = List<(Int, List<Text>)>()
  for name, cavity in cavities {
    var scrap = List<Text>()
    for at, value in cavity.later {
      if value < (lower else value) or value > (upper else value) {
        scrap.push("shot {4 + 2 * at}: {value}")
      }
    }

    if not scrap.is_empty() {
      expected.add("OUT OF TOLERANCE cavity {name}\n  {scrap.join(", ")}\n\n")
    }

    out = if limits.is_empty() { "-" } else { "{scrap.size}" }
    count = cavity.later.size
    if count < latest {
      reason = if count == 0 {
        "no readings after shot 3"
      } else {
        "has {count} of {latest} later readings"
      }

      ranked.push((1, ["{name}", "-", "-", "-", "-", "-", out, "NOT JUDGED: {reason}"]))
      continue
    }

    window = cavity.later.last_items(latest)
    move = cavity.moved(latest)

    // With numbers this small, sizes that differ at all differ in their first twelve places.
    ranked.push(
      (
        -move * move * 10.pow(12) / cavity.variance(),
        [
          "{name}",
          "{4 + 2 * (count - latest)}-{2 + 2 * count}",
          model_nearest(model_mean(window), cavity.zeros + 2),
          model_nearest(move, cavity.zeros + 2),
          model_decimal(model_quotient(100 * move, cavity.variance(), true), 2),
          model_cpk(window, lower, upper),
          out,
          model_verdict(move, cavity.variance(), halves, mold_moved),
        ],
      )
    )
  }

  places = (judged.map(cavity => cavity.zeros).max() else 0) + 2
  expected.add("Latest {latest} readings, threshold {model_decimal(5 * halves, 1)} sd. ")
  expected.add(
    "Whole mold moved: {mold_moved.map(it => model_nearest(it, places)) else "unknown"}\n\n"
  )
  var lines: List<List<Text>> = [
    ["cavity", "shots", "mean", "moved", "in sd", "Cpk", "out", "verdict"],
  ]
  for (_, cells) in ranked.sorted_by(row => row.0) { lines.push(cells) }
  expected.add(unicode.format_table(lines, [:left, :right, :right, :right, :right, :right, :right]))

  has_trouble = expected.contains("DRIFTED") or expected.contains("OUT OF TOLERANCE")
  exit_code = if has_trouble { 1 } else if judged.size < cavities.size { 3 } else { 0 }
  with_tool(() => {
    write_rows("all.csv", rows)
    _ = run_command("freeze all.csv --from 0 --to 3 --min-readings 3 -o base")
    result = run_command("status base all.csv {options}")
    if lower is some(low) and upper is some(high) and low >= high {
      expect result.exit_code == 2 and result.stdout.is_empty()
    } else {
      expect result == CommandResult { exit_code, stdout: expected }
    }
  })
}
