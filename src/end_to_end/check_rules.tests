// The run rules that `check` applies, and the `Rules:` line of its report.
import server/scenarios { CommandResult, run_command }
import ./fixtures { Shots, check_rows, with_mixed_mold, with_monday, with_tool, write_rows }

test "a reading on a limit raises nothing, and one on the mean ends a run" with scenarios {
  with_mixed_mold(() => {
    write_rows(
      "ties.csv",
      "4,A,10.3\n5,A,10.1\n6,A,10.0\n7,A,10.1\n8,A,9.7\n"
        + "4,B,9.6\n5,B,10.1\n6,B,10.20\n7,B,10.1\n8,B,10.8\n",
    )
    expect run_command("check base ties.csv --rule '3 same-side'") == CommandResult {
      exit_code: 3,
      stdout: """
        Baseline: shots 1 to 3. Only later shots are judged.
        Rules: control limits, 3 same-side

        cavity  earlier  later  verdict
        A             0      5  in control
        B             0      5  in control
        C             0      0  NOT JUDGED: baseline has no variation
        D             0      0  NOT JUDGED: baseline too short: needs 3 readings

        """,
    }
  })
}

test "2 of 3 counts only readings beyond its line, on the same side" with scenarios {
  with_mixed_mold(() => {
    write_rows("zone.csv", "4,A,10.21\n5,A,10.2\n6,A,10.21\n4,B,10.61\n5,B,9.79\n6,B,10.2\n")
    expect run_command("check base zone.csv") == CommandResult {
      exit_code: 1,
      stdout: """
        Baseline: shots 1 to 3. Only later shots are judged.
        Rules: control limits, 2 of 3 beyond 2, 4 of 5 beyond 1, 8 same-side

        ALARM cavity A, shot 6: 2 of 3 above mean + 2 sd (10.200)
          shot 4: 10.21, shot 6: 10.21

        cavity  earlier  later  verdict
        A             0      3  OUT OF CONTROL: 1 alarm, starting at shot 6
        B             0      3  in control
        C             0      0  NOT JUDGED: baseline has no variation
        D             0      0  NOT JUDGED: baseline too short: needs 3 readings

        """,
    }
  })
}

test "a peak ends one trend and starts another, and an equal reading ends one" with scenarios {
  with_mixed_mold(() => {
    write_rows(
      "trend.csv",
      "4,A,9.9\n5,A,10.0\n6,A,10.1\n7,A,10.0\n8,A,9.9\n"
        + "4,B,10.1\n5,B,10.2\n6,B,10.20\n7,B,10.3\n",
    )
    expect run_command("check base trend.csv --rule '3 trending'") == CommandResult {
      exit_code: 1,
      stdout: """
        Baseline: shots 1 to 3. Only later shots are judged.
        Rules: control limits, 3 trending

        ALARM cavity A, shot 6: 3 in a row rising
          shot 4: 9.9, shot 5: 10.0, shot 6: 10.1
        ALARM cavity A, shot 8: 3 in a row falling
          shot 6: 10.1, shot 7: 10.0, shot 8: 9.9

        cavity  earlier  later  verdict
        A             0      5  OUT OF CONTROL: 2 alarms, starting at shot 6
        B             0      4  in control
        C             0      0  NOT JUDGED: baseline has no variation
        D             0      0  NOT JUDGED: baseline too short: needs 3 readings

        """,
    }
  })
}

test "a rule that's spelled two ways raises each alarm once" with scenarios {
  with_tool(() => {
    rows = "4,A,10.2\n5,A,10.4\n"
    once = check_rows(rows, "-r '2 above 1.5'")
    expect once.stdout.contains("OUT OF CONTROL: 2 alarms")
    again = each("1 beyond 3.0", "2 above 1.50")
    expect check_rows(rows, "-r '2 above 1.5' -r '{again}'") == CommandResult {
      ..once,
      stdout: once.stdout.replace("limits, 2 above 1.5\n", "limits, 2 above 1.5, {again}\n"),
    }
  })
}

test "a misspelled rule is refused" with scenarios {
  with_tool(() => {
    result = check_rows("4,A,10\n", "--rule '8 abov'")
    expect result.exit_code == 2 and result.stdout.is_empty()
    expect result.stderr.starts_with("drift: '8 abov' isn't a rule")
  })
}

test "an impossible rule is refused, even after a good one" with scenarios {
  with_mixed_mold(() => {
    write_rows(
      "trend.csv",
      "4,A,9.9\n5,A,10.0\n6,A,10.1\n7,A,10.0\n8,A,9.9\n"
        + "4,B,10.1\n5,B,10.2\n6,B,10.20\n7,B,10.3\n",
    )
    result = run_command("check base trend.csv --rule '3 trending' --rule '4 of 3 above'")
    expect result.exit_code == 2 and result.stdout.is_empty()
    expect result.stderr.starts_with("drift: '4 of 3 above' isn't a rule")
  })
}

test "check says which rules it used, as they were typed" with scenarios {
  with_monday(() => {
    options = "--since 9 --rule '6 trending' --rule ' 3  above 1.50' --rule '6 trending'"
    expect run_command("check base mon.csv {options}") == CommandResult {
      stdout: """
        Baseline: shots 1 to 3. Only shots from 9 on are judged.
        Rules: control limits, 6 trending, 3 above 1.50, 6 trending

        cavity  earlier  later  verdict
        A             5      1  in control
        B             5      1  in control

        """,
    }
  })
}

// Patterns, some of which are one rule in two spellings, or the control limits again.
table Spelling | words: Str {
  run          | "2 above"
  same_run     | "+02 of 2 above 0.0"
  zone         | "2 of 3 beyond 1.50"
  trend        | "3 trending"
  limits       | "1 beyond 3"
}

table Gap    | text: Str {
  space      | " "
  spaces     | "   "
  tab        | "\t"
  line_break | "\r\n"
}

type TypedRules = List<(Spelling, Gap)> where it.size <= 4

test "every report names its rules, and asking for those gives the same report" (
  typed: TypedRules,
  shots: Shots,
) with scenarios {
  var rows = "", options = ""
  for at, (_, a, b) in shots { rows.add("{4 + at},A,{6 + a}\n{4 + at},B,{16 + b}\n") }
  for (spelling, gap) in typed {
    options.add(" -r '{" {spelling.words} ".replace(" ", gap.text)}'")
  }

  named: List<Str> = if typed.is_empty() {
    ["2 of 3 beyond 2", "4 of 5 beyond 1", "8 same-side"]
  } else {
    typed.map(rule => rule.0.words)
  }

  with_monday(() => {
    write_rows("all.csv", rows)
    result = run_command("check base all.csv{options}")
    expect result.stdout.lines()[1] == "Rules: control limits, {named.join(", ")}"
    expect run_command("check base all.csv -r '{named.join("' -r '")}'") == result
  })
}
