// The alarms and verdicts that `check` prints.
import server/scenarios { CommandResult, run_command, write_file }
import /src/helpers { number }
import ./fixtures {
  check_rows, freeze_good, good, good_table, header, old_baseline, with_shifts, with_tool,
  write_rows,
}

test "readings on the limits are in control" with scenarios {
  with_tool(() => {
    expect check_rows("4,A,10.3\n5,A,9.7\n4,B,26.19\n5,B,15.81\n") == CommandResult {
      stdout: """
        Baseline: shots 1 to 3. Only later shots are judged.
        Rules: control limits, 2 of 3 beyond 2, 4 of 5 beyond 1, 8 same-side

        cavity  earlier  later  verdict
        A             0      2  in control
        B             0      2  in control

        """,
    }
  })
}

test "a printed limit is in control, and the next number out raises an alarm" (
  a: i16,
  b: i16,
  is_upper: Bool,
) with scenarios {
  with_tool(() => {
    write_rows("good.csv", "1,A,{a}\n2,A,{b}.0\n3,A,0.5\n")
    row = run_command(freeze_good).stdout.lines()[3].words().list()
    limit = number(row[if is_upper { 5 } else { 4 }])
    outside = limit.step(if is_upper { 1 } else { -1 })
    rule = if is_upper { "above mean + 3 sd" } else { "below mean - 3 sd" }

    expect check_rows("4,A,{limit}\n").exit_code == 0
    result = check_rows("4,A,{outside}\n")
    expect result.exit_code == 1
    expect result.stdout.contains(
      "ALARM cavity A, shot 4: 1 reading {rule} ({limit})\n  shot 4: {outside}\n"
    )
  })
}

test "each cavity's alarms are printed with its own limit and readings" with scenarios {
  with_tool(() => {
    expect check_rows("6,B,15.8\n6,A,9.6\n4,B,27\n5,A,10\n4,A,10.4\n5,B,21\n") == CommandResult {
      exit_code: 1,
      stdout: """
        Baseline: shots 1 to 3. Only later shots are judged.
        Rules: control limits, 2 of 3 beyond 2, 4 of 5 beyond 1, 8 same-side

        ALARM cavity A, shot 4: 1 reading above mean + 3 sd (10.300)
          shot 4: 10.4
        ALARM cavity A, shot 6: 1 reading below mean - 3 sd (9.700)
          shot 6: 9.6

        ALARM cavity B, shot 4: 1 reading above mean + 3 sd (26.19)
          shot 4: 27
        ALARM cavity B, shot 6: 1 reading below mean - 3 sd (15.81)
          shot 6: 15.8

        cavity  earlier  later  verdict
        A             0      3  OUT OF CONTROL: 2 alarms, starting at shot 4
        B             0      3  OUT OF CONTROL: 2 alarms, starting at shot 4

        """,
    }
  })
}

test "an alarm names the cavity, the rule and the readings" with scenarios {
  with_tool(() => {
    rows = "3,A,10.1\n4,A,10\n4,B,21.5\n5,B,22\n6,B,23\n7,B,22\n8,B,22\n9,B,26.20\n"
    expect check_rows(rows, "--rule '5 above' -r '3 rising'") == CommandResult {
      exit_code: 1,
      stdout: """
        Baseline: shots 1 to 3. Only later shots are judged.
        Rules: control limits, 5 above, 3 rising

        ALARM cavity B, shot 6: 3 in a row rising
          shot 4: 21.5, shot 5: 22, shot 6: 23
        ALARM cavity B, shot 8: 5 in a row above the mean (21.00)
          shot 4: 21.5, shot 5: 22, shot 6: 23, shot 7: 22, shot 8: 22
          shot 9: 26.20
        ALARM cavity B, shot 9: 1 reading above mean + 3 sd (26.19)
          shot 9: 26.20

        cavity  earlier  later  verdict
        A             1      1  in control
        B             0      6  OUT OF CONTROL: 3 alarms, starting at shot 6

        """,
    }
  })
}

test "a cavity that can't be judged says why, and only an alarm outranks it" with scenarios {
  with_tool(() => {
    write_file("good.csv", good + "1,C,5\n2,C,5\n3,C,5\n3,D,5\n")
    expect check_rows("4,A,10\n4,C,9\n4,D,9\n4,E,9\n") == CommandResult {
      exit_code: 3,
      stdout: """
        Baseline: shots 1 to 3. Only later shots are judged.
        Rules: control limits, 2 of 3 beyond 2, 4 of 5 beyond 1, 8 same-side

        cavity  earlier  later  verdict
        A             0      1  in control
        B             0      0  NOT JUDGED: no readings after shot 3
        C             0      1  NOT JUDGED: baseline has no variation
        D             0      1  NOT JUDGED: baseline too short: needs 3 readings
        E             0      1  NOT JUDGED: not in the baseline

        """,
    }

    expect check_rows("").exit_code == 3
    expect check_rows("4,A,11\n").exit_code == 1
  })
}

test "check goes by the frozen file, even if the stretch's readings have changed" with scenarios {
  with_tool(() => {
    result = check_rows("1,A,0\n2,A,11\n3,A,22\n4,A,11\n")
    expect result.stdout.contains("cavity A, shot 4: 1 reading above mean + 3 sd (10.300)")
    expect run_command("show base") == CommandResult { stdout: good_table }
  })
}

test "a cavity's name can't forge a line of the report" with scenarios {
  with_tool(() => {
    // A terminal takes this for a new line, though a file doesn't.
    name = "A\u{1b}Eforged"
    write_file("good.csv", good.replace("A", name))
    report = check_rows("4,{name},11\n").stdout
    expect report.contains("ALARM") and not report.contains("\u{1b}")

    // Only a baseline can bring a name with a real line break.
    write_file("old", old_baseline.replace(`"A"`, `"A\nforged"`))
    shown = run_command(each("show old", "check old good.csv")).stdout
    expect shown.contains("forged") and not shown.contains("\nforged")
  })
}

test "a run is found across a shift change" with scenarios {
  with_shifts(() => {
    write_file(
      "tue.csv",
      "Value,Cavity,Shot\n10.5,A,8\n20.0,B,8\n10.2,A,9\n20.3,B,9\n"
        + "10.6,A,10\n19.7,B,10\n10.1,A,11\n20.1,B,11\n",
    )
    monday = "{header}4,A,10.1\n4,B,20.1\n5,A,10.4\n5,B,19.9\n"
      + "6,A,10.2\n6,B,20.2\n7,A,10.3\n7,B,19.8\n"
    files = each("tue.csv idle.csv -", "idle.csv - tue.csv")
    expect run_command("check base {files} --rule '7 same-side'", input: monday) == CommandResult {
      exit_code: 1,
      stdout: """
        Baseline: shots 1 to 3. Only later shots are judged.
        Rules: control limits, 7 same-side

        ALARM cavity A, shot 10: 7 in a row above the mean (10.000)
          shot 4: 10.1, shot 5: 10.4, shot 6: 10.2, shot 7: 10.3, shot 8: 10.5
          shot 9: 10.2, shot 10: 10.6, shot 11: 10.1

        cavity  earlier  later  verdict
        A             0      8  OUT OF CONTROL: 1 alarm, starting at shot 10
        B             0      8  in control

        """,
    }
  })
}
