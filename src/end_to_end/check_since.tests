// `check --since`, which judges only the shots that haven't been looked at yet.
import server/scenarios { CommandResult, run_command }
import ./fixtures { Shots, cut_warning, good, refusal, with_monday, write_rows }

test "--since drops the alarms before its shot, and keeps one at it" with scenarios {
  with_monday(() => {
    expect run_command("check base first.csv second.csv mon.csv") == CommandResult {
      exit_code: 1,
      stdout: """
        Baseline: shots 1 to 3. Only later shots are judged.
        Rules: control limits, 2 of 3 beyond 2, 4 of 5 beyond 1, 8 same-side

        ALARM cavity A, shot 5: 1 reading above mean + 3 sd (13.000)
          shot 5: 14.0

        ALARM cavity B, shot 4: 1 reading below mean - 3 sd (17.000)
          shot 4: 16.0

        cavity  earlier  later  verdict
        A             3      6  OUT OF CONTROL: 1 alarm, starting at shot 5
        B             3      6  OUT OF CONTROL: 1 alarm, starting at shot 4

        """,
    }

    expect run_command("check base first.csv second.csv mon.csv --since 5") == CommandResult {
      exit_code: 1,
      stdout: """
        Baseline: shots 1 to 3. Only shots from 5 on are judged.
        Rules: control limits, 2 of 3 beyond 2, 4 of 5 beyond 1, 8 same-side

        ALARM cavity A, shot 5: 1 reading above mean + 3 sd (13.000)
          shot 5: 14.0

        cavity  earlier  later  verdict
        A             4      5  OUT OF CONTROL: 1 alarm, starting at shot 5
        B             4      5  in control

        """,
    }

    expect run_command("check base first.csv second.csv mon.csv --since 6") == CommandResult {
      stdout: """
        Baseline: shots 1 to 3. Only shots from 6 on are judged.
        Rules: control limits, 2 of 3 beyond 2, 4 of 5 beyond 1, 8 same-side

        cavity  earlier  later  verdict
        A             5      4  in control
        B             5      4  in control

        """,
    }
  })
}

test "--since needn't be a shot that was measured" with scenarios {
  with_monday(() => {
    write_rows("tue.csv", "11,A,10.5\n11,B,20.0\n12,A,10.2\n12,B,19.5\n13,A,10.4\n13,B,20.5\n")
    expect run_command("check base tue.csv mon.csv --since 10 -r '3 above'") == CommandResult {
      exit_code: 1,
      stdout: """
        Baseline: shots 1 to 3. Only shots from 10 on are judged.
        Rules: control limits, 3 above

        ALARM cavity A, shot 13: 3 in a row above the mean (10.000)
          shot 11: 10.5, shot 12: 10.2, shot 13: 10.4

        cavity  earlier  later  verdict
        A             6      3  OUT OF CONTROL: 1 alarm, starting at shot 13
        B             6      3  in control

        """,
    }
  })
}

test "a cavity with no readings from --since on isn't judged" with scenarios {
  with_monday(() => {
    write_rows("wed.csv", "4,C,5.0\n14,A,10.0\n15,A,9.5\n15,C,5.0\n")
    expect run_command("check base mon.csv wed.csv --since 14") == CommandResult {
      exit_code: 3,
      stdout: """
        Baseline: shots 1 to 3. Only shots from 14 on are judged.
        Rules: control limits, 2 of 3 beyond 2, 4 of 5 beyond 1, 8 same-side

        cavity  earlier  later  verdict
        A             6      2  in control
        B             6      0  NOT JUDGED: no readings from shot 14 on
        C             1      1  NOT JUDGED: not in the baseline

        """,
    }

    last = Int.max_value()
    beyond = run_command("check base mon.csv --since {last}")
    expect beyond.exit_code == 3 and not beyond.stdout.contains("ALARM")
    expect beyond.stdout.count("NOT JUDGED: no readings from shot {last} on\n") == 2
  })
}

test "a run that's split between two mornings is reported on the second" with scenarios {
  with_monday(() => {
    write_rows("tue.csv", "10,A,10.5\n11,A,10.2\n11,B,20.0\n")
    write_rows("wed.csv", "12,A,10.4\n12,B,20.0\n")
    expect run_command("check base mon.csv tue.csv --since 10 -r '3 above'").exit_code == 0
    expect run_command("check base mon.csv tue.csv wed.csv --since 12 -r '3 above'")
      == CommandResult {
        exit_code: 1,
        stdout: """
          Baseline: shots 1 to 3. Only shots from 12 on are judged.
          Rules: control limits, 3 above

          ALARM cavity A, shot 12: 3 in a row above the mean (10.000)
            shot 10: 10.5, shot 11: 10.2, shot 12: 10.4

          cavity  earlier  later  verdict
          A             8      1  OUT OF CONTROL: 1 alarm, starting at shot 12
          B             7      1  in control

          """,
      }
  })
}

test "--since has to be a whole number after the stretch, and only check takes it" with scenarios {
  with_monday(() => {
    result = run_command(
      each(
        "check base mon.csv --since {each("3", "0", "-1", "4.5", "4.0", "1e1", "four", "''", "")}",
        "check base mon.csv --since 9223372036854775808",
        "status base mon.csv --since 4",
        "show base --since 4",
        "capability base --lower 1 --since 4",
        "freeze good.csv --from 1 --to 3 --min-readings 3 -o new --since 4",
      )
    )
    expect result.exit_code == 2 and result.stdout.is_empty() and result.stderr.contains("--since")
  })
}

test "rows before --since are still refused and warned of" with scenarios {
  with_monday(() => {
    write_rows("bad.csv", "4,A,oops\n6,A,10.0\n6,B,20.0\n")
    expect run_command("check base bad.csv --since 6")
      == refusal("bad.csv: line 2: the value must be a decimal number, such as 12.05")
    expect run_command("check base mon.csv mon.csv --since 10")
      == refusal("cavity A has a reading for shot 4 in both mon.csv and mon.csv")
    expect run_command("check base - mon.csv --since 6", input: good.trim_end()).stderr
      == cut_warning("-")
  })
}

test "--since the first shot after the stretch changes only the wording" (shots: Shots)
    with scenarios {
  with_monday(() => {
    var rows = ""
    for shot, (shift, a, b) in shots {
      rows.add("{shot},A,{6 + a}\n")
      if shift == 0 { rows.add("{shot},B,{16 + b}\n") }
    }

    write_rows("all.csv", rows)
    command = "check base all.csv -r '2 of 3 same-side' -r '3 trending'"
    plain = run_command(command)
    expect run_command("{command} --since 4") == CommandResult {
      ..plain,
      stdout: plain.stdout
        .replace("later shots", "shots from 4 on")
        .replace("after shot 3", "from shot 4 on"),
    }
  })
}
