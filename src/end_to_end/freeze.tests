// What `freeze` saves and refuses, and what `show` then prints.
import server/scenarios {
  CommandResult, check_all_or_nothing, check_concurrent, read_file, run_command, write_file,
}
import ./fixtures {
  freeze_good, good, good_table, refusal, with_mixed_mold, with_shifts, with_tool, write_rows,
}

test "freeze saves the baselines, and show prints them again" with scenarios {
  with_tool(() => {
    expect run_command(freeze_good) == CommandResult { stdout: good_table }
    expect run_command("show base") == CommandResult { stdout: good_table }
  })
}

test "a cavity that's too short or flat is named, and the others are frozen" with scenarios {
  with_tool(() => {
    write_file("good.csv", good + "1,C,5\n2,C,5\n3,C,5.0\n3,D,5\n")
    expected = CommandResult {
      exit_code: 3,
      stdout: good_table
        + "C              3       -      -            -            -  baseline has no variation\n"
        + "D              1       -      -            -            -  "
        + "baseline too short: needs 3 readings\n",
    }

    expect run_command(freeze_good) == expected
    expect run_command("show base") == expected
  })
}

test "with no usable cavity, nothing is saved" with scenarios {
  with_tool(() => {
    result = run_command("freeze - --from 1 --to 3 -o base", input: good)
    expect result.exit_code == 2 and result.stdout.count("needs 20 readings") == 2
    expect result.stderr == "drift: no cavity has a usable baseline, so nothing was saved\n"
    expect read_file("base") is none
  })
}

test "freeze never replaces a baseline, or its own input" with scenarios {
  with_tool(() => {
    _ = run_command(freeze_good)
    out = each("base", "good.csv")
    before = read_file(out)
    expect run_command("freeze good.csv --from 2 --to 3 --min-readings 2 -o {out}")
      == refusal("{out} already exists, and a baseline never replaces a file")
    expect read_file(out) == before
  })
}

test "a refused freeze doesn't replace a baseline that has unusable cavities" with scenarios {
  with_mixed_mold(() => {
    expected = CommandResult {
      exit_code: 3,
      stdout: """
        Baseline: shots 1 to 3

        cavity  readings    mean     sd  lower limit  upper limit
        A              3  10.000  0.100        9.700       10.300
        B              3  10.200  0.200        9.600       10.800
        C              3       -      -            -            -  baseline has no variation
        D              2       -      -            -            -  baseline too short: needs 3 readings

        """,
    }

    expect run_command("freeze mixed.csv --from 1 --to 3 --min-readings 3 -o b.json") == expected
    saved = read_file("b.json")
    expect run_command("freeze mixed.csv --from 1 --to 2 --min-readings 2 -o b.json")
      == refusal("b.json already exists, and a baseline never replaces a file")
    expect run_command("show b.json") == expected
    expect read_file("b.json") == saved
  })
}

test "of two freezes at once, only one is kept" with scenarios {
  with_tool(
    () => check_concurrent(
      freeze_good,
      each("freeze good.csv --from 2 --to 3 --min-readings 2 -o base", "show base"),
    )
  )
}

test "whatever fails, a baseline is saved whole or not at all" with scenarios {
  with_tool(() => check_all_or_nothing(freeze_good, reads: ["show base"]))
}

test "a baseline is frozen from several files, each with its own header" with scenarios {
  with_shifts(() => {
    stdout = """
      Baseline: shots 1 to 3

      cavity  readings    mean     sd  lower limit  upper limit
      A              3  10.000  1.000        7.000       13.000
      B              3  20.000  1.000       17.000       23.000

      """
    expect run_command("freeze first.csv second.csv --from 1 --to 3 --min-readings 3 -o both")
      == CommandResult { stdout }
    expect run_command("freeze first.csv idle.csv --from 1 --to 3 -o new")
      == refusal("first.csv, idle.csv: the readings end at shot 2, before the stretch does")
  })
}

test "bad input is refused, with the reason" with scenarios {
  with_tool(() => {
    expect run_command("show nothing") == refusal("nothing: no such file or folder")
    expect run_command("show good.csv").stderr.contains("good.csv isn't a baseline file")
    expect run_command("freeze good.csv --from 1 --to 4 -o base")
      == refusal("good.csv: the readings end at shot 3, before the stretch does")
    expect run_command("freeze good.csv --from 3 --to 2 -o base").stderr.contains("--from is after")
    expect run_command("{freeze_good} --min-readings 1").stderr.contains("must be 2 or more")

    write_file("good.csv", good + "4,A,ten\n")
    expect run_command(freeze_good)
      == refusal("good.csv: line 8: the value must be a decimal number, such as 12.05")
    write_file("good.csv", good + "4,A\n")
    expect run_command(freeze_good).stderr.contains("line 8")
    write_rows("good.csv", "")
    expect run_command(freeze_good) == refusal("good.csv: there are no readings")
    write_file("good.csv", [0xff, 0xfe, '\n'])
    expect run_command(freeze_good) == refusal("good.csv: it isn't UTF-8 text")
    expect read_file("base") is none
  })
}
