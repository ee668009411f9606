// The indices that `capability` prints, and the tolerances that it refuses.
import server/scenarios { CommandResult, run_command, write_file }
import ./fixtures { freeze_good, good, with_mixed_mold, with_tool }

test "capability prints each cavity's indices" with scenarios {
  with_tool(() => {
    _ = run_command(freeze_good)
    expect run_command("capability base --lower 9.7 --upper 10.6") == CommandResult {
      stdout: """
        Baseline: shots 1 to 3. Tolerance: at least 9.7, at most 10.6

        cavity  readings     Cp    Cpl     Cpu     Cpk
        A              3  1.500  1.000   2.000   1.000
        B              3  0.086  2.174  -2.002  -2.002

        """,
    }
  })
}

test "capability takes a single limit, and has no index for a flat cavity" with scenarios {
  with_tool(() => {
    write_file("good.csv", good + "1,C,5\n2,C,5\n3,C,5\n")
    _ = run_command(freeze_good)
    expect run_command("capability base --lower -2") == CommandResult {
      exit_code: 3,
      stdout: """
        Baseline: shots 1 to 3. Tolerance: at least -2

        cavity  readings  Cp     Cpl  Cpu     Cpk
        A              3   -  40.000    -  40.000
        B              3   -   4.426    -   4.426
        C              3   -       -    -       -  baseline has no variation

        """,
    }
  })
}

test "a negative index is rounded down too, and each unusable baseline says why" with scenarios {
  with_mixed_mold(() => {
    expect run_command("capability base --lower 9.5 --upper 10.1") == CommandResult {
      exit_code: 3,
      stdout: """
        Baseline: shots 1 to 3. Tolerance: at least 9.5, at most 10.1

        cavity  readings     Cp    Cpl     Cpu     Cpk
        A              3  1.000  1.666   0.333   0.333
        B              3  0.500  1.166  -0.167  -0.167
        C              3      -      -       -       -  baseline has no variation
        D              2      -      -       -       -  baseline too short: needs 3 readings

        """,
    }
  })
}

test "a tolerance has to make sense" with scenarios {
  with_tool(() => {
    _ = run_command(freeze_good)
    (options, reason) = each(
      ("", "--lower or --upper is needed"),
      ("--lower 2 --upper 1", "--lower has to be less than --upper"),
      ("--lower 1 --upper 1.0", "--lower has to be less than --upper"),
      ("--upper 1,5", "must be a decimal number"),
    )
    result = run_command("capability base {options}")
    expect result.exit_code == 2 and result.stderr.contains(reason)
  })
}
