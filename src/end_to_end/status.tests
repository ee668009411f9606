// The drift and scrap that `status` prints, and the options that it refuses.
import server/scenarios { CommandResult, run_command, write_file }
import ./fixtures { freeze_good, good, with_tool, write_rows }

const usual = "9.0 10.0 11.0"

// Freezes `base` from base.csv, in which A, B and C have mean 10 and deviation 1. D has mean 10 and
// deviation 2, with one more place, unless it's given other values.
fn with_four_cavities(values_of_d: Str = "8.00 10.00 12.00", scene: fn()) {
  var rows = ""
  for (name, values) in [("A", usual), ("B", usual), ("C", usual), ("D", values_of_d)] {
    for at, value in values.words().list() { rows.add("{at + 1},{name},{value}\n") }
  }

  with_tool(() => {
    write_rows("base.csv", rows)
    _ = run_command("freeze base.csv --from 1 --to 3 --min-readings 3 -o base")
    scene()
  })
}

test "each of the four cavities is frozen with its own deviation and places" with scenarios {
  with_four_cavities(() => {
    expect run_command("freeze base.csv --from 1 --to 3 --min-readings 3 -o again")
      == CommandResult {
        stdout: """
          Baseline: shots 1 to 3

          cavity  readings     mean      sd  lower limit  upper limit
          A              3   10.000   1.000        7.000       13.000
          B              3   10.000   1.000        7.000       13.000
          C              3   10.000   1.000        7.000       13.000
          D              3  10.0000  2.0000       4.0000      16.0000

          """,
      }
  })
}

test "status names the one cavity that drifted, across two files" with scenarios {
  with_four_cavities(() => {
    write_rows("tue.csv", "6,A,11.5\n6,B,10.1\n6,C,13.0\n6,D,8.50\n")
    write_rows(
      "mon.csv",
      "4,A,14.0\n4,B,10.0\n4,C,11.0\n4,D,10.00\n5,A,10.5\n5,B,9.5\n5,C,12.0\n5,D,8.00\n",
    )
    expect run_command("status base tue.csv mon.csv --latest 2") == CommandResult {
      exit_code: 1,
      stdout: """
        Baseline: shots 1 to 3

        Latest 2 readings, threshold 1 sd. Whole mold moved: 0.0000

        cavity  shots    mean    moved  in sd  Cpk  out  verdict
        C         5-6  12.500    2.500   2.50    -    -  DRIFTED up on its own
        A         5-6  11.000    1.000   1.00    -    -  steady
        D         5-6  8.2500  -1.7500  -0.88    -    -  steady
        B         5-6   9.800   -0.200  -0.20    -    -  steady

        """,
    }
  })
}

test "status tells a cavity that moved with the mold from one that moved on its own"
    with scenarios {
  with_four_cavities(() => {
    write_rows(
      "step.csv",
      "4,A,7.5\n4,B,8.0\n4,C,5.0\n4,D,7.00\n5,A,6.5\n5,B,8.0\n5,C,5.2\n5,D,7.00\n",
    )
    expect run_command("status base step.csv --latest 2 --lower 4") == CommandResult {
      exit_code: 1,
      stdout: """
        Baseline: shots 1 to 3. Tolerance: at least 4

        Latest 2 readings, threshold 1 sd. Whole mold moved: -3.0000

        cavity  shots    mean    moved  in sd    Cpk  out  verdict
        C         4-5   5.100   -4.900  -4.90  2.592    0  DRIFTED down on its own
        A         4-5   7.000   -3.000  -3.00  1.414    0  DRIFTED down with the mold
        B         4-5   8.000   -2.000  -2.00      -    0  DRIFTED down with the mold
        D         4-5  7.0000  -3.0000  -1.50      -    0  DRIFTED down with the mold

        """,
    }
  })
}

// The status once each cavity has read its value at both shot 4 and shot 5.
fn status_of_four(a: Str, b: Str, c: Str, d: Str) -> CommandResult {
  write_rows(
    "later.csv",
    "4,A,{a}\n4,B,{b}\n4,C,{c}\n4,D,{d}\n5,A,{a}\n5,B,{b}\n5,C,{c}\n5,D,{d}\n",
  )
  run_command("status base base.csv later.csv --latest 2")
}

test "half of a mold doesn't pass for the whole of it" with scenarios {
  with_four_cavities(values_of_d: usual, () => {
    expect status_of_four("12.0", "12.0", "10.0", "10.0") == CommandResult {
      exit_code: 1,
      stdout: """
        Baseline: shots 1 to 3

        Latest 2 readings, threshold 1 sd. Whole mold moved: 0.000

        cavity  shots    mean  moved  in sd  Cpk  out  verdict
        A         4-5  12.000  2.000   2.00    -    -  DRIFTED up on its own
        B         4-5  12.000  2.000   2.00    -    -  DRIFTED up on its own
        C         4-5  10.000  0.000   0.00    -    -  steady
        D         4-5  10.000  0.000   0.00    -    -  steady

        """,
    }
  })
}

test "a mold of four has moved as far as three of its cavities have" with scenarios {
  with_four_cavities(values_of_d: usual, () => {
    expect status_of_four("6.8", "7.5", "8.0", "10.5") == CommandResult {
      exit_code: 1,
      stdout: """
        Baseline: shots 1 to 3

        Latest 2 readings, threshold 1 sd. Whole mold moved: -2.000

        cavity  shots    mean   moved  in sd  Cpk  out  verdict
        A         4-5   6.800  -3.200  -3.20    -    -  DRIFTED down on its own
        B         4-5   7.500  -2.500  -2.50    -    -  DRIFTED down with the mold
        C         4-5   8.000  -2.000  -2.00    -    -  DRIFTED down with the mold
        D         4-5  10.500   0.500   0.50    -    -  steady

        """,
    }
  })
}

test "status lists all later scrap, even of a cavity that isn't judged" with scenarios {
  with_four_cavities(() => {
    write_rows(
      "scrap.csv",
      "4,A,7.9\n4,B,11.0\n4,C,12.5\n4,X,1\n5,A,11.5\n5,B,11.6\n5,X,2\n6,A,10.0\n6,X,3\n"
        + "7,A,10.0\n7,B,12.0\n7,X,4\n8,X,5\n9,X,6\n10,X,8.5\n",
    )
    expect run_command("status base base.csv scrap.csv --latest 2 --lower 8.5 --upper 11.5")
      == CommandResult {
        exit_code: 1,
        stdout: """
          Baseline: shots 1 to 3. Tolerance: at least 8.5, at most 11.5

          OUT OF TOLERANCE cavity A
            shot 4: 7.9

          OUT OF TOLERANCE cavity B
            shot 5: 11.6, shot 7: 12.0

          OUT OF TOLERANCE cavity C
            shot 4: 12.5

          OUT OF TOLERANCE cavity X
            shot 4: 1, shot 5: 2, shot 6: 3, shot 7: 4, shot 8: 5
            shot 9: 6

          Latest 2 readings, threshold 1 sd. Whole mold moved: unknown

          cavity  shots    mean  moved  in sd     Cpk  out  verdict
          B         5-7  11.800  1.800   1.80  -0.354    2  DRIFTED up
          A         6-7  10.000  0.000   0.00       -    1  steady
          C           -       -      -      -       -    1  NOT JUDGED: has 1 of 2 later readings
          D           -       -      -      -       -    0  NOT JUDGED: no readings after shot 3
          X           -       -      -      -       -    6  NOT JUDGED: not in the baseline

          """,
      }
  })
}

test "a move that's barely past its threshold has drifted, and looks it" with scenarios {
  with_four_cavities(() => {
    write_rows(
      "close.csv",
      "4,A,11.0\n4,B,11.0\n4,C,9.9\n4,D,10.00\n5,A,11.0\n5,B,11.0000000000000000000001\n"
        + "5,C,9.9\n5,D,10.00\n",
    )
    expect run_command("status base close.csv --latest 2") == CommandResult {
      exit_code: 1,
      stdout: """
        Baseline: shots 1 to 3

        Latest 2 readings, threshold 1 sd. Whole mold moved: 0.0000

        cavity  shots     mean   moved  in sd  Cpk  out  verdict
        B         4-5   11.000   1.000   1.01    -    -  DRIFTED up on its own
        A         4-5   11.000   1.000   1.00    -    -  steady
        C         4-5    9.900  -0.100  -0.10    -    -  steady
        D         4-5  10.0000  0.0000   0.00    -    -  steady

        """,
    }
  })
}

test "a steady mold with no scrap exits with 0" with scenarios {
  with_four_cavities(() => {
    write_rows(
      "calm.csv",
      "4,A,11.0\n4,B,8.0\n4,C,10.0\n4,D,11.00\n5,A,11.5\n5,B,8.5\n5,C,10.0\n5,D,12.00\n"
        + "6,A,12.0\n6,B,9.0\n6,C,10.1\n6,D,13.00\n",
    )
    expect run_command("status base calm.csv --latest 3 --beyond 1.5 --upper 13") == CommandResult {
      stdout: """
        Baseline: shots 1 to 3. Tolerance: at most 13

        Latest 3 readings, threshold 1.5 sd. Whole mold moved: 0.0333

        cavity  shots     mean   moved  in sd     Cpk  out  verdict
        A         4-6   11.500   1.500   1.50   1.000    0  steady
        B         4-6    8.500  -1.500  -1.50   3.000    0  steady
        D         4-6  12.0000  2.0000   1.00   0.333    0  steady
        C         4-6   10.033   0.033   0.04  17.128    0  steady

        """,
    }
  })
}

test "status needs 20 later readings by default, and doesn't look at those before them"
    with scenarios {
  with_four_cavities(() => {
    var rows = "4,A,10.0\n4,B,13.0\n"
    for shot in 5..=24 {
      if shot <= 22 { rows.add("{shot},A,10.0\n") }
      rows.add("{shot},B,{if shot % 2 == 1 { "9.5" } else { "10.5" }}\n")
    }

    write_rows("few.csv", rows)
    expect run_command("status base few.csv") == CommandResult {
      exit_code: 3,
      stdout: """
        Baseline: shots 1 to 3

        Latest 20 readings, threshold 1 sd. Whole mold moved: unknown

        cavity  shots    mean  moved  in sd  Cpk  out  verdict
        B        5-24  10.000  0.000   0.00    -    -  steady
        A           -       -      -      -    -    -  NOT JUDGED: has 19 of 20 later readings
        C           -       -      -      -    -    -  NOT JUDGED: no readings after shot 3
        D           -       -      -      -    -    -  NOT JUDGED: no readings after shot 3

        """,
    }
  })
}

test "status refuses options that make no sense" with scenarios {
  with_four_cavities(() => {
    (options, reason) = each(
      ("--latest 1", "--latest: must be 2 or more"),
      ("--latest -2", "--latest: must be 2 or more"),
      ("--latest 2.5", "--latest has to be an integer"),
      ("--beyond 0.00", "--beyond: must be above 0"),
      ("--beyond -1", "--beyond: must be above 0"),
      ("--beyond 1e1", "--beyond must be a decimal number"),
      ("--lower 1 --upper 1.0", "--lower has to be less than --upper"),
      ("--rule '7 above'", "unknown option"),
    )
    result = run_command("status base base.csv {options}")
    expect result.exit_code == 2 and result.stdout.is_empty() and result.stderr.contains(reason)
  })
}

test "scrap alone exits with 1, and an unusable baseline gets check's words" with scenarios {
  with_tool(() => {
    write_file("good.csv", good + "1,C,5\n2,C,5\n3,C,5\n3,D\u{1b}E,5\n")
    _ = run_command(freeze_good)
    write_rows("late.csv", "4,C,5\n5,C,5\n4,D\u{1b}E,31\n")
    expect run_command("status base late.csv --latest 2 --upper 30") == CommandResult {
      exit_code: 1,
      stdout: """
        Baseline: shots 1 to 3. Tolerance: at most 30

        OUT OF TOLERANCE cavity D\u{fffd}E
          shot 4: 31

        Latest 2 readings, threshold 1 sd. Whole mold moved: unknown

        cavity  shots  mean  moved  in sd  Cpk  out  verdict
        A           -     -      -      -    -    0  NOT JUDGED: no readings after shot 3
        B           -     -      -      -    -    0  NOT JUDGED: no readings after shot 3
        C           -     -      -      -    -    0  NOT JUDGED: baseline has no variation
        D\u{fffd}E         -     -      -      -    -    1  NOT JUDGED: baseline too short: needs 3 readings

        """,
    }
  })
}
