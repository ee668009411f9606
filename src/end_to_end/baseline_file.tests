// How every command treats a baseline file that's damaged, or older than checksums.
import server/scenarios { CommandResult, read_file, run_command, write_file }
import ./fixtures { freeze_good, old_baseline, refusal, with_shifts, with_tool, write_rows }

test "every command refuses a baseline with more places than its mean has" with scenarios {
  with_tool(() => {
    _ = run_command(freeze_good)
    saved = read_file("base") else panic("it was just frozen")
    write_file("base", saved.replace(`"places": 1`, `"places": 100000000`))
    expect run_command(each("show base", "check base good.csv", "capability base --lower 1"))
      == refusal(
        "base isn't a baseline file, or is damaged: the numbers for cavity A don't agree with each other"
      )
  })
}

test "the places of a cavity with no baseline are never used" with scenarios {
  with_tool(() => {
    saved =
      old_baseline.replace(`"B":`, `"C": {"count": 1, "places": 5, "baseline": "too_short"}, "B":`)
    write_file("old", saved)
    expected = run_command("show old")
    expect expected.exit_code == 3
    write_file("old", saved.replace(`"places": 5`, `"places": 72057594037927936`))
    expect run_command("show old") == expected
  })
}

test "every command refuses a baseline that was edited" with scenarios {
  with_tool(() => {
    _ = run_command(freeze_good)
    saved = read_file("base") else panic("it was just frozen")
    write_file("base", saved.replace(`"last": 3`, `"last": 39`))
    expect run_command(each("show base", "check base good.csv", "capability base --lower 1"))
      == refusal(
        "base isn't a baseline file, or is damaged: "
          + "it doesn't match its checksum, so it has changed since it was frozen"
      )
  })
}

test "a baseline with no checksum gets a warning, and the same answer" with scenarios {
  with_shifts(() => {
    write_file("old", old_baseline)
    write_rows("late.csv", "4,A,13.1\n")
    (command, rest) = each(("show", ""), ("check", "late.csv"), ("capability", "--lower 1"))
    new = run_command("{command} base {rest}")
    expect new.exit_code != 2 and new.stderr.is_empty()
    expect run_command("{command} old {rest}") == CommandResult {
      ..new,
      stderr: "drift: warning: old has no checksum, so a change to it may go unnoticed\n",
    }

    expect read_file("old") == old_baseline
  })
}
