// How `freeze`, `check` and `status` read, refuse and warn of files of readings.
import server/scenarios { CommandResult, read_file, run_command, write_file }
import ./fixtures {
  Shots, cut_warning, freeze_good, good, good_table, header, old_baseline, refusal, with_shifts,
  with_tool, write_rows,
}

test "one bad row refuses the whole file, so nothing is frozen or judged" with scenarios {
  with_tool(() => {
    (rows, reason) = each(
      (good + "4.5,A,10\n", "line 8: the shot must be a whole number, 0 or more"),
      (good + "4,,10\n", "line 8: the cavity is blank"),
      (good + "2,B,20\n", "cavity B has more than one reading for shot 2"),
      ("shot,cavity\n4,A\n", "the header has no column called value"),
    )
    write_file("bad.csv", rows)
    _ = run_command(freeze_good)
    expect run_command(
      each("check base bad.csv", "freeze bad.csv --from 1 --to 3 --min-readings 3 -o new")
    ) == refusal("bad.csv: {reason}")
    expect read_file("new") is none
  })
}

test "blank rows above the header are skipped, and still count as lines" with scenarios {
  with_tool(() => {
    write_file("good.csv", ",,\n   \n\n,,,,\n" + good)
    expect run_command(freeze_good) == CommandResult { stdout: good_table }
    write_file("low.csv", ",,\r\n \r\nshot,cavity,value\r\n4,A,10.0\r\n5,A,oops\r\n")
    expect run_command("{each("check", "status")} base low.csv")
      == refusal("low.csv: line 5: the value must be a decimal number, such as 12.05")
    write_file("blank.csv", ",,\n \n")
    expect run_command("check base blank.csv")
      == refusal("blank.csv: the header has no column called shot")
  })
}

test "ditto marks can't swallow the readings between them" with scenarios {
  with_tool(() => {
    write_file(
      "ditto.csv",
      "shot,cavity,value,note\n4,B,20.1,new resin\n4,A,10.1,\"\n5,A,15.9,x\n5,B,19.9,\"\n",
    )
    _ = run_command(freeze_good)
    expect run_command(
      each("check base ditto.csv", "freeze ditto.csv --from 4 --to 4 --min-readings 2 -o new")
    ) == refusal("ditto.csv: line 3: a quote opens a cell that holds a line break")
    expect read_file("new") is none
  })
}

test "zero bytes can't swallow the readings that they replace" with scenarios {
  with_tool(() => {
    write_file(
      "cut.csv",
      "time,shot,cavity,value\n08:00,4,A,10.0\n08:{"\u{0}".repeat(15)}02,6,A,10.1\n",
    )
    _ = run_command(freeze_good)
    expect run_command(
      each(
        "check base good.csv cut.csv",
        "status base good.csv cut.csv",
        "freeze good.csv cut.csv --from 1 --to 6 --min-readings 3 -o new",
      )
    ) == refusal("cut.csv: line 3: there's a zero byte, so the file may be damaged")
    expect read_file("new") is none
  })
}

test "a file with no last line break gets a warning, and the same answer" with scenarios {
  with_tool(() => {
    expect run_command("freeze - --from 1 --to 3 --min-readings 3 -o base", input: good.trim_end())
      == CommandResult { stdout: good_table, stderr: cut_warning("-") }

    // These are in control, out of control, not judged and refused.
    text = "shot,cavity,value" + each("\n4,A,10.1\n4,B,23", "\n4,A,11", "", "\n4,A")
    write_file("live.csv", text + each("\n", "\r\n"))
    whole = run_command("check base live.csv")
    expect not whole.stderr.contains("cut short")

    write_file("live.csv", text)
    expect run_command("check base live.csv")
      == CommandResult { ..whole, stderr: cut_warning("live.csv") + whole.stderr }
  })
}

test "a file that's cut anywhere but between lines gets a warning" with scenarios {
  with_tool(() => {
    _ = run_command(freeze_good)
    text = "shot,cavity,value,note\r\n4,A,10.38,\"5 µm\"\r\n"
    size = each(0..=text.size)
    write_file("live.csv", text.bytes[..size])
    expect run_command("check base live.csv").stderr.starts_with(cut_warning("live.csv"))
      == (size != 24 and size != text.size)
  })
}

test "one bad file refuses the whole run, and is named with its own line" with scenarios {
  with_shifts(() => {
    (text, message) = each(
      ("{header}4,A,10\n5,,10\n", "bad.csv: line 3: the cavity is blank"),
      (
        "shot,cavity,value,\"checked\r\nby\"\r\n4,A,10.1,QC\r\n",
        "bad.csv: line 1: a quote opens a cell that holds a line break",
      ),
      ("{header}4,A,10\n4,A,10\n", "bad.csv: cavity A has more than one reading for shot 4"),
      (
        "{header}4,A,10\n2,A,10.0\n",
        "cavity A has a reading for shot 2 in both first.csv and bad.csv",
      ),
    )
    write_file("bad.csv", text)
    files = "idle.csv first.csv second.csv bad.csv idle.csv"
    expect run_command(
      each("check base {files}", "freeze {files} --from 1 --to 3 --min-readings 3 -o new")
    ) == refusal(message)
    expect read_file("new") is none
  })
}

test "it takes at least one file, and standard input at most once" with scenarios {
  with_shifts(() => {
    (files, reason) =
      each(("", "READINGS"), ("- -", "- only once"), ("- idle.csv -", "- only once"))
    result = run_command(
      each("check base {files}", "freeze {files} --from 1 --to 3 --min-readings 3 -o new"),
      input: good,
    )
    expect result.exit_code == 2 and result.stdout.is_empty() and result.stderr.contains(reason)
    expect read_file("new") is none
  })
}

test "each file that may be cut short gets its own warning" with scenarios {
  with_shifts(() => {
    write_rows("live.csv", "4,A,10.1")
    result = run_command("check base live.csv idle.csv -", input: "{header}4,B,23")
    expect result.exit_code == 0 and result.stderr == cut_warning("live.csv") + cut_warning("-")
  })
}

test "how the readings are split among files changes no baseline, alarm or verdict" (shots: Shots)
    with scenarios {
  with_tool(() => {
    var whole: Text = header
    var parts = List<Text>.filled(3, whole)
    for shot, (shift, a, b) in shots {
      rows = "{shot},A,{a}\n{shot},B,0.{b}\n"
      whole.add(rows)
      parts[shift].add(rows)
    }

    write_file("whole.csv", whole)
    for shift, part in parts { write_file("{shift}.csv", part) }

    options = "--from 0 --to 2 --min-readings 3"
    expect run_command("freeze 0.csv 1.csv 2.csv {options} -o split")
      == run_command("freeze whole.csv {options} -o base")
    expect read_file("split") == read_file("base")

    patterns = "-r '2 same-side' -r '3 trending'"
    expect run_command("check base 0.csv 1.csv 2.csv {patterns}")
      == run_command("check base whole.csv {patterns}")
  })
}

test "status reads, refuses and warns of files as check does" with scenarios {
  with_shifts(() => {
    write_file("old", old_baseline)
    write_file("edited", (read_file("base") else panic("it was just frozen")).replace("3", "4"))
    write_rows("bad.csv", "4,A,ten\n")
    files = each(
      "old first.csv",
      "edited first.csv",
      "base bad.csv",
      "base first.csv first.csv",
      "base idle.csv -",
    )
    input = "{header}4,A,10"
    checked = run_command("check {files}", input: input)
    result = run_command("status {files}", input: input)
    expect not checked.stderr.is_empty()
    expect result.stderr == checked.stderr and result.exit_code == checked.exit_code
  })
}
