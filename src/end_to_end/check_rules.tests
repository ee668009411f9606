// `check --rule`, and the `Rules:` line of its report.
import server/scenarios { CommandResult, run_command }
import ./fixtures { Shots, check_rows, with_monday, with_tool, write_rows }

test "a rule that's spelled two ways raises each alarm once" with scenarios {
  with_tool(() => {
    rows = "4,A,10.2\n5,A,10.4\n"
    once = check_rows(rows, "-r '2 above 1.5'")
    expect once.stdout.contains("OUT OF CONTROL: 2 alarms")
    again = each("1 beyond 3.0", "2 above 1.50")
    expect check_rows(rows, "-r '2 above 1.5' -r '{again}'") == CommandResult {
      ..once,
      stdout: once.stdout.replace("limits, 2 above 1.5\n", "limits, 2 above 1.5, {again}\n"),
    }
  })
}

test "a misspelled rule is refused" with scenarios {
  with_tool(() => {
    result = check_rows("4,A,10\n", "--rule '8 abov'")
    expect result.exit_code == 2 and result.stdout.is_empty()
    expect result.stderr.starts_with("drift: '8 abov' isn't a rule")
  })
}

test "check says which rules it used, as they were typed" with scenarios {
  with_monday(() => {
    options = "--since 9 --rule '6 trending' --rule ' 3  above 1.50' --rule '6 trending'"
    expect run_command("check base mon.csv {options}") == CommandResult {
      stdout: """
        Baseline: shots 1 to 3. Only shots from 9 on are judged.
        Rules: control limits, 6 trending, 3 above 1.50, 6 trending

        cavity  earlier  later  verdict
        A             5      1  in control
        B             5      1  in control

        """,
    }
  })
}

// Patterns, some of which are one rule in two spellings, or the control limits again.
table Spelling | words: Str {
  run          | "2 above"
  same_run     | "+02 of 2 above 0.0"
  zone         | "2 of 3 beyond 1.50"
  trend        | "3 trending"
  limits       | "1 beyond 3"
}

table Gap    | text: Str {
  space      | " "
  spaces     | "   "
  tab        | "\t"
  line_break | "\r\n"
}

type TypedRules = List<(Spelling, Gap)> where it.size <= 4

test "every report names its rules, and asking for those gives the same report" (
  typed: TypedRules,
  shots: Shots,
) with scenarios {
  var rows = "", options = ""
  for at, (_, a, b) in shots { rows.add("{4 + at},A,{6 + a}\n{4 + at},B,{16 + b}\n") }
  for (spelling, gap) in typed {
    options.add(" -r '{" {spelling.words} ".replace(" ", gap.text)}'")
  }

  named: List<Str> = if typed.is_empty() {
    ["2 of 3 beyond 2", "4 of 5 beyond 1", "8 same-side"]
  } else {
    typed.map(rule => rule.0.words)
  }

  with_monday(() => {
    write_rows("all.csv", rows)
    result = run_command("check base all.csv{options}")
    expect result.stdout.lines()[1] == "Rules: control limits, {named.join(", ")}"
    expect run_command("check base all.csv -r '{named.join("' -r '")}'") == result
  })
}
