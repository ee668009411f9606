// The command line. This is the only module that reads or writes anything.
import cli
import io
import system
import ./baseline { MinReadings }
import ./mold { Mold, Stretch }
import ./monitor { Findings }
import ./readings { Measured, Shot }
import ./report
import ./rules

// No command changes or removes a file, so a baseline stays as it was frozen.
claim never uses files except [files.read, io.save_new]

// Checks each cavity of an injection mold for drift from a frozen baseline.
// READINGS is a CSV file with the columns shot, cavity and value, or - for standard input.
type Command =
  | freeze(readings: cli.FileOrDash, FreezeOptions)  // freeze baselines from good production
  | show(baseline: cli.File)  // print the baselines and control limits
  | check(baseline: cli.File, readings: cli.FileOrDash, CheckOptions)  // judge later readings

data FreezeOptions {
  first: Shot,                     // the first shot of good production
  last: Shot,                      // the last shot of good production
  out: cli.File,                   // the new file to keep the baselines in
  min_readings: MinReadings = 20,  // the fewest readings that make a baseline
} where first <= last, "--from is after --to"

data CheckOptions {
  // a run rule, such as '8 same-side', '7 above', '2 of 3 beyond 2' or '6 rising'. With none,
  // the Western Electric rules apply. The control limits are always checked
  patterns: List<Text>,
}

Command is cli.Cli
CheckOptions is cli.Cli { patterns as "-r --rule RULE" }

FreezeOptions is cli.Cli {
  first as "--from SHOT", last as "--to SHOT", out as "-o --out BASELINE"
}

table Status | exit_code: u8 {
  fine       | 0
  alarm      | 1
  failed     | 2
  incomplete | 3
}

// A failure, in words for the user.
data Problem { message: Text }

fn load_readings(file: cli.FileOrDash) -> Measured {
  bytes = io.reader_or_stdin(file.path()).read_all() catch e {
    fail Problem { message: "{e.unquoted()}" }
  }

  text = bytes.utf8() else fail Problem { message: "{file.text()}: it isn't UTF-8 text" }
  readings.parse(text) catch e { fail Problem { message: "{file.text()}: {e}" } }
}

fn load_baselines(file: cli.File) -> Mold {
  saved = io.read(file.path()) catch e { fail Problem { message: "{e.unquoted()}" } }
  mold.decode(saved) catch e {
    fail Problem { message: "{file.text()} isn't a baseline file, or is damaged: {e}" }
  }
}

fn save_baselines(file: cli.File, frozen: Mold) {
  io.save_new(file.path(), frozen.encode()) catch e {
    fail Problem {
      message: if e.reason is :exists {
        "{file.text()} already exists, and a baseline never replaces a file"
      } else {
        "{e.unquoted()}"
      },
    }
  }
}

fn print(text: Str) {
  io.write_stdout(text) catch e {
    fail Problem { message: "the output is incomplete: {e.text()}" }
  }
}

fn baseline_status(frozen: Mold) -> Status {
  if frozen.usable_count() == frozen.cavities.size { :fine } else { :incomplete }
}

fn drift_status(findings: Findings) -> Status {
  claim (result.exit_code == 0) == every _, finding in findings { finding.verdict is :in_control }
  claim (result.exit_code == 1) == any _, finding in findings { finding.verdict is :drifting(_) }

  if findings.any((_, finding) => finding.verdict is :drifting(_)) { return :alarm }
  if findings.all((_, finding) => finding.verdict is :in_control) { :fine } else { :incomplete }
}

fn freeze(file: cli.FileOrDash, options: FreezeOptions) -> Status {
  measured = load_readings(file)
  stretch = Stretch { first: options.first, last: options.last }
  frozen = mold.freeze(measured, stretch, options.min_readings) catch e {
    fail Problem { message: "{file.text()}: {e}" }
  }

  if frozen.usable_count() == 0 {
    print(report.baselines(frozen))
    fail Problem { message: "no cavity has a usable baseline, so nothing was saved" }
  }

  save_baselines(options.out, frozen)
  show(frozen)
}

fn show(frozen: Mold) -> Status {
  print(report.baselines(frozen))
  baseline_status(frozen)
}

fn check(frozen: Mold, file: cli.FileOrDash, options: CheckOptions) -> Status {
  chosen = rules.rule_set(options.patterns) catch e { fail Problem { message: "{e}" } }
  findings = monitor.check(frozen, load_readings(file), chosen)
  print(report.drift(frozen, findings))
  drift_status(findings)
}

fn run(command: Command) -> Status {
  match command {
    :freeze(file, options) => freeze(file, options)
    :show(file) => show(load_baselines(file))
    :check(saved, file, options) => check(load_baselines(saved), file, options)
  }
}

fn main() -> u8 {
  command = cli.read<Command>("drift") catch e { return cli.report(e) }
  status = run(command) catch e {
    return io.report(Status.failed.exit_code, "drift: {system.unquoted_line(e.message)}")
  }

  status.exit_code
}
