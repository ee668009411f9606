// The command line. This is the only module that reads or writes anything.
import big { Integer }
import cli
import io
import system
import ./baseline { SampleSize }
import ./capability { Tolerance }
import ./check { Findings }
import ./csv_file
import ./joining
import ./limits { Deviations }
import ./mold { Mold, Stretch }
import ./number { Number }
import ./readings { Measured, Shot }
import ./report
import ./rules
import ./status { Criteria, Standings }
import ./strays

// No command changes or removes a file, so a baseline stays as it was frozen.
claim never uses files except [files.read, io.save_new]

// Checks each cavity of an injection mold for drift from a frozen baseline.
// READINGS are CSV files with the columns shot, cavity and value. One may be - for standard input.
type Command =
  | freeze(readings: Files, FreezeOptions)  // freeze baselines from good production
  | show(baseline: cli.File)  // print the baselines and control limits
  | check(baseline: cli.File, readings: Files, CheckOptions)  // judge later readings
  | capability(baseline: cli.File, CapabilityOptions)  // print Cp, Cpl, Cpu and Cpk
  // print each cavity's drift and scrap
  | status(baseline: cli.File, readings: Files, StatusOptions)

type Files = List<cli.FileOrDash>
  where it.size > 0, it.count(file => file.file() is none) <= 1, "can have - only once"

data FreezeOptions {
  first: Shot,                    // the first shot of good production
  last: Shot,                     // the last shot of good production
  out: cli.File,                  // the new file to keep the baselines in
  min_readings: SampleSize = 20,  // the fewest readings that make a baseline
} where first <= last, "--from is after --to"

data CheckOptions {
  // a run rule, such as '8 same-side', '7 above', '2 of 3 beyond 2' or '6 rising'. With none,
  // the Western Electric rules apply. The control limits are always checked
  patterns: List<Text>,
  // the first shot to judge. Earlier readings raise no alarm, but a pattern may begin in them
  since: Shot?,
}

data ToleranceOptions {
  lower: Number?,  // the part's lower tolerance limit
  upper: Number?,  // the part's upper tolerance limit
} where is_in_order(lower, upper), "--lower has to be less than --upper"

fn is_in_order(lower: Number?, upper: Number?) -> Bool {
  if lower is some(low) and upper is some(high) { high.exceeds(low) } else { true }
}

fn ToleranceOptions.tolerance(self) -> Tolerance { Tolerance { lower: @lower, upper: @upper } }

data CapabilityOptions { limits: ToleranceOptions }
  where limits.tolerance().has_limit(), "--lower or --upper is needed"

type Positive = Number where it.units.sign() > 0, "must be above 0"

const one_deviation = Number { units: Integer.from_int(1), places: 0 }

data StatusOptions {
  latest: SampleSize = 20,           // how many of a cavity's last readings to judge it by
  beyond: Positive = one_deviation,  // how many frozen deviations their mean may move
  limits: ToleranceOptions,
}

Command is cli.Cli
ToleranceOptions is cli.Cli { lower as "--lower LIMIT", upper as "--upper LIMIT" }
CheckOptions is cli.Cli { patterns as "-r --rule RULE", since as "--since SHOT" }

FreezeOptions is cli.Cli {
  first as "--from SHOT", last as "--to SHOT", out as "-o --out BASELINE"
}

StatusOptions is cli.Cli { latest as "--latest N", beyond as "--beyond K" }

// How a command ended.
table Outcome | exit_code: u8 {
  fine        | 0
  alarm       | 1
  failed      | 2
  incomplete  | 3
}

// A failure, in words for the user.
data Problem { message: Text }

fn warn(message: Str) { Log.line("drift: warning: {system.unquoted_line(message)}") }

fn load_readings(files: Files) -> Measured {
  // Every file is read once, in the order given, and the answer is all of them joined.
  claim before load_file(file) { file == files[load_file.calls.size] }
  claim before joining.combine(parts) {
    parts.size == files.size and load_file.calls.size == files.size and every at, part in parts {
      load_file.calls[at].result is some(loaded) and identical(part, loaded)
    }
  }

  claim if succeeds {
    last joining.combine returned joined and identical(result, joined)
  }

  parsed = files.map(file => load_file(file))
  joining.combine(parsed) catch e {
    fail Problem {
      message: "cavity {e.cavity} has a reading for shot {e.shot} in both "
        + "{files[e.first].text()} and {files[e.second].text()}",
    }
  }
}

fn load_file(file: cli.FileOrDash) -> Measured {
  bytes = io.reader_or_stdin(file.path()).read_all() catch e {
    fail Problem { message: "{e.unquoted()}" }
  }

  // This comes first, since a cut may also be why the file is refused.
  if not bytes.ends_with("\n") {
    warn("{file.text()} doesn't end in a line break, so it may be cut short")
  }

  text = bytes.utf8() else fail Problem { message: "{file.text()}: it isn't UTF-8 text" }
  csv_file.parse(text) catch e { fail Problem { message: "{file.text()}: {e}" } }
}

fn load_baselines(file: cli.File) -> Mold {
  saved = io.read(file.path()) catch e { fail Problem { message: "{e.unquoted()}" } }
  frozen = mold.decode(saved) catch e {
    fail Problem { message: "{file.text()} isn't a baseline file, or is damaged: {e}" }
  }

  if frozen.checksum is none {
    warn("{file.text()} has no checksum, so a change to it may go unnoticed")
  }

  frozen
}

fn save_baselines(file: cli.File, frozen: Mold) {
  io.save_new(file.path(), frozen.encode()) catch e {
    fail Problem {
      message: if e.reason is :exists {
        "{file.text()} already exists, and a baseline never replaces a file"
      } else {
        "{e.unquoted()}"
      },
    }
  }
}

fn print(text: Str) {
  io.write_stdout(text) catch e {
    fail Problem { message: "the output is incomplete: {e.text()}" }
  }
}

fn baseline_outcome(frozen: Mold) -> Outcome {
  claim (result.exit_code == 0)
    == every _, cavity in frozen.cavities { cavity.baseline is :usable(_) }

  if frozen.usable_count() == frozen.cavities.size { :fine } else { :incomplete }
}

fn check_outcome(findings: Findings) -> Outcome {
  claim (result.exit_code == 0) == every _, finding in findings { finding.verdict is :in_control }
  claim (result.exit_code == 1)
    == any _, finding in findings { finding.verdict is :out_of_control(_, _) }

  if findings.any((_, finding) => finding.verdict is :out_of_control(_, _)) { return :alarm }
  if findings.all((_, finding) => finding.verdict is :in_control) { :fine } else { :incomplete }
}

fn status_outcome(standings: Standings) -> Outcome {
  claim (result.exit_code == 0) == every _, standing in standings {
    standing.verdict is :judged(_, recent) and recent.drift is none and standing.scrap.is_empty()
  }

  claim (result.exit_code == 1) == any _, standing in standings {
    (standing.verdict is :judged(_, recent) and recent.drift is not none) or standing.scrap.size > 0
  }

  claim result.exit_code is 0 | 1 | 3

  if standings.any((_, each) => each.recent()?.drift is not none or not each.scrap.is_empty()) {
    return :alarm
  }

  if standings.all((_, each) => each.verdict is :judged(_, _)) { :fine } else { :incomplete }
}

fn run_freeze(files: Files, options: FreezeOptions) -> Outcome {
  // What's saved is the baseline of these readings over the chosen stretch, under the chosen name.
  claim before io.save_new(path, saved) {
    path == options.out.path()
      and last load_readings(source) returned measured
      and source == files
      and last mold.freeze(used, stretch, min_readings) returned frozen
      and identical(used, measured)
      and stretch.first == options.first
      and stretch.last == options.last
      and min_readings == options.min_readings
      and saved == frozen.encode()
  }

  claim if succeeds { io.save_new returned _ }

  // Strays are warned of once it has saved and never otherwise, even if the table can't be printed.
  claim after io.save_new returned _ { warn_of_strays called }
  claim warn_of_strays.calls.size <= 1
  claim before warn_of_strays(warned, searched) {
    io.save_new returned _
      and last mold.freeze(used, _, _) returned frozen
      and identical(warned, frozen)
      and identical(searched, used)
  }

  measured = load_readings(files)
  stretch = Stretch { first: options.first, last: options.last }
  frozen = mold.freeze(measured, stretch, options.min_readings) catch e {
    fail Problem { message: "{files.map(file => file.text()).join(", ")}: {e}" }
  }

  if frozen.usable_count() == 0 {
    print(report.baselines(frozen))
    fail Problem { message: "no cavity has a usable baseline, so nothing was saved" }
  }

  save_baselines(options.out, frozen)
  warn_of_strays(frozen, measured)
  run_show(frozen)
}

fn warn_of_strays(frozen: Mold, measured: Measured) {
  // Each cavity that has strays gets one warning, in the table's order, and no other gets any.
  spec due = frozen.cavities.keys().filter_map(name => strays.find(frozen, measured, name))
  claim warn.calls.size == due.size
  claim before warn(message) { message == report.stray_warning(due[warn.calls.size]) }

  for found in frozen.cavities.keys().filter_map(name => strays.find(frozen, measured, name)) {
    warn(report.stray_warning(found))
  }
}

fn run_show(frozen: Mold) -> Outcome {
  print(report.baselines(frozen))
  baseline_outcome(frozen)
}

// The last shot that `check` doesn't judge.
fn last_seen(stretch: Stretch, since: Shot?) -> Shot {
  claim fails == (since is some(first) and first <= stretch.last)
  claim if succeeds { result >= stretch.last }
  claim if succeeds {
    every shot: Shot {
      (shot > result) == if since is some(first) { shot >= first } else { shot > stretch.last }
    }
  }

  first = since else return stretch.last
  if first <= stretch.last {
    fail Problem {
      message: "--since has to be after shot {stretch.last}, where the baseline's stretch ends",
    }
  }

  first - 1
}

// `check`'s findings depend on `--since` only through `last_seen`, so they're the same too.
pub proof fn the_first_later_shot_changes_nothing(stretch: Stretch, first: Shot) {
  require first == stretch.last + 1
  claim last_seen(stretch, first) returns given
    and last_seen(stretch, none) returns plain
    and given == plain
}

fn run_check(frozen: Mold, files: Files, options: CheckOptions) -> Outcome {
  // The report and the exit code are those of these readings' verdicts, under the user's rules and
  // from their shot on.
  claim if succeeds {
    last rules.rule_set(patterns) returned chosen
      and patterns == options.patterns
      and last load_readings(source) returned measured
      and source == files
      and last last_seen(stretch, since) returned seen
      and stretch == frozen.stretch
      and since == options.since
      and last print(text) returned _
      and text == report.for_check(
        frozen,
        check.judge_mold(frozen, measured, chosen, seen),
        patterns,
        since,
      )
      and result == check_outcome(check.judge_mold(frozen, measured, chosen, seen))
  }

  // Whatever the rules are, a mold isn't passed with a cavity unmeasured or a reading out of
  // limits.
  claim if succeeds and result.exit_code == 0 {
    last load_readings returned measured
      and last last_seen returned seen
      and check.all_within_limits(frozen, measured, seen)
  }

  chosen = rules.rule_set(options.patterns) catch e { fail Problem { message: "{e}" } }
  seen = last_seen(frozen.stretch, options.since)
  findings = check.judge_mold(frozen, load_readings(files), chosen, seen)
  print(report.for_check(frozen, findings, options.patterns, options.since))
  check_outcome(findings)
}

fn run_capability(frozen: Mold, options: CapabilityOptions) -> Outcome {
  print(report.capabilities(frozen, options.limits.tolerance()))
  baseline_outcome(frozen)
}

fn run_status(frozen: Mold, files: Files, options: StatusOptions) -> Outcome {
  // The report and the exit code are those of these readings, under the user's options.
  claim if succeeds {
    last load_readings(source) returned measured
      and source == files
      and last status.judge_mold(used, judged, criteria) returned standings
      and identical(used, frozen)
      and identical(judged, measured)
      and criteria.latest == options.latest
      and criteria.threshold.count == options.beyond
      and criteria.tolerance.lower == options.limits.lower
      and criteria.tolerance.upper == options.limits.upper
      and last print(text) returned _
      and text == report.for_status(frozen, standings, criteria)
      and result == status_outcome(standings)
  }

  criteria = Criteria {
    latest: options.latest,
    threshold: Deviations { count: options.beyond },
    tolerance: options.limits.tolerance(),
  }

  standings = status.judge_mold(frozen, load_readings(files), criteria)
  print(report.for_status(frozen, standings, criteria))
  status_outcome(standings)
}

fn run(command: Command) -> Outcome {
  match command {
    :freeze(files, options) => run_freeze(files, options)
    :show(file) => run_show(load_baselines(file))
    :check(saved, files, options) => run_check(load_baselines(saved), files, options)
    :capability(file, options) => run_capability(load_baselines(file), options)
    :status(saved, files, options) => run_status(load_baselines(saved), files, options)
  }
}

fn main() -> u8 {
  command = cli.read<Command>("drift") catch e { return cli.report(e) }
  outcome = run(command) catch e {
    return io.report(Outcome.failed.exit_code, "drift: {system.unquoted_line(e.message)}")
  }

  outcome.exit_code
}
