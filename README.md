# drift

A command that checks each cavity of an injection mold for drift. It freezes each cavity's mean,
standard deviation and control limits from a stretch of good production, applies run rules to later
readings, says how far each cavity has moved, and reports capability. It never uses floating point.

Build it with `stet release -o out/drift`. Readings are CSV files with the columns `shot`, `cavity`
and `value`. A value is a plain decimal of any length. A file with a zero byte in it, as a power cut
can leave, is refused.

```
$ out/drift freeze examples/caps.csv --from 1 --to 25 -o caps.json
Baseline: shots 1 to 25

cavity  readings      mean       sd  lower limit  upper limit
1             25  25.40100  0.00818     25.37646     25.42554
2             25  25.41096  0.00708     25.38973     25.43219
3             25  25.39016  0.00674     25.36995     25.41037
4             25  25.39820  0.00815     25.37376     25.42264

$ out/drift check caps.json examples/caps.csv --rule '7 same-side' --rule '6 trending'
Baseline: shots 1 to 25. Only later shots are judged.
Rules: control limits, 7 same-side, 6 trending

ALARM cavity 2, shot 29: 1 reading above mean + 3 sd (25.43219)
  shot 29: 25.438

ALARM cavity 3, shot 32: 7 in a row above the mean (25.39016)
  shot 26: 25.398, shot 27: 25.395, shot 28: 25.399, shot 29: 25.399, shot 30: 25.402
  shot 31: 25.403, shot 32: 25.401, shot 33: 25.399, shot 34: 25.402, shot 35: 25.410
  shot 36: 25.407, shot 37: 25.409, shot 38: 25.401, shot 39: 25.413, shot 40: 25.408
ALARM cavity 3, shot 39: 1 reading above mean + 3 sd (25.41037)
  shot 39: 25.413

cavity  earlier  later  verdict
1            25     15  in control
2            25     15  OUT OF CONTROL: 1 alarm, starting at shot 29
3            25     15  OUT OF CONTROL: 2 alarms, starting at shot 32
4            25     15  in control

$ out/drift capability caps.json --lower 25.36 --upper 25.44
Baseline: shots 1 to 25. Tolerance: at least 25.36, at most 25.44

cavity  readings     Cp    Cpl    Cpu    Cpk
1             25  1.629  1.670  1.589  1.589
2             25  1.883  2.399  1.367  1.367
3             25  1.979  1.492  2.465  1.492
4             25  1.636  1.562  1.709  1.562

$ out/drift status caps.json examples/caps.csv --latest 10 --lower 25.36 --upper 25.435
Baseline: shots 1 to 25. Tolerance: at least 25.36, at most 25.435

OUT OF TOLERANCE cavity 2
  shot 29: 25.438

Latest 10 readings, threshold 1 sd. Whole mold moved: 0.00240

cavity  shots      mean     moved  in sd    Cpk  out  verdict
3       31-40  25.40530   0.01514   2.25  2.110    0  DRIFTED up on its own
4       31-40  25.40230   0.00410   0.51  1.047    0  steady
1       31-40  25.40340   0.00240   0.30  1.595    0  steady
2       31-40  25.40980  -0.00116  -0.17  0.786    1  steady
```

`freeze`, `check` and `status` take one or more files, as in `check caps.json mon.csv tue.csv`, and read
them as one, so a run is found across a shift change. One of them may be `-`, for standard input.

`out/drift show caps.json` prints the first table again. The exit code is 0 if all is well, 1 for an
alarm, 2 for an error, and 3 if there's no alarm but some cavity couldn't be judged. A bad capability
index never changes it, even a negative one.

## A bad reading in the stretch

One mistyped reading can make a cavity's deviation so large that its drift goes unseen. So once `freeze`
has saved, it warns on standard error of each usable cavity that has readings in the stretch beyond its
own control limits. With `10,3,25.401` typed as `10,3,26.401`:

```
drift: warning: cavity 3 has 1 of 25 readings beyond its own limits, the farthest at shot 10: 26.401
```

- It names the reading that's farthest from the mean, or the earliest on a tie.
- **Good production does this by chance too,** so the warning changes nothing: the reading stays in the
  baseline, and the saved file, the table and the exit code are as they'd be without the warning.
- If the reading is wrong, correct or delete its row, and freeze again under a new name.
- **A short stretch, or several bad readings, can escape the warning,** since bad readings widen the
  limits that they're judged by. A cavity with 10 readings or fewer never gets one, and nor does one
  with the same bad value in 3 of its 25.

## Rules

The control limits, three deviations either side of the mean, are always checked. With no `--rule`,
so are `2 of 3 beyond 2`, `4 of 5 beyond 1` and `8 same-side`. **Giving any `--rule` replaces those
three.** The second line of each report names the rules that it used, with yours as you typed them.

| Rule | Raises an alarm for |
|-|-|
| `7 above`, `7 below`, `7 same-side` | 7 readings in a row on one side of the mean |
| `3 above 1.5`, `3 below 1.5`, `3 beyond 1.5` | 3 in a row more than 1.5 deviations out, on one side |
| `10 of 11 same-side`, `2 of 3 beyond 2` | either kind, met by so many of the latest readings |
| `6 rising`, `6 falling`, `6 trending` | 6 in a row, each higher than the last, or each lower |

## Only what's new

Give `check` all the files as usual, and with `--since` the first shot that you haven't looked at yet.
It has to be after the baseline's stretch. Cavity 2's alarm at shot 29 is now old news:

```
$ out/drift check caps.json examples/caps.csv --rule '7 same-side' --rule '6 trending' --since 31
Baseline: shots 1 to 25. Only shots from 31 on are judged.
Rules: control limits, 7 same-side, 6 trending

ALARM cavity 3, shot 32: 7 in a row above the mean (25.39016)
  shot 26: 25.398, shot 27: 25.395, shot 28: 25.399, shot 29: 25.399, shot 30: 25.402
  shot 31: 25.403, shot 32: 25.401, shot 33: 25.399, shot 34: 25.402, shot 35: 25.410
  shot 36: 25.407, shot 37: 25.409, shot 38: 25.401, shot 39: 25.413, shot 40: 25.408
ALARM cavity 3, shot 39: 1 reading above mean + 3 sd (25.41037)
  shot 39: 25.413

cavity  earlier  later  verdict
1            30     10  in control
2            30     10  in control
3            30     10  OUT OF CONTROL: 2 alarms, starting at shot 32
4            30     10  in control
```

- Readings before that shot are counted under `earlier`, and raise no alarm. A cavity with none from
  that shot on is `NOT JUDGED`.
- **Old readings still count toward a pattern that a new one completes,** and are listed behind its
  alarm, as shots 26 to 30 are above. Otherwise a run that's split between two mornings would be seen
  on neither.
- So a run that you've already seen is reported again if new readings keep it going. Its alarm then
  gives the first shot from `--since` on that completes the pattern.

## Status

`status` says which cavity has drifted, how far, and whether it's making scrap.

**`steady` is only about the mean. It doesn't mean "in control", so `check` is still needed.** Above,
cavity 2 is steady, though `check` finds it out of control.

- A cavity's window is its last 20 readings after the stretch (`--latest`). With fewer, it's
  `NOT JUDGED`. Its move is the window's mean minus its frozen mean.
- It's `DRIFTED` if its move is larger than its threshold, which is 1 of its frozen deviations
  (`--beyond`). One that's exactly on it is `steady`. The largest move in deviations comes first.
- The whole mold's move is the median of the judged cavities' moves, and takes three of them. For an
  even count, it's whichever of the middle two is nearer zero, or zero if they go opposite ways. So
  unless it's zero, more than half of them moved at least that far, the same way.
- A cavity drifted `with the mold` if the gap between its move and the mold's is at most its threshold,
  and at most half its own move. Otherwise it drifted `on its own`.
- With `--lower` or `--upper`, every later reading that's out of tolerance is listed, and counted under
  `out`, even if it's before the window or its cavity isn't judged. `Cpk` is the window's own, where
  `capability` gives the baseline's.

The exit code is 1 if a cavity has drifted or a reading is listed, and otherwise 3 if some cavity
couldn't be judged.

## Conventions

- **A reading exactly on a limit is inside it. One exactly on the mean is on neither side,** so it
  ends a run. A reading equal to the one before it ends a trend.
- The deviation is the sample standard deviation (n − 1) of the cavity's readings in the stretch.
- A cavity with fewer than 20 readings there (`--min-readings`), or with no variation, gets no limits
  and no indices. It's reported as `NOT JUDGED`, with the reason.
- Rounding is only for printing. An upper limit is rounded down and a lower one up, so a reading with
  no more places than the printed limit is beyond it just when it's beyond the true one.
- Cpk is the distance from the baseline's mean to the nearer tolerance limit, over three deviations,
  and is negative if the mean is outside. Cpl and Cpu are the two sides, and Cp is the tolerance's
  width over six deviations. All are rounded down. One tolerance limit is enough, except for Cp.

## The baseline file

`freeze` saves a checksum (CRC-64) of all that the file says. If any of that has changed, every command
refuses the file as damaged. Other indentation or line endings don't count as a change. **This guards
against slips, not forgery:** anyone can work out a new checksum, or take it out altogether.

A baseline that was frozen before there were checksums still opens, with a warning. To give it one,
freeze the same readings again under a new name.

## What's proved, and what's tested

Proved:

- **Readings.** Once a file is split into rows, each one after the header is read once, by the header's
  columns. Unless it's blank, its reading goes to the cavity that it names and to no other, with the
  exact value of its digits. A cavity's readings are in shot order, and no shot has two. A file with a
  line break inside a cell, or a zero byte anywhere, is never accepted. Only blank rows are skipped
  above the header, and a blank row is never taken for it.
- **Several files.** Each is read once, in the order given. If they're accepted, each cavity gets its
  own readings from all of them, each once, in shot order. So how the readings are split among the
  files changes no cavity's baseline or alarms.
- **Ties.** A reading is beyond a limit just when its exact distance from the mean is strictly more
  than the limit's. No reading on a limit or on the mean is blamed for passing it.
- **Baselines.** Each cavity's mean and variance are exactly those of its own readings in the
  stretch, each counted once, and it has none just when those are too few or all equal. Adding later
  readings changes no cavity's baseline.
- **The baseline file.** `freeze` saves the baselines of the readings and the stretch that it was
  given, and the program only ever writes a file by creating a new one. Once a file's JSON is read,
  it's accepted just when it matches its checksum, if it has one, and each cavity's count and places
  fit its baseline. What `freeze` makes always passes both checks.
- **Readings beyond their own limits.** Once `freeze` has saved, and never otherwise, it warns of just
  the usable cavities that have a reading in the stretch beyond their exact control limits, once each,
  in the baseline's order. It counts those readings, and finds the one that's farthest from the mean,
  or the earliest on a tie.
- **Rules.** A pattern gives just the rules that its words ask for. Those are all checked, once each,
  along with the control limits and nothing else. `beyond 3.0` is the same rule as `beyond 3`.
- **Alarms.** Every pattern in the readings after the stretch has an alarm, with its cavity and its
  rule. Each alarm is about one whole run, which no other alarm of that rule repeats. It gives the shot
  that first completed the pattern, and lists just the readings of that run that count, in order. A
  trend's alarm starts with the reading that the trend started from, and `6 rising` takes six readings.
- **Verdicts.** A cavity is in control just when it has a baseline and later readings, and they
  complete no pattern. Whatever the rules, `check` reports that all is well only if every cavity is
  in control, and so has no later reading beyond a control limit.
- **`--since`.** Alarms and verdicts go by the patterns that are completed from that shot on, even if
  they began before it. An alarm lists older readings only as far back as its first such pattern
  reaches. No alarm is raised before that shot, and a cavity with no reading from it on is never in
  control. A shot is refused just when it isn't after the stretch, and the first one after it changes
  no alarm, count or exit code.
- **Two checks.** Say yesterday's check had all of a cavity's readings up to some shot, and today's has
  those and the new ones, with the same rules and `--since` the next shot. Then at least one of the two
  finds the cavity out of control just when a single check of both days would.
- **Rounding.** A limit that's rounded for printing gives the same verdict as the true one, for any
  reading with no more places than it has.
- **Capability.** Cp, Cpl and Cpu are the exact values rounded down to three places, and Cpk is the
  lesser side. There's no index for a tolerance limit that wasn't given.
- **Drift.** `status` judges a cavity just when it has a baseline and a full window, and by the exact
  mean of its own last readings after the stretch. It has drifted, up or down, just when that mean's
  move is strictly more than its threshold. It agrees with `check`, without `--since`, on which
  cavities have no baseline or no later readings. Given the mold's move, a drift is `with the mold`
  just as described above, and so never when the mold stayed still or went the other way.
- **The mold's move.** With three or more judged cavities, it's their middle move, as described above.
  Unless it's zero, more than half of them moved at least that far, the same way. That's about the
  exact move, before it's rounded for printing. The proof supposes that comparing any two of the moves
  finishes, which is only tested.
- **Scrap.** A cavity's scrap is just its own later readings that are out of tolerance, in shot
  order, whether it's judged or not. `status` reports that all is well just when every cavity is
  judged and steady, and has no scrap.
- **The status table.** No cavity is left out of the ranking. `in sd` is the exact move in
  deviations, rounded away from zero. A window's Cpk comes from its own exact mean and deviation, is
  rounded down, and is never better than either side's.

The proofs stop at the text that comes in and goes out. These are only tested:

- Reading the options, passing them to the right command, and exiting with its code.
- Reading each file whole, and passing it on to be checked.
- Splitting a file into a header, rows and cells, with a row for each line, and accepting well-formed
  files of readings, with blank rows anywhere in them.
- The order of several files' cavities, and which file and line a refusal names.
- Writing and reading the baseline's JSON, including crashes and two runs at once. Only the text of
  its fractions is proved to read back.
- That a change to a baseline changes its checksum, and a change to its layout doesn't.
- All that's printed, including the `Rules:` line, the words of each warning and verdict, and which
  numbers go in which row and column. So is when a cut file or a missing checksum is warned of.
- That the tables' means, moves and deviations are rounded to the nearest, and an alarm's mean as a
  limit. Each way of rounding is proved, but not which one a printed number gets.
- The order of the status table.
- That the default rules are Western Electric's.
- That a command finishes, how long it takes and that it doesn't panic. The proofs are about calls
  that return.

The path from CSV to alarms is also compared with a plain model on generated readings, and so is all
that `status` prints. That a usable baseline's variance is positive is checked at run time.

A verdict is only as good as the files and options that it's given. These aren't noticed, and can hide an alarm,
a drift or scrap:

- A changed digit in the numerators or the stretch of a baseline file that has no checksum.
- A file of readings that's cut short between two lines. A cut anywhere else leaves it with no last
  line break, which gets a warning on standard error.
- A shot counter that was reset. A reading is only later if its shot number is past the stretch.
- A pattern that starts in the baseline's stretch, or in a file which this run of `check` wasn't given.
- A cavity whose readings stop before the others'. It's judged on the later ones that it has.
- A reading before `--since` that you haven't in fact seen, as when its file came in late.
- A stuck gauge. The same reading over and over can be `in control`, and no rule can ask for an alarm
  on that.
- A decimal comma in a row that leaves off its last cell. Under `shot,cavity,value,note`, `4,A,10,9` is
  read as 10, with the note 9.
- An option that's given twice, other than `--rule`. It silently takes its last value, so
  `--since 4 --since 5` doesn't judge shot 4.

Five million readings take about 12 seconds and 500 MB to check, with or without `--since`, or 650 MB
from 5,000 files. `status` takes about 3 seconds on them for any window, and 750 MB if it lists them
all as scrap. `freeze` takes about 3 seconds if they're all in the stretch.
