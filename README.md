# drift

An injection mold makes several parts at once, one in each cavity. `drift` tells a quality engineer
which cavity has stopped making parts as it used to. It compares each cavity's measurements with those
from a time when production was good. It never uses floating point, so a borderline reading is judged
exactly.

- A **shot** is one cycle of the machine. Shots are numbered in order, over the mold's whole life.
- A **reading** is the measurement of one cavity's part at one shot. You keep readings in CSV files
  with the columns `shot`, `cavity` and `value`, where a value is a plain decimal of any length.
- The **stretch** is a range of shots that you choose as good production.
- A cavity's **baseline** is the mean and standard deviation of its readings in the stretch. Its
  **control limits** lie three deviations either side of that mean.

## Running it

Build the program with `stet release -o out/drift`, and run these examples from the project's folder.

### Freeze a baseline, once

`freeze` works out each cavity's baseline, and saves them all in a new file that no command changes.

```
$ out/drift freeze examples/caps.csv --from 1 --to 25 -o caps.json
Baseline: shots 1 to 25

cavity  readings      mean       sd  lower limit  upper limit
1             25  25.40100  0.00818     25.37646     25.42554
2             25  25.41096  0.00708     25.38973     25.43219
3             25  25.39016  0.00674     25.36995     25.41037
4             25  25.39820  0.00815     25.37376     25.42264
```

`out/drift show caps.json` prints that table again, and
`out/drift capability caps.json --lower 25.36 --upper 25.44` prints the capability indices, which say
how well each baseline fits the part's tolerance.

### Check for alarms, each day

`check` judges the readings after the stretch. It raises an alarm for a reading beyond a control limit,
and for any pattern that a rule describes, such as seven readings in a row on one side of the mean.

```
$ out/drift check caps.json examples/caps.csv --rule '7 same-side' --rule '6 trending'
Baseline: shots 1 to 25. Only later shots are judged.
Rules: control limits, 7 same-side, 6 trending

ALARM cavity 2, shot 29: 1 reading above mean + 3 sd (25.43219)
  shot 29: 25.438

ALARM cavity 3, shot 32: 7 in a row above the mean (25.39016)
  shot 26: 25.398, shot 27: 25.395, shot 28: 25.399, shot 29: 25.399, shot 30: 25.402
  shot 31: 25.403, shot 32: 25.401, shot 33: 25.399, shot 34: 25.402, shot 35: 25.410
  shot 36: 25.407, shot 37: 25.409, shot 38: 25.401, shot 39: 25.413, shot 40: 25.408
ALARM cavity 3, shot 39: 1 reading above mean + 3 sd (25.41037)
  shot 39: 25.413

cavity  earlier  later  verdict
1            25     15  in control
2            25     15  OUT OF CONTROL: 1 alarm, starting at shot 29
3            25     15  OUT OF CONTROL: 2 alarms, starting at shot 32
4            25     15  in control
```

To see only what's new, add `--since` with the first shot that you haven't looked at yet. With
`--since 31`, cavity 2's alarm is old news, and only cavity 3 is out of control.

### See how far each cavity has moved

`status` compares the mean of each cavity's latest readings with its baseline. If you give it a
tolerance, it also lists the scrap, which is every reading after the stretch that's out of tolerance.

```
$ out/drift status caps.json examples/caps.csv --latest 10 --lower 25.36 --upper 25.435
Baseline: shots 1 to 25. Tolerance: at least 25.36, at most 25.435

OUT OF TOLERANCE cavity 2
  shot 29: 25.438

Latest 10 readings, threshold 1 sd. Whole mold moved: 0.00240

cavity  shots      mean     moved  in sd    Cpk  out  verdict
3       31-40  25.40530   0.01514   2.25  2.110    0  DRIFTED up on its own
4       31-40  25.40230   0.00410   0.51  1.047    0  steady
1       31-40  25.40340   0.00240   0.30  1.595    0  steady
2       31-40  25.40980  -0.00116  -0.17  0.786    1  steady
```

**`steady` is only about the mean, so `check` is still needed.** Cavity 2 is steady here, though
`check` finds it out of control.

### Files and exit codes

`freeze`, `check` and `status` read several files as one, in the order given, so
`check caps.json mon.csv tue.csv` finds a run across a shift change. One of the files may be `-`, for
standard input. A file with a zero byte in it, as a power cut can leave, is refused.

The exit code is 0 if all is well, 1 for an alarm, a drift or scrap, 2 for an error, and otherwise 3 if
some cavity couldn't be judged. A bad capability index never changes it, even a negative one.

## How it judges

### Baselines and limits

- **A reading exactly on a limit is inside it. One exactly on the mean is on neither side,** so it
  ends a run. A reading equal to the one before it ends a trend.
- The deviation is the sample standard deviation (n − 1) of the cavity's readings in the stretch.
- A cavity with fewer than 20 readings there (`--min-readings`), or with no variation, gets no limits
  and no indices. It's reported as `NOT JUDGED`, with the reason.
- Rounding is only for printing. An upper limit is rounded down and a lower one up, so a reading with
  no more places than the printed limit is beyond it just when it's beyond the true one.
- Cpk is the distance from the baseline's mean to the nearer tolerance limit, over three deviations,
  and is negative if the mean is outside. Cpl and Cpu are the two sides, and Cp is the tolerance's
  width over six deviations. All are rounded down. One tolerance limit is enough, except for Cp.
- The baseline file has a checksum (CRC-64), and every command refuses the file if what it says has
  changed. Other indentation or line endings don't count. An older file with no checksum opens with a
  warning. To give it one, freeze the same readings again under a new name.

### A bad reading in the stretch

One mistyped reading can make a cavity's deviation so large that its drift goes unseen. So once `freeze`
has saved, it warns on standard error of each cavity that has readings in the stretch beyond its own
control limits. It names the one that's farthest from the mean, or the earliest on a tie. If that
reading is wrong, correct or delete its row, and freeze again under a new name.

**Good production gets this warning by chance too, and a stretch of thousands of readings nearly always
will.** So the reading stays in the baseline, and the warning doesn't change the exit code.

### The rules of `check`

The control limits are always checked. With no `--rule`, so are `2 of 3 beyond 2`, `4 of 5 beyond 1`
and `8 same-side`. **Giving any `--rule` replaces those three.** The second line of each report names
the rules that it used, with yours as you typed them.

| Rule | Raises an alarm for |
|-|-|
| `7 above`, `7 below`, `7 same-side` | 7 readings in a row on one side of the mean |
| `3 above 1.5`, `3 below 1.5`, `3 beyond 1.5` | 3 in a row more than 1.5 deviations out, on one side |
| `10 of 11 same-side`, `2 of 3 beyond 2` | either kind, met by so many of the latest readings |
| `6 rising`, `6 falling`, `6 trending` | 6 in a row, each higher than the last, or each lower |

`--since` has to be after the stretch. Readings before that shot are counted under `earlier` and raise
no alarm, and a cavity with none from that shot on is `NOT JUDGED`. **Keep giving `check` the older
files,** because their readings still count toward a pattern that a new one completes. So a run that
you've seen is reported again if it keeps going, at the first new shot that completes its pattern.

### The verdicts of `status`

- A cavity's window is its last 20 readings after the stretch (`--latest`). With fewer, it's
  `NOT JUDGED`. Its move is the window's mean minus its frozen mean.
- It's `DRIFTED` if its move is larger than its threshold, which is 1 of its frozen deviations
  (`--beyond`). One that's exactly on it is `steady`. The largest move in deviations comes first.
- The whole mold's move is the middle one of the judged cavities' moves, and takes three of them. For
  an even count, it's whichever of the middle two is nearer zero, or zero if they go opposite ways.
- A cavity drifted `with the mold` if the gap between its move and the mold's is at most its threshold,
  and at most half its own move. Otherwise it drifted `on its own`.
- Scrap is listed, and counted under `out`, even if it's before the window or its cavity isn't judged.
- `Cpk` is the window's own, where `capability` gives the baseline's.

## Known limits

A verdict is only as good as the files and options that it's given. Each of these can hide an alarm, a
drift or scrap:

- Bad readings widen the limits that they're judged by, so they can escape `freeze`'s warning. A cavity
  with 10 readings or fewer never gets it, and nor does one with the same bad value in 3 of its 25.
- The checksum guards against slips and not forgery, since anyone can replace it or take it out. Without
  it, a changed digit in a baseline's numerators or stretch isn't noticed.
- A file of readings that's cut short between two lines isn't noticed. A cut anywhere else leaves it
  with no last line break, which gets a warning on standard error.
- If the shot counter is reset, readings aren't judged until their shots are past the stretch again.
- `check` remembers nothing between runs. It misses a pattern that starts in a file that it wasn't
  given, or before the stretch has ended.
- A cavity whose readings stop before the others' is judged on the later ones that it has. `check`
  needs only one.
- A reading before `--since` raises no alarm even if you never saw it, as when its file came in late.
- A stuck gauge can be `in control`, and no rule can ask for an alarm on the same reading over and over.
- A decimal comma passes in a row that leaves off its last cell. Under `shot,cavity,value,note`,
  `4,A,10,9` is read as 10, with the note 9.
- An option that's given twice, other than `--rule`, silently takes its last value. So
  `--since 4 --since 5` doesn't judge shot 4.

Five million readings take about 12 seconds and 500 MB to check, or 650 MB from 5,000 files. `freeze`
and `status` each take about 3 seconds on them, and `status` takes 750 MB if they're all scrap.

## What's proved, and what's only tested

`stet prove` proves these for every input:

- **Readings.** Once a file is split into rows, each one after the header is read once, by the header's
  columns. Unless it's blank, its exact value goes to the cavity that it names and to no other. Only
  blank rows are skipped above the header, and none is taken for it. A file with a zero byte, or a line
  break inside a cell, is never accepted.
- **Several files.** Each is read once. If they're accepted, each cavity gets its own readings from all
  of them, in shot order and one for each shot, however they were split among the files.
- **Baselines.** A cavity's mean and variance are exactly those of its own readings in the stretch, and
  it has none just when those are too few or all equal. Later readings change no baseline.
- **The baseline file.** `freeze` saves the baselines of the readings and the stretch that it was
  given, and the program only ever writes a new file. Once a file's JSON is read, it's accepted just
  when it matches its checksum, if it has one, and each cavity's count and places fit its baseline.
  What `freeze` makes always passes both checks.
- **The warning.** Once `freeze` has saved, and never otherwise, it warns once of each cavity that has a
  frozen reading beyond its limits, and of no other. It finds the right count and farthest reading.
- **Ties.** A reading is beyond a limit just when it's strictly farther from the mean, on that side. A
  rounded limit gives the same verdict, for any reading with no more places than it has.
- **Rules.** The rules that your words ask for are all checked, once each, along with the control limits
  and nothing else.
- **Alarms.** Every pattern after the stretch has an alarm, with its cavity and its rule. Each alarm is
  about one whole run, which no other alarm of that rule repeats. It gives the shot that first completed
  the pattern, and lists just the readings that count, after the one that a trend started from.
- **Verdicts.** A cavity is in control just when it has a baseline and later readings, and they
  complete no pattern. `check` reports that all is well only if every cavity is in control. In both
  `check` and `status`, a cavity that isn't judged gets the right reason.
- **`--since`.** Alarms and verdicts go by the patterns that are completed from that shot on. An alarm
  lists older readings only as far back as its first such pattern reaches. A shot is refused just when
  it isn't after the stretch, and the first one after it changes no alarm, count or exit code. Say
  yesterday's check had all the readings up to some shot, and today's has those too, with the same rules
  and `--since` the next shot. Then one or both find a cavity out of control just when a single check would.
- **Capability.** Cp, Cpl and Cpu are the exact values rounded down to three places, and Cpk is the
  lesser side, for a baseline or a window. There's no index for a tolerance limit that wasn't given.
- **Drift.** `status` judges a cavity just when it has a baseline and a full window, and calls it
  drifted, or `with the mold`, just as described above. `in sd` is its exact move in deviations, rounded
  away from zero. No cavity is left out of the ranking.
- **The mold's move.** It's the middle move, as described above. Unless it's zero, more than half of
  the judged cavities moved at least that far, the same way. That's before it's rounded for printing.
  The proof supposes that comparing any two of the moves finishes, which is only tested.
- **Scrap.** A cavity's scrap is just its own later readings that are out of tolerance. `status` reports
  that all is well just when every cavity is judged and steady, and has no scrap.

The proofs stop at the text that comes in and goes out, and are about calls that return. The rest is
only tested, by `stet test --scripts`. The tests check that:

- The options reach the right command, and the program exits with that command's code.
- Each file is read whole and split into the right rows and cells, and a well-formed one is accepted,
  with blank rows anywhere in it. A refusal names the right file and line.
- A baseline's JSON reads back, even after a crash or two runs at once. A change to what it says
  changes its checksum, and a change to its layout doesn't.
- All that's printed has the right words, with the cavities in the right order, and each number in its
  place and rounded the right way. A cut file or a missing checksum gets its warning.
- The default rules are Western Electric's.
- Each command finishes without a panic.

The alarms, and all that `status` prints, are also compared with plain models on generated readings.
That a usable baseline's variance is positive is checked at run time.

A module's tests are beside it in src/, and each command's are in src/end_to_end/. The scripts in test/
run the built program.
