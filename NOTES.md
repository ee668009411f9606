# Notes

## Open questions
- The spec doesn't say whose mean and deviation the capability indices use. They use the frozen
  baseline's, so they describe the good stretch, and don't fall as a cavity drifts.
- The spec doesn't say whether a user's run rules replace the control limits. They don't: the limits
  are always checked.

The spec is silent on these too. In each, `check` can exit with 0 where an engineer would want an alarm.
- **Should a baseline file have a checksum?** It has none. Change `"last": 25` to 39 in the README's
  example, or put a digit before a variance, and alarms vanish. With one, files that are already
  frozen would have to be frozen again or stay unchecked.
- **Should a last line with no line break be refused?** It's read, as CSV allows. So in a file that's
  cut short or still being written, 25.438 can be judged, or frozen, as 25.43. Refusing it would also
  refuse some editors' and gauges' whole files.
- **Can the machine's shot counter be reset?** It's assumed not. After a reset, shots up to the
  stretch's end count as `earlier` and aren't judged, however far out they are. Allowing it takes a
  time column, or a way to say that a whole file is later.
- **Is `check` run on one file for each shift?** It remembers nothing, so a run of 12 that's split 6
  and 6 between two files raises no `7 same-side`. It could take several files, or keep a history.
- **Should a cavity that's no longer measured be `NOT JUDGED`?** One later reading is enough to be in
  control, even if the other cavities go on for many shots. The `later` column shows it.

## Rules that must always hold
1. A reading exactly on a limit is inside it, and one exactly on the mean is on neither side.
   Rounding never tips a reading across.
2. A cavity's mean and deviation are exactly those of its own readings in the stretch that I chose.
3. New readings never move a baseline, and no command changes a baseline's file.
4. Whenever readings complete one of my patterns I get an alarm, and never otherwise.
5. Every alarm names the cavity, the rule and the readings behind it, and no others.
6. A cavity that couldn't be judged is never reported as being in control.
7. A capability index never looks better than it is.
8. Each row's reading goes to its own cavity, whose readings are in shot order, one for each shot.
9. None of my rules is dropped, and the control limits are always checked.
10. A printed limit gives the same verdict as the true one, for a reading with no more places.
11. In a file that's accepted, every line after the header is read as one reading, or is blank.

## Other rules
- Columns are found by name, in any case and order, and others are ignored, whatever they're called.
  A header that names `shot`, `cavity` or `value` twice is refused.
- A blank row is skipped. Any other has to have as many cells as the header.
- Spaces around a cell are dropped, including no-break and other Unicode ones. A quoted cell can have
  none outside its quotes, and an unquoted one can't hold a quote, even in an ignored column.
- No cell may hold a line break (an LF or a CR), in any column or in the header, so a real note of two
  lines is refused too. The message gives the line where that cell starts.
- The file has to be UTF-8, with commas between cells, a point in decimals, and LF or CR LF after a
  line.
- A shot is a whole number from 0, and gives the order of production. Rows may come in any order.
- One bad row refuses the whole file. So does a blank value, an exponent such as 1e-3, or a second
  reading for the same cavity and shot.
- Cavities are told apart by their exact names, so `1` isn't `01`. They're listed in the order that
  the frozen readings first named them, and then come any new ones.
- The stretch includes both of its ends, and can't end after the last shot in the readings.
- `freeze` refuses a file name that's taken. It saves nothing if no cavity is usable, and otherwise
  saves them all, with the reason for each one that isn't.
- A baseline file is refused as damaged unless each cavity's count and places give the denominators
  of its mean and variance, and its count agrees with whether it's too short. So its fractions can't
  be reduced by hand. There's no limit on the places that real readings may have.
- `check` judges only shots after the stretch, and counts the rest as `earlier`. So shot numbers have
  to keep rising after the stretch, even if the machine's counter is reset.
- `check` remembers nothing between runs, so a pattern is only found within one file.
- "In a row" counts a cavity's readings, so a shot that wasn't measured doesn't end a run.
- "2 of 3" is raised by a reading that counts, as soon as there are two, even with no third yet.
- A rule that's given twice is printed with its first spelling, and the control limits come first.
- Overlapping matches of one rule make one alarm, which gives the shot that first completed it.
- A cavity that isn't in the baseline, or has no later readings, is `NOT JUDGED`.
- Means, deviations and limits are printed with two more places than the baseline's readings have.
- An alarm prints the mean as it would a limit: rounded down for a run above it, and up for a run
  below. So its last digit can differ from the one in `show`.
- `capability` has no target, so a low index doesn't change its exit code.
