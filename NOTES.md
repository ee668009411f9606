# Notes

## Rules that must always hold
1. A reading exactly on a limit is inside it, and one exactly on the mean is on neither side.
   Rounding never tips a reading across, so a printed limit gives the same verdict as the true one,
   for a reading with no more places.
2. A cavity's mean and deviation are exactly those of its own readings in the stretch that I chose.
3. New readings never move a baseline, and no command changes a baseline's file. One with a checksum
   is used just as it was frozen, or it's refused.
4. A `freeze` that saves warns of a cavity just when one of its frozen readings is beyond its limits.
5. In a file that's accepted, every line after the header is read as one reading, or is blank. Blank
   rows, wherever they are, never change a baseline, an alarm or a verdict.
6. Each row's reading goes to its own cavity, whose readings are in shot order, one for each shot. How
   the same readings are split among files never changes a baseline, an alarm or a verdict.
7. None of my rules is dropped, and the control limits are always checked.
8. Whenever readings complete one of my patterns I get an alarm, and never otherwise. With `--since`,
   that's whenever a reading from that shot on completes one, even if it began before that shot. Giving
   it the first shot after the stretch changes no alarm, count or exit code.
9. Every alarm names the cavity, the rule and the readings behind it, and no others.
10. A cavity that couldn't be judged, such as one with no reading from the `--since` shot on, is never
    reported as being in control.
11. A capability index never looks better than it is, whether it's a baseline's or a window's, and a
    printed `in sd` never looks smaller than it is.
12. `status` calls a judged cavity drifted just when its exact move passes its threshold. Neither
    rounding nor another cavity's readings can change that.
13. `status` lists every later reading that's out of tolerance under its own cavity, and no other.
14. Unless the mold's move is zero, more than half of the judged cavities moved at least that far, the
    same way.

## Other rules

### Files of readings
- A file has to be UTF-8, with commas between cells, a point in decimals, and LF or CR LF after a line.
  A byte-order mark is only skipped at the very start, so it has to come before any blank rows.
- The header is the first row that isn't blank, and a file with none is refused.
- Columns are found by name, in any case and order, and others are ignored, whatever they're called.
  A header that names `shot`, `cavity` or `value` twice is refused.
- A blank row may have any number of cells, and still counts as a line in messages. Any other row has
  to have as many cells as the header.
- Spaces around a cell are dropped, including no-break and other Unicode ones. A quoted cell can have
  none outside its quotes, and an unquoted one can't hold a quote, even in an ignored column.
- No cell may hold a line break (an LF or a CR), in any column or in the header, so a real note of two
  lines is refused too. The message gives the line where that cell starts.
- The message for zero bytes gives the first one's line, whatever else is wrong with the file, unless
  it isn't UTF-8.
- A shot is a whole number from 0 that fits in 64 bits. Rows may come in any order.
- One bad row refuses the whole file. So does a blank value, an exponent such as 1e-3, or a second
  reading for the same cavity and shot.
- Each of several files has its own header, and one with only a header adds nothing. The first bad file
  refuses the whole run, and is named.
- A cavity and shot that's in two files is refused, even with equal values, and both files are named.
- A file that may be cut short is read or refused just as it would be without that warning.
- Cavities are told apart by their exact names, so `1` isn't `01`. They're listed in the order that
  the frozen readings first named them, and then come any new ones.

### Baselines
- The stretch includes both of its ends, and can't end after the last shot in the readings.
- `freeze` refuses a file name that's taken. It saves nothing if no cavity is usable, and otherwise
  saves them all, with the reason for each one that isn't.
- `freeze` warns of readings beyond their limits before it prints its table, so it does even if the table
  can't be printed. No other command repeats the warning.
- A baseline file is refused as damaged unless each cavity's count and places give the denominators
  of its mean and variance, and its count agrees with whether it's too short. So its fractions can't
  be reduced by hand. Its checksum covers the order of its cavities too.
- Means, deviations and limits are printed with two more places than the baseline's readings have.

### `check`
- A cavity that isn't in the baseline, or has no later readings, is `NOT JUDGED`.
- A bad `--since` is refused before any readings are read. Files from before that shot are still read,
  refused and warned of as usual.
- "In a row" counts a cavity's readings, so a shot that wasn't measured doesn't end a run.
- "2 of 3" is raised by a reading that counts, as soon as there are two, even with no third yet.
- A rule that's given twice is listed twice in the `Rules:` line, but checked once. Its alarms have its
  first spelling, and the control limits come first.
- Overlapping matches of one rule make one alarm.
- An alarm prints the mean as it would a limit: rounded down for a run above it, and up for a run
  below. So its last digit can differ from the one in `show`.

### `status`
- It reads its files as `check` does, and refuses or warns of the same things.
- `--latest` is a whole number from 2 that fits in 64 bits. `--beyond` is a plain decimal above 0, and
  is printed with the places that it was given.
- A window counts a cavity's own readings, so it reaches back over shots that weren't measured, and
  two cavities' windows can cover different shots. The mold's move still comes from them all.
- A cavity that `check` wouldn't judge gets `check`'s reason, even if it also has too few readings.
- Cavities whose moves are the same size in deviations keep `check`'s order, and so do the unjudged
  ones and the `OUT OF TOLERANCE` blocks.
- A window's mean and move are rounded to the nearest, with a tie going up, to the places that `show`
  gives that cavity. The mold's move has the most places of any judged cavity.
- `in sd` has two places. So if `--beyond` has more than that, a steady cavity's can look as if it's
  past the threshold.
- A window whose readings are all equal is judged, but has no Cpk.
