# Notes

## Rules that must always hold
1. A reading exactly on a limit is inside it, and one exactly on the mean is on neither side.
   Rounding never tips a reading across.
2. A cavity's mean and deviation are exactly those of its own readings in the stretch that I chose.
3. New readings never move a baseline, and no command changes a baseline's file.
4. Whenever readings complete one of my patterns I get an alarm, and never otherwise. With `--since`,
   that's whenever a reading from that shot on completes one, even if it began before that shot.
5. Every alarm names the cavity, the rule and the readings behind it, and no others.
6. A cavity that couldn't be judged is never reported as being in control.
7. A capability index never looks better than it is, whether it's a baseline's or a window's.
8. Each row's reading goes to its own cavity, whose readings are in shot order, one for each shot.
9. None of my rules is dropped, and the control limits are always checked.
10. A printed limit gives the same verdict as the true one, for a reading with no more places.
11. In a file that's accepted, every line after the header is read as one reading, or is blank.
12. How the same readings are split among files never changes a baseline, an alarm or a verdict.
13. A baseline with a checksum is used just as it was frozen, or it's refused.
14. `status` calls a judged cavity drifted just when its exact move passes its threshold. Neither
    rounding nor another cavity's readings can change that.
15. `status` lists every later reading that's out of tolerance under its own cavity, and no other.
16. A printed `in sd` never looks smaller than it is.
17. A cavity with no reading from the `--since` shot on is never reported as being in control.
18. If `--since` is the first shot after the stretch, the alarms, the counts and the exit code are just
    those of `check` without it.
19. A `freeze` that saves warns of a cavity just when one of its frozen readings is beyond its limits.
20. Unless the mold's move is zero, more than half of the judged cavities moved at least that far, the
    same way.
21. Blank rows, wherever they are, never change a baseline, an alarm or a verdict.

## Other rules
- Columns are found by name, in any case and order, and others are ignored, whatever they're called.
  A header that names `shot`, `cavity` or `value` twice is refused.
- A blank row is skipped, above or below the header, whatever its number of cells. It still counts as a
  line in messages. Any other row has to have as many cells as the header.
- The header is the first row that isn't blank, and a file with none is refused.
- Spaces around a cell are dropped, including no-break and other Unicode ones. A quoted cell can have
  none outside its quotes, and an unquoted one can't hold a quote, even in an ignored column.
- No cell may hold a line break (an LF or a CR), in any column or in the header, so a real note of two
  lines is refused too. The message gives the line where that cell starts.
- The file has to be UTF-8, with commas between cells, a point in decimals, and LF or CR LF after a
  line.
- A byte-order mark is only skipped at the very start of a file, so it has to come before any blank rows.
- A file of readings with a zero byte anywhere is refused. The message gives the first one's line,
  whatever else is wrong with the file, unless it isn't UTF-8.
- A shot is a whole number from 0, and gives the order of production. Rows may come in any order.
- One bad row refuses the whole file. So does a blank value, an exponent such as 1e-3, or a second
  reading for the same cavity and shot.
- Several files are read as one, with all their rows in the order given. Each has its own header, and
  one with only a header adds nothing. The first bad file refuses the whole run, and is named.
- A cavity and shot that's in two files is refused, even with equal values, and both files are named.
  `-` can be given only once.
- A file of readings that doesn't end in a line break gets a warning that it may be cut short. It's
  read or refused just as it would be without the warning.
- Cavities are told apart by their exact names, so `1` isn't `01`. They're listed in the order that
  the frozen readings first named them, and then come any new ones.
- The stretch includes both of its ends, and can't end after the last shot in the readings.
- `freeze` refuses a file name that's taken. It saves nothing if no cavity is usable, and otherwise
  saves them all, with the reason for each one that isn't.
- `freeze` warns of readings beyond their limits before it prints its table, so it does even if the table
  can't be printed. No other command repeats the warning.
- A baseline file is refused as damaged unless each cavity's count and places give the denominators
  of its mean and variance, and its count agrees with whether it's too short. So its fractions can't
  be reduced by hand. There's no limit on the places that real readings may have.
- A baseline file is also refused as damaged if it doesn't match its checksum. That covers all that it
  says and the order of its cavities, but not how the JSON is laid out. A file with no checksum is
  taken for an older one, and opens with a warning.
- `check` judges only shots after the stretch, and counts the rest as `earlier`. Shot numbers are the
  mold's lifetime count, and are never reset.
- `--since` has to be after the stretch, and to fit in 64 bits as any shot does. A bad one is refused
  before any readings are read.
- Readings before `--since` are counted as `earlier` too, and raise no alarm. Their files are still
  read, refused and warned of as usual. Readings up to the stretch's end never count toward a pattern.
- `check` remembers nothing between runs, so a pattern is only found within the files of one run.
- "In a row" counts a cavity's readings, so a shot that wasn't measured doesn't end a run.
- "2 of 3" is raised by a reading that counts, as soon as there are two, even with no third yet.
- A rule that's given twice is listed twice in the `Rules:` line, but checked once. Its alarms have its
  first spelling, and the control limits come first.
- Overlapping matches of one rule make one alarm, which gives the shot that first completed it. With
  `--since`, only matches that are completed from that shot on make up an alarm. So it gives the first
  of those, and lists older readings only as far back as that match reaches.
- A cavity that isn't in the baseline, or has no later readings, is `NOT JUDGED`. Any other with a
  usable baseline is judged on the later readings that it has, however few.
- Means, deviations and limits are printed with two more places than the baseline's readings have.
- An alarm prints the mean as it would a limit: rounded down for a run above it, and up for a run
  below. So its last digit can differ from the one in `show`.
- `capability` describes the frozen stretch, so its indices don't fall as a cavity drifts. It has no
  target, so a low index doesn't change its exit code.
- `status` reads its files as `check` does, and refuses or warns of the same things.
- `--latest` is a whole number from 2, which has to fit in 64 bits as a shot does. `--beyond` is a plain
  decimal above 0, and is printed with the places that it was given.
- A window counts a cavity's own readings, so it reaches back over shots that weren't measured, and
  two cavities' windows can cover different shots. The mold's move still comes from them all.
- A cavity that `check` wouldn't judge gets `check`'s reason, even if it also has too few readings.
- In `status`, cavities whose moves are the same size in deviations keep `check`'s order, and so do the
  unjudged ones and the `OUT OF TOLERANCE` blocks.
- A window's mean and move are rounded to the nearest, with a tie going up, to the places that `show`
  gives that cavity. The mold's move has the most places of any judged cavity.
- `in sd` is rounded away from zero to two places. So if `--beyond` has more places than that, a steady
  cavity's can look as if it's past the threshold.
- A window whose readings are all equal is judged, but has no Cpk. A low Cpk doesn't change the exit
  code.
