# Reviews

Since these reviews, the bug and gaps 9, 10, 11 and 13 have been dealt with. The owner has kept the
other gaps, and README.md mentions each.

## 2027-01-06, at 4b28f07

One small bug. No wrong alarm, verdict or number was found, and no panic or lost data.

### What was tried
- 2,000 generated molds against an independent exact model, through `freeze`, `check` (with and
  without `--since`), `status` and `capability`. They had ties, negative values, mixed places, missing
  shots, random rules, and rows shuffled among files. All agreed.
- The edges of `--since` and of rules, odd CSV and cavity names, links, pipes, the same file twice, a
  full output device, and eight freezes to one name at once.
- A baseline cut at every byte, or with any one byte dropped or changed. Each was refused as damaged,
  or showed just what it had before.
- Five million readings, 100,000 cavities, 20,000 files, a 1.2 GB file, and a baseline with 1,000
  places. The slowest took 17 s and 1.5 GB: five million readings, a third of them out of limits.

### Bug: a blank row above the header refuses a good file
- **Input:** `(echo ',,'; cat examples/caps.csv) | drift freeze - --from 1 --to 25 -o caps.json`.
  That's how a spreadsheet saves an empty first row. A first line of spaces does the same.
- **Right answer:** the baselines of examples/caps.csv, and exit code 0. NOTES.md says "A blank row is
  skipped". The same rows are skipped below the header, and a wholly empty line is skipped above it.
- **What it did:** `drift: -: the header has no column called shot`, and exit code 2. `check` and
  `status` refuse the file too.

### Gaps for the owner to decide
Each was seen, and ends with exit code 0. caps.json is frozen from shots 1 to 25 of examples/caps.csv.
Cavity A is frozen from 9.9, 10.0 and 10.1 at shots 1 to 3, so its limits are 9.7 and 10.3.

1. **A cavity that's no longer measured still passes.** Drop cavities 2 and 3 from caps.csv after shot
   27, and `check` calls both `in control`, on 2 readings to the others' 15. `status` calls a cavity
   `steady` on shots 31-40 while the others are at 5016-5025.
2. **A file that comes in late raises nothing.** With `4,A,99` and `5,A,10`, `--since 5` says
   `in control`, whether or not shot 4 was ever looked at.
3. **A reset shot counter hides readings.** A new `1,A,99` is `earlier` in `check`, and isn't scrap in
   `status --upper 11`, though shot 1 was frozen as 9.9.
4. **A file that's cut between two lines gets no warning.** The first 113 lines of caps.csv give four
   cavities `in control`.
5. **A pattern is missed if it began in a file that wasn't given, or in the stretch.** `4,A,10.25` and
   `5,A,10.25` raise `2 of 3 beyond 2` with `--since 5`, but the second alone doesn't. Eleven readings
   in a row above the mean, of which five end the stretch, don't raise `8 same-side`.
6. **A baseline with no checksum can be changed.** Take A's out and make its variance `98/1800`, and
   10.5 is `in control`, with just the warning that there's no checksum.
7. **A bad index doesn't change the exit code.** `capability caps.json --upper 25.39` gives every
   cavity a negative Cpk.
8. **An option that's given twice silently takes its last value,** which neither README.md nor NOTES.md
   says. So `--since 4 --since 5` hides `4,A,99`. The first line does show which was used.

On NOTES.md's open question: counting old readings toward a new pattern seems right, since leaving
them out would open gap 5 every morning.

## 2027-01-06, a second review, at 6024888

No new bug. The one above is still there.

### What was tried
- 129,805 cavity names, with control characters, JSON's own punctuation and every character below
  U+20000 but the line breaks. Each was saved and read back exactly, and got its alarm and its drift.
- Baselines frozen by older builds (2e80923 and b22fc95), which show the same numbers today. So do
  ones saved again with a byte-order mark or `\u` escapes. Repeated keys, or two in one file, are refused.
- 60 freezes killed while saving. None left a baseline, and the next freeze worked and cleared up.
- Readings replaced while `check` ran. By a rename, all 150 runs kept their alarm. Rewritten in place,
  a half-written file can pass with no warning, which is gap 4.
- The largest 64-bit number as a shot, a rule's length and `--latest`; negative tolerance limits; and
  the order of ties among 3,000 cavities and 40,000 alarms.
- Odd file names, closed and non-blocking streams, a limit on file size, 5,000 warnings to a slow
  reader, two CSV files joined into one, and the program piped into itself.
- A million readings with a float's 17 digits, under long rules and windows: 10 s at most. The release
  build printed the same as `stet build`'s for `check` and `status`.
- A baseline with one reading of 1,000 places slows `check` of 200,000 ordinary readings from 0.5 s to
  29 s. No gauge gives such a reading, so it isn't counted as a bug.

### More gaps for the owner to decide
Each was seen, and gets no warning. caps.json and cavity A are as above.

9. **One mistyped reading in the stretch spoils a baseline.** In caps.csv, make `10,3,25.401` into
   `10,3,26.401`. `freeze` exits with 0, though that reading is beyond the limit that it prints,
   26.03723. Cavity 3's deviation is 30 times too large, so `status --latest 10` calls it `steady` and
   exits with 0, and `check` reports a run below the mean for a cavity that drifted up.
10. **Giving one rule turns off the three default ones,** as README.md implies, and the report doesn't
    say which rules it used. `check caps.json examples/caps.csv --since 40` raises four alarms. Add
    `--rule '6 trending'`, and every cavity is `in control`, with exit code 0.
11. **Half a mold can pass for the whole of it.** Freeze four cavities like A, and give two of them 10.2
    and the other two 10, at shots 4 and 5. `status --latest 2` says that the first two
    `DRIFTED up with the mold`, and that the whole mold moved 0.100, which no cavity did. That follows
    README.md, but points at the machine when two cavities may be at fault.
12. **A stuck gauge is `in control`.** 100 readings in a row of 25.401, which is cavity 1's mean, raise
    nothing, and no kind of rule could ask for an alarm on them.
13. **A block of zero bytes, as a power cut can leave, can swallow rows.** Take the header
    `time,shot,cavity,value`, and rows like `2027-01-06T08:00:00,1000,A,10.0` up to shot 1399, with 99.0
    at shot 1200. Zero the file's second 4,096 bytes. They're read as part of one ignored `time` cell, so
    128 rows vanish, and A is `in control`, with exit code 0.
14. **A decimal comma can pass in a row that leaves off its last cell.** Under `shot,cavity,value,note`,
    `4,A,10,9` is 10 with the note 9, and is `in control`, where 10.9 would raise an alarm.
