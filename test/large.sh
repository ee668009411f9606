#!/bin/sh
# Runs each command on half a million readings: 32 cavities, of which one steps up near the end.
set -eu

awk 'BEGIN {
  print "shot,cavity,value"
  for (shot = 1; shot <= 16000; shot++)
    for (cavity = 1; cavity <= 32; cavity++)
      printf "%d,%d,25.%03d\n", shot, cavity,
        400 + cavity + shot % 3 + (cavity == 17 && shot > 15000 ? 3 : 0)
}' > readings.csv

"$PROGRAM" freeze readings.csv --from 1 --to 3000 -o base.json > out
grep -q '^17  *3000  25.41800  0.00082  *25.41556  *25.42044$' out

"$PROGRAM" capability base.json --lower 25.39 --upper 25.45 > out
grep -q '^17  *3000  12.245  11.429  13.061  11.429$' out

code=0
"$PROGRAM" check base.json readings.csv > out || code=$?
test "$code" = 1
test "$(grep -c 'in control$' out)" = 31
grep -q '^17 .* OUT OF CONTROL: 670 alarms, starting at shot 15001$' out

# The same readings, in a file for each of 400 shifts, get the same report.
awk -F, 'NR == 1 { header = $0; next }
  { file = sprintf("shift-%03d.csv", int(($1 - 1) / 40)) }
  file != current { close(current); current = file; print header > file }
  { print > file }' readings.csv

code=0
"$PROGRAM" check base.json shift-*.csv > split || code=$?
test "$code" = 1
cmp out split
