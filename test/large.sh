#!/bin/sh
# Runs each command on half a million readings: 32 cavities, of which one steps up near the end.
set -eu

. "$(dirname "$0")/helpers.sh"

awk 'BEGIN {
  print "shot,cavity,value"
  for (shot = 1; shot <= 16000; shot++)
    for (cavity = 1; cavity <= 32; cavity++)
      printf "%d,%d,25.%03d\n", shot, cavity,
        400 + cavity + shot % 3 + (cavity == 17 && shot > 15000 ? 3 : 0)
}' > readings.csv

expect_exit 0 freeze readings.csv --from 1 --to 3000 -o base.json
grep -q '^17  *3000  25.41800  0.00082  *25.41556  *25.42044$' out

# A stretch of all the readings takes in the step, and a third of the readings after it are strays.
expect_exit 0 freeze readings.csv --from 1 --to 16000 -o all.json
echo "drift: warning: cavity 17 has 333 of 16000 readings beyond its own limits," \
  "the farthest at shot 15002: 25.422" | cmp - err

expect_exit 0 capability base.json --lower 25.39 --upper 25.45
grep -q '^17  *3000  12.245  11.429  13.061  11.429$' out

expect_exit 1 check base.json readings.csv
test "$(grep -c 'in control$' out)" = 31
grep -q '^17 .* OUT OF CONTROL: 670 alarms, starting at shot 15001$' out
cp out unsplit

# Its three long runs are still going at shot 15501, and 333 readings from there on are out of limits.
expect_exit 1 check base.json readings.csv --since 15501
test "$(grep -c ' 15500  *500  in control$' out)" = 31
grep -q '^17  *15500  *500  OUT OF CONTROL: 336 alarms, starting at shot 15501$' out

# The same cavity has drifted, whether its window is short or has all of its later readings.
expect_exit 1 status base.json readings.csv --upper 25.434
test "$(grep -c ' 0  steady$' out)" = 31
grep -q '^17  *15981-16000  25.42095  *0.00295  *3.62  *5.269  *0  DRIFTED up on its own$' out

expect_exit 1 status base.json readings.csv --latest 13000 --beyond 0.25 --upper 25.433
test "$(grep -c 'steady$' out)" = 31
grep -q '^17  *3001-16000  25.41823  *0.00023  *0.29  .* 0  DRIFTED up on its own$' out
grep -q '^32  *3001-16000 .* 4333  steady$' out

# If a window's readings were all scaled to the longest one's places, this would take many minutes.
awk 'BEGIN {
  printf "shot,cavity,value\n16001,1,25.4"
  for (place = 0; place < 50000; place++) printf "1"
  print ""
  for (shot = 16002; shot <= 300000; shot++) printf "%d,1,25.%03d\n", shot, 401 + shot % 3
}' > long.csv

expect_exit 3 status base.json long.csv --latest 284000 --upper 25.45
grep -q '^1  *16001-300000  25.40200 .* 0  steady$' out

# The same readings, in a file for each of 400 shifts, get the same report.
awk -F, 'NR == 1 { header = $0; next }
  { file = sprintf("shift-%03d.csv", int(($1 - 1) / 40)) }
  file != current { close(current); current = file; print header > file }
  { print > file }' readings.csv

expect_exit 1 check base.json shift-*.csv
cmp out unsplit
