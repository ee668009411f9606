#!/bin/sh
# Tries the built program, $PROGRAM, on real files and pipes. It runs in an empty folder.
set -eu

. "$(dirname "$0")/helpers.sh"

printf 'shot,cavity,value\n1,A,9.9\n2,A,10.0\n3,A,10.1\n' > good.csv
cat good.csv | expect_exit 0 freeze - --from 1 --to 3 --min-readings 3 -o base.json
cp base.json first.json
expect_exit 2 freeze good.csv --from 1 --to 2 --min-readings 2 -o base.json
expect_text err 'already exists'

expect_exit 0 show base.json
expect_text out '9.700       10.300'

printf 'shot,cavity,value\n4,A,10.3\n' | expect_exit 0 check base.json -
printf 'shot,cavity,value\n4,A,10.3000000000000000001\n' | expect_exit 1 check base.json -
expect_text out 'ALARM cavity A, shot 4: 1 reading above mean + 3 sd (10.300)'
expect_exit 3 check base.json good.csv

cmp base.json first.json

sed 's/"last": 3/"last": 39/' base.json > edited.json
expect_exit 2 check edited.json good.csv
expect_text err "doesn't match its checksum"

# It would take hours to print a limit with so many places.
sed 's/"places": 1,/"places": 100000000,/' base.json > damaged.json
expect_exit 2 show damaged.json
expect_text err 'is damaged'

expect_exit 0 --help
expect_text out usage
