#!/bin/sh
# Tries the built program, $PROGRAM, on real files and pipes. It runs in an empty folder.
set -eu

# Runs the program, saves what it prints in the files out and err, and checks its exit code.
expect_exit() {
  expected_code=$1
  shift
  code=0
  "$PROGRAM" "$@" > out 2> err || code=$?
  if [ "$code" != "$expected_code" ]; then
    echo "$*: expected exit code $expected_code, but got $code: $(cat err)"
    exit 1
  fi
}

expect_text() {
  grep -qF -- "$2" "$1" || { echo "expected '$2' in $1, but got: $(cat "$1")"; exit 1; }
}

printf 'shot,cavity,value\n1,A,9.9\n2,A,10.0\n3,A,10.1\n' > good.csv
cat good.csv | expect_exit 0 freeze - --from 1 --to 3 --min-readings 3 -o base.json
cp base.json first.json
expect_exit 2 freeze good.csv --from 1 --to 2 --min-readings 2 -o base.json
expect_text err 'already exists'

expect_exit 0 show base.json
expect_text out '9.700       10.300'

cmp base.json first.json

expect_exit 0 --help
expect_text out usage
