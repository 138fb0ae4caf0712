#!/bin/sh
# Tests the output and exit codes of the built program, $PROGRAM. It runs in an empty folder.
set -eu

# Runs a command, saves what it prints in the files out and err, and checks its exit code.
expect_exit() {
  expected_code=$1
  shift
  code=0
  "$@" > out 2> err || code=$?
  if [ "$code" != "$expected_code" ]; then
    echo "$*: expected exit code $expected_code, but got $code: $(cat err)"
    exit 1
  fi
}

expect_text() {
  grep -qF -- "$2" "$1" || { echo "expected '$2' in $1, but got: $(cat "$1")"; exit 1; }
}

cp "$(dirname "$0")"/../sample/* .

# One of the sample's advisories is flagged.
expect_exit 1 "$PROGRAM" decode season.txt
expect_text err 'advisory 003, hour 24, SE: flagged'
expect_text out '202607  004   2027-01-06 18:00    48  22.1S  171.9W   *90   120   *70'

expect_exit 1 "$PROGRAM" compare season.txt
expect_text out 'The readers agree on every field of 4 advisories.'

expect_exit 1 "$PROGRAM" shifts season.txt towns.csv
expect_text out 'Tubou       002   2h46 earlier'

grep -v Suva out > without_suva
expect_exit 1 "$PROGRAM" shifts season.txt towns.csv --lasting 60
cmp out without_suva

expect_exit 1 "$PROGRAM" verify season.txt towns.csv
expect_text out 'Labasa      001   0h56 too late  8h59'

expect_exit 1 "$PROGRAM" verify season.txt towns.csv --summary
expect_text out 'all towns   2      0h39        0       1             8'

# A table that's cut short would read as calm weather, so losing output is an error.
if [ -w /dev/full ]; then
  expect_exit 2 sh -c '"$0" winds season.txt towns.csv > /dev/full' "$PROGRAM"
  expect_text err 'the output is incomplete'
fi

expect_exit 2 "$PROGRAM" decode missing
expect_text err 'no such file or folder'

expect_exit 0 "$PROGRAM" --help
expect_text out usage
