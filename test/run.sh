#!/bin/sh
set -eu
# Tests the output and exit codes of the built program, $PROGRAM. It runs in an empty folder.

# Runs a command, saves what it prints in the files out and err, and checks its exit code.
expect_exit() {
  expected_code=$1
  shift
  code=0
  "$@" > out 2> err || code=$?
  if [ "$code" != "$expected_code" ]; then
    echo "$*: expected exit code $expected_code, but got $code: $(cat err)"
    exit 1
  fi
}

expect_text() {
  grep -qF -- "$2" "$1" || { echo "expected '$2' in $1, but got: $(cat "$1")"; exit 1; }
}

printf 'school,grade,capacity,enrolled\nAsh,1,20,20\nBirch,1,20,20\n' > seats.csv
printf 'date,student,school,grade\n2026-06-01,zed,Ash,1\n2026-06-09,ann,Birch,1\n' > withdrawals.csv
printf 'date,student,school,grade\n2026-06-04,ann,Ash,1\n' > acceptances.csv
run() { "$PROGRAM" --seats seats.csv --opening-day 2026-08-31 "$@"; }

expect_exit 0 run withdrawals.csv acceptances.csv
expect_text out 'Chain 1: 1 move, 1 family helped, 8 days lost'

expect_exit 1 run withdrawals.csv acceptances.csv acceptances.csv
expect_text out 'ann already has a place at Ash grade 1'

expect_exit 2 run missing
expect_text err 'no such file or folder'

# The example in README.md.
example=$(dirname "$0")/../example
expect_exit 0 "$PROGRAM" --seats "$example/seats.csv" --opening-day 2026-08-24 "$example"/records/*.csv
expect_text out '6 moves by 6 families, in 2 chains and 1 swap, with 59 days lost.'
expect_text out '2026-08-31  Fay moves from Dunmore grade 3 [pushed past opening day]'

expect_exit 0 "$PROGRAM" --help
expect_text out usage
