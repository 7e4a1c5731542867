#!/bin/sh
# Tests the output and exit codes of the built program, $PROGRAM. It runs in an empty folder.
set -eu

examples=$(dirname "$0")/../examples
cp "$examples"/*.json .

# Runs the program, saves what it prints in the files out and err, and checks its exit code.
expect_exit() {
  expected_code=$1
  shift
  code=0
  "$PROGRAM" "$@" > out 2> err || code=$?
  if [ "$code" != "$expected_code" ]; then
    echo "$*: expected exit code $expected_code, but got $code: $(cat err)"
    exit 1
  fi
}

expect_text() {
  grep -qF -- "$2" "$1" || { echo "expected '$2' in $1, but got: $(cat "$1")"; exit 1; }
}

expect_exit 0 plan.json record.json --as-of 2027-01-08
diff "$examples/explanation.txt" out

expect_exit 0 plan.json record.json --as-of 2027-01-08 --show json
expect_text out '"owed": 7886.17'

expect_exit 1 plan.json record.json --as-of 2027-04-01
expect_text err 'has no increase for 2027'

expect_exit 2 plan.json missing --as-of 2027-01-08
expect_text err 'no such file or folder'

# Output that was lost mustn't look like success.
if [ -w /dev/full ]; then
  code=0
  "$PROGRAM" plan.json record.json --as-of 2027-01-08 > /dev/full 2> err || code=$?
  [ "$code" = 3 ] || { echo "a full disk: expected exit code 3, but got $code"; exit 1; }
  expect_text err 'the output is incomplete'
fi

expect_exit 0 --help
expect_text out usage
