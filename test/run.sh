#!/bin/sh
# Tests the output and exit codes of the built program, $PROGRAM. It runs in an empty folder.
# inputs.sh and outputs.sh test the runs whose files overlap.
set -eu

# Runs a command, saves what it prints in the files out and err, and checks its exit code.
expect_exit() {
  expected_code=$1
  shift
  code=0
  "$@" > out 2> err || code=$?
  if [ "$code" != "$expected_code" ]; then
    echo "$*: expected exit code $expected_code, but got $code: $(cat err)"
    exit 1
  fi
}

expect_text() {
  grep -qF -- "$2" "$1" || { echo "expected '$2' in $1, but got: $(cat "$1")"; exit 1; }
}

printf 'From a@example.com Mon Feb  1 09:00:00 2027\nSubject: Merger\n\n' > in.mbox
expect_exit 0 "$PROGRAM" in.mbox --review review.csv
expect_text out 1,,,Merger,merger

if [ -w /dev/full ]; then
  expect_exit 3 sh -c '"$PROGRAM" in.mbox --review review.csv > /dev/full'
  expect_text err 'the rows are incomplete'
fi

expect_exit 2 "$PROGRAM" missing --review review.csv
expect_text err 'no such file or folder'

expect_exit 0 "$PROGRAM" --help
expect_text out usage
