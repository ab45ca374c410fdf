#!/bin/sh
# Tests the output and exit codes of the built program, $PROGRAM. It runs in an empty folder.
set -eu

# Runs a command, saves what it prints in the files out and err, and checks its exit code.
expect_exit() {
  expected_code=$1
  shift
  code=0
  "$@" > out 2> err || code=$?
  if [ "$code" != "$expected_code" ]; then
    echo "$*: expected exit code $expected_code, but got $code: $(cat err)"
    exit 1
  fi
}

expect_text() {
  grep -qF -- "$2" "$1" || { echo "expected '$2' in $1, but got: $(cat "$1")"; exit 1; }
}

printf 'From a@example.com Mon Feb  1 09:00:00 2027\nSubject: Merger\n\n' > in.mbox
expect_exit 0 "$PROGRAM" in.mbox --review review.csv
expect_text out 1,,,Merger,merger

ln -s in.mbox link.csv
expect_exit 2 "$PROGRAM" in.mbox --review link.csv
expect_text err 'would overwrite the archive'

ln in.mbox second_name.csv
expect_exit 2 "$PROGRAM" in.mbox --review second_name.csv
expect_text err 'would overwrite the archive'

expect_exit 2 sh -c '"$PROGRAM" in.mbox --review out.csv > out.csv'
expect_text err 'the review list would overwrite the rows'
[ ! -s out.csv ] || { echo "out.csv was written"; exit 1; }

cp in.mbox before
expect_exit 2 sh -c '"$PROGRAM" in.mbox --review review.csv 2>> in.mbox'
cmp before in.mbox

echo isin,ticker,shares > held.csv
cp held.csv before
expect_exit 2 sh -c '"$PROGRAM" in.mbox --holdings held.csv 2>> held.csv'
cmp before held.csv

if [ -w /dev/full ]; then
  expect_exit 3 sh -c '"$PROGRAM" in.mbox --review review.csv > /dev/full'
  expect_text err 'the rows are incomplete'
fi

expect_exit 2 "$PROGRAM" missing --review review.csv
expect_text err 'no such file or folder'

expect_exit 0 "$PROGRAM" --help
expect_text out usage
