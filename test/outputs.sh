#!/bin/sh
# Sends the rows to a file, and names that file in each way. Nothing may be lost: either both outputs
# arrive, or the run exits with 2 and writes nothing.
set -eu

fail() { echo "$1"; exit 1; }

printf 'From a@b\nSubject: Merger\n\nFrom a@b\nSubject: Lunch\n\n' > in.mbox
echo earlier > out.csv
ln out.csv second_name.csv
ln -s out.csv link.csv
ln -s /dev/stdout stdout_link
ln -s . here

# Sends the rows to out.csv by the redirection $2, with the review list at $1. Afterward, out.csv
# has to hold $3.
expect_refusal() {
  code=0
  sh -c "\"\$PROGRAM\" in.mbox --review '$1' $2 out.csv" 2> err || code=$?
  [ "$code" = 2 ] || fail "$1 $2: expected exit code 2, but got $code"
  grep -q 'the review list would overwrite the rows' err || fail "$1 $2: got $(cat err)"
  printf "$3" | cmp -s - out.csv || fail "$1 $2: the file was changed"
}

for review in out.csv ./out.csv "$PWD/out.csv" here/out.csv second_name.csv; do
  expect_refusal "$review" '>>' 'earlier\n'
done

expect_refusal out.csv '>' ''

expect_both() {
  grep -q Lunch out.csv && grep -q Merger,merger out.csv || fail "$1 lost output: $(cat out.csv)"
}

for review in /dev/stdout /dev/fd/1 stdout_link link.csv; do
  "$PROGRAM" in.mbox --review "$review" > out.csv 2> err
  expect_both "$review"
done

"$PROGRAM" in.mbox --review /dev/stdout 2> err | cat > out.csv
expect_both "a pipe"

"$PROGRAM" in.mbox --review /dev/null > /dev/null 2> err

printf 'isin,ticker,shares\nUS00462K1060,NYSE:ACM,5\n' > held.csv
"$PROGRAM" in.mbox --holdings held.csv --review /dev/stdout 2>&1 | cat > out.csv
grep -q Lunch out.csv && grep -q unmatched out.csv || fail "a pipe lost output: $(cat out.csv)"
