#!/bin/sh
# Sends the rows to a file, and names that file in each way. Nothing may be lost: either both outputs
# arrive, or the run exits with 2 and writes nothing.
set -eu

fail() { echo "$1"; exit 1; }

printf 'From a@b\nSubject: Merger\n\nFrom a@b\nSubject: Lunch\n\n' > in.mbox
echo earlier > out.csv
ln out.csv second_name.csv
ln -s out.csv link.csv
ln -s /dev/stdout stdout_link
ln -s . here

# Appends the rows to $1, with the review list at $2.
expect_refusal() {
  cp "$1" before
  code=0
  "$PROGRAM" in.mbox --review "$2" >> "$1" 2> err || code=$?
  [ "$code" = 2 ] || fail "$2 >> $1: expected exit code 2, but got $code"
  grep -q "$3" err || fail "$2 >> $1: expected '$3', but got: $(cat err)"
  cmp -s before "$1" || fail "$2 >> $1: the file was changed"
}

for review in out.csv ./out.csv "$PWD/out.csv" here/out.csv second_name.csv; do
  expect_refusal out.csv "$review" 'the review list would overwrite the rows'
done

expect_refusal in.mbox review.csv 'the rows would be written into the archive'
[ ! -e review.csv ] || fail "review.csv was written"

expect_both() {
  grep -q Lunch out.csv && grep -q Merger,merger out.csv || fail "$1 lost output: $(cat out.csv)"
}

for review in /dev/stdout /dev/fd/1 stdout_link link.csv; do
  "$PROGRAM" in.mbox --review "$review" > out.csv 2> err
  expect_both "$review"
done

"$PROGRAM" in.mbox --review /dev/stdout 2> err | cat > out.csv
expect_both "a pipe"

"$PROGRAM" in.mbox --review /dev/null > /dev/null 2> err

# No output may reach the holdings file, by any name or stream.
printf 'isin,ticker,shares\nUS00462K1060,NYSE:ACM,5\n' > held.csv
cp held.csv before
ln held.csv held_second_name.csv
ln -s held.csv held_link.csv
rm -f review.csv

for outputs in \
  '--review held.csv' '--review here/held.csv' '--review held_second_name.csv' \
  '--review held_link.csv' '--review /dev/stdout >> held.csv' '--review /dev/stderr 2>> held.csv' \
  '--review /dev/fd/3 3>> held.csv' '--review review.csv >> held_link.csv' \
  '--review review.csv 2>> held.csv' '--review review.csv >> held.csv 2>&1' \
  '--review in.mbox 2>> held.csv'
do
  for held in held.csv held_link.csv; do
    code=0
    sh -c "\"\$PROGRAM\" in.mbox --holdings $held $outputs" > out.csv 2> err || code=$?
    [ "$code" = 2 ] || fail "$outputs: expected exit code 2, but got $code"
    cmp -s before held.csv || fail "$outputs: the holdings were changed"
    [ ! -s out.csv ] && [ ! -e review.csv ] || fail "$outputs: something was written"
  done
done

"$PROGRAM" in.mbox --holdings held.csv --review /dev/stdout 2>&1 | cat > out.csv
grep -q Lunch out.csv && grep -q unmatched out.csv || fail "a pipe lost output: $(cat out.csv)"
