#!/bin/sh
# Sends each output and each stream to each input, for every kind of run. No run may change an
# input, and one that would have written to it exits with 2 and writes nothing.
set -eu

fail() { echo "$1"; exit 1; }

printf 'From a@b\nSubject: Merger\n\n' > in.mbox
printf 'isin,ticker,shares\nUS00462K1060,NYSE:ACM,5\n' > held.csv
cat in.mbox held.csv > before
for input in in.mbox held.csv; do
  ln $input second_$input
  ln -s $input link_$input
done

ln held.csv day=1.csv
ln -s . here
ln -s loop loop

# Runs the program with the arguments and redirections in $1, and sets `code` to its exit code.
expect_no_change() {
  code=0
  sh -c "\"\$PROGRAM\" $1" > out 2> err || code=$?
  cat in.mbox held.csv | cmp -s - before || fail "$1: an input was changed"
}

# If there's a $2, standard error has to have it.
expect_refusal() {
  expect_no_change "$1"
  [ "$code" = 2 ] || fail "$1: expected exit code 2, but got $code"
  [ ! -s out ] && [ ! -e review.csv ] || fail "$1: something was written"
  [ $# = 1 ] || grep -q "$2" err || fail "$1: expected '$2', but got: $(cat err)"
}

# The review list goes to the input $1 by each of its names, in a run with the arguments $2. The
# complaint calls that input $3.
try_each_name() {
  for review in $1 here/$1 second_$1 link_$1 "/dev/stdout >> $1" "/dev/fd/3 3>> $1"; do
    expect_refusal "$2 --review $review" "the review list would overwrite the $3"
  done
}

try_each_name in.mbox in.mbox archive
try_each_name held.csv 'in.mbox --holdings held.csv' holdings
try_each_name held.csv 'in.mbox --holdings link_held.csv' holdings

expect_refusal 'in.mbox --review review.csv >> in.mbox' 'the rows would be written into the archive'
expect_refusal 'in.mbox --review review.csv --holdings held.csv >> held.csv' \
  'the worklist would be written into the holdings'
expect_refusal 'in.mbox --review held.csv/review.csv >> in.mbox' "isn't a folder"

# Standard output, standard error or both go to the input $1, in a run with the arguments $2.
try_each_stream() {
  expect_refusal "$2 >> $1"
  expect_refusal "$2 >> $1 2>&1"
  case "$2" in
    *--help) expect_no_change "$2 2>> $1" ;;  # The help is on standard output.
    *) expect_refusal "$2 2>> $1" ;;
  esac
}

for input in in.mbox second_in.mbox held.csv link_held.csv; do
  for inputs in 'in.mbox --holdings held.csv' '--holdings=link_held.csv ./second_in.mbox'; do
    for rest in \
      '--review review.csv' '--review in.mbox' '--review held.csv' '--review missing/review.csv' \
      '--review /dev/stderr' '--review loop' '' '--review' '--review review.csv extra' \
      '--review review.csv --date-order never' '--reveiw review.csv' '--review review.csv --help'
    do
      try_each_stream "$input" "$inputs $rest"
    done
  done
done

# The other input may be missing or bad, and a wrong command line may not say which is which.
for arguments in \
  'in.mbox' 'in.mbox --review review.csv' '--review in.mbox' '--quiet in.mbox' 'loop in.mbox' \
  'in.mbox --review review.csv --holdings missing' 'in.mbox --review review.csv --holdings loop' \
  'in.mbox --review review.csv --holdings before' '/dev/stdin --review review.csv < in.mbox'
do
  try_each_stream in.mbox "$arguments"
done

for arguments in \
  '--holdings held.csv' 'in.mbox --holding held.csv' 'in.mbox --holding=held.csv' \
  '--holdings=day=1.csv' 'missing --review review.csv --holdings held.csv' \
  'loop --review review.csv --holdings held.csv'
do
  try_each_stream held.csv "$arguments"
done

# Any other file still gets its messages.
"$PROGRAM" in.mbox --holdings held.csv --review review.csv > out 2>> log
"$PROGRAM" in.mbox --holdings held.csv 2>> log && fail "a wrong command line exited with 0"
"$PROGRAM" in.mbox --help >> log
for text in '1 notice' 'is needed' usage; do
  grep -q "$text" log || fail "expected '$text' in the log, but got: $(cat log)"
done
