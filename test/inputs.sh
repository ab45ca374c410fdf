#!/bin/sh
# Appends standard output, standard error or both to each input, for every kind of run. No run may
# change an input, and one that would have written to it exits with 2 and writes nothing.
set -eu

fail() { echo "$1"; exit 1; }

printf 'From a@b\nSubject: Merger\n\n' > in.mbox
printf 'isin,ticker,shares\nUS00462K1060,NYSE:ACM,5\n' > held.csv
cat in.mbox held.csv > before
ln in.mbox second_name.mbox
ln -s held.csv link.csv
ln -s loop loop

try_each_stream() {
  for streams in "2>> $1" ">> $1 2>&1" ">> $1"; do
    code=0
    sh -c "\"\$PROGRAM\" $2 $streams" > out 2> err || code=$?
    cat in.mbox held.csv | cmp -s - before || fail "$2 $streams: an input was changed"
    case "$2 $streams" in *"--help 2>> $1") continue ;; esac  # The help is on standard output.
    [ "$code" = 2 ] || fail "$2 $streams: expected exit code 2, but got $code"
    [ ! -s out ] && [ ! -e review.csv ] || fail "$2 $streams: something was written"
  done
}

for input in in.mbox second_name.mbox held.csv link.csv; do
  for inputs in 'in.mbox --holdings held.csv' '--holdings=link.csv ./second_name.mbox'; do
    for rest in \
      '--review review.csv' '--review in.mbox' '--review held.csv' '--review missing/review.csv' \
      '--review /dev/stderr' '--review loop' '' '--review' '--review review.csv extra' \
      '--review review.csv --date-order never' '--reveiw review.csv' '--review review.csv --help'
    do
      try_each_stream "$input" "$inputs $rest"
    done
  done
done

# The other input may be missing or bad, and a wrong command line may not say which is which.
for arguments in \
  'in.mbox' 'in.mbox --review review.csv' '--review in.mbox' '--quiet in.mbox' 'loop in.mbox' \
  'in.mbox --review review.csv --holdings missing' 'in.mbox --review review.csv --holdings loop' \
  'in.mbox --review review.csv --holdings before' '/dev/stdin --review review.csv < in.mbox'
do
  try_each_stream in.mbox "$arguments"
done

for arguments in \
  '--holdings held.csv' 'in.mbox --holding held.csv' 'in.mbox --holding=held.csv' \
  'missing --review review.csv --holdings held.csv' 'loop --review review.csv --holdings held.csv'
do
  try_each_stream held.csv "$arguments"
done

# Any other file still gets its messages.
"$PROGRAM" in.mbox --holdings held.csv --review review.csv > out 2>> log
"$PROGRAM" in.mbox --holdings held.csv 2>> log && fail "a wrong command line exited with 0"
"$PROGRAM" in.mbox --help >> log
for text in '1 notice' 'is needed' usage; do
  grep -q "$text" log || fail "expected '$text' in the log, but got: $(cat log)"
done
