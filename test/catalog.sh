#!/bin/sh
# A supplier's catalog has far too many pairs of parts to index, so a request for few parts mustn't.
# The limit is five times what a board takes to find one part, so it doesn't depend on the machine.
set -eu

# Seven decades of E192 in eight tolerances, which is 10,752 lines.
awk 'BEGIN {
  count = split("5 2 1 0.5 0.25 0.1 0.05 0.01", tolerances)
  for (decade = 0; decade < 7; decade++)
    for (i = 0; i < 192; i++)
      for (j = 1; j <= count; j++)
        printf "%.2f %s%% 25ppm 1/4W x20\n",
          int(100 * 10 ^ (i / 192) + 0.5) * 10 ^ decade / 100, tolerances[j]
}' > stock

start=$(date +%s%N)
echo 'A --ohms 3141 --parts 1' | "$PROGRAM" stock --board - > out
limit=$((($(date +%s%N) - start) * 5 / 1000000000 + 1))

failures=0

# Takes the text to expect, and then the arguments.
check() {
  expected_text=$1
  shift
  code=0
  timeout "$limit" "$PROGRAM" stock "$@" > out || code=$?
  if [ "$code" -gt 1 ] || ! grep -qF -- "$expected_text" out; then
    echo "$*: expected '$expected_text' within $limit s, but got exit code $code"
    failures=$((failures + 1))
  fi
}

check 'meets  3.16k 0.01%' --ohms 3141 --parts 1

# Nothing of one or two parts needs the pairs, whatever else is asked for.
for target in '--ohms 3141 --parts 1' '--ohms 1G --parts 1' '--ohms 3141 --parts 2' \
  '--ohms 1G --parts 2' '--ratio 0.66 --parts 2' '--ratio 0.5 --total 10k..100k --parts 2'; do
  for rest in '' '--load 12V --temp 25'; do check '1. ±' $target $rest; done
done

check '100. ±' --ohms 3141 --parts 1 --top 100
[ "$failures" = 0 ]
