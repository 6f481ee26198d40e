#!/bin/sh
# A supplier's catalog has far too many pairs of parts to index, so a request for few parts mustn't.
# The limit is five times what a board takes to find one part, plus a second.
set -eu
. "$(dirname "$0")/helpers.sh"

# Seven decades of E192 in eight tolerances, which is 10,752 lines.
set --
for tolerance in 5 2 1 0.5 0.25 0.1 0.05 0.01; do set -- "$@" "$tolerance% 25ppm 1/4W x20"; done
series 192 0 6 "$@" > stock

echo 'A --ohms 3141 --parts 1' > board
set_limit 5 1 stock --board - < board

expect_report 'meets  3\.16k 0\.01%' stock --ohms 3141 --parts 1

# Nothing of one or two parts needs the pairs, whatever else is asked for.
for target in '--ohms 3141 --parts 1' '--ohms 1G --parts 1' '--ohms 3141 --parts 2' \
  '--ohms 1G --parts 2' '--ratio 0.66 --parts 2' '--ratio 0.5 --total 10k..100k --parts 2'; do
  for rest in '' '--load 12V --temp 25'; do expect_network stock $target $rest; done
done

expect_report '100\. ±' stock --ohms 3141 --parts 1 --top 100
