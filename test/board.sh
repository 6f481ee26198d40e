#!/bin/sh
# On 672 values, a board of 100 targets that each need one or two parts should take a few seconds at
# most. The limit is five times what one plain request takes.
set -eu
. "$(dirname "$0")/helpers.sh"

series 96 0 6 '1% 100ppm 1/4W x20' > stock
echo '10k 0.1% 25ppm 1/8W x1' >> stock

set_limit 5 1 stock --ohms 3141

# Takes how many targets should get their parts and how many should be short, an awk expression for
# the options of target i, and any more arguments.
check() {
  expected="$1 drawn, $2 short"
  options=$3
  shift 3
  awk "BEGIN { for (i = 0; i < 100; i++) print \"T\" i, $options }" > board
  run stock --board board "$@"
  got=$(awk '/meets the target:/ { d++ } /^Short/ { s++ } END { print d + 0, "drawn,", s + 0, "short" }' out)
  if [ "$code" -gt 1 ] || [ "$got" != "$expected" ]; then
    fail "$expected (not $got) for $options"
  fi
}

check 100 0 '"--ohms", 100 + 997 * i' --within 5%
check 100 0 '"--ohms", 100 + 997 * i, "--temp", i % 20 ".." 70 - int(i / 20)' --within 1.55%
check 100 0 '"--ratio", (i + 50) "/200 --total 10k..100k --load 5V"' --within 3%
check 100 0 '"--ratio 0.5"'

# No one part can take this load, and a great many pairs meet the target.
check 100 0 '"--ohms 1k --load 22V"' --within 40%

# These run out of every part, and of the one that's precise enough.
check 0 100 '"--ohms", 100 + 997 * i' --within 1.6% --copies 1000000
check 0 100 '"--ohms", 100 + 997 * i' --within 1.6% --copies 1000000 --spares 100%
check 1 99 '"--ohms 10k"' --within 0.5%
