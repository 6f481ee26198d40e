#!/bin/sh
# No request should take much longer than a plain one. The limit is ten times what a plain request
# takes on 672 values, so it doesn't depend on the machine's speed.
set -eu

# Takes how many values a decade has, the first and last decades, and the rest of each line.
series() {
  awk -v n="$1" -v first="$2" -v last="$3" -v rest="$4" 'BEGIN {
    for (decade = first; decade <= last; decade++)
      for (i = 0; i < n; i++)
        printf "%.3f %s\n", int(100 * 10 ^ (i / n) + 0.5) * 10 ^ decade / 100, rest
  }'
}

series 96 0 6 '1% 100ppm 1/4W x20' > e96
{
  series 96 1 5 '1% 100ppm 1/8W x20'
  series 24 0 5 '5% 200ppm 1/4W x20'
  series 12 -1 2 '10% 300ppm 5W x2'
} > looser_is_stronger
{
  series 96 1 5 '1% 100ppm 1/8W x20'
  series 24 0 5 '0.1% 25ppm 2W x1'
} > tighter_is_stronger

start=$(date +%s%N)
"$PROGRAM" e96 --ohms 3141 > out
limit=$((($(date +%s%N) - start) * 10 / 1000000000 + 1))

is_quick() {
  code=0
  timeout "$limit" "$PROGRAM" "$@" > out || code=$?
  if [ "$code" -gt 1 ] || ! grep -q '^1\. ±' out; then
    echo "$*: expected a network within $limit s, but got exit code $code"
    exit 1
  fi
}

# Each load is too much for the weakest parts alone, so it rules out most of what would fit.
for stock in looser_is_stronger tighter_is_stronger; do
  is_quick $stock --ohms 600 --load 23V
  is_quick $stock --ohms 120 --load 87mA
  is_quick $stock --ohms 8 --load 6V
  is_quick $stock --ratio 0.1 --total 800..1k2 --load 32V
done

# The longest list, for a target at either end of the stock or in its middle.
for ohms in 3.141 3k141 3M141; do is_quick e96 --ohms $ohms --top 100; done
for ratio in 0.003 0.66; do is_quick e96 --ratio $ratio --top 100; done

# Every divider with two equal legs ties, even if the stock has a better part that can't be used.
{ cat e96; echo '10M 0.1% 10ppm 0.001uW x1'; } > one_is_tighter
is_quick e96 --ratio 0.5 --top 100
is_quick e96 --ratio 0.5 --total 1k..1M --temp 25
is_quick one_is_tighter --ratio 0.5 --load 5V --top 20

# With loose parts, every grade has to be tried, or else a great many smaller networks win.
series 96 0 6 '20% 100ppm 1/4W x20' > loose
is_quick loose --ohms 1G
is_quick loose --ohms 3141
is_quick loose --ohms 10k --load 84V
is_quick loose --ratio 0.66 --total 10k..100k
