#!/bin/sh
# A round target is met exactly by many networks, and each of them ties with all that differ only in
# their parts' ratings. It should take at most about twice as long as --ratio 0.66 on the same stock.
set -eu

# Takes how many values a decade has, how many decades, and the rest of each value's lines.
series() {
  awk -v n="$1" -v decades="$2" -v rests="$3" 'BEGIN {
    count = split(rests, rest, ",")
    for (decade = 1; decade <= decades; decade++)
      for (i = 0; i < n; i++)
        for (j = 1; j <= count; j++)
          printf "%.1f 1%% %s\n", int(100 * 10 ^ (i / n) + 0.5) * 10 ^ decade / 100, rest[j]
  }'
}

# The extra second covers a busy machine.
set_limit() {
  start=$(date +%s%N)
  "$PROGRAM" stock --ratio 0.66 "$@" > out
  limit=$((($(date +%s%N) - start) * 2 / 1000000000 + 2))
}

failures=0
is_quick() {
  code=0
  timeout "$limit" "$PROGRAM" stock "$@" > out || code=$?
  if [ "$code" -gt 1 ] || ! grep -q '^1\. ±' out; then
    echo "$* on $(wc -l < stock) lines: expected a network within $limit s, but got exit code $code"
    failures=$((failures + 1))
  fi
}

ratings='100ppm 1/16W x20,100ppm 1/10W x20,100ppm 1/8W x20,100ppm 1/4W x20,100ppm 1/2W x20'
series 96 5 "$ratings" > stock
set_limit
is_quick --ratio 0.5
is_quick --ohms 10k --temp 25

# Parts also tie if their drifts differ at 25 °C. In the last stock, the strongest are too few for
# a network to use one twice.
drifts='25ppm 1/4W x20,50ppm 1/4W x20,100ppm 1/4W x20,200ppm 1/4W x20,250ppm 1/4W x20'
scarce='100ppm 1/16W x20,100ppm 1/10W x20,100ppm 1/8W x20,100ppm 1/4W x20,100ppm 5W x1'
for lines in "$ratings" "$drifts" "$scarce"; do
  series 48 4 "$lines" > stock
  for rest in '' '--load 10mA' '--top 100'; do
    set_limit --temp 25 $rest
    for target in '--ratio 0.5' '--ratio 0.1' '--ohms 1k' '--ohms 10k'; do
      is_quick $target --temp 25 $rest
    done
  done
done

[ "$failures" = 0 ]
