#!/bin/sh
# A round target is met exactly by many networks, and each of them ties with all that differ only in
# their parts' ratings. It should take at most about twice as long as --ratio 0.66 on the same stock.
set -eu
. "$(dirname "$0")/helpers.sh"

# Each of these lists every value of a series five times. They take its first three arguments.
ratings() {
  series "$@" '1% 100ppm 1/16W x20' '1% 100ppm 1/10W x20' '1% 100ppm 1/8W x20' \
    '1% 100ppm 1/4W x20' '1% 100ppm 1/2W x20'
}

# Parts also tie if their drifts differ at 25 °C.
drifts() {
  series "$@" '1% 25ppm 1/4W x20' '1% 50ppm 1/4W x20' '1% 100ppm 1/4W x20' \
    '1% 200ppm 1/4W x20' '1% 250ppm 1/4W x20'
}

# The strongest are too few for a network to use one twice.
scarce() {
  series "$@" '1% 100ppm 1/16W x20' '1% 100ppm 1/10W x20' '1% 100ppm 1/8W x20' \
    '1% 100ppm 1/4W x20' '1% 100ppm 5W x1'
}

# The two seconds that each limit adds cover a busy machine.
ratings 96 1 5 > large
set_limit 2 2 large --ratio 0.66
expect_network large --ratio 0.5
expect_network large --ohms 10k --temp 25

for stock in ratings drifts scarce; do
  $stock 48 1 4 > $stock
  for rest in '' '--load 10mA' '--top 100'; do
    set_limit 2 2 $stock --ratio 0.66 --temp 25 $rest
    for target in '--ratio 0.5' '--ratio 0.1' '--ohms 1k' '--ohms 10k'; do
      expect_network $stock $target --temp 25 $rest
    done
  done
done
