#!/bin/sh
# No request should take much longer than a plain one. The limit is ten times what a plain request
# takes on 672 values.
set -eu
. "$(dirname "$0")/helpers.sh"

series 96 0 6 '1% 100ppm 1/4W x20' > e96
{
  series 96 1 5 '1% 100ppm 1/8W x20'
  series 24 0 5 '5% 200ppm 1/4W x20'
  series 12 -1 2 '10% 300ppm 5W x2'
} > looser_is_stronger
{
  series 96 1 5 '1% 100ppm 1/8W x20'
  series 24 0 5 '0.1% 25ppm 2W x1'
} > tighter_is_stronger

set_limit 10 1 e96 --ohms 3141

# Each load is too much for the weakest parts alone, so it rules out most of what would fit.
for stock in looser_is_stronger tighter_is_stronger; do
  expect_network $stock --ohms 600 --load 23V
  expect_network $stock --ohms 120 --load 87mA
  expect_network $stock --ohms 8 --load 6V
  expect_network $stock --ratio 0.1 --total 800..1k2 --load 32V
done

# The longest list, for a target at either end of the stock or in its middle.
for ohms in 3.141 3k141 3M141; do expect_network e96 --ohms $ohms --top 100; done
for ratio in 0.003 0.66; do expect_network e96 --ratio $ratio --top 100; done

# Every divider with two equal legs ties, even if the stock has a better part that can't be used.
{ cat e96; echo '10M 0.1% 10ppm 0.001uW x1'; } > one_is_tighter
expect_network e96 --ratio 0.5 --top 100
expect_network e96 --ratio 0.5 --total 1k..1M --temp 25
expect_network one_is_tighter --ratio 0.5 --load 5V --top 20

# With loose parts, every grade has to be tried, or else a great many smaller networks win.
series 96 0 6 '20% 100ppm 1/4W x20' > loose
expect_network loose --ohms 1G
expect_network loose --ohms 3141
expect_network loose --ohms 10k --load 84V
expect_network loose --ratio 0.66 --total 10k..100k
