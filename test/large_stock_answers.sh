#!/bin/sh
# Checks the answers on seven decades of the E96 series, which is 672 values. Trying every network
# of those would take hours, so this fails if the search stops ruling them out.
set -eu
. "$(dirname "$0")/helpers.sh"

series 96 0 6 '1% 100ppm 1/4W x20' > stock
limit=60

# Takes the exit code and the text to expect, and then the arguments.
check() {
  expected_code=$1
  expected_text=$2
  shift 2
  run stock "$@"
  if [ "$code" != "$expected_code" ] || ! grep -qF -- "$expected_text" out; then
    fail "'$expected_text' and exit code $expected_code"
  fi
}

check 0 '1. ±1.44994%, meets' --ohms 3141.59
check 0 'meets the target' --ratio 3.3/5 --total 10k..100k --load 12V

# These leave the search without a close answer to cut off the others.
check 1 '9.76M 1% + 9.76M 1% + 9.76M 1% + 9.76M 1%' --ohms 1G
check 1 'Nothing meets the target' --ohms 100 --load 20V
check 1 'Nothing can be built' --ohms 100 --load 100kV
