#!/bin/sh
# Tests the output and exit codes of the built program, $PROGRAM. It runs in an empty folder.
set -eu

# Runs a command, saves what it prints in the files out and err, and checks its exit code.
expect_exit() {
  expected_code=$1
  shift
  code=0
  "$@" > out 2> err || code=$?
  if [ "$code" != "$expected_code" ]; then
    echo "$*: expected exit code $expected_code, but got $code: $(cat err)"
    exit 1
  fi
}

expect_text() {
  grep -qF -- "$2" "$1" || { echo "expected '$2' in $1, but got: $(cat "$1")"; exit 1; }
}

printf '1k 1%% 100ppm 1/4W x2\n' > drawer
expect_exit 0 "$PROGRAM" drawer --ohms 2k
expect_text out 'o──[1k 1%]──[1k 1%]──o'

expect_exit 1 "$PROGRAM" - --ohms 3k < drawer
expect_text out 'Nothing meets the target'

expect_exit 2 "$PROGRAM" missing --ohms 1k
expect_text err 'no such file or folder'

printf 'A --ohms 1k\n' > board
expect_exit 0 "$PROGRAM" drawer --board board
expect_text out '1 of 1k 1%, leaving 1: A'

expect_exit 0 "$PROGRAM" drawer --board board --spares 10%
expect_text out '1 of 1k 1% and 1 spare, leaving 0: A'

expect_exit 1 "$PROGRAM" drawer --board - --copies 3 < board
expect_text out '1 of 1k 1%: A'

if [ -w /dev/full ]; then
  expect_exit 3 sh -c '"$PROGRAM" drawer --board board > /dev/full'
fi

expect_exit 0 "$PROGRAM" --help
expect_text out usage
