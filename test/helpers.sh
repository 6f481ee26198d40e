# What the scripts that time the built program share. With no #! line, this isn't run as a test.

# Prints a stock list for an E series. Takes how many values a decade has, the first and the last
# decade, and then the rest of each line that a value gets.
series() {
  per_decade=$1 first=$2 last=$3
  shift 3
  awk -v n="$per_decade" -v first="$first" -v last="$last" 'BEGIN {
    for (decade = first; decade <= last; decade++)
      for (i = 0; i < n; i++)
        for (j = 1; j < ARGC; j++)
          printf "%.3f %s\n", int(100 * 10 ^ (i / n) + 0.5) * 10 ^ decade / 100, ARGV[j]
  }' "$@"
}

# Times a request and sets `limit` from it, so that the limit doesn't depend on the machine's speed.
# Takes how many times as long to allow, how many seconds to add, and then the arguments.
set_limit() {
  factor=$1 extra=$2
  shift 2
  start=$(date +%s%N)
  "$PROGRAM" "$@" > out
  limit=$((($(date +%s%N) - start) * factor / 1000000000 + extra))
}

# Runs a request for at most `limit` seconds. Its report goes in the file out, and its exit code in
# `code`.
run() {
  request=$*
  code=0
  timeout "$limit" "$PROGRAM" "$@" > out || code=$?
}

# Ends the script, and says what was expected of the last request.
fail() {
  echo "$request: expected $1 within $limit s, but got exit code $code and this report:"
  cat out
  exit 1
}

# Takes a pattern that the report has to match, whether or not the target is met, and the arguments.
expect_report() {
  pattern=$1
  shift
  run "$@"
  if [ "$code" -gt 1 ] || ! grep -q -- "$pattern" out; then fail "'$pattern'"; fi
}

expect_network() { expect_report '^1\. ±' "$@"; }
