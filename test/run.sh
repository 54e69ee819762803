#!/bin/sh
# Tests the output and exit codes of the built program, $PROGRAM. It runs in an empty folder.
set -eu

# Runs a command, saves what it prints in the files out and err, and checks its exit code.
expect_exit() {
  expected_code=$1
  shift
  code=0
  "$@" > out 2> err || code=$?
  if [ "$code" != "$expected_code" ]; then
    echo "$*: expected exit code $expected_code, but got $code: $(cat err)"
    exit 1
  fi
}

expect_text() {
  grep -qF -- "$2" "$1" || { echo "expected '$2' in $1, but got: $(cat "$1")"; exit 1; }
}

# Three seconds on and one off, except that the second off period lasts 100 ms.
awk 'BEGIN {
  print "station,time_ms,potential_mv"
  for (t = 0; t < 8000; t += 10) {
    is_off = (t >= 3000 && t < 4000) || (t >= 7000 && t < 7100)
    print "TS-1," t "," (is_off ? -900 : -1200)
  }
}' > survey.csv

expect_exit 0 "$PROGRAM" --spike-window 200ms survey.csv
expect_text out 'TS-1         2         7000  off sample 60 ms after its edge'
expect_text out 'TS-1           1        88%         1         1   -1200.000     -900.000'

printf 'station,time_ms,potential_mv\nTS-\377,0,-900\n' > latin1.csv
expect_exit 1 "$PROGRAM" --spike-window 200ms latin1.csv
expect_text err "the log isn't UTF-8 text"

expect_exit 2 "$PROGRAM" --spike-window 200ms missing
expect_text err 'no such file or folder'

if [ -w /dev/full ]; then
  expect_exit 3 sh -c '"$PROGRAM" --spike-window 200ms survey.csv > /dev/full'
  expect_text err 'the report is incomplete'
fi

expect_exit 0 "$PROGRAM" --help
expect_text out --spike-window
