#!/bin/sh
# Tests the output and exit codes of the built program, $PROGRAM. It runs in an empty folder.
set -eu

# Runs a command, saves what it prints in the files out and err, and checks its exit code.
expect_exit() {
  expected_code=$1
  shift
  code=0
  "$@" > out 2> err || code=$?
  if [ "$code" != "$expected_code" ]; then
    echo "$*: expected exit code $expected_code, but got $code: $(cat err)"
    exit 1
  fi
}

expect_text() {
  grep -qF -- "$2" "$1" || { echo "expected '$2' in $1, but got: $(cat "$1")"; exit 1; }
}

printf 'reader,a,b\nloyal,1,1\nlate,-,1\ncasual,1,0\n' > history.csv
printf 'package,price,placements\nBoth,10,2x100%%\n' > packages.csv
expect_exit 0 "$PROGRAM" history.csv packages.csv
expect_text out '2     2.00  66.66%'

expect_exit 2 "$PROGRAM" missing packages.csv
expect_text err 'no such file or folder'

# A report that couldn't be written isn't a success.
if [ -w /dev/full ]; then
  expect_exit 3 sh -c '"$PROGRAM" history.csv packages.csv > /dev/full'
  expect_text err 'the output is incomplete'
fi

expect_exit 0 "$PROGRAM" --help
expect_text out usage
