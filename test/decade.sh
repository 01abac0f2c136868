#!/bin/sh
# Runs the built program, $PROGRAM, on ten years of daily issues. Each run takes a few seconds.
set -eu

# 20,000 readers joined evenly over the 3,650 issues, and have 101 different open rates.
awk -v issues=3650 'BEGIN {
  printf "reader"
  for (issue = 0; issue < issues; issue++) {
    printf ",d%d", issue + 1
    unsent = unsent ",-"
    for (rate = 0; rate < 101; rate++) marks[rate] = marks[rate] "," (issue * 37 % 101 < rate)
  }
  print ""
  for (id = 0; id < 20000; id++) {
    late = id % issues
    print "r" id substr(unsent, 1, 2 * late) substr(marks[id % 101], 2 * late + 1)
  }
}' > history.csv

# Takes the packages' rows, and then the options.
forecast() {
  printf 'package,price,placements\n%s\n' "$1" > packages.csv
  shift
  timeout 45 "$PROGRAM" history.csv packages.csv "$@" > out ||
    { echo "$(cat packages.csv) $*: no answer in 45 seconds"; exit 1; }
}

expect_line() {
  grep -qE -- "$1" out || { echo "expected '$1' in: $(tail out)"; exit 1; }
}

forecast 'Year,4000,365x25%' --up-to 3 --goal 50% --times 3
expect_line '^Year +4,000\.00 +19,258\.39 +yes$'
