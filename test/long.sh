#!/bin/sh
# Runs the built program, $PROGRAM, on a daily newsletter that's sponsored for a year.
set -eu

# For each number of issues sent, there are 20 pairs of readers. The two of a pair have open rates
# that average exactly one half.
awk 'BEGIN {
  printf "reader"
  for (issue = 1; issue <= 365; issue++) printf ",day %d", issue
  print ""
  for (sent = 1; sent <= 365; sent++) for (step = 0; step < 40; step++) {
    opened = step % 2 ? sent - opened : int(sent * step / 80)
    marks = ""
    for (age = 365; age >= 1; age--) marks = marks "," (age > sent ? "-" : age > opened ? "0" : "1")
    print "r" (++id) marks
  }
}' > history.csv
printf 'package,price,placements\nYear,100,365x35%%\n' > packages.csv

timeout 60 "$PROGRAM" history.csv packages.csv > out || { echo "no answer in a minute"; exit 1; }

# Sightings are the audience, times one half, times the sum of the chances.
grep -qE '^Year +100\.00 +932,575\.00 ' out || { echo "wrong sightings: $(tail -1 out)"; exit 1; }
