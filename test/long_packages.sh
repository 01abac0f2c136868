#!/bin/sh
# Runs the built program, $PROGRAM, on long histories with long packages. Each takes a few seconds.
set -eu

# The history has $1 issues, and nobody was sent more than $2 of them. There are $3 packages, each of
# $4 placements. Any other arguments are options.
expect_answer() {
  issues=$1 most_sent=$2 packages=$3 placements=$4
  shape=$*
  shift 4

  # For each number of issues sent, there are 20 pairs of readers. The two of a pair have open rates
  # that average exactly one half.
  awk -v issues="$issues" -v most_sent="$most_sent" 'BEGIN {
    printf "reader"
    for (issue = 1; issue <= issues; issue++) printf ",day %d", issue
    print ""
    for (sent = 1; sent <= most_sent; sent++) for (step = 0; step < 40; step++) {
      opened = step % 2 ? sent - opened : int(sent * step / 80)
      printf "r%d", ++id
      for (age = issues; age >= 1; age--) printf ",%s", (age > sent ? "-" : age > opened ? "0" : "1")
      print ""
    }
  }' > history.csv
  echo package,price,placements > packages.csv
  seq "$packages" | sed "s/.*/P&,100,${placements}x35%/" >> packages.csv

  timeout 60 "$PROGRAM" history.csv packages.csv "$@" > out ||
    { echo "$shape: no answer in a minute"; exit 1; }

  # Sightings are the audience, times one half, times the sum of the chances.
  sightings=$((most_sent * 40 / 2 * placements * 35 / 100))
  right=$(tr -d , < out | grep -cE "^P[0-9]+ +100\.00 +$sightings\.00 " || true)
  [ "$right" = "$packages" ] || { echo "$shape: expected $sightings in: $(tail -1 out)"; exit 1; }
}

expect_answer 365 365 1 365          # a daily newsletter, sponsored for a year
expect_answer 365 90 1 365 --exact   # a young list, so that everyone's issues are reused
expect_answer 730 730 1 91           # a history that's much longer than the package
expect_answer 104 104 500 104        # many packages

# A caution takes a second forecast. By the hypergeometric formula, its figure is 10,716.077.
expect_answer 365 365 1 365 --goal 80% --times 20
tail -1 out | grep -qF 'at least 20 issues, it gets 10,716.07.' ||
  { echo "expected a caution, but got: $(tail -1 out)"; exit 1; }
