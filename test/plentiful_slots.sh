#!/bin/sh
# Runs the built program, $PROGRAM, on long daily histories, with cards that have plenty to sell.
set -eu
. "$(dirname "$0")/helpers.sh"

# The history has $1 issues, and gained a reader every $2 days. Everyone opens every other issue.
write_history() {
  awk -v issues="$1" -v days="$2" 'BEGIN {
    printf "reader"
    for (issue = 1; issue <= issues; issue++) {
      printf ",d%d", issue
      unsent = unsent ",-"
      marks = marks "," issue % 2
    }
    print ""
    for (late = 0; late < issues; late += days) {
      print "r" late substr(unsent, 1, 2 * late) substr(marks, 2 * late + 1)
    }
  }' > history.csv
}

# Takes the card's rows, with spaces between them, and then the options.
search() {
  rows=$1
  shift
  printf '%s\n' slot,price,chance,available $rows > card.csv
  timeout 10 "$PROGRAM" history.csv --card card.csv "$@" > out ||
    { echo "$rows $*: no mix that meets the goal in 10 seconds"; exit 1; }
}

expect_six_footers() {
  search Footer,14,25%,9999 --goal 50%
  expect_line '^Footer +6 +14\.00 +84\.00$'
}

# A short best mix comes quickly however much is for sale, and is the one that's found when --most
# rules the long ones out. None of these needs 100 placements.
expect_short_mixes() {
  for card in \
    'Footer,14,25%,9999' \
    'Footer,14,25%,9999 Mention,0,1%,2' \
    'Mention,0,1%,20 Footer,14,25%,9999' \
    'Takeover,90000,100%,2 Footer,14,25%,9999' \
    'Link,0.01,0.5%,30 Gone,0,90%,0 Middle,32.50,55%,9999' \
    'Hidden,9,0%,9999 Middle,32.50,55%,50' \
    'Headline,50,80%,2 Middle,32.50,55%,3 Footer,14,25%,9999'
  do
    for goal in '--goal 0' '--goal 1' '--goal 90%' '--goal 70% --times 5'; do
      search "$card" $goal --most 100
      mv out held
      search "$card" $goal
      cmp -s out held || { echo "$card $goal: --most 100 changes the report"; exit 1; }
    done
  done
}

write_history 1825 1
expect_six_footers

write_history 3650 913
expect_six_footers

write_history 3650 73
expect_short_mixes
