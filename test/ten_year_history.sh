#!/bin/sh
# Runs the built program, $PROGRAM, on ten years of daily issues. Each run takes a few seconds.
set -eu
. "$(dirname "$0")/helpers.sh"

# 20,000 readers joined evenly over the 3,650 issues, and have 101 different open rates.
awk -v issues=3650 'BEGIN {
  printf "reader"
  for (issue = 0; issue < issues; issue++) {
    printf ",d%d", issue + 1
    unsent = unsent ",-"
    for (rate = 0; rate < 101; rate++) marks[rate] = marks[rate] "," (issue * 37 % 101 < rate)
  }
  print ""
  for (id = 0; id < 20000; id++) {
    late = id % issues
    print "r" id substr(unsent, 1, 2 * late) substr(marks[id % 101], 2 * late + 1)
  }
}' > history.csv

# Takes the packages' rows, and then the options.
forecast() {
  printf 'package,price,placements\n%s\n' "$1" > packages.csv
  shift
  timeout 45 "$PROGRAM" history.csv packages.csv "$@" > out ||
    { echo "$(cat packages.csv) $*: no answer in 45 seconds"; exit 1; }
}

forecast 'Year,4000,365x25%' --up-to 3 --goal 50% --times 3
expect_line '^Year +4,000\.00 +19,258\.39 +yes$'

# So it is for each other way to a long forecast. The figures come from the hypergeometric formula,
# in a separate calculation.
forecast 'Year,4000,365x25%'
expect_line '^Year +4,000\.00 +[0-9,.]+ +19,671\.43 '

forecast 'Half,3000,182x50%
Mixed,2000,52x80% 13x33.3333333333333333% 300x12.5%' --goal 18000 --times 8
expect_line '^Half +3,000\.00 +18,179\.65 +yes$'
expect_line '^Mixed +2,000\.00 +18,019\.99 +yes$'
expect_line '^Counting only readers who have opened at least 8 issues, it gets 17,908\.48\.$'

printf 'slot,price,chance,available\nTakeover,10,100%%,365\n' > card.csv
forecast 'Week,100,7x25%' --card card.csv --goal 19472 --times 8 --exact
expect_line '^Best mix +3,650\.00 +19,472\.69 +yes$'
