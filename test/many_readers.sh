#!/bin/sh
# Runs the built program, $PROGRAM, on a year of a large weekly newsletter.
set -eu
. "$(dirname "$0")/helpers.sh"

write_weekly_history 150  # 214,500 readers
printf 'package,price,placements\nOne,100,40%%\nYear,4000,52x37.5%%\n' > packages.csv

"$PROGRAM" history.csv packages.csv --goal 21% > out

# Sightings are the audience, times one half, times the sum of the chances. They'd be fewer if the
# issues from before a reader subscribed counted as ignored.
expect_line '^Audience: 214,500 readers, from a history of 52 issues$'
expect_line '^One +100\.00 +42,900\.00 +42,900\.00 '
expect_line '^Year +4,000\.00 +2,091,375\.00 '
expect_line '^Cheapest package that meets the goal: Year,'

# Year has $1 rows, and its printed frequencies add up to the audience, and their odds to 100%.
expect_rows() {
  sums=$(tr -d ',.%()' < out | awk '
    /^Year:/ { inside = 1 }
    inside && $1 ~ /^[0-9]+$/ { rows++; readers += $2; odds += $3 }
    inside && /^Readers who see it more than/ { readers += $(NF - 1); odds += $NF }
    END { printf "%d %d %d", rows, readers, odds }')
  [ "$sums" = "$1 21450000 10000" ] || { echo "the frequencies don't add up: $sums"; exit 1; }
}

expect_rows 53

# By the hypergeometric formula, 128,026.808 readers see Year at least 8 times, and 120,751.177 of
# them have opened 8 issues.
"$PROGRAM" history.csv packages.csv --goal 120752 --times 8 > out
expect_line '^Year +4,000\.00 +128,026\.80 +yes$'
expect_line '^Counting only readers who have opened at least 8 issues, it gets 120,751\.17\.$'

# A table that ends at 7 times leaves out just those 128,026.808 readers.
"$PROGRAM" history.csv packages.csv --up-to 7 > out
expect_line '^Readers who see it more than 7 times: 128,026\.80 \(59\.68%\)$'
expect_rows 8
