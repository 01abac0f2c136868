#!/bin/sh
# Runs the built program, $PROGRAM, on rate cards that allow many mixes, up to the limit.
set -eu
. "$(dirname "$0")/helpers.sh"

write_weekly_history 70  # 100,100 readers

# Takes the seconds allowed, the exit code, the mix's rows, and then the options.
expect_mix() {
  seconds=$1 expected="$2: $3"
  shift 3
  code=0
  timeout "$seconds" "$PROGRAM" history.csv --card card.csv "$@" > out 2> err || code=$?
  got="$code: $(awk '/^$/ { inside = 0 } inside { printf "%s %s;", $1, $2 } /^Slot / { inside = 1 }' out)"
  [ "$got" = "$expected" ] || { echo "$*: expected '$expected', but got '$got' $(cat err)"; exit 1; }
}

# A year's card allows 367,289 mixes. The answers come from trying each of them by the
# hypergeometric formula, in a separate calculation.
cat > card.csv <<END
slot,price,chance,available
Headline,400,80%,52
Middle,230,55%,52
Footer,135,30%,52
Classified,60,12.5%,52
END
expect_mix 10 0 'Middle 25;Footer 3;' --goal 80% --times 3
expect_mix 10 1 'Headline 52;' --goal 100%

# The longest chances make the largest numbers.
sed 's/0%/0.0000000000000001%/; s/55%/55.0000000000000001%/; s/5%/5000000000000001%/' card.csv > long
mv long card.csv
expect_mix 10 0 'Middle 25;Footer 3;' --goal 80% --times 3
expect_mix 10 1 'Headline 52;' --goal 100%

# Just 1,000,000 mixes are searched to the last, and one more is refused.
awk 'BEGIN {
  print "slot,price,chance,available"
  for (slot = 1; slot <= 1000000; slot++) printf "s%d,%d,50%%,1\n", slot, 2000000 - slot
}' > card.csv
expect_mix 60 0 's1000000 1;' --goal 1 --most 1
echo 'extra,1,50%,1' >> card.csv
expect_mix 60 2 '' --goal 1 --most 1
grep -qF -- --most err || { echo "expected a hint of --most, but got: $(cat err)"; exit 1; }
