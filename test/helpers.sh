# What the scripts here share. Its first line doesn't name a shell, so it isn't run as a test.

# Writes history.csv, a year of a weekly newsletter. It has $1 readers for each of the 1,430 pairs of
# how many issues were sent, from 1 to 52, and how many of those were opened. Their open rates
# average exactly one half.
write_weekly_history() {
  awk -v copies="$1" 'BEGIN {
    printf "reader"
    for (issue = 1; issue <= 52; issue++) printf ",week %d", issue
    print ""
    for (sent = 1; sent <= 52; sent++) for (opened = 0; opened <= sent; opened++) {
      marks = ""
      for (age = 52; age >= 1; age--) marks = marks "," (age > sent ? "-" : age > opened ? "0" : "1")
      for (copy = 0; copy < copies; copy++) print "r" (++id) marks
    }
  }' > history.csv
}

# Some line of the file named out has to match the pattern $1.
expect_line() {
  grep -qE -- "$1" out || { echo "expected '$1' in a report that ends: $(tail -n 20 out)"; exit 1; }
}
