# Reviews

## 2027-01-09, at 4e4fcc8
One bug, in speed. No wrong answer or panic was found.

### Bug: a card of one slot takes minutes on a long daily history
The input is five years of a daily newsletter that gained a reader each day, and one slot that's never sold out:

    awk -v n=1825 'BEGIN { printf "reader"; for (i = 1; i <= n; i++) printf ",d%d", i; print ""
      for (r = 1; r <= n; r++) { printf "r%d", r
        for (i = 1; i <= n; i++) printf ",%s", (i < r ? "-" : i % 2); print "" } }' > history.csv
    printf 'slot,price,chance,available\nFooter,14,25%%,9999\n' > card.csv
    tmp/main history.csv --card card.csv --goal 50%

- **The right answer** is 6 Footers for 84.00, within seconds. Five miss the goal, and any more than six cost more. With `--most 30` the program prints the very same report in 0.08 seconds.
- **What it did:** it gave that answer after 103 seconds on four cores, and printed nothing until then. With 20,000 random readers of those 1,825 issues, it took 4 minutes 38 seconds to choose 8 Footers, against 0.3 seconds with `--most 30`. With 20,000 readers of 1,095 issues and 1,095 Footers left, it took 51 seconds.
- README.md does warn that long mixes are slower, but its worst figure is 48 seconds, for a card near the limit of 1,000,000 mixes. This card allows 1,825, so the user gets neither the refusal nor its hint of `--most`.

### For the owner to decide
These follow README.md and NOTES.md, but could hurt a user. Each was seen.
1. **A goal can rest almost wholly on reuse, and get no caution.** Of two readers of 8 issues, one was sent the last two and opened both, and the other opened none. `8x25%` meets `--goal 30% --times 2` with 0.63 readers and no caution, though two such placements, which is all that the first reader's record covers, give 0.06. A goal of once is alike: for a reader who opened their only issue, `4x50%` meets `--goal 90%`. The note under the table is the only sign.
2. **A mix that gets a caution hides one that needs none.** Two readers opened their only issue, and a third opened all 4. The card has `Headline,50,100%,2` and `Footer,20,40%,4`. For `--goal 1 --times 2`, the report gives 3 Footers for 60.00, with a caution that they get 0.35. Two Headlines for 100.00 need no caution, but appear nowhere, as a listed package would.
3. **One person can count several times, with no warning.** `AB12`, `ab12` and `AB12` after a byte-order mark are three readers, and meet `--goal 3`. A former subscriber whose row is `1,-,-,-` counts as sure to open the next issue.
4. **Issues that nobody was sent allow longer mixes.** With one reader who opened both of two issues, and `Footer,10,50%,4` on the card, no mix meets `--goal 90%`. Add two earlier columns of `-`, and 4 Footers meet it, by reuse and with no caution.

### What was tried
- 3,746 random runs were compared, line by line and by exit code, with a separate calculation in exact fractions. It plays out every choice of distinct issues for records of up to six, and tries every mix. The runs had ties, chances of 0% and 100%, late and paused subscribers, and every option. Of them, 2,231 had a card and 66 a caution. All matched.
- About 110 odd inputs: prices, chances, goals and `--up-to` at and past their limits; names with line breaks, escapes and wide characters; and files that were cut short, joined, swapped, piped in or in another encoding. Output also went to a full disk and to a closed descriptor.
- Large inputs: a million readers (0.5 seconds), 10,000 packages (0.8), `--exact` on 365 placements (2.7), and cards of 365 issues near the limit or with 1,000 sold-out slots (up to 13). These agree with README.md.

## 2027-01-09, at 3b1e4dd
A second review of the same code, looking where the first didn't. One more bug, in speed, and milder than the one above, which is still open. No wrong answer or panic was found.

### Bug: a year's listed package takes two minutes on a long daily history
There's no card here, so `--most` doesn't help. The input is 20,000 readers who joined evenly over ten years of daily issues, and one package:

    awk -v n=3650 'BEGIN { printf "reader"; for (i = 1; i <= n; i++) printf ",d%d", i; print ""
      for (r = 0; r < 20000; r++) { printf "r%d", r
        for (i = 0; i < n; i++) printf ",%s", (i < r % n ? "-" : i * 37 % 101 < r % 101); print "" } }' > history.csv
    printf 'package,price,placements\nYear,4000,365x25%%\n' > packages.csv
    tmp/main history.csv packages.csv --up-to 3 --goal 50% --times 3

- **The right answer** is that Year meets the goal with 19,258.39 readers, within seconds. A short Python script, in exact integers on one core, gets that figure and the "at least" figures of the rows shown in 7 seconds. It doesn't check for a caution.
- **What it did:** it gave that answer after 123 seconds on four cores, which is 8 minutes of processor time, and printed nothing until then. With no goal, it took 58 seconds. With five years (`n=1825`) it took 54 seconds, or 27 with no goal, against the script's 3. A package of `7x25%` takes 0.4 seconds on the ten years.
- README.md does warn that long packages are slower, and that the caution can double the time. But it gives 2 seconds for as many placements and readers in 365 issues, and doesn't say that older issues multiply that. It takes an unusually long history: with two years or less, no listed package that was tried took over 21 seconds.

### For the owner to decide
None of these breaks a rule in README.md or NOTES.md. Each was seen.
1. **An option that's given twice keeps its last value, with no warning.** `--card a.csv --card b.csv` searches only the second card, and `--goal 1 --goal 3` judges only the second goal. `--up-to 0 --up-to 2` is accepted, though 0 alone is refused.
2. **"The closest" mix can be one that gets nobody to the goal.** With `--goal 1 --times 3 --most 2`, no mix can be seen three times, so all tie at 0. The report offers a single placement as "the closest, since no mix meets the goal", and doesn't say that `--most` is below `--times`.
3. **A name may print wrongly, or look like another.** A Hebrew package name that ends in a right-to-left mark (U+200F) is printed with `�` in its place. A package named `Best mix` with a no-break space is accepted beside a card, so the report has two rows that read `Best mix`.

### What was tried
- 754 random cases with 53 to 365 issues, up to as many placements, and chances of 16 decimal places were compared with a separate exact calculation. Every table row was checked, both rounded and under `--exact`, with its lowest terms, and so were the comparison and the caution. The numbers ran to about 6,600 digits, and 580 cases had a caution. All matched.
- 20,000 damaged histories, package lists and cards, with stray quotes, line ends, signs, exponents, control characters and Unicode spaces. Each of the 2,586 that were accepted gave the same report as Python's reading of those bytes. The rest were refused with exit code 2, one line and no report.
- About 45 command lines: repeated, misspelled and reordered options, the largest `--times` and `--most`, links and a loop of links, a folder, file names that aren't UTF-8, a slow named pipe, the report piped back in, an empty environment and a single core.
- Large inputs: a history of 4.4 GB with 3,000,000 readers (right, in 13 seconds, with as much memory as the file), 365 packages of 1 to 365 placements (5 seconds), a card with a slot for each of 156 dates and positions (refused until `--most 3`), and cards of two or three slots in 365 or 730 issues (3 to 20 seconds).
