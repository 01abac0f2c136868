# Notes

## Open questions
None.

## Rules that must always hold
1. A reader counts once toward reach, however many placements they see.
2. Expected readers at all frequencies, including zero, add up exactly to the audience, on the page as well as inside the program.
3. Issues sent before someone subscribed are never counted as ones they ignored.
4. The figures are exact for a random choice of distinct past issues, and rounding never promises a sponsor more reach than that.
5. The package that's recommended meets the goal, and no cheaper one does. If any package meets it, one is recommended.
6. Adding a placement to a package never lowers its reach.
7. The caution appears exactly when the recommended package would miss the goal on the readers who have really opened that many issues.
8. The caution changes no figure, recommendation or exit code.
9. The best mix is one that the card allows. If any allowed mix meets the goal, the best one does, and no cheaper one does.
10. The best mix's figures are exactly those that it would get as a listed package.
11. With `--up-to N`, no table goes past the row for N times.
12. `--up-to` changes nothing in the comparison, the choice of the best mix, the goal's section, the caution or the exit code.
13. No value on the command line is silently dropped.
14. A header is never counted as a reader.

## Other rules
- A reader who was sent fewer issues than a package has placements stays in the audience, and their issues are reused: the placements that they'd notice use up all their issues, and then start again on the same ones. Stopping at their last one would count the rest as ignored, and dropping them would shrink the audience. The report says how many readers this affects, under the package's table.
- A placement that's missed uses up no issue. For `3x50%`, someone who opened one of two issues is reached with odds of 11/16, and not 10/16.
- For a goal of N times, the caution's figure is the part of the recommended package's Readers that comes from readers who have opened at least N issues. They count as they do in the goal's table, even if their own issues are reused.
- The caution is printed straight after the recommendation if its exact figure is below the goal. A share is still a share of the whole audience. The figure is rounded down to two places, with commas, even under `--exact`.
- Only the recommended package can get a caution, and it stays recommended even if a dearer one would need none. There's never a caution if no package meets the goal, for a goal of once, or when no issue was reused.
- Ids are compared as they're spelled. `AB12` and `ab12` are two readers, and so are two ids that differ only by an invisible character or in how an accent is encoded.
- A row after the header whose id is `reader`, in any case and with or without a byte-order mark, is refused as a repeated header, whatever its other cells are.
- A reader who hasn't been sent any issue is left out of the audience, and the report says how many.
- A goal is a number of readers, or a share of the audience, who are expected to see the sponsor at least some number of times. It's met on average, and isn't a guarantee for one campaign.
- The odds are those of a reader picked at random, and not those of a whole campaign's total.
- A package with more placements than the history has issues is refused, since it has no choice of distinct past issues.
- A blank cell in the history is refused, since it could mean either "not opened" or "not sent". Rows with nothing in them are skipped.
- `-` may stand anywhere, as for a paused subscription, and the order of the issues doesn't matter. Everyone who's listed and was sent an issue is in the audience, so former subscribers should be left off.
- A reader, an issue, a package or a slot that's listed twice is refused. Spaces around a name are ignored, and case is ignored only in the names of packages and slots.
- Direction marks (U+061C, U+200E, U+200F, U+202A to U+202E and U+2066 to U+2069) are dropped from the name of a package or a slot before anything else is done with it. So a row with nothing but those for a name, and no other cells filled, is skipped. When such names are compared, a no-break space (U+00A0) counts as an ordinary one, but it's printed as written.
- A history with no audience is refused, and so are a file with no packages and a package with no placements.
- A chance needs its % sign, and may have 16 decimal places. A price has no currency sign, nothing between its thousands and at most two decimal places, so `1.500` is refused. It may be 0.
- "At least" figures, reach and sightings are rounded down. Each frequency is the difference between two "at least" figures, so it may be rounded either way. The price per thousand is rounded to the nearest cent, and is `-` if nobody is reached.
- `--up-to N` leaves the rows up to N with the figures that they have in the whole table, and the columns are only as wide as those rows need. N may be too large for any table, and have as many digits as Stet reads in a number, which is 5,000.
- If the rows that `--up-to` leaves out would show anything but zeros, as readers or as odds, one line gives their sums, written as in the table. It comes straight after the table, before the note on reused issues. So a remainder that rounds down to nothing gets a line only under `--exact`.
- The exact figures decide whether a goal is met, and reaching it exactly is enough.
- Between packages at the same price, the one with more readers at the goal's frequency or above is chosen, and then the one that's listed first.
- `--times` or `--card` without `--goal` is refused, and so are `--most` without `--card` and a run with neither packages nor a card.
- An option that takes a value is refused if it's given twice, even with the same value. `--exact` may be repeated.
- A mix has at least one placement, and no more than the history has issues or `--most` allows. It takes no more of a slot than are available, and costs the sum of their prices. `--most` doesn't affect listed packages.
- Between mixes that meet the goal, the cheapest wins, and then the one with more readers at the goal's frequency or above. If none meets it, the one with the most such readers wins, and then the cheapest. A remaining tie goes to fewer placements, and then to more of the first slot on the card where the mixes differ.
- The best mix is listed last, as the package `Best mix`, so a listed package wins an exact tie with it. Whether a mix would get a caution plays no part in choosing it.
- With a card, a listed package that's named `Best mix` is refused, and names are compared as they are for one that's listed twice. A slot may have that name, or a package's.
- A slot has one chance, so `2x50%` is refused on a card. A sold-out slot's row is checked like any other.
- A card with nothing available is refused. So is one that allows more than 1,000,000 mixes after the limits on placements, before anything is forecast.
- A number that's too large to hold is refused: over 9,223,372,036,854,775,807 available, or a best mix that costs more than a listed package can, which is 92,233,720,368,547,758.07.
