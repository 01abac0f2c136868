# Notes

## Open questions
None.

## Rules that must always hold
1. A reader counts once toward reach, however many placements they see.
2. Expected readers at all frequencies, including zero, add up exactly to the audience, on the page as well as inside the program.
3. Issues sent before someone subscribed are never counted as ones they ignored.
4. The figures are exact for a random choice of distinct past issues, and rounding never promises a sponsor more reach than that.
5. Adding a placement to a package never lowers its reach.
6. The package that's recommended meets the goal, and no cheaper one does. If any package meets it, one is recommended.
7. The caution appears exactly when the recommended package would miss the goal on the readers who have really opened that many issues.
8. The best mix is one that the card allows, and has exactly the figures that it would get as a listed package. If any allowed mix meets the goal, the best one does, and no cheaper one does.
9. With `--up-to N`, no table goes past the row for N times.
10. No value on the command line is silently dropped.
11. A header is never counted as a reader.

## Other rules
These are the ones that neither SPEC.md nor README.md gives.

### Reusing issues
- The placements that a reader would notice use up all their issues, and then start again on the same ones. Stopping at their last issue would count the rest as ignored, and dropping the reader would shrink the audience.
- A placement that's missed uses up no issue. For `3x50%`, someone who opened one of two issues is reached with odds of 11/16, and not 10/16.

### Input
- A blank cell in the history is refused, since it could mean either "not opened" or "not sent". `-` may stand anywhere, as for a paused subscription, and the order of the issues doesn't matter.
- A reader, an issue, a package or a slot that's listed twice is refused. Spaces around a name are ignored, and issues are compared as they're spelled, as ids are. A slot may have a package's name, or be named `Best mix`.
- A file with nothing to work on is refused: a history with no audience, a list with no packages, or a card with nothing available.
- A package is refused if it has no placements, or more than the history has issues, since it then has no choice of distinct past issues.
- A chance needs its % sign, and may have 16 decimal places. A slot has just one, so `2x50%` is refused on a card. A sold-out slot's row is checked like any other.
- A price has no currency sign, nothing between its thousands and at most two decimal places, so `1.500` is refused. It may be 0.
- A number that's too large to hold is refused: over 9,223,372,036,854,775,807 available, or a package or a best mix that costs over 92,233,720,368,547,758.07. The N of `--up-to` may have as many digits as Stet reads in a number, which is 5,000.
- `--times` is refused without `--goal`, and `--most` without `--card`. `--exact` may be repeated.

### Choosing
- The exact figures decide whether a goal is met, and reaching it exactly is enough.
- Between mixes that tie on price, readers and number of placements, the one with more of the first slot where they differ wins. Whether a mix would get a caution plays no part.
- The best mix is listed last, so a listed package wins an exact tie with it.

### Printing
- "At least" figures, reach, sightings and the caution's figure are rounded down to two places. Each frequency is the difference between two "at least" figures, so it may be rounded either way. The price per thousand is rounded to the nearest cent, and is `-` if nobody is reached.
- A no-break space in a name is printed as it was written.
- A table that `--up-to` shortens keeps its figures, and its columns are only as wide as the remaining rows need. The rest get their line only if they show as something other than zero, in readers or in odds, so a remainder that rounds down to nothing gets one only under `--exact`.
