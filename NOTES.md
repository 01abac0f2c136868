# Notes

## Open questions
- **What about a reader who was sent fewer issues than a package has placements?** They have too few distinct issues to draw from. Stopping at their last one would count the rest as ignored, and dropping them would shrink the audience. So the placements that they'd notice use up all their issues, and then start again on the same ones. That keeps their own open rate, but trusts a short record: someone who opened their only issue is taken to open every one. The report says how many readers this affects, under the package's table but not beside the recommendation. They can decide a goal alone: 200 people who opened their one issue meet `--goal 200 --times 10` for `12x100%`. And since a placement that's missed uses up no issue, reach is a little higher than if each one did: for `3x50%`, someone who opened one of two issues is reached with odds of 11/16, and not 10/16. The other choice is to leave out, or refuse, records that are too short.
- **Are ids that look alike the same reader?** Ids are taken to come from a program, so they're compared as they're spelled. `AB12` and `ab12` are two readers, and so are two ids that differ only by an invisible character or in how an accent is encoded. If exports that spell them differently are joined, one person counts twice. The other choice is to refuse such a pair, which would also refuse real ids that differ only in case.
- **Is a reader who hasn't been sent any issue part of the audience?** Nothing is known of them, and putting them at zero would count them as ignoring issues. They're left out, and the report says how many.
- **What is a sponsor's goal?** It's taken to be a number of readers, or a share of the audience, who are expected to see the sponsor at least some number of times. It's met on average, and isn't a guarantee for one campaign.
- **What are the "odds"?** They're taken to be the chance that a reader picked at random sees the sponsor so many times. The odds of a whole campaign's total, such as "90% sure to reach 500", aren't worked out.

## Rules that must always hold
1. A reader counts once toward reach, however many placements they see.
2. Expected readers at all frequencies, including zero, add up exactly to the audience, on the page as well as inside the program.
3. Issues sent before someone subscribed are never counted as ones they ignored.
4. The figures are exact for a random choice of distinct past issues, and rounding never promises a sponsor more reach than that.
5. The package that's recommended meets the goal, and no cheaper one does. If any package meets it, one is recommended.
6. Adding a placement to a package never lowers its reach.

## Other rules
- A package with more placements than the history has issues is refused, since it has no choice of distinct past issues.
- A blank cell in the history is refused, since it could mean either "not opened" or "not sent". Rows with nothing in them are skipped.
- `-` may stand anywhere, as for a paused subscription, and the order of the issues doesn't matter. Everyone who's listed and was sent an issue is in the audience, so former subscribers should be left off.
- A reader, an issue or a package that's listed twice is refused. Spaces around a name are ignored, and case is ignored only in packages' names.
- A history with no audience is refused, and so are a file with no packages and a package with no placements.
- A chance needs its % sign, and may have 16 decimal places. A price has no currency sign, nothing between its thousands and at most two decimal places, so `1.500` is refused. It may be 0.
- "At least" figures, reach and sightings are rounded down. Each frequency is the difference between two "at least" figures, so it may be rounded either way. The price per thousand is rounded to the nearest cent, and is `-` if nobody is reached.
- The exact figures decide whether a goal is met, and reaching it exactly is enough.
- Between packages at the same price, the one with more readers at the goal's frequency or above is chosen, and then the one that's listed first.
- `--times` without `--goal` is refused.
