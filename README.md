# Readers a Sponsor Reaches

`reach` turns a newsletter's reading history into the number of different readers who are expected to see a sponsor once, twice and so on. It compares packages of placements, and names the cheapest that meets a sponsor's goal.

    stet build
    tmp/main examples/history.csv examples/packages.csv --goal 50%

That prints a table for each package, and ends like this:

    Launch: 3 placements for 110.00
    Times seen  Readers    Odds  At least this often     Odds
             0     9.91  43.09%                23.00  100.00%
             1     7.99  34.72%                13.09   56.91%
             2     3.88  16.85%                 5.10   22.19%
             3     1.22   5.34%                 1.22    5.34%
    Issues were reused for 1 reader sent fewer than 3.

    Package        Price  Sightings  Readers reached  Per 1,000 reached
    Headline       50.00       8.63             8.63           5,791.51
    Footer month   70.00      12.95             9.68           7,228.96
    Launch        110.00      19.42            13.09           8,402.67

    Goal: seen at least once by 50% of the audience, on average
    Package        Price  Readers  Meets the goal
    Headline       50.00     8.63  no
    Footer month   70.00     9.68  no
    Launch        110.00    13.09  yes

    Cheapest package that meets the goal: Launch, for 110.00

*Odds* is the chance for a reader picked at random. *Sightings* counts a reader each time they see the sponsor, and *Readers reached* counts them once.

| Option | Meaning |
|-|-|
| `--goal 500` or `--goal 40%` | Find the cheapest package that's expected to reach this many readers, or this share of the audience. |
| `--times 2` | Count toward the goal only those who see the sponsor at least this often. |
| `--exact` | Print each package's table as exact fractions. |

It exits with 1 if no package meets the goal, 2 for bad input, and 3 if output was lost.

## The files
Both are CSV, in UTF-8 and with commas. The history has a row for each current subscriber, under any anonymous id, and a column for each issue. A cell is `1` for opened, `0` for not opened, or `-` for not sent, as before they subscribed.

    reader,Jan 1,Jan 8,Jan 15,Jan 22
    r1,1,1,0,1
    r2,-,-,1,0

A package has a name, a price, and each placement's chance of being noticed by someone who opens its issue. `2x50%` is short for `50% 50%`.

    package,price,placements
    Headline,50,80%
    Launch,110,80% 2x50%

## How it counts
Readers who were sent as many issues, and opened as many, form a group. A package's placements fall in distinct issues, drawn at random from those that the reader was sent, and each is noticed independently. If a reader has too few issues, theirs are used again ([NOTES.md](NOTES.md) says why). All the arithmetic is exact, and only what's printed is rounded.

A million readers of 52 issues take about a second and 170 MB. Long histories with long packages are slower: 365 issues take 2 seconds with 30 placements, and 18 with 104.

## What's proved
- Expected readers at all frequencies, including zero, add up exactly to the audience, and none is negative. This rests on a common divisor, which is checked on every call.
- No id is counted twice, and reach is never more than the audience.
- The issues that a reader ignored are just those marked as not opened. Issues from before they subscribed don't change their group.
- Rounded figures add up too. Each is within 0.01 of the exact one, and an "at least" figure is never above it.
- The package that's chosen meets the goal, and no cheaper one does. None is chosen only if none meets it.

## What's only tested
- That each frequency has the right number of readers. They're compared with playing out every possible draw, for every possible reader of four issues, and their average is checked for longer histories.
- That adding a placement never lowers reach.
- Reading the files, laying out the report, sightings, the price per thousand, and ties between packages.
