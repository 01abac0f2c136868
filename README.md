# Readers a Sponsor Reaches

`reach` is a command for a newsletter writer who sells sponsorships. Adding up opens counts the same loyal readers again and again. `reach` takes your reading history, and works out how many *different* readers are expected to see a sponsor once, twice and so on. It compares the packages that you sell, and names the cheapest that meets the sponsor's goal.

## What you give it
You need two files. Both are CSV, in UTF-8 and with commas, and [examples/](examples) has one of each.

The **history** has a row for each current subscriber, under any anonymous id, and a column for each issue. A cell is `1` for opened, `0` for not opened, or `-` for not sent, as before they subscribed.

    reader,Jan 1,Jan 8,Jan 15,Jan 22
    r1,1,1,0,1
    r2,-,-,1,0

The **packages** file has a row for each package that you sell. A package has a name, a price and some *placements*, each of which shows the sponsor in one issue. For each placement, give the chance that someone who opens its issue notices it. `2x50%` is short for `50% 50%`.

    package,price,placements
    Headline,50,80%
    Footer month,70,4x30%
    Launch,110,80% 2x50%

## Running it
From this folder, build the program, and then ask for the cheapest package that reaches half of your readers:

    stet build
    tmp/main examples/history.csv examples/packages.csv --goal 50%

That prints a table for each package, and ends like this:

    Launch: 3 placements for 110.00
    Times seen  Readers    Odds  At least this often     Odds
             0     9.91  43.09%                23.00  100.00%
             1     7.99  34.72%                13.09   56.91%
             2     3.88  16.85%                 5.10   22.19%
             3     1.22   5.34%                 1.22    5.34%
    Issues were reused for 1 reader sent fewer than 3.

    Package        Price  Sightings  Readers reached  Per 1,000 reached
    Headline       50.00       8.63             8.63           5,791.51
    Footer month   70.00      12.95             9.68           7,228.96
    Launch        110.00      19.42            13.09           8,402.67

    Goal: seen at least once by 50% of the audience, on average
    Package        Price  Readers  Meets the goal
    Headline       50.00     8.63  no
    Footer month   70.00     9.68  no
    Launch        110.00    13.09  yes

    Cheapest package that meets the goal: Launch, for 110.00

The audience is everyone who has been sent an issue, which is 23 readers here, and the report says how many others were left out. *Odds* is the chance for one reader picked at random, and not for a whole campaign. *Sightings* counts a reader each time they see the sponsor, and *Readers reached* counts them once. A goal is met on average, so it isn't a guarantee for one campaign.

| Option | Meaning |
|-|-|
| `--goal 500` or `--goal 40%` | Find the cheapest package that's expected to reach this many readers, or this share of the audience. |
| `--times 2` | Count toward the goal only those who see the sponsor at least this often. |
| `--card FILE` | Find the best mix of this rate card's slots too. It needs `--goal`, and then the packages are optional. |
| `--most 4` | Hold a mix to this many placements. It doesn't affect listed packages. |
| `--up-to 2` | End each package's table at the row for this many times. |
| `--exact` | Print each package's table as exact fractions. |

An option that takes a value may be given only once. The command exits with 1 if no package meets the goal, with 2 for bad input, and with 3 if output was lost.

## How it counts
Readers who were sent as many issues, and opened as many, form a group. A package's placements fall in distinct issues, drawn at random from those that the reader was sent, and each is noticed independently. All the arithmetic is exact, and only what's printed is rounded.

A reader who was sent fewer issues than a package has placements has their issues *reused*, and a line under the table says how many such readers there are. ([NOTES.md](NOTES.md) gives the rule.) So someone who opened their only issue is taken to open every one. That's a limit of the forecast: **reuse tends to understate how many readers are reached, and to overstate how many see the sponsor often.**

## The caution
For a goal of N times, the recommended package is counted again, on just the readers who have opened at least N issues. Anyone else gets to N only by having an issue reused.

    tmp/main examples/history.csv examples/packages.csv --goal 22% --times 2

If that smaller figure misses the goal, as it does here, two lines follow the recommendation:

    Cheapest package that meets the goal: Launch, for 110.00
    Caution: it meets the goal only because issues were reused.
    Counting only readers who have opened at least 2 issues, it gets 5.00.

Your records then don't show the repeat sightings that you'd be promising. The package stays recommended, even if a dearer one would need no caution, and the exit code stays 0. A goal that's a share is still a share of the whole audience. There's never a caution for a goal of once, or when no issue was reused.

Readers who have opened N issues count in full, even if their own issues are reused. So a figure with no caution may still be too high.

## Selling single slots
A *rate card* lists the single slots that you sell. It gives the price and chance of one placement in each, and how many are left to sell, which is 0 if it's sold out:

    slot,price,chance,available
    Headline,50,80%,2
    Middle,32.50,55%,3
    Footer,14,25%,10

With a card and a goal, `reach` finds the cheapest mix of slots that meets the goal. That joins the report as one more package:

    tmp/main examples/history.csv examples/packages.csv --card examples/card.csv --goal 50%

That ends like this:

    Best mix: the cheapest that meets the goal
    Slot      Placements   Each   Cost
    Headline           1  50.00  50.00
    Footer             3  14.00  42.00

    Goal: seen at least once by 50% of the audience, on average
    Package        Price  Readers  Meets the goal
    Headline       50.00     8.63  no
    Footer month   70.00     9.68  no
    Launch        110.00    13.09  yes
    Best mix       92.00    12.00  yes

    Cheapest package that meets the goal: Best mix, for 92.00

A mix has at least one placement, and no more than the history has issues. If no mix meets the goal, you get the closest. [The choice](#the-choice) and [NOTES.md](NOTES.md) say how ties are settled. A discounted package can still beat the mix, and none of your packages may be named `Best mix`.

Every mix that could be the best is tried, so **a card may allow at most 1,000,000 mixes.** One that allows more is refused, and `--most` brings the number down. Four slots with 52 of each allow 367,289 mixes in 52 issues. Short mixes are tried first, so a slot that never sells out is no trouble if a few placements meet the goal. See [how long it takes](#how-long-it-takes).

## Shorter tables
`--up-to N` ends each package's table at the row for N times, and the best mix's too. N is a whole number, 1 or more.

    tmp/main examples/history.csv examples/packages.csv --up-to 2

If the rows that are left out aren't all zeros, one line gives their sum, so that the page still adds up to the audience:

    Launch: 3 placements for 110.00
    Times seen  Readers    Odds  At least this often     Odds
             0     9.91  43.09%                23.00  100.00%
             1     7.99  34.72%                13.09   56.91%
             2     3.88  16.85%                 5.10   22.19%
    Readers who see it more than 2 times: 1.22 (5.34%)
    Issues were reused for 1 reader sent fewer than 3.

A package with N placements or fewer keeps its whole table. The option works with all the others, and changes nothing else in the report, so `--times` may be higher than N.

## Ids and names
Ids are compared as they're spelled, so `AB12` and `ab12` are two readers. If you join two exports, spell the ids alike, or one person will count twice. Take out the second header too: **no reader's id may be `reader`,** in any case, and such a row is refused as a repeated header. Ids such as `reader1` are fine.

In the name of a package or a slot, direction marks are dropped, such as the right-to-left mark that can come with pasted text. Two names are the same if they differ only in case, in how an accent is encoded, or by a no-break space in place of an ordinary one. **Other look-alike names aren't caught,** such as one with a Cyrillic `е` or a zero-width space.

## How long it takes
These times are on four cores.

| History | Job | Seconds |
|-|-|-:|
| 1,000,000 readers of 52 issues | 52 placements, in 170 MB | 0.5 |
| 20,000 readers of 365 issues | 365 placements | 1 |
| 300,000 readers of 365 issues | 365 placements | 4 |
| 20,000 readers of 3,650 issues | 365 placements | 2 |
| The same | With a goal of 3 times, and so a check for a caution | 2.5 |
| 1,825 readers of 1,825 issues | A card with 9,999 Footers, of which 6 meet the goal | 0.05 |
| 100,000 readers of 52 issues | A card of 367,289 mixes | 0.3 |
| The same | With chances of 16 decimal places | 1 |

These are still slow, and print nothing until they're done:

- **A package of several years.** The time grows with about the cube of its length, most of all if many readers' issues are reused. 730 placements take 5 to 8 seconds for 20,000 readers, and 1,825 take 35 seconds for the 1,825 readers above. With `--times 2` or more, checking for a caution can double that.
- **A card whose long mixes can't be ruled out.** That's when no short mix meets the goal, or when so much is free or nearly free that a long mix could cost as little. With a goal that no mix meets, the card of Footers takes a minute, and four readers of 3,650 issues take half a minute and 7 GB. `--most 365` brings the minute down to a second. In 365 issues, cards of about 900,000 mixes take 5 to 9 seconds with such a goal, or 50 with chances of 16 decimal places.

## What's proved, and what's only tested
What's proved holds for any history, packages and card, if the program gets as far as an answer. It isn't proved that it never panics. The proofs start at the cells that Stet's CSV library finds, and end before anything is printed. They trust the claims of that library, and of Stet's big integers and parallel loops.

### Reading the files
It's proved that **each row counts once, and a header isn't a reader.** No two ids in an accepted history are spelled the same, and none is `reader`, in any case, with or without a byte-order mark straight before it. Each reader is grouped by how many `1`s and `0`s their row has, or left out if it has neither. Every package is read under its own name and price, and every slot under its own name and figures. Only a row that's blank, or has nothing but direction marks for a name, is skipped.

It's only tested that a valid file is accepted, and that each mistake is refused with its line, including a repeated header with spaces or quotes after its byte-order mark. Reading a name, a price, a chance or a number available from its text is only tested too, and so is which names count as the same. The same goes for writing out `3x35%` as three placements, and giving each package the placements in its own row.

### The forecast
These four things are proved:

- **The figures are exact.** For a reader who was sent at least as many issues as the package has placements, they're those of a random choice of distinct issues. For one who was sent fewer, they follow the rule for reuse. [src/model.stet](src/model.stet) defines both, by counting equally likely cases.
- **They add up.** Expected readers at all frequencies, including zero, add up exactly to the audience. None is negative, and reach is never more than the audience.
- **Issues from before someone subscribed never count as ignored.** A `-` plays no part in a reader's group, and a package's figures depend only on its chances and on how many readers are in each group. A column of nothing but `-` still allows one more placement, so it can change the best mix.
- **Adding a placement never lowers reach,** wherever it goes in the package.

It's only tested that adding a placement never lowers the readers who see the sponsor twice or more, and that the model itself says what's meant. For that, the forecast is compared with playing out every draw for every possible reader of four issues, and with the textbook formula for up to 52.

One thing is checked as the program runs. Fractions are reduced by the big integers' greatest common divisor, which isn't proved. So every call checks that it leaves no remainder, and panics if it does.

### The choice
These three things are proved:

- **The right package is chosen.** It meets the goal, and no cheaper one does. If any meets it, one is chosen. At the same price, the one with more readers toward the goal wins, and then the earlier row.
- **The best mix is the best** that the card, the number of issues and `--most` allow, by the same exact figures as a listed package gets. It's the cheapest that meets the goal, and at the same price it has the most readers toward the goal. If none meets the goal, it has the most such readers, and is the cheapest that has that many. A remaining tie goes to fewer placements. The package that's made of it has just its placements, and costs the sum of their prices.
- **The caution follows its rule.** For a goal of N times, a package that meets it gets a caution exactly when it would miss it on just the readers who have opened at least N issues, and the caution's figure is exactly their part of the count. So there's always one if the goal needs more such readers than there are. There's never one for a goal of once, or if no issue was reused. A package can still depend on reuse and get [no caution](#the-caution).

Counting a card's mixes for the limit is only tested, and so is settling the last tie between mixes by the card's order. The proofs take a mix's placements in the card's order, and it's only tested that their order doesn't matter. For that, the search on generated cards is compared with forecasting every mix as a listed package, in the opposite order.

### The report and the command
It's proved that **rounded tables add up.** That holds for a whole table, and for its first rows with the next row's "at least" figure, which is the sum of the rest. Each figure is less than one step of rounding from the exact one, and an "at least" figure is never above it. Sightings and the price per thousand are proved exact until they're rounded, and rounding down, or to the nearest hundredth, gives the right number.

What's printed is only tested. That covers each figure's place, a table's step of 0.01, the direction in which the other figures are rounded, and the count of readers whose issues were reused. It also covers printing the caution for the recommended package alone, ending each table where `--up-to` says with a line for the rest, and that neither changes anything else. For these, the whole output is compared with the textbook formula's, on generated histories of 52 issues. The layout, the section that lists the best mix's slots, and `--exact` with its lowest terms have only examples.

The command itself is only tested too. It reads the goal and the other options, refuses one that's given twice, passes the right files and figures from each step to the next, forecasts the best mix along with the listed packages, and picks the exit code.

## Working on it
`stet prove --thorough` checks the proofs, and `stet test --thorough --scripts` runs the tests. [NOTES.md](NOTES.md) has the rules that must always hold.

A run starts in src/main.stet. It reads the files with src/input.stet, searches any card with src/search.stet, gathers the forecasts and the choice in src/findings.stet, and lays them out with src/report.stet. The longer lemmas are in src/proofs/. Each subject's tests are in the .tests file that's named for it, and src/command.tests has the helpers that run the whole command. The scripts in test/ try the built program, mostly on large inputs.
