import server/scenarios { CommandResult }
import ./card { Slot }
import ./command { four_slots, half_year, run_on, six_issues, with_tool }
import ./counts { all_counts }
import ./goal { Target, Times }
import ./packages { Package, Price, forecast_offers }
import ./percent { Percent }
import ./readers { Reader, history_of, readers_of }

type Row = (Price, Percent, Int)

fn card_of(rows: [Row], issues: Size) -> Card {
  slots = rows.map(((price, chance, available)) => Slot { name: "any", price, chance, available })
  Card(slots, issues, none)
}

// Returns how many of each slot the best mix takes.
fn best_counts(history: History, card: Card, goal: Goal) -> List<Int>? {
  mix = try best_mix(history, card, goal)
  List.filled_by(card.slots.size, at => mix.count(each => each == at))
}

// The audience is one reader, who opened all of four issues.
fn choice(share: Percent, rows: [Row], times: Times = 1) -> List<Int>? {
  history = history_of([Reader { sent: 4, opened: 4 }], 4)
  best_counts(history, card_of(rows, 4), Goal { target: :share(share), times })
}

test "the cheapest mix wins, and never takes more than is available" {
  expect choice(85, [(10, 50, 4), (25, 80, 4)]) == [3, 0]
  expect choice(85, [(10, 50, 2), (25, 80, 4), (0, 100, 0)]) == [1, 1, 0]
  expect choice(85, [(10, 50, 0)]) is none
}

test "a mix meets a goal exactly, but not by the smallest amount less" {
  expect choice(75, [(10, 50, 4)]) == [2]
  expect choice(75.0000000000000001, [(10, 50, 4)]) == [3]
}

test "a goal of nobody still takes a placement" {
  expect choice(0, [(10, 50, 4), (9, 0, 4)]) == [0, 1]
}

test "at the same price, more readers at the goal's frequency win" {
  expect choice(20, [(10, 50, 1), (10, 50.0000000000000001, 1)]) == [0, 1]
  expect choice(20, [(10, 50, 1), (0, 1, 2)]) == [1, 2]
  expect choice(20, [(10, 60, 2), (19, 100, 1), (1, 20, 1)], times: 2) == [2, 0, 0]
}

test "the closest has the most readers, and then is the cheapest" {
  expect choice(100, [(1, 10, 9), (50, 60, 3)]) == [1, 3]
  expect choice(100, [(9, 50, 3), (8, 50, 3), (1, 0, 3)]) == [1, 3, 0]
  expect choice(100, [(9, 50, 3), (8, 10, 3)], times: 5) == [0, 1]
}

test "a remaining tie goes to fewer placements, and then to more of the earlier slot" {
  expect choice(75, [(10, 50, 4), (0, 0, 2), (20, 75, 1), (20, 75, 1)]) == [0, 0, 1, 0]
  expect choice(each(90, 100), [(10, 50, 1), (10, 50, 2), (10, 50, 4)]) == [1, 2, 1]
}

test "a long mix beats a short one that meets the goal, if it's cheaper or reaches more" {
  history = history_of([Reader { sent: 30, opened: 30 }], 30)
  goal = Goal { target: :share(90), times: 1 }
  expect best_counts(history, card_of([(23, 90, 9), (1, 10, 99)], 30), goal) == [0, 22]
  expect best_counts(history, card_of([(22, 90, 9), (1, 10, 99)], 30), goal) == [0, 22]
  expect best_counts(history, card_of([(21, 90, 9), (1, 10, 99)], 30), goal) == [1, 0]
  expect best_counts(history, card_of([(21, 90, 9), (0, 1, 25)], 30), goal) == [1, 25]
}

test "prices that add up to more than an Int holds are still compared exactly" {
  dearest: Price = 92233720368547758.07
  expect choice(75, [(dearest, 50, 4), (dearest - 0.01, 50, 1)]) == [1, 1]
}

// A slow model, which forecasts every mix as a listed package and then sorts them.
fn model(history: History, card: Card, goal: Goal) -> List<Int>? {
  mixes = all_counts(card.slots.map(slot => Int(slot.available)), card.most_placements)
  offers = forecast_offers(history, mixes.map(counts => listed(card, counts)))
  readers = offers.map(offer => offer.exposures.at_least(goal.times))
  enough = List.filled_by(mixes.size, at => at).filter(at => goal.is_met_by(offers[at]))

  // The sorts are stable, so the last one counts most.
  var order = if enough.is_empty() { List.filled_by(mixes.size, at => at) } else { copy enough }
  order.sort_with((a, b) => mixes[a] > mixes[b])
  order.sort_by(at => mixes[at].sum())
  order.sort_by(at => offers[at].package.price)
  order.sort_with((a, b) => readers[b].is_below(readers[a]))
  if not enough.is_empty() { order.sort_by(at => offers[at].package.price) }
  mixes[try order.first()]
}

// The placements are in the opposite order to the card's, which shouldn't matter.
fn listed(card: Card, counts: [Int]) -> Package {
  var package = Package { name: "any", price: 0, chances: [] }
  for at, slot in reverse card.slots {
    for _ in 0..counts[at] {
      package.price += slot.price
      package.chances.push(slot.chance)
    }
  }

  package
}

// So few prices and chances make ties common.
type Pick = Int where 0 <= it <= 3
type Picks = List<(Pick, Pick, Pick)> where it.size <= 4
type Share = Int where 0 <= it <= 100
type Limit = Int where 1 <= it <= 6

const prices: List<Price> = [0, 1, 2, 3.5]
const chances: List<Percent> = [0, 50, 75, 100]

fn young_list() -> History {
  history_of(readers_of([(6, 6), (6, 2), (5, 4), (3, 1), (2, 1), (1, 1), (4, 0)]), 6)
}

test "the best mix is the one that forecasting every mix gives" (
  picks: Picks,
  share: Share,
  most: Limit,
) {
  card = card_of(picks.map(pick => (prices[pick.0], chances[pick.1], Int(pick.2))), most)
  goal = Goal { target: :share(Percent(share)), times: each(1..=3) }
  expect best_counts(young_list(), card, goal) == model(young_list(), card, goal)
}

// These are long enough for the search to go through three lengths, and to rule some mixes out.
type Plenty = Int where 0 <= it <= 20

test "the best of long mixes is the one that forecasting every mix gives" (
  first: (Pick, Pick, Plenty),
  second: (Pick, Pick),
  share: Share,
) {
  history = history_of([Reader { sent: 20, opened: 5 }, Reader { sent: 7, opened: 3 }], 20)
  rows: List<Row> = [
    (prices[first.0], chances[first.1], first.2),
    (prices[second.0], chances[second.1], 12),
  ]
  goal = Goal { target: :share(Percent(share)), times: each(1, 3) }
  expect best_counts(history, card_of(rows, 20), goal) == model(history, card_of(rows, 20), goal)
}

test "each goal's best mix of uneven slots is the one that forecasting every mix gives" {
  card = card_of([(14, 25, 9), (50, 80, 2), (1, 100, 0), (32.5, 55.5555555555555555, 3)], 6)
  goal = Goal { target: :readers(each(0..=7)), times: each(1, 2, 4, 7) }
  expect best_counts(young_list(), card, goal) == model(young_list(), card, goal)
}

test "the best mix is listed last, and beats dearer packages" with scenarios {
  stdout = """
    Audience: 8 readers, from a history of 6 issues

    Single: 1 placement for 50.00
    Times seen  Readers    Odds  At least this often     Odds
             0     4.20  52.50%                 8.00  100.00%
             1     3.80  47.50%                 3.80   47.50%

    Bundle: 2 placements for 85.00
    Times seen  Readers    Odds  At least this often     Odds
             0     2.56  31.94%                 8.00  100.00%
             1     3.29  41.13%                 5.44   68.06%
             2     2.15  26.93%                 2.15   26.93%
    Issues were reused for 1 reader sent fewer than 2.

    Best mix: 4 placements for 74.50
    Times seen  Readers    Odds  At least this often     Odds
             0     3.59  44.80%                 8.00  100.00%
             1     2.95  36.88%                 4.41   55.20%
             2     1.19  14.92%                 1.46   18.32%
             3     0.25   3.15%                 0.27    3.40%
             4     0.02   0.25%                 0.02    0.25%
    Issues were reused for 2 readers sent fewer than 4.

    Package   Price  Sightings  Readers reached  Per 1,000 reached
    Single    50.00       3.80             3.80          13,157.89
    Bundle    85.00       7.60             5.44          15,609.70
    Best mix  74.50       6.17             4.41          16,867.92

    Best mix: the cheapest that meets the goal
    Slot    Placements   Each   Cost
    Middle           1  32.50  32.50
    Footer           3  14.00  42.00

    Goal: seen at least once by 55% of the audience, on average
    Package   Price  Readers  Meets the goal
    Single    50.00     3.80  no
    Bundle    85.00     5.44  yes
    Best mix  74.50     4.41  yes

    Cheapest package that meets the goal: Best mix, for 74.50

    """
  with_tool(() => {
    packages = "Single,50,80%\nBundle,85,2x80%\n"
    expect run_on(six_issues, packages, four_slots, "--goal 55%") == CommandResult { stdout }
  })
}

test "--most holds the mix, but not a listed package" with scenarios {
  stdout = """
    Audience: 8 readers, from a history of 6 issues

    Launch: 3 placements for 150.00
    Times seen  Readers    Odds  At least this often     Odds
             0     2.10  26.20%                 8.00  100.00%
             1     2.58  32.28%                 5.90   73.80%
             2     2.34  29.20%                 3.32   41.52%
             3     0.98  12.32%                 0.98   12.32%
    Issues were reused for 2 readers sent fewer than 3.

    Best mix: 2 placements for 100.00
    Times seen  Readers    Odds  At least this often     Odds
             0     2.56  31.94%                 8.00  100.00%
             1     3.29  41.13%                 5.44   68.06%
             2     2.15  26.93%                 2.15   26.93%
    Issues were reused for 1 reader sent fewer than 2.

    Package    Price  Sightings  Readers reached  Per 1,000 reached
    Launch    150.00      10.21             5.90          25,403.21
    Best mix  100.00       7.60             5.44          18,364.35

    Best mix: the closest, since no mix meets the goal
    Slot      Placements   Each    Cost
    Headline           2  50.00  100.00

    Goal: seen at least once by 70% of the audience, on average
    Package    Price  Readers  Meets the goal
    Launch    150.00     5.90  yes
    Best mix  100.00     5.44  no

    Cheapest package that meets the goal: Launch, for 150.00

    """
  with_tool(() => {
    packages = "Launch,150,2x80% 55%\n"
    expect run_on(six_issues, packages, four_slots, "--goal 70% --most 2")
      == CommandResult { stdout }
  })
}

test "a card needs no packages, and gives its closest mix if none meets the goal" with scenarios {
  stdout = """
    Audience: 8 readers, from a history of 6 issues

    Best mix: 6 placements for 211.50
    Times seen  Readers    Odds  At least this often     Odds
             0     1.53  19.06%                 8.00  100.00%
             1     1.45  18.11%                 6.47   80.94%
             2     1.85  23.13%                 5.02   62.83%
             3     1.72  21.50%                 3.17   39.70%
             4     1.02  12.75%                 1.45   18.20%
             5     0.38   4.79%                 0.43    5.45%
             6     0.05   0.66%                 0.05    0.66%
    Issues were reused for 3 readers sent fewer than 6.

    Package    Price  Sightings  Readers reached  Per 1,000 reached
    Best mix  211.50      16.62             6.47          32,660.78

    Best mix: the closest, since no mix meets the goal
    Slot      Placements   Each    Cost
    Headline           2  50.00  100.00
    Middle             3  32.50   97.50
    Footer             1  14.00   14.00

    Goal: seen at least once by 7 readers, on average
    Package    Price  Readers  Meets the goal
    Best mix  211.50     6.47  no

    No package meets the goal.

    """
  with_tool(() => {
    expect run_on(six_issues, slots: four_slots, options: "--goal 7")
      == CommandResult { exit_code: 1, stdout }
  })
}

test "a listed package wins a tie with the best mix" with scenarios {
  history = "reader,w1,w2,w3,w4\nr1,1,1,1,1\nr2,1,1,1,1\nr3,1,1,1,1\nr4,1,1,1,1\n"
  slots = "Footer,10,50%,4\nThanks,0,0%,2\nLeft,20,75%,1\nRight,20,75%,1\n"
  stdout = """
    Audience: 4 readers, from a history of 4 issues

    Pair: 2 placements for 20.00
    Times seen  Readers    Odds  At least this often     Odds
             0     1.00  25.00%                 4.00  100.00%
             1     2.00  50.00%                 3.00   75.00%
             2     1.00  25.00%                 1.00   25.00%

    Best mix: 1 placement for 20.00
    Times seen  Readers    Odds  At least this often     Odds
             0     1.00  25.00%                 4.00  100.00%
             1     3.00  75.00%                 3.00   75.00%

    Package   Price  Sightings  Readers reached  Per 1,000 reached
    Pair      20.00       4.00             3.00           6,666.67
    Best mix  20.00       3.00             3.00           6,666.67

    Best mix: the cheapest that meets the goal
    Slot  Placements   Each   Cost
    Left           1  20.00  20.00

    Goal: seen at least once by 3 readers, on average
    Package   Price  Readers  Meets the goal
    Pair      20.00     3.00  yes
    Best mix  20.00     3.00  yes

    Cheapest package that meets the goal: Pair, for 20.00

    """
  with_tool(() => {
    packages = "Pair,20,2x50%\n"
    expect run_on(history, packages, slots, "--goal 3") == CommandResult { stdout }
  })
}

test "the best mix of four slots over half a year" with scenarios {
  slots = """
    Headline,400,80%,6
    Middle,230,55%,26
    Footer,135,30%,26
    Classified,60,12.5%,26
    """
  stdout = """
    Audience: 12 readers, from a history of 26 issues

    Best mix: 11 placements for 2,190.00
    Times seen  Readers    Odds  At least this often     Odds
             0     2.38  19.79%                12.00  100.00%
             1     1.89  15.79%                 9.62   80.21%
             2     1.71  14.22%                 7.73   64.42%
             3     1.80  14.97%                 6.02   50.20%
             4     1.80  15.01%                 4.22   35.23%
             5     1.37  11.41%                 2.42   20.22%
             6     0.73   6.08%                 1.05    8.81%
             7     0.26   2.17%                 0.32    2.73%
             8     0.06   0.49%                 0.06    0.56%
             9     0.00   0.07%                 0.00    0.07%
            10     0.00   0.00%                 0.00    0.00%
            11     0.00   0.00%                 0.00    0.00%

    Package      Price  Sightings  Readers reached  Per 1,000 reached
    Best mix  2,190.00      31.49             9.62         227,522.07

    Best mix: the cheapest that meets the goal
    Slot        Placements    Each      Cost
    Middle               9  230.00  2,070.00
    Classified           2   60.00    120.00

    Goal: seen at least 3 times by 50% of the audience, on average
    Package      Price  Readers  Meets the goal
    Best mix  2,190.00     6.02  yes

    Cheapest package that meets the goal: Best mix, for 2,190.00

    """
  with_tool(() => {
    expect run_on(half_year, slots: slots, options: "--goal 50% --times 3")
      == CommandResult { stdout }
  })
}

test "a free slot is added to the cheapest mix, from a card with plenty to sell" with scenarios {
  history = """
    reader,d1,d2,d3,d4,d5,d6,d7,d8,d9,d10,d11,d12
    reader1,1,1,1,1,1,1,1,1,1,1,1,1
    reader2,1,0,1,0,1,0,1,0,1,0,1,0
    reader3,-,-,-,-,-,-,1,1,0,1,1,0
    """
  slots = """
    Headline,100,90%,9999
    Footer,9,15%,9999
    Mention,0,1%,2
    """
  expected = """
    Audience: 3 readers, from a history of 12 issues

    Best mix: 8 placements for 54.00
    Times seen  Readers    Odds  At least this often     Odds
             0     1.50  49.96%                 3.00  100.00%
             1     1.09  36.25%                 1.50   50.04%
             2     0.35  11.46%                 0.41   13.79%
    Readers who see it more than 2 times: 0.06 (2.33%)
    Issues were reused for 1 reader sent fewer than 8.

    Package   Price  Sightings  Readers reached  Per 1,000 reached
    Best mix  54.00       1.99             1.50          35,966.64

    Best mix: the cheapest that meets the goal
    Slot     Placements  Each   Cost
    Footer            6  9.00  54.00
    Mention           2  0.00   0.00

    Goal: seen at least once by 50% of the audience, on average
    Package   Price  Readers  Meets the goal
    Best mix  54.00     1.50  yes

    Cheapest package that meets the goal: Best mix, for 54.00

    """
  with_tool(() => {
    expect run_on(history, slots: slots, options: "--goal 50% --up-to 2")
      == CommandResult { stdout: expected }
  })
}

test "22 cheap placements are offered, though one dear one meets the goal" with scenarios {
  days = List.filled_by(30, day => "d{day + 1}")
  history = "reader,{days.join(",")}\na{",1".repeat(30)}\n"
  slots = "Headline,23,90%,9\nLink,1,10%,99\n"
  stdout = """
    Audience: 1 reader, from a history of 30 issues

    Best mix: 22 placements for 22.00
    Times seen  Readers    Odds  At least this often     Odds
             0     0.10   9.85%                 1.00  100.00%
             1     0.24  24.07%                 0.90   90.15%
    Readers who see it more than once: 0.66 (66.08%)

    Package   Price  Sightings  Readers reached  Per 1,000 reached
    Best mix  22.00       2.20             0.90          24,403.15

    Best mix: the cheapest that meets the goal
    Slot  Placements  Each   Cost
    Link          22  1.00  22.00

    Goal: seen at least once by 90% of the audience, on average
    Package   Price  Readers  Meets the goal
    Best mix  22.00     0.90  yes

    Cheapest package that meets the goal: Best mix, for 22.00

    """
  with_tool(() => {
    expect run_on(history, slots: slots, options: "--goal 90% --up-to 1")
      == CommandResult { stdout }
  })
}
