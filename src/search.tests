import ./card { Slot }
import ./counts { all_counts }
import ./formula { Reader }
import ./goal { Target, Times }
import ./packages { Package, Price, forecast_offers }
import ./percent { Percent }

type Row = (Price, Percent, Int)

fn card_of(rows: [Row], issues: Size) -> Card {
  slots = rows.map(((price, chance, available)) => Slot { name: "any", price, chance, available })
  Card(slots, issues, none)
}

fn history_of(readers: [Reader], issues: Size) -> History {
  var history = History(issues)
  for id, reader in readers { _ = history.add_reader("{id}", reader.marks(issues)) }
  history
}

// Returns how many of each slot the best mix takes.
fn best_counts(history: History, card: Card, goal: Goal) -> List<Int>? {
  mix = try best_mix(history, card, goal)
  List.filled_by(card.slots.size, at => mix.count(each => each == at))
}

// The audience is one reader, who opened all of four issues.
fn choice(share: Percent, rows: [Row], times: Times = 1) -> List<Int>? {
  history = history_of([Reader { sent: 4, opened: 4 }], 4)
  best_counts(history, card_of(rows, 4), Goal { target: :share(share), times })
}

test "the cheapest mix wins, and never takes more than is available" {
  expect choice(85, [(10, 50, 4), (25, 80, 4)]) == [3, 0]
  expect choice(85, [(10, 50, 2), (25, 80, 4), (0, 100, 0)]) == [1, 1, 0]
  expect choice(85, [(10, 50, 0)]) is none
}

test "a mix meets a goal exactly, but not by the smallest amount less" {
  expect choice(75, [(10, 50, 4)]) == [2]
  expect choice(75.0000000000000001, [(10, 50, 4)]) == [3]
}

test "a goal of nobody still takes a placement" {
  expect choice(0, [(10, 50, 4), (9, 0, 4)]) == [0, 1]
}

test "at the same price, more readers at the goal's frequency win" {
  expect choice(20, [(10, 50, 1), (10, 50.0000000000000001, 1)]) == [0, 1]
  expect choice(20, [(10, 50, 1), (0, 1, 2)]) == [1, 2]
  expect choice(20, [(10, 60, 2), (19, 100, 1), (1, 20, 1)], times: 2) == [2, 0, 0]
}

test "the closest has the most readers, and then is the cheapest" {
  expect choice(100, [(1, 10, 9), (50, 60, 3)]) == [1, 3]
  expect choice(100, [(9, 50, 3), (8, 50, 3), (1, 0, 3)]) == [1, 3, 0]
  expect choice(100, [(9, 50, 3), (8, 10, 3)], times: 5) == [0, 1]
}

test "a remaining tie goes to fewer placements, and then to more of the earlier slot" {
  expect choice(75, [(10, 50, 4), (0, 0, 2), (20, 75, 1), (20, 75, 1)]) == [0, 0, 1, 0]
  expect choice(each(90, 100), [(10, 50, 1), (10, 50, 2), (10, 50, 4)]) == [1, 2, 1]
}

test "a long mix beats a short one that meets the goal, if it's cheaper or reaches more" {
  history = history_of([Reader { sent: 30, opened: 30 }], 30)
  goal = Goal { target: :share(90), times: 1 }
  expect best_counts(history, card_of([(23, 90, 9), (1, 10, 99)], 30), goal) == [0, 22]
  expect best_counts(history, card_of([(22, 90, 9), (1, 10, 99)], 30), goal) == [0, 22]
  expect best_counts(history, card_of([(21, 90, 9), (1, 10, 99)], 30), goal) == [1, 0]
  expect best_counts(history, card_of([(21, 90, 9), (0, 1, 25)], 30), goal) == [1, 25]
}

test "prices that add up to more than an Int holds are still compared exactly" {
  dearest: Price = 92233720368547758.07
  expect choice(75, [(dearest, 50, 4), (dearest - 0.01, 50, 1)]) == [1, 1]
}

// A slow model, which forecasts every mix as a listed package and then sorts them.
fn model(history: History, card: Card, goal: Goal) -> List<Int>? {
  mixes = all_counts(card.slots.map(slot => Int(slot.available)), card.most_placements)
  offers = forecast_offers(history, mixes.map(counts => listed(card, counts)))
  readers = offers.map(offer => offer.exposures.at_least(goal.times))
  enough = List.filled_by(mixes.size, at => at).filter(at => goal.is_met_by(offers[at]))

  // The sorts are stable, so the last one counts most.
  var order = if enough.is_empty() { List.filled_by(mixes.size, at => at) } else { copy enough }
  order.sort_with((a, b) => mixes[a] > mixes[b])
  order.sort_by(at => mixes[at].sum())
  order.sort_by(at => offers[at].package.price)
  order.sort_with((a, b) => readers[b].is_below(readers[a]))
  if not enough.is_empty() { order.sort_by(at => offers[at].package.price) }
  mixes[try order.first()]
}

// The placements are in the opposite order to the card's, which shouldn't matter.
fn listed(card: Card, counts: [Int]) -> Package {
  var package = Package { name: "any", price: 0, chances: [] }
  for at, slot in reverse card.slots {
    for _ in 0..counts[at] {
      package.price += slot.price
      package.chances.push(slot.chance)
    }
  }

  package
}

// So few prices and chances make ties common.
type Pick = Int where 0 <= it <= 3
type Picks = List<(Pick, Pick, Pick)> where it.size <= 4
type Share = Int where 0 <= it <= 100
type Limit = Int where 1 <= it <= 6

const prices: List<Price> = [0, 1, 2, 3.5]
const chances: List<Percent> = [0, 50, 75, 100]

fn young_list() -> History {
  readers = [(6, 6), (6, 2), (5, 4), (3, 1), (2, 1), (1, 1), (4, 0)]
  history_of(readers.map(((sent, opened)) => Reader { sent, opened }), 6)
}

test "the best mix is the one that forecasting every mix gives" (
  picks: Picks,
  share: Share,
  most: Limit,
) {
  card = card_of(picks.map(pick => (prices[pick.0], chances[pick.1], Int(pick.2))), most)
  goal = Goal { target: :share(Percent(share)), times: each(1..=3) }
  expect best_counts(young_list(), card, goal) == model(young_list(), card, goal)
}

// These are long enough for the search to go through three lengths, and to rule some mixes out.
type Plenty = Int where 0 <= it <= 20

test "the best of long mixes is the one that forecasting every mix gives" (
  first: (Pick, Pick, Plenty),
  second: (Pick, Pick),
  share: Share,
) {
  history = history_of([Reader { sent: 20, opened: 5 }, Reader { sent: 7, opened: 3 }], 20)
  rows: List<Row> = [
    (prices[first.0], chances[first.1], first.2),
    (prices[second.0], chances[second.1], 12),
  ]
  goal = Goal { target: :share(Percent(share)), times: each(1, 3) }
  expect best_counts(history, card_of(rows, 20), goal) == model(history, card_of(rows, 20), goal)
}

test "each goal's best mix of uneven slots is the one that forecasting every mix gives" {
  card = card_of([(14, 25, 9), (50, 80, 2), (1, 100, 0), (32.5, 55.5555555555555555, 3)], 6)
  goal = Goal { target: :readers(each(0..=7)), times: each(1, 2, 4, 7) }
  expect best_counts(young_list(), card, goal) == model(young_list(), card, goal)
}
