import ./counts { all_counts }

fn card_of(available: [Int], issues: Size, most: Most? = none) -> Card {
  Card(
    available.map(left => Slot { name: "any", price: 1, chance: 50, available: left }),
    issues,
    most,
  )
}

fn allows_just(card: Card, mixes: Size) -> Bool {
  not card.allows_more_than(mixes) and (mixes == 0 or card.allows_more_than(mixes - 1))
}

test "a year's card of four slots allows 367,289 mixes" {
  expect allows_just(card_of([52, 52, 52, 52], 52), 367_289)
}

test "mixes are counted after the limits on placements" {
  expect allows_just(card_of([9, 9, 9, 9, 9, 9], 365), 999_999)
  expect allows_just(card_of([52, 0, 52], 52, 2), 5)
  expect allows_just(card_of([52, 0, 52], 2, Int.max_value()), 5)
}

test "a card with more mixes than an Int holds is still over the limit" {
  expect card_of(List.filled(100, Int.max_value()), 10_000).allows_more_than(max_mixes)
}

type Few = Int where 0 <= it <= 4
type Stock = List<Few> where it.size <= 5
type Issues = Int where 1 <= it <= 12

test "the count is what listing every mix gives" (stock: Stock, issues: Issues) {
  available = stock.map(left => Int(left))
  expect allows_just(card_of(available, issues), all_counts(available, issues).size)
}
