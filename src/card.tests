import server/scenarios
import ./command { half_year, refusal, run_on, six_issues, with_tool }
import ./counts { all_counts }

fn card_of(available: [Int], issues: Size, most: Most? = none) -> Card {
  Card(
    available.map(left => Slot { name: "any", price: 1, chance: 50, available: left }),
    issues,
    most,
  )
}

fn allows_just(card: Card, mixes: Size) -> Bool {
  not card.allows_more_than(mixes) and (mixes == 0 or card.allows_more_than(mixes - 1))
}

test "a year's card of four slots allows 367,289 mixes" {
  expect allows_just(card_of([52, 52, 52, 52], 52), 367_289)
}

test "mixes are counted after the limits on placements" {
  expect allows_just(card_of([9, 9, 9, 9, 9, 9], 365), 999_999)
  expect allows_just(card_of([52, 0, 52], 52, 2), 5)
  expect allows_just(card_of([52, 0, 52], 2, Int.max_value()), 5)
}

test "a card with more mixes than an Int holds is still over the limit" {
  expect card_of(List.filled(100, Int.max_value()), 10_000).allows_more_than(max_mixes)
}

type Few = Int where 0 <= it <= 4
type Stock = List<Few> where it.size <= 5
type Issues = Int where 1 <= it <= 12

test "the count is what listing every mix gives" (stock: Stock, issues: Issues) {
  available = stock.map(left => Int(left))
  expect allows_just(card_of(available, issues), all_counts(available, issues).size)
}

test "a card with too many mixes is refused, until --most holds them down" with scenarios {
  rows = List.filled_by(7, at => "Slot {at + 1},{at + 1}0,{at + 1}0%,26")
  slots = rows.join("\n")
  with_tool(() => {
    expect run_on(half_year, slots: slots, options: "--goal 50%") == refusal(
      "card: the card allows more than 1,000,000 mixes, so use --most to allow fewer placements"
    )
    expect run_on(half_year, slots: slots, options: "--goal 50% --most 3").exit_code == 0
  })
}

test "a price that's too large to hold is refused only if it's the best mix's" with scenarios {
  rows = "Dear,92233720368547758.07,50%,9223372036854775807"
  with_tool(() => {
    expect run_on(six_issues, slots: rows, options: "--goal 1").stdout
      .ends_with(", for 92,233,720,368,547,758.07\n")
    expect run_on(six_issues, slots: rows, options: "--goal 3")
      == refusal("card: the best mix costs more than a package can")
  })
}
