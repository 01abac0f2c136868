import server/scenarios
import ../command { refusal, run_on, six_issues, with_tool }

fn card_mistake(rows: Str) -> Text {
  mistake_in(() => read_slots("slot,price,chance,available\n{rows}"))
}

test "a card is read as a spreadsheet writes it, with its sold-out slots" {
  text =
    "\u{feff}Slot,Price,Chance,Available\r\n\"Top, left\", 32.5, 12.5% , 3\r\n,,,\r\nFree,0,0%,0"
  expect read_slots(text) == [
    Slot { name: "Top, left", price: 32.50, chance: 12.5, available: 3 },
    Slot { name: "Free", price: 0, chance: 0, available: 0 },
  ]
}

test "each mistake in a card is refused, with its line" {
  expect read_slots("package,price,placements\n") fails Mistake { line: some(1), .. }
  expect card_mistake(",1,5%,1") == "2: the slot has no name"
  expect card_mistake("A,1,5%,1\na,2,6%,0") == "3: slot 'a' is listed twice"
  expect card_mistake("A,1,5%") == "2: expected 4 cells, as in the header, but found 3"
  expect card_mistake("A,1.500,5%,0") == "2: '1.500' isn't a price such as 1200 or 99.50"
}

test "a slot has just one chance" {
  cell = each("", "0.6", "100.1%", "2x50%", "50% 50%")
  expect card_mistake("A,1,{cell},1") == "2: '{cell}' isn't a chance from 0% to 100%, such as 60%"
}

test "what's available is a whole number" {
  cell = each("", "-1", "1.5", "1.000", "many", "99999999999999999999")
  expect card_mistake("A,1,5%,{cell}") == "2: '{cell}' isn't a number left to sell, such as 4 or 0"
}

test "a card with nothing available is refused" {
  expect card_mistake(each("", "A,1,5%,0\nB,2,6%,0")) == "0: the card has nothing available"
}

test "a bad card is refused, with the file and the line" with scenarios {
  with_tool(() => {
    expect run_on(six_issues, slots: "A,1,5%,1\nB,1,5%,-1", options: "--goal 1")
      == refusal("card, line 3: '-1' isn't a number left to sell, such as 4 or 0")
    expect run_on(six_issues, slots: "A,1,5%,0", options: "--goal 1")
      == refusal("card: the card has nothing available")
  })
}
