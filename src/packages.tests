type Amount = Int where 0 <= it <= 999_999_999

fn cents_in(text: Str) -> Int? { parse_price(text).map(price => price.units) }

test "a plain price is read at its value" (whole: Amount) {
  (ending, cents) = each(("", 0), (".5", 50), (".50", 50), (".00", 0), (".07", 7))
  expect cents_in("{whole}{ending}") == whole * 100 + cents
}

// Prices are often round, and it's zeros that a reader of numbers can drop unnoticed.
test "however a price is punctuated, it's never read as another amount" (drawn: Amount) {
  whole = drawn.round_up(each(1, 100, 1000))
  (between_thousands, before_cents) =
    each((",", "."), (".", ","), (" ", ","), ("'", "."), ("", ","))
  (ending, cents) = each(("", 0), ("{before_cents}00", 0), ("{before_cents}50", 50))
  written = whole.with_commas().replace(",", between_thousands) + ending
  if cents_in(written) is some(read_as) { expect read_as == whole * 100 + cents }
}
