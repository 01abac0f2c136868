fn Spread.texts(self) -> List<Text> { List.filled_by(@parts.size, f => @exactly(f).text()) }

fn after_coin_tosses(readers: Int, tosses: Size) -> Spread {
  var spread = Spread.unreached(readers)
  for _ in 0..tosses { spread = spread.after_placement(1, 2) }

  spread
}

test "a placement moves some readers up by one" {
  expect after_coin_tosses(6, 2).texts() == ["3/2", "3", "3/2"]
  expect after_coin_tosses(6, 1).after_placement(3, 3).texts() == ["0", "3", "3"]
}

test "leaving out a draw gives the spread for one fewer, in lowest terms" {
  fewer = after_coin_tosses(3, 9).without_one_draw()
  expect fewer.texts() == after_coin_tosses(3, 8).texts() and fewer.scale.to_int() == 256

  // Of three issues, one reader opened just one.
  one_of_three = Spread(1, [0, 1, 0, 0].map(part => Integer.from_int(part)), Integer.from_int(1))
  expect one_of_three.without_one_draw().texts() == ["1/3", "2/3", "0"]
}

test "spreads with different scales and lengths are added" {
  thirds = Spread.unreached(1).after_placement(1, 3)
  both = thirds.plus(after_coin_tosses(1, 2))
  expect both.readers == 2
  expect both.texts() == ["11/12", "5/6", "1/4"]
}

test "outcomes are averaged by their odds" {
  odds = Spread.unreached(1).after_placement(1, 3)
  outcomes = [Spread.unreached(4), after_coin_tosses(4, 1)]
  expect Spread.average(outcomes, odds, 4).texts() == ["10/3", "2/3"]
}

test "a reader counts once toward reach" {
  spread = after_coin_tosses(8, 3)
  expect List.filled_by(6, f => spread.at_least(f).text()) == ["8", "7", "4", "1", "0", "0"]
}
