import ./readers { Reader, Readers, history_of, readers_of, weeks }

type Chances = List<Percent> where it.size <= 8
type GoalTimes = Int where 1 <= it <= 4

// Checks the figure after each placement, and keeps no more room than the rest of them need.
fn expect_forecasts(readers: [Reader], chances: [Percent], times: Times) {
  history = history_of(readers, weeks)
  forecaster = Forecaster(history, chances.size)

  var outlook = Outlook(history, times, chances.size + 2)
  for index, chance in chances {
    outlook = outlook.after_placement(chance, chances.size - index - 1)
    expect outlook.readers().text()
      == forecaster.exposures(chances[..index + 1]).at_least(times).text()
  }
}

test "an outlook has the same readers as a forecast" (
  readers: Readers,
  chances: Chances,
  times: GoalTimes,
) {
  expect_forecasts(readers, chances, times)
}

test "an outlook has a forecast's readers for a long package, with issues that are reused" {
  readers = readers_of([(52, 17), (7, 3), (23, 22), (1, 1), (7, 0), (0, 0)])
  pattern: List<Percent> = [37.5, 100, 0.1, 80, 0, 33.3333333333333333]
  chances = List.filled_by(30, index => pattern[index % pattern.size])
  expect_forecasts(readers, chances, each(1, 2, 9, 31))
}
