import ./formula { Reader }
import ./packages { Package, forecast_offers }
import ./percent { Percent }

const issues = 6

fn history_of(readers: [Reader]) -> History {
  var history = History(issues)
  for id, reader in readers { _ = history.add_reader("{id}", reader.marks(issues)) }
  history
}

fn offer_for(history: History, chances: [Percent]) -> Offer {
  forecast_offers(history, [Package { name: "any", price: 1, chances }])[0]
}

fn backed_text(readers: [Reader], chances: [Percent], times: Times) -> Text {
  history = history_of(readers)
  backed_readers(history, offer_for(history, chances), times).text()
}

test "someone who opened their one issue backs a goal of once, and no more" {
  readers = [Reader { sent: 1, opened: 1 }]
  expect [1, 2, 3].map(times => backed_text(readers, [100, 100, 100], times)) == ["1", "0", "0"]
}

// They see it twice or more unless they notice fewer than two of the four, which is 5 cases in 16.
test "a reader who has opened enough counts in full, even if their issues are reused" {
  readers = [Reader { sent: 2, opened: 2 }, Reader { sent: 1, opened: 1 }]
  expect backed_text(readers, [50, 50, 50, 50], 2) == "11/16"
}

test "the figure is the formula's, for every reader of six issues and every frequency" {
  sent = each(0..=issues)
  readers = [Reader { sent, opened: each(0..=sent) }, Reader { sent: 5, opened: 3 }]
  chances: List<Percent> = [37.5, 100, 0.1, 80, 0, 50]
  for size in 1..=issues {
    for times in 1..=issues + 1 {
      expect backed_text(readers, chances[..size], times)
        == formula.backed(readers, chances[..size], times).text()
    }
  }
}
