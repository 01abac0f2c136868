// Whole reports on years of daily issues. The scripts in test/ time larger ones.
import server/scenarios { CommandResult }
import ./command { run_on, with_tool }

// Takes how many issues each reader was sent, and how many of those they opened.
fn daily_history(issues: Size, readers: [(Int, Int)]) -> Text {
  var text = "reader," + List.filled_by(issues, day => "d{day + 1}").join(",")
  for id, (sent, opened) in readers {
    text += "\nreader{id + 1}"
      + ",-".repeat(issues - sent)
      + ",1".repeat(opened)
      + ",0".repeat(sent - opened)
  }

  text
}

test "ten years of issues, and a slot that never sells out" with scenarios {
  history = daily_history(3650, [(3650, 1825), (2738, 1369), (1825, 913), (913, 457)])
  slots = "Footer,14,25%,9999\n"
  expected = """
    Audience: 4 readers, from a history of 3,650 issues

    Best mix: 6 placements for 84.00
    Times seen  Readers    Odds  At least this often     Odds
             0     1.80  44.86%                 4.00  100.00%
             1     1.54  38.48%                 2.20   55.14%
             2     0.55  13.75%                 0.66   16.66%
             3     0.10   2.62%                 0.11    2.91%
             4     0.01   0.28%                 0.01    0.29%
             5     0.00   0.01%                 0.00    0.01%
             6     0.00   0.00%                 0.00    0.00%

    Package   Price  Sightings  Readers reached  Per 1,000 reached
    Best mix  84.00       3.00             2.20          38,082.04

    Best mix: the cheapest that meets the goal
    Slot    Placements   Each   Cost
    Footer           6  14.00  84.00

    Goal: seen at least once by 50% of the audience, on average
    Package   Price  Readers  Meets the goal
    Best mix  84.00     2.20  yes

    Cheapest package that meets the goal: Best mix, for 84.00

    """
  with_tool(() => {
    expect run_on(history, slots: slots, options: "--goal 50%")
      == CommandResult { stdout: expected }
  })
}

test "a year's package on three years of issues, with a caution" with scenarios {
  history = daily_history(1095, [(1095, 11), (895, 18), (395, 4), (95, 1), (1, 1)])
  expected = """
    Audience: 5 readers, from a history of 1,095 issues

    Year: 365 placements for 4,000.00
    Times seen  Readers    Odds  At least this often     Odds
             0     0.94  18.71%                 5.00  100.00%
             1     2.02  40.46%                 4.06   81.29%
             2     0.67  13.35%                 2.04   40.83%
             3     0.26   5.16%                 1.37   27.48%
    Readers who see it more than 3 times: 1.11 (22.32%)
    Issues were reused for 2 readers sent fewer than 365.

    Package     Price  Sightings  Readers reached  Per 1,000 reached
    Year     4,000.00      95.88             4.06         984,079.63

    Goal: seen at least 3 times by 1 reader, on average
    Package     Price  Readers  Meets the goal
    Year     4,000.00     1.37  yes

    Cheapest package that meets the goal: Year, for 4,000.00
    Caution: it meets the goal only because issues were reused.
    Counting only readers who have opened at least 3 issues, it gets 0.37.

    """
  with_tool(() => {
    expect run_on(history, "Year,4000,365x25%", options: "--goal 1 --times 3 --up-to 3")
      == CommandResult { stdout: expected }
  })
}
