import server/scenarios { CommandResult }
import ./command { run_on, with_tool }
import ./formula
import ./packages { Package, forecast_offers }
import ./percent { Percent }
import ./readers { Reader, history_of }

const issues = 6

fn offer_for(history: History, chances: [Percent]) -> Offer {
  forecast_offers(history, [Package { name: "any", price: 1, chances }])[0]
}

fn backed_text(readers: [Reader], chances: [Percent], times: Times) -> Text {
  history = history_of(readers, issues)
  backed_readers(history, offer_for(history, chances), times).text()
}

test "someone who opened their one issue backs a goal of once, and no more" {
  readers = [Reader { sent: 1, opened: 1 }]
  expect [1, 2, 3].map(times => backed_text(readers, [100, 100, 100], times)) == ["1", "0", "0"]
}

// They see it twice or more unless they notice fewer than two of the four, which is 5 cases in 16.
test "a reader who has opened enough counts in full, even if their issues are reused" {
  readers = [Reader { sent: 2, opened: 2 }, Reader { sent: 1, opened: 1 }]
  expect backed_text(readers, [50, 50, 50, 50], 2) == "11/16"
}

test "the figure is the formula's, for every reader of six issues and every frequency" {
  sent = each(0..=issues)
  readers = [Reader { sent, opened: each(0..=sent) }, Reader { sent: 5, opened: 3 }]
  chances: List<Percent> = [37.5, 100, 0.1, 80, 0, 50]
  for size in 1..=issues {
    for times in 1..=issues + 1 {
      expect backed_text(readers, chances[..size], times)
        == formula.backed(readers, chances[..size], times).text()
    }
  }
}

const young_history = """
  reader,w1,w2,w3,w4
  a,1,1,1,1
  b,1,0,1,0
  c,-,-,1,1
  d,-,1,0,0
  e,-,-,-,1
  f,-,-,-,-
  """

const month = "Month,200,4x100%\n"
const footer = "Footer,70,4x50%\n"

// Returns the exit code, and what's printed after the goal's table.
fn verdict(ran: CommandResult) -> (Int, Text) {
  expect ran.stderr == ""
  (ran.exit_code, ran.stdout.split_text("\n\n").last() else "")
}

fn recommended(package: Str) -> Text { "Cheapest package that meets the goal: {package}\n" }

fn caution_text(times: Int, figure: Str) -> Text {
  """
    Caution: it meets the goal only because issues were reused.
    Counting only readers who have opened at least {times} issues, it gets {figure}.

    """
}

test "three people who opened their one issue meet a goal only with a caution" with scenarios {
  history = "reader,w1,w2,w3,w4\nAB12,-,-,-,1\nab12,-,-,-,1\nc,-,-,-,1\n"
  with_tool(() => {
    expect verdict(run_on(history, month, options: "--goal 3 --times 3"))
      == (0, recommended("Month, for 200.00") + caution_text(3, "0.00"))
  })
}

test "a package with a caution stays recommended, though a dearer one needs none" with scenarios {
  with_tool(() => {
    expect verdict(run_on(young_history, month + footer, options: "--goal 2 --times 2"))
      == (0, recommended("Footer, for 70.00") + caution_text(2, "1.62"))
  })
}

test "the caution's figure is rounded down under --exact too" with scenarios {
  with_tool(() => {
    expect verdict(run_on(young_history, footer, options: "--goal 2 --times 2 --exact"))
      == (0, recommended("Footer, for 70.00") + caution_text(2, "1.62"))
  })
}

test "the caution's figure has commas" with scenarios {
  rows = List.filled_by(1001, id => if id == 0 { "new,-,1" } else { "{id},1,1" })
  with_tool(() => {
    expect verdict(
      run_on("reader,a,b\n{rows.join("\n")}", "Both,1,2x100%", options: "--goal 1001 --times 2")
    ) == (0, recommended("Both, for 1.00") + caution_text(2, "1,000.00"))
  })
}

test "a share is still a share of the whole audience" with scenarios {
  with_tool(() => {
    expect verdict(run_on(young_history, month, options: "--goal 80% --times 2"))
      == (0, recommended("Month, for 200.00") + caution_text(2, "3.00"))
  })
}

// Month gets just 3 such readers. Footer gets 13/8, which is 32.5% of the five.
test "reaching the goal exactly needs no caution, but the smallest amount less does"
    with scenarios {
  with_tool(() => {
    expect verdict(run_on(young_history, month + footer, options: "--goal 3 --times 2"))
      == (0, recommended("Month, for 200.00"))
    expect verdict(run_on(young_history, footer, options: "--goal 32.5% --times 2"))
      == (0, recommended("Footer, for 70.00"))
    expect verdict(run_on(young_history, footer, options: "--goal 32.5000000000000001% --times 2"))
      == (0, recommended("Footer, for 70.00") + caution_text(2, "1.62"))
  })
}

test "there's no caution for a goal of once, of nobody, or that isn't met" with scenarios {
  with_tool(() => {
    expect verdict(run_on(young_history, month + footer, options: "--goal 5"))
      == (0, recommended("Month, for 200.00"))
    expect verdict(
      run_on(young_history, month + footer, options: "--goal 0 --times 9223372036854775807")
    ) == (0, recommended("Footer, for 70.00"))
    expect verdict(run_on(young_history, month + footer, options: "--goal 5 --times 2"))
      == (1, "No package meets the goal.\n")
  })
}

test "a mix that rests on reused issues gets the caution" with scenarios {
  history = "reader,w1,w2,w3\nr1,1,1,0\nr2,-,-,1\nr3,-,-,1\nr4,-,-,-\n"
  slots = "Headline,50,100%,1\nFooter,20,50%,3\n"
  stdout = """
    Audience: 3 readers, from a history of 3 issues
    Left out: 1 reader with no issues sent yet

    Best mix: 3 placements for 60.00
    Times seen  Readers  Odds  At least this often  Odds
             0      1/2   1/6                    3     1
             1      5/4  5/12                  5/2   5/6
             2        1   1/3                  5/4  5/12
             3      1/4  1/12                  1/4  1/12
    Issues were reused for 2 readers sent fewer than 3.

    Package   Price  Sightings  Readers reached  Per 1,000 reached
    Best mix  60.00       4.00             2.50          24,000.00

    Best mix: the cheapest that meets the goal
    Slot    Placements   Each   Cost
    Footer           3  20.00  60.00

    Goal: seen at least 2 times by 1 reader, on average
    Package   Price  Readers  Meets the goal
    Best mix  60.00     1.25  yes

    Cheapest package that meets the goal: Best mix, for 60.00
    Caution: it meets the goal only because issues were reused.
    Counting only readers who have opened at least 2 issues, it gets 0.25.

    """
  with_tool(() => {
    expect run_on(history, slots: slots, options: "--goal 1 --times 2 --exact")
      == CommandResult { stdout }
  })
}
