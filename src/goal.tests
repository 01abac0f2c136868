import server/scenarios { CommandResult, run_command }
import ./command { full_report, run_on, with_tool }
import ./packages { Package, Price, forecast_offers }
import ./readers { Reader, history_of }

// Ten readers who open every issue are offered packages with these prices and chances.
fn choice(target: Target, times: Times, rows: [(Price, List<Percent>)]) -> Size? {
  history = history_of(List.filled(10, Reader { sent: 2, opened: 2 }), 2)
  packages = rows.map(row => Package { name: "any", price: row.0, chances: row.1 })
  Goal { target, times }.find_cheapest(forecast_offers(history, packages))
}

test "the cheapest package that meets the goal is chosen, wherever it's listed" {
  rows: List<(Price, List<Percent>)> = [(30, [90]), (10, [20]), (20, [50, 50])]
  expect [2, 3, 8, 10].map(count => choice(:readers(count), 1, rows)) == [1, 2, 0, none]
  expect choice(:readers(2), 2, rows) == 2
  expect choice(:readers(1), 3, rows) is none
  expect choice(:readers(0), 3, rows) == 1
  expect choice(:readers(0), 1, []) is none
}

test "a goal is met exactly, but not by the smallest amount less" {
  target = each(Target.readers(3), Target.share(30))
  expect choice(target, 1, [(1, [30])]) == 0
  expect choice(target, 1, [(1, [29.9999999999999999])]) is none
}

test "at the same price, more readers at the goal's frequency win, and then the earlier one" {
  rows: List<(Price, List<Percent>)> = [(5, [60, 60]), (5, [100, 20]), (5, [20, 100])]
  expect choice(:readers(1), 1, rows) == 1
  expect choice(:readers(1), 2, rows) == 0
}

expect Target.read("500") == :readers(500)
expect Target.read("12.5%") == :share(12.5)
expect Target.read(each("", "-1", "1.5", "101%", "many")) is none

test "it names the cheapest package that meets the goal" with scenarios {
  section = """
    Goal: seen at least once by 62.5% of the audience, on average
    Package     Price  Readers  Meets the goal
    Single     100.00     1.16  no
    Pair     1,500.50     2.50  yes

    Cheapest package that meets the goal: Pair, for 1,500.50
    """
  with_tool(() => {
    expect run_command("history packages --goal 62.5%")
      == CommandResult { stdout: "{full_report}\n{section}\n" }
    expect run_command("history packages --goal 1").stdout.ends_with(": Single, for 100.00\n")
  })
}

test "of two packages that tie, the first is named, and not a cheaper miss" with scenarios {
  history = "reader,i1,i2,i3,i4\na,1,1,0,1\nb,0,1,0,0\nc,1,-,-,1\nd,-,-,-,1\ne,0,0,0,0\n"
  packages = "Hidden,5,0%\nThanks,0,10%\nSingle,40,80%\nPair,40,2x60%\nTwin,40,60% 60%\n"
  stdout = """
    Audience: 5 readers, from a history of 4 issues

    Hidden: 1 placement for 5.00
    Times seen  Readers     Odds  At least this often     Odds
             0     5.00  100.00%                 5.00  100.00%
             1     0.00    0.00%                 0.00    0.00%

    Thanks: 1 placement for 0.00
    Times seen  Readers    Odds  At least this often     Odds
             0     4.70  94.00%                 5.00  100.00%
             1     0.30   6.00%                 0.30    6.00%

    Single: 1 placement for 40.00
    Times seen  Readers    Odds  At least this often     Odds
             0     2.60  52.00%                 5.00  100.00%
             1     2.40  48.00%                 2.40   48.00%

    Pair: 2 placements for 40.00
    Times seen  Readers    Odds  At least this often     Odds
             0     2.30  46.00%                 5.00  100.00%
             1     1.80  36.00%                 2.70   54.00%
             2     0.90  18.00%                 0.90   18.00%
    Issues were reused for 1 reader sent fewer than 2.

    Twin: 2 placements for 40.00
    Times seen  Readers    Odds  At least this often     Odds
             0     2.30  46.00%                 5.00  100.00%
             1     1.80  36.00%                 2.70   54.00%
             2     0.90  18.00%                 0.90   18.00%
    Issues were reused for 1 reader sent fewer than 2.

    Package  Price  Sightings  Readers reached  Per 1,000 reached
    Hidden    5.00       0.00             0.00                  -
    Thanks    0.00       0.30             0.30               0.00
    Single   40.00       2.40             2.40          16,666.67
    Pair     40.00       3.60             2.70          14,814.81
    Twin     40.00       3.60             2.70          14,814.81

    Goal: seen at least once by 2 readers, on average
    Package  Price  Readers  Meets the goal
    Hidden    5.00     0.00  no
    Thanks    0.00     0.30  no
    Single   40.00     2.40  yes
    Pair     40.00     2.70  yes
    Twin     40.00     2.70  yes

    Cheapest package that meets the goal: Pair, for 40.00

    """
  with_tool(() => {
    expect run_on(history, packages, options: "--goal 2") == CommandResult { stdout }
  })
}

test "it says so if no package meets the goal" with scenarios {
  section = """
    Goal: seen at least 2 times by 2 readers, on average
    Package     Price  Readers  Meets the goal
    Single     100.00     0.00  no
    Pair     1,500.50     1.00  no

    No package meets the goal.
    """
  with_tool(() => {
    expect run_command("history packages --goal 2 --times 2")
      == CommandResult { exit_code: 1, stdout: "{full_report}\n{section}\n" }
  })
}

test "a goal that makes no sense is refused" with scenarios {
  options = each("--goal 101%", "--goal -1", "--goal 1 --times 0", "--times 2")
  with_tool(() => {
    refused = run_command("history packages {options}")
    expect refused.exit_code == 2 and refused.stdout == ""
  })
}
