import server/scenarios { CommandResult, run_command }
import ./command { full_report, with_tool }
import ./history { History }
import ./packages { Package, Price, forecast_offers }

// Ten readers who open every issue are offered packages with these prices and chances.
fn choice(target: Target, times: Times, rows: [(Price, List<Percent>)]) -> Size? {
  var history = History(2)
  for id in 0..10 { _ = history.add_reader("{id}", [:opened, :opened]) }
  packages = rows.map(row => Package { name: "any", price: row.0, chances: row.1 })
  Goal { target, times }.find_cheapest(forecast_offers(history, packages))
}

test "the cheapest package that meets the goal is chosen, wherever it's listed" {
  rows: List<(Price, List<Percent>)> = [(30, [90]), (10, [20]), (20, [50, 50])]
  expect [2, 3, 8, 10].map(count => choice(:readers(count), 1, rows)) == [1, 2, 0, none]
  expect choice(:readers(2), 2, rows) == 2
  expect choice(:readers(1), 3, rows) is none
  expect choice(:readers(0), 3, rows) == 1
  expect choice(:readers(0), 1, []) is none
}

test "a goal is met exactly, but not by the smallest amount less" {
  target = each(Target.readers(3), Target.share(30))
  expect choice(target, 1, [(1, [30])]) == 0
  expect choice(target, 1, [(1, [29.9999999999999999])]) is none
}

test "at the same price, more readers at the goal's frequency win, and then the earlier one" {
  rows: List<(Price, List<Percent>)> = [(5, [60, 60]), (5, [100, 20]), (5, [20, 100])]
  expect choice(:readers(1), 1, rows) == 1
  expect choice(:readers(1), 2, rows) == 0
}

expect Target.read("500") == :readers(500)
expect Target.read("12.5%") == :share(12.5)
expect Target.read(each("", "-1", "1.5", "101%", "many")) is none

test "it names the cheapest package that meets the goal" with scenarios {
  section = """
    Goal: seen at least once by 62.5% of the audience, on average
    Package     Price  Readers  Meets the goal
    Single     100.00     1.16  no
    Pair     1,500.50     2.50  yes

    Cheapest package that meets the goal: Pair, for 1,500.50
    """
  with_tool(() => {
    expect run_command("history packages --goal 62.5%")
      == CommandResult { stdout: "{full_report}\n{section}\n" }
    expect run_command("history packages --goal 1").stdout.ends_with(": Single, for 100.00\n")
  })
}

test "it says so if no package meets the goal" with scenarios {
  section = """
    Goal: seen at least 2 times by 2 readers, on average
    Package     Price  Readers  Meets the goal
    Single     100.00     0.00  no
    Pair     1,500.50     1.00  no

    No package meets the goal.
    """
  with_tool(() => {
    expect run_command("history packages --goal 2 --times 2")
      == CommandResult { exit_code: 1, stdout: "{full_report}\n{section}\n" }
  })
}

test "a goal that makes no sense is refused" with scenarios {
  options = each("--goal 101%", "--goal -1", "--goal 1 --times 0", "--times 2")
  with_tool(() => {
    refused = run_command("history packages {options}")
    expect refused.exit_code == 2 and refused.stdout == ""
  })
}
