// These tests run the real main on a simulated machine.
import server/scenarios { CommandResult, run_command, start_command, write_file }
import ./command {
  four_slots, full_report, history_csv, packages_csv, refusal, run_on, six_issues, with_tool,
}

test "it prints the expected readers at each frequency, and compares the packages" with scenarios {
  with_tool(() => {
    expect run_command("history packages") == CommandResult { stdout: full_report }
  })
}

test "a package that nobody notices has no price per thousand" with scenarios {
  with_tool(() => {
    expect run_on(history_csv, "Hidden,5,0%\n").stdout.ends_with("0.00                  -\n")
  })
}

test "--exact prints fractions" with scenarios {
  single = """
    Single: 1 placement for 100.00
    Times seen  Readers   Odds  At least this often  Odds
             0     17/6  17/24                    4     1
             1      7/6   7/24                  7/6  7/24
    """
  with_tool(() => {
    expect run_command("history packages --exact").stdout.contains("\n{single}\n")
  })
}

test "the help gives the real range of --times" with scenarios {
  with_tool(() => {
    expect run_command("--help").stdout.contains("N times (at least 1)")
  })
}

test "bad input is refused, with the file and the line" with scenarios {
  with_tool(() => {
    write_file("empty", "")
    write_file("long", "package,price,placements\nYear,1,52x5%\n")
    expect run_command("x packages") == refusal("x: no such file or folder")
    expect run_command("history empty") == refusal("empty: the file is empty")
    expect run_command("history long") == refusal(
      "long, line 2: each placement needs its own issue, and the history has only 3 issues"
    )
    expect run_command("history").exit_code == 2
  })
}

test "a second header isn't counted as a reader" with scenarios {
  with_tool(() => {
    write_file("joined", "reader,0,1\nx,1,1\nreader,0,1\n")
    write_file("packages", "package,price,placements\nSingle,40,80%\n")
    expect run_command("joined packages") == refusal("joined, line 3: the header is repeated")
  })
}

test "a package for 1.500 isn't taken to be cheaper than one for 900" with scenarios {
  with_tool(() => {
    write_file("euros", "package,price,placements\nSingle,900,50%\nPair,1.500,2x50%\n")
    expect run_command("history euros --goal 1")
      == refusal("euros, line 3: '1.500' isn't a price such as 1200 or 99.50")
  })
}

// Changes one byte of a file, or cuts it off there.
fn damaged(text: Str, position: u16, new_byte: u8?) -> Text {
  var bytes = copy text.bytes
  index = Int(position) % bytes.size
  if new_byte is some(byte) { bytes[index] = byte } else { bytes.truncate(index) }
  bytes.utf8_lossy()
}

test "a damaged file is refused or reported on, with no panic" (position: u16, new_byte: u8?) {
  is_history = each(true, false)
  history_text = if is_history { damaged(history_csv, position, new_byte) } else { history_csv }
  packages_text = if is_history { packages_csv } else { damaged(packages_csv, position, new_byte) }
  history = input.read_history(history_text) catch _ { return }
  packages = input.read_packages(packages_text, history.issues) catch _ { return }
  expect report(history, forecast_offers(history, packages), each(Figures.all))
    .starts_with("Audience: ")
}

test "a reader that goes away ends the tool with 141" with scenarios {
  with_tool(() => {
    process = start_command("history packages")
    process.close_output()
    expect process.wait_for_exit(1m) == 141
  })
}

test "options that are missing another, or out of range, are refused" with scenarios {
  (arguments, reason) = each(
    ("packages --card card", "--card needs --goal"),
    ("packages --goal 1 --most 2", "--most needs --card"),
    ("--goal 1", "PACKAGES or --card is needed"),
    ("--card card --goal 1 --most 0", "--most"),
  )
  with_tool(() => {
    write_file("card", "slot,price,chance,available\n{four_slots}")
    refused = run_command("history {arguments}")
    expect refused.exit_code == 2 and refused.stdout == "" and refused.stderr.contains(reason)
  })
}

test "a second card isn't searched in place of the first" with scenarios {
  with_tool(() => {
    write_file("a.csv", "slot,price,chance,available\nFooter,10,60%,2\n")
    write_file("b.csv", "slot,price,chance,available\nHeadline,50,80%,2\n")
    expect_given_twice("--card", run_command("history --card a.csv --card b.csv --goal 1"))
  })
}

// The options come from the help, so one that's added later is tried too.
test "any option that takes a value is refused if it's given twice" with scenarios {
  (first, second) = each((" 1", " 2"), (" 1", " 1"), ("=1", " 1"), (" 2", "=1"))
  with_tool(() => {
    help = run_command("--help").stdout
    options = help.lines().filter_map(line => option_with_value(line))
    expect ["--card", "--goal", "--times", "--most", "--up-to"].all(name => options.has(name))
    for option in options {
      expect_given_twice(option, run_command("{option}{first} history packages {option}{second}"))
    }
  })
}

// Finds the option in a line such as "  --most N  hold a mix to N placements".
fn option_with_value(line: Str) -> Text? {
  [option, _] = line.trim().cut_text("  ").0.words().list() else return none
  if option.starts_with("--") { option } else { none }
}

fn expect_given_twice(option: Str, ran: CommandResult) {
  expect ran.exit_code == 2 and ran.stdout == "" and ran.stderr.contains("{option} was given twice")
}

test "a bad card is refused, with the file and the line" with scenarios {
  with_tool(() => {
    expect run_on(six_issues, slots: "A,1,5%,1\nB,1,5%,-1", options: "--goal 1")
      == refusal("card, line 3: '-1' isn't a number left to sell, such as 4 or 0")
    expect run_on(six_issues, slots: "A,1,5%,0", options: "--goal 1")
      == refusal("card: the card has nothing available")
  })
}

test "a damaged card is refused or searched, with no panic" (position: u16, new_byte: u8?)
    with scenarios {
  with_tool(() => {
    write_file("card", damaged("slot,price,chance,available\n{four_slots}", position, new_byte))
    ran = run_on(six_issues, options: "--card card --goal 55%")
    if ran.exit_code == 2 {
      expect ran.stdout == "" and ran.stderr.starts_with("reach: card")
    } else {
      expect ran.exit_code == u8(ran.stdout.contains("Best mix: the closest")) and ran.stderr == ""
    }
  })
}

// Takes how many issues each reader was sent, and how many of those they opened.
fn daily_history(issues: Size, readers: [(Int, Int)]) -> Text {
  var text = "reader," + List.filled_by(issues, day => "d{day + 1}").join(",")
  for id, (sent, opened) in readers {
    text += "\nreader{id + 1}"
      + ",-".repeat(issues - sent)
      + ",1".repeat(opened)
      + ",0".repeat(sent - opened)
  }

  text
}

test "ten years of issues, and a slot that never sells out" with scenarios {
  history = daily_history(3650, [(3650, 1825), (2738, 1369), (1825, 913), (913, 457)])
  slots = "Footer,14,25%,9999\n"
  expected = """
    Audience: 4 readers, from a history of 3,650 issues

    Best mix: 6 placements for 84.00
    Times seen  Readers    Odds  At least this often     Odds
             0     1.80  44.86%                 4.00  100.00%
             1     1.54  38.48%                 2.20   55.14%
             2     0.55  13.75%                 0.66   16.66%
             3     0.10   2.62%                 0.11    2.91%
             4     0.01   0.28%                 0.01    0.29%
             5     0.00   0.01%                 0.00    0.01%
             6     0.00   0.00%                 0.00    0.00%

    Package   Price  Sightings  Readers reached  Per 1,000 reached
    Best mix  84.00       3.00             2.20          38,082.04

    Best mix: the cheapest that meets the goal
    Slot    Placements   Each   Cost
    Footer           6  14.00  84.00

    Goal: seen at least once by 50% of the audience, on average
    Package   Price  Readers  Meets the goal
    Best mix  84.00     2.20  yes

    Cheapest package that meets the goal: Best mix, for 84.00

    """
  with_tool(() => {
    expect run_on(history, slots: slots, options: "--goal 50%")
      == CommandResult { stdout: expected }
  })
}

test "a year's package on three years of issues, with a caution" with scenarios {
  history = daily_history(1095, [(1095, 11), (895, 18), (395, 4), (95, 1), (1, 1)])
  expected = """
    Audience: 5 readers, from a history of 1,095 issues

    Year: 365 placements for 4,000.00
    Times seen  Readers    Odds  At least this often     Odds
             0     0.94  18.71%                 5.00  100.00%
             1     2.02  40.46%                 4.06   81.29%
             2     0.67  13.35%                 2.04   40.83%
             3     0.26   5.16%                 1.37   27.48%
    Readers who see it more than 3 times: 1.11 (22.32%)
    Issues were reused for 2 readers sent fewer than 365.

    Package     Price  Sightings  Readers reached  Per 1,000 reached
    Year     4,000.00      95.88             4.06         984,079.63

    Goal: seen at least 3 times by 1 reader, on average
    Package     Price  Readers  Meets the goal
    Year     4,000.00     1.37  yes

    Cheapest package that meets the goal: Year, for 4,000.00
    Caution: it meets the goal only because issues were reused.
    Counting only readers who have opened at least 3 issues, it gets 0.37.

    """
  with_tool(() => {
    expect run_on(history, "Year,4000,365x25%", options: "--goal 1 --times 3 --up-to 3")
      == CommandResult { stdout: expected }
  })
}
