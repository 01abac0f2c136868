// These tests run the real main on a simulated machine.
import server/scenarios { CommandResult, run_command, start_command, write_file }
import ./command {
  four_slots, full_report, history_csv, packages_csv, refusal, run_on, six_issues, with_tool,
}

test "it prints the expected readers at each frequency, and compares the packages" with scenarios {
  with_tool(() => {
    expect run_command("history packages") == CommandResult { stdout: full_report }
  })
}

test "a package that nobody notices has no price per thousand" with scenarios {
  with_tool(() => {
    expect run_on(history_csv, "Hidden,5,0%\n").stdout.ends_with("0.00                  -\n")
  })
}

test "--exact prints fractions" with scenarios {
  single = """
    Single: 1 placement for 100.00
    Times seen  Readers   Odds  At least this often  Odds
             0     17/6  17/24                    4     1
             1      7/6   7/24                  7/6  7/24
    """
  with_tool(() => {
    expect run_command("history packages --exact").stdout.contains("\n{single}\n")
  })
}

test "the help gives the real range of --times" with scenarios {
  with_tool(() => {
    expect run_command("--help").stdout.contains("N times (at least 1)")
  })
}

test "bad input is refused, with the file and the line" with scenarios {
  with_tool(() => {
    write_file("empty", "")
    write_file("long", "package,price,placements\nYear,1,52x5%\n")
    expect run_command("x packages") == refusal("x: no such file or folder")
    expect run_command("history empty") == refusal("empty: the file is empty")
    expect run_command("history long") == refusal(
      "long, line 2: each placement needs its own issue, and the history has only 3 issues"
    )
    expect run_command("history").exit_code == 2
  })
}

test "a second header isn't counted as a reader" with scenarios {
  with_tool(() => {
    write_file("joined", "reader,0,1\nx,1,1\nreader,0,1\n")
    write_file("packages", "package,price,placements\nSingle,40,80%\n")
    expect run_command("joined packages") == refusal("joined, line 3: the header is repeated")
  })
}

test "a package for 1.500 isn't taken to be cheaper than one for 900" with scenarios {
  with_tool(() => {
    write_file("euros", "package,price,placements\nSingle,900,50%\nPair,1.500,2x50%\n")
    expect run_command("history euros --goal 1")
      == refusal("euros, line 3: '1.500' isn't a price such as 1200 or 99.50")
  })
}

// Changes one byte of a file, or cuts it off there.
fn damaged(text: Str, position: u16, new_byte: u8?) -> Text {
  var bytes = copy text.bytes
  index = Int(position) % bytes.size
  if new_byte is some(byte) { bytes[index] = byte } else { bytes.truncate(index) }
  bytes.utf8_lossy()
}

test "a damaged file is refused or reported on, with no panic" (position: u16, new_byte: u8?) {
  is_history = each(true, false)
  history_text = if is_history { damaged(history_csv, position, new_byte) } else { history_csv }
  packages_text = if is_history { packages_csv } else { damaged(packages_csv, position, new_byte) }
  history = input.read_history(history_text) catch _ { return }
  packages = input.read_packages(packages_text, history.issues) catch _ { return }
  expect report(history, forecast_offers(history, packages), each(Figures.all))
    .starts_with("Audience: ")
}

test "a reader that goes away ends the tool with 141" with scenarios {
  with_tool(() => {
    process = start_command("history packages")
    process.close_output()
    expect process.wait_for_exit(1m) == 141
  })
}

test "the best mix is listed last, and beats dearer packages" with scenarios {
  stdout = """
    Audience: 8 readers, from a history of 6 issues

    Single: 1 placement for 50.00
    Times seen  Readers    Odds  At least this often     Odds
             0     4.20  52.50%                 8.00  100.00%
             1     3.80  47.50%                 3.80   47.50%

    Bundle: 2 placements for 85.00
    Times seen  Readers    Odds  At least this often     Odds
             0     2.56  31.94%                 8.00  100.00%
             1     3.29  41.13%                 5.44   68.06%
             2     2.15  26.93%                 2.15   26.93%
    Issues were reused for 1 reader sent fewer than 2.

    Best mix: 4 placements for 74.50
    Times seen  Readers    Odds  At least this often     Odds
             0     3.59  44.80%                 8.00  100.00%
             1     2.95  36.88%                 4.41   55.20%
             2     1.19  14.92%                 1.46   18.32%
             3     0.25   3.15%                 0.27    3.40%
             4     0.02   0.25%                 0.02    0.25%
    Issues were reused for 2 readers sent fewer than 4.

    Package   Price  Sightings  Readers reached  Per 1,000 reached
    Single    50.00       3.80             3.80          13,157.89
    Bundle    85.00       7.60             5.44          15,609.70
    Best mix  74.50       6.17             4.41          16,867.92

    Best mix: the cheapest that meets the goal
    Slot    Placements   Each   Cost
    Middle           1  32.50  32.50
    Footer           3  14.00  42.00

    Goal: seen at least once by 55% of the audience, on average
    Package   Price  Readers  Meets the goal
    Single    50.00     3.80  no
    Bundle    85.00     5.44  yes
    Best mix  74.50     4.41  yes

    Cheapest package that meets the goal: Best mix, for 74.50

    """
  with_tool(() => {
    packages = "Single,50,80%\nBundle,85,2x80%\n"
    expect run_on(six_issues, packages, four_slots, "--goal 55%") == CommandResult { stdout }
  })
}

test "--most holds the mix, but not a listed package" with scenarios {
  stdout = """
    Audience: 8 readers, from a history of 6 issues

    Launch: 3 placements for 150.00
    Times seen  Readers    Odds  At least this often     Odds
             0     2.10  26.20%                 8.00  100.00%
             1     2.58  32.28%                 5.90   73.80%
             2     2.34  29.20%                 3.32   41.52%
             3     0.98  12.32%                 0.98   12.32%
    Issues were reused for 2 readers sent fewer than 3.

    Best mix: 2 placements for 100.00
    Times seen  Readers    Odds  At least this often     Odds
             0     2.56  31.94%                 8.00  100.00%
             1     3.29  41.13%                 5.44   68.06%
             2     2.15  26.93%                 2.15   26.93%
    Issues were reused for 1 reader sent fewer than 2.

    Package    Price  Sightings  Readers reached  Per 1,000 reached
    Launch    150.00      10.21             5.90          25,403.21
    Best mix  100.00       7.60             5.44          18,364.35

    Best mix: the closest, since no mix meets the goal
    Slot      Placements   Each    Cost
    Headline           2  50.00  100.00

    Goal: seen at least once by 70% of the audience, on average
    Package    Price  Readers  Meets the goal
    Launch    150.00     5.90  yes
    Best mix  100.00     5.44  no

    Cheapest package that meets the goal: Launch, for 150.00

    """
  with_tool(() => {
    packages = "Launch,150,2x80% 55%\n"
    expect run_on(six_issues, packages, four_slots, "--goal 70% --most 2")
      == CommandResult { stdout }
  })
}

test "a card needs no packages, and gives its closest mix if none meets the goal" with scenarios {
  stdout = """
    Audience: 8 readers, from a history of 6 issues

    Best mix: 6 placements for 211.50
    Times seen  Readers    Odds  At least this often     Odds
             0     1.53  19.06%                 8.00  100.00%
             1     1.45  18.11%                 6.47   80.94%
             2     1.85  23.13%                 5.02   62.83%
             3     1.72  21.50%                 3.17   39.70%
             4     1.02  12.75%                 1.45   18.20%
             5     0.38   4.79%                 0.43    5.45%
             6     0.05   0.66%                 0.05    0.66%
    Issues were reused for 3 readers sent fewer than 6.

    Package    Price  Sightings  Readers reached  Per 1,000 reached
    Best mix  211.50      16.62             6.47          32,660.78

    Best mix: the closest, since no mix meets the goal
    Slot      Placements   Each    Cost
    Headline           2  50.00  100.00
    Middle             3  32.50   97.50
    Footer             1  14.00   14.00

    Goal: seen at least once by 7 readers, on average
    Package    Price  Readers  Meets the goal
    Best mix  211.50     6.47  no

    No package meets the goal.

    """
  with_tool(() => {
    expect run_on(six_issues, slots: four_slots, options: "--goal 7")
      == CommandResult { exit_code: 1, stdout }
  })
}

test "a listed package wins a tie with the best mix" with scenarios {
  history = "reader,w1,w2,w3,w4\nr1,1,1,1,1\nr2,1,1,1,1\nr3,1,1,1,1\nr4,1,1,1,1\n"
  slots = "Footer,10,50%,4\nThanks,0,0%,2\nLeft,20,75%,1\nRight,20,75%,1\n"
  stdout = """
    Audience: 4 readers, from a history of 4 issues

    Pair: 2 placements for 20.00
    Times seen  Readers    Odds  At least this often     Odds
             0     1.00  25.00%                 4.00  100.00%
             1     2.00  50.00%                 3.00   75.00%
             2     1.00  25.00%                 1.00   25.00%

    Best mix: 1 placement for 20.00
    Times seen  Readers    Odds  At least this often     Odds
             0     1.00  25.00%                 4.00  100.00%
             1     3.00  75.00%                 3.00   75.00%

    Package   Price  Sightings  Readers reached  Per 1,000 reached
    Pair      20.00       4.00             3.00           6,666.67
    Best mix  20.00       3.00             3.00           6,666.67

    Best mix: the cheapest that meets the goal
    Slot  Placements   Each   Cost
    Left           1  20.00  20.00

    Goal: seen at least once by 3 readers, on average
    Package   Price  Readers  Meets the goal
    Pair      20.00     3.00  yes
    Best mix  20.00     3.00  yes

    Cheapest package that meets the goal: Pair, for 20.00

    """
  with_tool(() => {
    packages = "Pair,20,2x50%\n"
    expect run_on(history, packages, slots, "--goal 3") == CommandResult { stdout }
  })
}

const half_year = """
  reader,w1,w2,w3,w4,w5,w6,w7,w8,w9,w10,w11,w12,w13,w14,w15,w16,w17,w18,w19,w20,w21,w22,w23,w24,w25,w26
  r1,0,0,0,0,1,0,1,1,1,1,0,0,0,0,1,1,0,0,0,0,1,0,0,0,1,0
  r2,0,0,0,0,0,0,0,0,0,0,0,0,0,0,0,0,0,0,0,0,0,0,0,0,0,0
  r3,-,0,0,0,0,0,0,0,1,0,0,0,0,0,1,0,0,0,0,0,0,0,0,0,0,1
  r4,0,1,1,1,1,1,1,1,1,0,1,1,1,1,1,1,1,0,1,1,1,1,1,1,1,1
  r5,1,0,1,1,1,0,1,1,1,0,1,0,1,1,1,1,0,1,0,1,1,1,0,1,1,1
  r6,0,1,1,1,1,1,0,1,0,0,1,1,1,1,1,0,1,1,1,1,1,0,1,1,1,0
  r7,0,0,1,0,0,0,0,0,1,1,0,0,0,0,1,0,0,0,0,0,0,0,0,1,0,0
  r8,-,-,-,1,0,1,1,1,1,0,0,0,1,1,0,1,0,1,1,1,0,1,0,0,0,0
  r9,0,0,0,0,0,1,0,0,0,0,0,0,0,0,0,1,0,0,0,1,0,0,0,0,1,0
  r10,-,-,-,-,-,-,-,-,-,-,-,-,-,-,-,1,0,1,0,1,1,1,1,1,1,1
  r11,-,-,-,-,-,-,-,1,1,0,0,1,1,0,1,1,1,1,1,1,1,1,0,1,1,1
  r12,1,0,0,1,1,1,1,0,1,1,1,1,0,1,1,1,1,1,1,1,1,0,1,0,1,1
  """

test "the best mix of four slots over half a year" with scenarios {
  slots = """
    Headline,400,80%,6
    Middle,230,55%,26
    Footer,135,30%,26
    Classified,60,12.5%,26
    """
  stdout = """
    Audience: 12 readers, from a history of 26 issues

    Best mix: 11 placements for 2,190.00
    Times seen  Readers    Odds  At least this often     Odds
             0     2.38  19.79%                12.00  100.00%
             1     1.89  15.79%                 9.62   80.21%
             2     1.71  14.22%                 7.73   64.42%
             3     1.80  14.97%                 6.02   50.20%
             4     1.80  15.01%                 4.22   35.23%
             5     1.37  11.41%                 2.42   20.22%
             6     0.73   6.08%                 1.05    8.81%
             7     0.26   2.17%                 0.32    2.73%
             8     0.06   0.49%                 0.06    0.56%
             9     0.00   0.07%                 0.00    0.07%
            10     0.00   0.00%                 0.00    0.00%
            11     0.00   0.00%                 0.00    0.00%

    Package      Price  Sightings  Readers reached  Per 1,000 reached
    Best mix  2,190.00      31.49             9.62         227,522.07

    Best mix: the cheapest that meets the goal
    Slot        Placements    Each      Cost
    Middle               9  230.00  2,070.00
    Classified           2   60.00    120.00

    Goal: seen at least 3 times by 50% of the audience, on average
    Package      Price  Readers  Meets the goal
    Best mix  2,190.00     6.02  yes

    Cheapest package that meets the goal: Best mix, for 2,190.00

    """
  with_tool(() => {
    expect run_on(half_year, slots: slots, options: "--goal 50% --times 3")
      == CommandResult { stdout }
  })
}

test "a free slot is added to the cheapest mix, from a card with plenty to sell" with scenarios {
  history = """
    reader,d1,d2,d3,d4,d5,d6,d7,d8,d9,d10,d11,d12
    reader1,1,1,1,1,1,1,1,1,1,1,1,1
    reader2,1,0,1,0,1,0,1,0,1,0,1,0
    reader3,-,-,-,-,-,-,1,1,0,1,1,0
    """
  slots = """
    Headline,100,90%,9999
    Footer,9,15%,9999
    Mention,0,1%,2
    """
  expected = """
    Audience: 3 readers, from a history of 12 issues

    Best mix: 8 placements for 54.00
    Times seen  Readers    Odds  At least this often     Odds
             0     1.50  49.96%                 3.00  100.00%
             1     1.09  36.25%                 1.50   50.04%
             2     0.35  11.46%                 0.41   13.79%
    Readers who see it more than 2 times: 0.06 (2.33%)
    Issues were reused for 1 reader sent fewer than 8.

    Package   Price  Sightings  Readers reached  Per 1,000 reached
    Best mix  54.00       1.99             1.50          35,966.64

    Best mix: the cheapest that meets the goal
    Slot     Placements  Each   Cost
    Footer            6  9.00  54.00
    Mention           2  0.00   0.00

    Goal: seen at least once by 50% of the audience, on average
    Package   Price  Readers  Meets the goal
    Best mix  54.00     1.50  yes

    Cheapest package that meets the goal: Best mix, for 54.00

    """
  with_tool(() => {
    expect run_on(history, slots: slots, options: "--goal 50% --up-to 2")
      == CommandResult { stdout: expected }
  })
}

test "a card with too many mixes is refused, until --most holds them down" with scenarios {
  rows = List.filled_by(7, at => "Slot {at + 1},{at + 1}0,{at + 1}0%,26")
  slots = rows.join("\n")
  with_tool(() => {
    expect run_on(half_year, slots: slots, options: "--goal 50%") == refusal(
      "card: the card allows more than 1,000,000 mixes, so use --most to allow fewer placements"
    )
    expect run_on(half_year, slots: slots, options: "--goal 50% --most 3").exit_code == 0
  })
}

test "options that are missing another, or out of range, are refused" with scenarios {
  (arguments, reason) = each(
    ("packages --card card", "--card needs --goal"),
    ("packages --goal 1 --most 2", "--most needs --card"),
    ("--goal 1", "PACKAGES or --card is needed"),
    ("--card card --goal 1 --most 0", "--most"),
  )
  with_tool(() => {
    write_file("card", "slot,price,chance,available\n{four_slots}")
    refused = run_command("history {arguments}")
    expect refused.exit_code == 2 and refused.stdout == "" and refused.stderr.contains(reason)
  })
}

test "a second card isn't searched in place of the first" with scenarios {
  with_tool(() => {
    write_file("a.csv", "slot,price,chance,available\nFooter,10,60%,2\n")
    write_file("b.csv", "slot,price,chance,available\nHeadline,50,80%,2\n")
    expect_given_twice("--card", run_command("history --card a.csv --card b.csv --goal 1"))
  })
}

// The options come from the help, so one that's added later is tried too.
test "any option that takes a value is refused if it's given twice" with scenarios {
  (first, second) = each((" 1", " 2"), (" 1", " 1"), ("=1", " 1"), (" 2", "=1"))
  with_tool(() => {
    help = run_command("--help").stdout
    options = help.lines().filter_map(line => option_with_value(line))
    expect ["--card", "--goal", "--times", "--most", "--up-to"].all(name => options.has(name))
    for option in options {
      expect_given_twice(option, run_command("{option}{first} history packages {option}{second}"))
    }
  })
}

// Finds the option in a line such as "  --most N  hold a mix to N placements".
fn option_with_value(line: Str) -> Text? {
  [option, _] = line.trim().cut_text("  ").0.words().list() else return none
  if option.starts_with("--") { option } else { none }
}

fn expect_given_twice(option: Str, ran: CommandResult) {
  expect ran.exit_code == 2 and ran.stdout == "" and ran.stderr.contains("{option} was given twice")
}

test "a bad card is refused, with the file and the line" with scenarios {
  with_tool(() => {
    expect run_on(six_issues, slots: "A,1,5%,1\nB,1,5%,-1", options: "--goal 1")
      == refusal("card, line 3: '-1' isn't a number left to sell, such as 4 or 0")
    expect run_on(six_issues, slots: "A,1,5%,0", options: "--goal 1")
      == refusal("card: the card has nothing available")
  })
}

test "a price that's too large to hold is refused only if it's the best mix's" with scenarios {
  rows = "Dear,92233720368547758.07,50%,9223372036854775807"
  with_tool(() => {
    expect run_on(six_issues, slots: rows, options: "--goal 1").stdout
      .ends_with(", for 92,233,720,368,547,758.07\n")
    expect run_on(six_issues, slots: rows, options: "--goal 3")
      == refusal("card: the best mix costs more than a package can")
  })
}

test "a damaged card is refused or searched, with no panic" (position: u16, new_byte: u8?)
    with scenarios {
  with_tool(() => {
    write_file("card", damaged("slot,price,chance,available\n{four_slots}", position, new_byte))
    ran = run_on(six_issues, options: "--card card --goal 55%")
    if ran.exit_code == 2 {
      expect ran.stdout == "" and ran.stderr.starts_with("reach: card")
    } else {
      expect ran.exit_code == u8(ran.stdout.contains("Best mix: the closest")) and ran.stderr == ""
    }
  })
}

// Takes how many issues each reader was sent, and how many of those they opened.
fn daily_history(issues: Size, readers: [(Int, Int)]) -> Text {
  var text = "reader," + List.filled_by(issues, day => "d{day + 1}").join(",")
  for id, (sent, opened) in readers {
    text += "\nreader{id + 1}"
      + ",-".repeat(issues - sent)
      + ",1".repeat(opened)
      + ",0".repeat(sent - opened)
  }

  text
}

test "ten years of issues, and a slot that never sells out" with scenarios {
  history = daily_history(3650, [(3650, 1825), (2738, 1369), (1825, 913), (913, 457)])
  slots = "Footer,14,25%,9999\n"
  expected = """
    Audience: 4 readers, from a history of 3,650 issues

    Best mix: 6 placements for 84.00
    Times seen  Readers    Odds  At least this often     Odds
             0     1.80  44.86%                 4.00  100.00%
             1     1.54  38.48%                 2.20   55.14%
             2     0.55  13.75%                 0.66   16.66%
             3     0.10   2.62%                 0.11    2.91%
             4     0.01   0.28%                 0.01    0.29%
             5     0.00   0.01%                 0.00    0.01%
             6     0.00   0.00%                 0.00    0.00%

    Package   Price  Sightings  Readers reached  Per 1,000 reached
    Best mix  84.00       3.00             2.20          38,082.04

    Best mix: the cheapest that meets the goal
    Slot    Placements   Each   Cost
    Footer           6  14.00  84.00

    Goal: seen at least once by 50% of the audience, on average
    Package   Price  Readers  Meets the goal
    Best mix  84.00     2.20  yes

    Cheapest package that meets the goal: Best mix, for 84.00

    """
  with_tool(() => {
    expect run_on(history, slots: slots, options: "--goal 50%")
      == CommandResult { stdout: expected }
  })
}

test "a year's package on three years of issues, with a caution" with scenarios {
  history = daily_history(1095, [(1095, 11), (895, 18), (395, 4), (95, 1), (1, 1)])
  expected = """
    Audience: 5 readers, from a history of 1,095 issues

    Year: 365 placements for 4,000.00
    Times seen  Readers    Odds  At least this often     Odds
             0     0.94  18.71%                 5.00  100.00%
             1     2.02  40.46%                 4.06   81.29%
             2     0.67  13.35%                 2.04   40.83%
             3     0.26   5.16%                 1.37   27.48%
    Readers who see it more than 3 times: 1.11 (22.32%)
    Issues were reused for 2 readers sent fewer than 365.

    Package     Price  Sightings  Readers reached  Per 1,000 reached
    Year     4,000.00      95.88             4.06         984,079.63

    Goal: seen at least 3 times by 1 reader, on average
    Package     Price  Readers  Meets the goal
    Year     4,000.00     1.37  yes

    Cheapest package that meets the goal: Year, for 4,000.00
    Caution: it meets the goal only because issues were reused.
    Counting only readers who have opened at least 3 issues, it gets 0.37.

    """
  with_tool(() => {
    expect run_on(history, "Year,4000,365x25%", options: "--goal 1 --times 3 --up-to 3")
      == CommandResult { stdout: expected }
  })
}
