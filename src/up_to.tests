// Runs with --up-to, which shortens each package's table.
import server/scenarios { CommandResult, run_command }
import ./command { four_slots, full_report, run_on, six_issues, with_tool, without_layout }

test "--up-to ends a table at that row, under a line that gives all the placements" with scenarios {
  history = "reader,i1,i2,i3,i4,i5,i6\na,1,0,0,1,0,0\nb,0,1,0,0,0,1\nc,0,0,1,0,0,0\nd,0,0,0,0,1,0"
  packages = "Half term,120,6x50%\n"
  stdout = """
    Audience: 4 readers, from a history of 6 issues

    Half term: 6 placements for 120.00
    Times seen  Readers    Odds  At least this often     Odds
             0     1.50  37.50%                 4.00  100.00%
             1     2.00  50.00%                 2.50   62.50%
             2     0.50  12.50%                 0.50   12.50%

    Package     Price  Sightings  Readers reached  Per 1,000 reached
    Half term  120.00       3.00             2.50          48,000.00

    """
  with_tool(() => {
    expect run_on(history, packages, options: "--up-to 2") == CommandResult { stdout }
  })
}

test "a package with no more placements than --up-to keeps its whole table" with scenarios {
  history = """
    reader,i1,i2,i3,i4,i5
    a,1,1,0,1,0
    b,0,1,0,0,1
    c,1,0,0,0,0
    d,0,1,1,0,1
    e,0,0,0,0,0
    new,-,-,-,-,-
    """
  packages = "Single,40,80%\nTrio,90,80% 2x50%\nFive,130,5x50%\n"
  stdout = """
    Audience: 5 readers, from a history of 5 issues
    Left out: 1 reader with no issues sent yet

    Single: 1 placement for 40.00
    Times seen  Readers    Odds  At least this often     Odds
             0     3.56  71.20%                 5.00  100.00%
             1     1.44  28.80%                 1.44   28.80%

    Trio: 3 placements for 90.00
    Times seen  Readers    Odds  At least this often     Odds
             0     2.46  49.10%                 5.00  100.00%
             1     1.89  37.80%                 2.54   50.90%
             2     0.61  12.30%                 0.65   13.10%
             3     0.04   0.80%                 0.04    0.80%

    Five: 5 placements for 130.00
    Times seen  Readers    Odds  At least this often     Odds
             0     2.00  40.00%                 5.00  100.00%
             1     1.75  35.00%                 3.00   60.00%
             2     1.00  20.00%                 1.25   25.00%
             3     0.25   5.00%                 0.25    5.00%

    Package   Price  Sightings  Readers reached  Per 1,000 reached
    Single    40.00       1.44             1.44          27,777.78
    Trio      90.00       3.24             2.54          35,363.46
    Five     130.00       4.50             3.00          43,333.33

    Goal: seen at least once by 50% of the audience, on average
    Package   Price  Readers  Meets the goal
    Single    40.00     1.44  no
    Trio      90.00     2.54  yes
    Five     130.00     3.00  yes

    Cheapest package that meets the goal: Trio, for 90.00

    """
  with_tool(() => {
    expect run_on(history, packages, options: "--goal 50% --up-to 3") == CommandResult { stdout }
  })
}

test "a table gains no rows from --up-to" with scenarios {
  history = "reader,i1,i2,i3,i4\na,1,0,1,0\nb,0,0,1,0\nc,-,-,1,0\nd,-,-,0,1"
  packages = "Pair,60,2x75%\n"
  stdout = """
    Audience: 4 readers, from a history of 4 issues

    Pair: 2 placements for 60.00
    Times seen  Readers    Odds  At least this often     Odds
             0     1.47  36.72%                 4.00  100.00%
             1     2.44  60.94%                 2.53   63.28%
             2     0.09   2.34%                 0.09    2.34%

    Package  Price  Sightings  Readers reached  Per 1,000 reached
    Pair     60.00       2.62             2.53          23,703.70

    """
  with_tool(() => {
    expect run_on(history, packages, options: "--up-to 1000") == CommandResult { stdout }
  })
}

test "--up-to shortens a table of fractions" with scenarios {
  history = "reader,i1,i2,i3,i4,i5,i6\na,1,0,0,1,0,0\nb,0,1,0,0,0,1\nc,0,0,1,0,0,0\nd,0,0,0,0,0,0"
  packages = "Month,70,60% 3x25%\n"
  stdout = """
    Audience: 4 readers, from a history of 6 issues

    Month: 4 placements for 70.00
    Times seen  Readers     Odds  At least this often    Odds
             0    74/25    37/50                    4       1
             1  191/200  191/800                26/25   13/50
             2   17/200   17/800               17/200  17/800

    Package  Price  Sightings  Readers reached  Per 1,000 reached
    Month    70.00       1.12             1.04          67,307.69

    """
  with_tool(() => {
    expect run_on(history, packages, options: "--up-to 2 --exact") == CommandResult { stdout }
  })
}

test "--up-to shortens the best mix's table, and leaves its note and its caution" with scenarios {
  history = "reader,i1,i2,i3,i4\na,1,0,1,0\nb,0,0,1,0\nc,-,-,1,0\nd,-,-,0,1"
  slots = "Headline,50,100%,2\nFooter,14,50%,4\n"
  stdout = """
    Audience: 4 readers, from a history of 4 issues

    Best mix: 4 placements for 92.00
    Times seen  Readers    Odds  At least this often     Odds
             0     0.63  15.63%                 4.00  100.00%
             1     2.37  59.37%                 3.37   84.37%
             2     1.00  25.00%                 1.00   25.00%
    Issues were reused for 2 readers sent fewer than 4.

    Package   Price  Sightings  Readers reached  Per 1,000 reached
    Best mix  92.00       4.37             3.37          27,259.26

    Best mix: the cheapest that meets the goal
    Slot      Placements   Each   Cost
    Headline           1  50.00  50.00
    Footer             3  14.00  42.00

    Goal: seen at least 2 times by 1 reader, on average
    Package   Price  Readers  Meets the goal
    Best mix  92.00     1.00  yes

    Cheapest package that meets the goal: Best mix, for 92.00
    Caution: it meets the goal only because issues were reused.
    Counting only readers who have opened at least 2 issues, it gets 0.37.

    """
  with_tool(() => {
    expect run_on(history, slots: slots, options: "--goal 1 --times 2 --up-to 2")
      == CommandResult { stdout }
  })
}

test "--times may be higher than --up-to" with scenarios {
  history = "reader,i1,i2,i3,i4,i5,i6\na,1,0,0,1,0,0\nb,0,1,0,0,0,1\nc,0,0,1,0,0,0\nd,0,0,0,0,0,0"
  packages = "Half term,120,6x50%\n"
  stdout = """
    Audience: 4 readers, from a history of 6 issues

    Half term: 6 placements for 120.00
    Times seen  Readers    Odds  At least this often     Odds
             0     2.00  50.00%                 4.00  100.00%
             1     1.50  37.50%                 2.00   50.00%
             2     0.50  12.50%                 0.50   12.50%

    Package     Price  Sightings  Readers reached  Per 1,000 reached
    Half term  120.00       2.50             2.00          60,000.00

    Goal: seen at least 3 times by 1 reader, on average
    Package     Price  Readers  Meets the goal
    Half term  120.00     0.00  no

    No package meets the goal.

    """
  with_tool(() => {
    expect run_on(history, packages, options: "--goal 1 --times 3 --up-to 2")
      == CommandResult { exit_code: 1, stdout }
  })
}

test "a table that leaves readers out still adds up, by a line before the note" with scenarios {
  stdout = full_report.replace(
    "         2     1.00  25.00%                 1.00   25.00%\n",
    "Readers who see it more than once: 1.00 (25.00%)\n",
  )
  with_tool(() => {
    expect run_command("history packages --up-to 1") == CommandResult { stdout }
  })
}

test "a table of fractions that leaves readers out still adds up" with scenarios {
  table_text = """
    Times seen  Readers  Odds  At least this often   Odds
             0     1/16  1/16                    1      1
             1      1/4   1/4                15/16  15/16
             2      3/8   3/8                11/16  11/16
    Readers who see it more than 2 times: 5/16 (5/16)
    """
  with_tool(() => {
    expect run_on("reader,a,b,c,d\nr,1,1,1,1", "P,1,4x50%", options: "--up-to 2 --exact").stdout
      .contains("\n{table_text}\n\n")
  })
}

// Each reader sees both placements with the square of the chance.
test "a small remainder gets a line only if it shows, as readers or as odds" with scenarios {
  (audience, chance, options, remainder) = each(
    (1, "1%", "", "0.00 (0.01%)"),
    (400, "0.5%", "", "0.01 (0.00%)"),
    (1, "0.5%", "", ""),
    (1, "0.5%", " --exact", "1/40000 (1/40000)"),
  )
  history = "reader,a,b\n" + List.filled_by(audience, id => "{id},1,1").join("\n")
  with_tool(() => {
    ran = run_on(history, "P,1,2x{chance}", options: "--up-to 1{options}")
    found = ran.stdout.lines()
      .filter_map(line => line.strip_prefix("Readers who see it more than once: "))
    expect ran.exit_code == 0 and found.join("\n") == remainder
  })
}

const one_reader = "reader,i1,i2\na,1,1\n"
const faint_to_plain = "Faint,1,2x0.5%\nSlight,2,2x1%\nPlain,30,2x50%\n"

test "each package's remainder gets a line, unless it rounds down to nothing" with scenarios {
  stdout = """
    Audience: 1 reader, from a history of 2 issues

    Faint: 2 placements for 1.00
    Times seen  Readers    Odds  At least this often     Odds
             0     1.00  99.01%                 1.00  100.00%
             1     0.00   0.99%                 0.00    0.99%

    Slight: 2 placements for 2.00
    Times seen  Readers    Odds  At least this often     Odds
             0     0.99  98.01%                 1.00  100.00%
             1     0.01   1.98%                 0.01    1.99%
    Readers who see it more than once: 0.00 (0.01%)

    Plain: 2 placements for 30.00
    Times seen  Readers    Odds  At least this often     Odds
             0     0.25  25.00%                 1.00  100.00%
             1     0.50  50.00%                 0.75   75.00%
    Readers who see it more than once: 0.25 (25.00%)

    Package  Price  Sightings  Readers reached  Per 1,000 reached
    Faint     1.00       0.01             0.00         100,250.63
    Slight    2.00       0.02             0.01         100,502.51
    Plain    30.00       1.00             0.75          40,000.00

    """
  with_tool(() => {
    expect run_on(one_reader, faint_to_plain, options: "--up-to 1") == CommandResult { stdout }
  })
}

test "under --exact, even the faintest package's remainder gets a line" with scenarios {
  stdout = """
    Audience: 1 reader, from a history of 2 issues

    Faint: 2 placements for 1.00
    Times seen      Readers         Odds  At least this often       Odds
             0  39601/40000  39601/40000                    1          1
             1    199/20000    199/20000            399/40000  399/40000
    Readers who see it more than once: 1/40000 (1/40000)

    Slight: 2 placements for 2.00
    Times seen     Readers        Odds  At least this often       Odds
             0  9801/10000  9801/10000                    1          1
             1     99/5000     99/5000            199/10000  199/10000
    Readers who see it more than once: 1/10000 (1/10000)

    Plain: 2 placements for 30.00
    Times seen  Readers  Odds  At least this often  Odds
             0      1/4   1/4                    1     1
             1      1/2   1/2                  3/4   3/4
    Readers who see it more than once: 1/4 (1/4)

    Package  Price  Sightings  Readers reached  Per 1,000 reached
    Faint     1.00       0.01             0.00         100,250.63
    Slight    2.00       0.02             0.01         100,502.51
    Plain    30.00       1.00             0.75          40,000.00

    """
  with_tool(() => {
    expect run_on(one_reader, faint_to_plain, options: "--up-to 1 --exact")
      == CommandResult { stdout }
  })
}

// Returns the exit code, and all that's printed from the comparison on.
fn conclusions(ran: CommandResult) -> (Int, Text) {
  (_, some(rest)) = ran.stdout.cut_text("\n\nPackage ") else panic("there's no comparison")
  (ran.exit_code, rest)
}

// Returns each row of the packages' tables, with the times seen that it's for.
fn frequency_rows(ran: CommandResult) -> List<(Int, Text)> {
  without_layout(ran.stdout).lines().filter_map(line => (try line.cut(' ').0.to_int(), "{line}"))
}

// These goals are met, met with a caution and missed, by mixes both shorter and longer than a
// table.
test "--up-to holds every table, and changes nothing after them" with scenarios {
  goal = each("50%", "3 --times 2", "1 --times 4", "7 --times 3", "7 --most 3")
  options = "--goal {goal}{each("", " --exact")}"
  with_tool(() => {
    packages = "Single,40,80%\nTerm,300,6x50%\n"
    whole = run_on(six_issues, packages, four_slots, options)
    for last in 1..=6 {
      short = run_on(six_issues, packages, four_slots, "{options} --up-to {last}")
      expect conclusions(short) == conclusions(whole)
      expect frequency_rows(short) == frequency_rows(whole).filter(row => row.0 <= last)
    }
  })
}

test "--up-to takes only a whole number from 1" with scenarios {
  value = each(" 0", " 2.5", " -1", " two", " 1e2", " 2%", "=", "")
  with_tool(() => {
    refused = run_command("history packages --up-to{value}")
    expect refused.exit_code == 2 and refused.stdout == "" and refused.stderr.contains("--up-to")
  })
}

test "no number is too large for --up-to" with scenarios {
  value = each("9223372036854775807", "9223372036854775808", "9".repeat(50))
  with_tool(() => {
    expect run_command("history packages --up-to {value}") == CommandResult { stdout: full_report }
  })
}

test "the help gives --up-to" with scenarios {
  with_tool(() => { expect run_command("--help").stdout.contains("--up-to N ") })
}
