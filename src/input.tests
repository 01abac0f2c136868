import server/scenarios { CommandResult, run_command, write_file }
import ./command { refusal, with_tool }

// Returns the line and the message, with 0 for a mistake that's on no one line.
fn mistake_in<T>(read_file: fn() -> T fails Mistake) -> Text {
  _ = read_file() catch e { return "{e.line else 0}: {e.message}" }
  "accepted"
}

test "bad input is refused, with the file and the line" with scenarios {
  with_tool(() => {
    write_file("empty", "")
    write_file("long", "package,price,placements\nYear,1,52x5%\n")
    expect run_command("x packages") == refusal("x: no such file or folder")
    expect run_command("history empty") == refusal("empty: the file is empty")
    expect run_command("history long") == refusal(
      "long, line 2: each placement needs its own issue, and the history has only 3 issues"
    )
    expect run_command("history").exit_code == 2
  })
}

test "all three files are read as a spreadsheet writes them" with scenarios {
  history = "\u{feff}Reader,\"Jan 1, 2027\",i2,i3,i4\r\n a , 1,1,0,1\r\n,,,,\r\nb,0,1,0,0\r\n\r\n\"c\",1,-,-,1\r\nd,-,-,-,1\r\ne,0,0,0,0"
  packages = "\u{feff}Package,Price,Placements\r\n\u{200f},,\r\n\"Month\", 90 ,40%  3x40%\r\n"
  card = "Slot,Price,Chance,Available\r\nBest mix,30.00, 60% ,2\r\n \u{200e} ,,,\r\nMonth,12.5,25%, 4\r\n"
  stdout = """
    Audience: 5 readers, from a history of 4 issues

    Month: 4 placements for 90.00
    Times seen  Readers    Odds  At least this often     Odds
             0     2.08  41.51%                 5.00  100.00%
             1     1.52  30.46%                 2.92   58.49%
             2     0.98  19.59%                 1.40   28.03%
             3     0.37   7.42%                 0.42    8.44%
             4     0.05   1.02%                 0.05    1.02%
    Issues were reused for 2 readers sent fewer than 4.

    Best mix: 2 placements for 60.00
    Times seen  Readers    Odds  At least this often     Odds
             0     2.30  46.00%                 5.00  100.00%
             1     1.80  36.00%                 2.70   54.00%
             2     0.90  18.00%                 0.90   18.00%
    Issues were reused for 1 reader sent fewer than 2.

    Package   Price  Sightings  Readers reached  Per 1,000 reached
    Month     90.00       4.80             2.92          30,771.33
    Best mix  60.00       3.60             2.70          22,222.22

    Best mix: the cheapest that meets the goal
    Slot      Placements   Each   Cost
    Best mix           2  30.00  60.00

    Goal: seen at least once by 50% of the audience, on average
    Package   Price  Readers  Meets the goal
    Month     90.00     2.92  yes
    Best mix  60.00     2.70  yes

    Cheapest package that meets the goal: Best mix, for 60.00

    """
  with_tool(() => {
    write_file("history", history)
    write_file("packages", packages)
    write_file("card", card)
    expect run_command("history packages --card card --goal 50%") == CommandResult { stdout }
  })
}
