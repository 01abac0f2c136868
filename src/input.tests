import server/scenarios { CommandResult, run_command, write_file }
import ./command { refusal, run_on, six_issues, with_tool }
import ./history { Habit }

// Returns the line and the message, with 0 for a mistake that's on no one line.
fn mistake_in<T>(read_file: fn() -> T fails Mistake) -> Text {
  _ = read_file() catch e { return "{e.line else 0}: {e.message}" }
  "accepted"
}

fn history_mistake(text: Str) -> Text { mistake_in(() => read_history(text)) }

test "a history is read as a spreadsheet writes it" {
  history =
    read_history("\u{feff}Reader,\"Jan 1, 2027\",Jan 8\r\na, 1,0\r\n,,\r\n\r\nb,-,1\r\nc,-,-")
  expect (history.issues, history.audience, history.left_out) == (2, 2, 1)
  expect history.groups.keys() == [Habit { sent: 2, opened: 1 }, Habit { sent: 1, opened: 1 }]
}

test "each mistake in a history is refused, with its line" {
  bad_header = "1: the header should be 'reader' and then the issues, with commas between"
  expect history_mistake("") == "0: the file is empty"
  expect history_mistake("a,1,0\n") == bad_header
  expect history_mistake("reader\na\n") == bad_header
  expect history_mistake("reader,x,\n") == "1: an issue has no name"
  expect history_mistake("reader,x,x\n") == "1: issue 'x' is listed twice"
  expect history_mistake("reader,x\n") == "0: no reader has been sent an issue"
  expect history_mistake("reader,x\na,-\n") == "0: no reader has been sent an issue"
  expect history_mistake("reader,x\n,1\n") == "2: the reader has no id"
  expect history_mistake("reader,x\na,1\n\n a ,0\n") == "4: reader 'a' is listed twice"
  expect history_mistake("reader,x,y\na,1\n")
    == "2: expected 3 cells, as in the header, but found 2"
  expect history_mistake("reader,x\n\"a,1\n").starts_with("2: ")
}

type Export = List<[Mark; 2]> where it.size <= 3

fn rows_text(export: Export, prefix: Str, line_end: Str) -> Text {
  var text = ""
  for id, record in export {
    text += "{prefix}{id},{record.map(mark => mark.symbol).join(",")}{line_end}"
  }

  text
}

test "whatever is read as a header is refused where two exports are joined" (
  first: Export,
  second: Export,
  capitals: [Bool; 6],
) {
  set_time_limit(120s)
  word =
    List.filled_by(6, at => (if capitals[at] { "READER" } else { "reader" })[at..at + 1]).join("")
  id = each("", "\u{feff}") + each("{word}", " {word}\u{a0}", "\"{word}\"")
  issues = each("0,1", "\"-\",\"1\"", "Jan 1,Jan 8", "1", "0,1,-")
  line_end = each("\n", "\r\n")
  header = "{id},{issues}{line_end}"
  expect history_mistake("{header}x{",1".repeat(issues.count(",") + 1)}") == "accepted"

  joined = "reader,0,1{line_end}"
    + rows_text(first, "a", line_end)
    + header
    + rows_text(second, "b", line_end)
  expect history_mistake(joined) == "{first.size + 2}: the header is repeated"
}

test "an id may have the header's word in it" {
  id = each("reader1", "readers", "a reader", "reade", "\u{feff}reader1", "\"\"\"reader\"\"\"")
  expect read_history("reader,0,1\n{id},0,1\n").audience == 1
}

test "ids and issues are told apart by a direction mark or a no-break space" {
  history =
    read_history("reader,a b,a\u{a0}b,a b\u{200f}\nx y,1,1,1\nx\u{a0}y,1,1,1\nx y\u{200f},1,1,1")
  expect (history.issues, history.audience) == (3, 3)
}

test "a blank is never taken for an ignored issue" {
  cell = each("", "2", "yes")
  expect history_mistake("reader,x,y\na,{cell},1\n")
    == "2: issue 'x' has '{cell}': write 1 (opened), 0 (not opened) or - (not sent)"
}

fn package_mistake(rows: Str) -> Text {
  mistake_in(() => read_packages("package,price,placements\n{rows}", 4))
}

test "packages are read, with their repeated placements written out" {
  text = "Package,Price,Placements\nMonth , 99.5,60%  3x12.5%\nFree,0,0% 100%\n"
  expect read_packages(text, 4) == [
    Package { name: "Month", price: 99.50, chances: [60, 12.5, 12.5, 12.5] },
    Package { name: "Free", price: 0, chances: [0, 100] },
  ]
}

test "each mistake in the packages is refused, with its line" {
  expect read_packages("name,cost\n", 4) fails Mistake { line: some(1), .. }
  expect package_mistake("") == "0: there are no packages"
  expect package_mistake(",1,5%") == "2: the package has no name"
  expect package_mistake("A,1,5%\na,2,6%") == "3: package 'a' is listed twice"
  expect package_mistake("A,1,") == "2: the package has no placements"
  expect package_mistake("A,1,5%,5%") == "2: expected 3 cells, as in the header, but found 4"
}

test "a price that isn't whole cents is refused" {
  price = each("", "-1", "$5", "1.005", "99999999999999999999")
  expect package_mistake("A,{price},5%") == "2: '{price}' isn't a price such as 1200 or 99.50"
}

test "a chance that's unclear or out of range is refused" {
  word = each("0.6", "100.1%", "-1%", "%", "0x5%", "x5%", "2x", "2x2x5%")
  expect package_mistake("A,1,{word}")
    == "2: '{word}' isn't a chance from 0% to 100%, such as 60% or 3x35%"
}

test "a package can't have more placements than there are issues" {
  placements = each("5x5%", "4x5% 5%", "5% 9223372036854775807x5%")
  expect package_mistake("A,1,{placements}")
    == "2: each placement needs its own issue, and the history has only 4 issues"
}

// The claims only cover a file that's accepted, so this checks that a valid one is.
test "any valid history is accepted, and each row is in its group" (records: List<[Mark; 5]>) {
  var text = "reader,a,b,c,d,e\nloyal,1,1,1,1,1\n"
  var groups = Map.of_pairs([(Habit { sent: 5, opened: 5 }, 1)])
  for id, record in records {
    text += "{id},{record.map(mark => mark.symbol).join(",")}\n"
    sent = record.count(mark => mark != :not_sent)
    if sent > 0 {
      groups.increment(Habit { sent, opened: record.count(mark => mark == :opened) })
    }
  }

  history = read_history(text)
  expect history.groups == groups
  expect history.audience + history.left_out == records.size + 1
}

fn card_mistake(rows: Str) -> Text {
  mistake_in(() => read_slots("slot,price,chance,available\n{rows}"))
}

test "a card is read as a spreadsheet writes it, with its sold-out slots" {
  text =
    "\u{feff}Slot,Price,Chance,Available\r\n\"Top, left\", 32.5, 12.5% , 3\r\n,,,\r\nFree,0,0%,0"
  expect read_slots(text) == [
    Slot { name: "Top, left", price: 32.50, chance: 12.5, available: 3 },
    Slot { name: "Free", price: 0, chance: 0, available: 0 },
  ]
}

test "each mistake in a card is refused, with its line" {
  expect read_slots("package,price,placements\n") fails Mistake { line: some(1), .. }
  expect card_mistake(",1,5%,1") == "2: the slot has no name"
  expect card_mistake("A,1,5%,1\na,2,6%,0") == "3: slot 'a' is listed twice"
  expect card_mistake("A,1,5%") == "2: expected 4 cells, as in the header, but found 3"
  expect card_mistake("A,1.500,5%,0") == "2: '1.500' isn't a price such as 1200 or 99.50"
}

test "a slot has just one chance" {
  cell = each("", "0.6", "100.1%", "2x50%", "50% 50%")
  expect card_mistake("A,1,{cell},1") == "2: '{cell}' isn't a chance from 0% to 100%, such as 60%"
}

test "what's available is a whole number" {
  cell = each("", "-1", "1.5", "1.000", "many", "99999999999999999999")
  expect card_mistake("A,1,5%,{cell}") == "2: '{cell}' isn't a number left to sell, such as 4 or 0"
}

test "a card with nothing available is refused" {
  expect card_mistake(each("", "A,1,5%,0\nB,2,6%,0")) == "0: the card has nothing available"
}

test "bad input is refused, with the file and the line" with scenarios {
  with_tool(() => {
    write_file("empty", "")
    write_file("long", "package,price,placements\nYear,1,52x5%\n")
    expect run_command("x packages") == refusal("x: no such file or folder")
    expect run_command("history empty") == refusal("empty: the file is empty")
    expect run_command("history long") == refusal(
      "long, line 2: each placement needs its own issue, and the history has only 3 issues"
    )
    expect run_command("history").exit_code == 2
  })
}

test "a second header isn't counted as a reader" with scenarios {
  with_tool(() => {
    write_file("joined", "reader,0,1\nx,1,1\nreader,0,1\n")
    write_file("packages", "package,price,placements\nSingle,40,80%\n")
    expect run_command("joined packages") == refusal("joined, line 3: the header is repeated")
  })
}

test "a package for 1.500 isn't taken to be cheaper than one for 900" with scenarios {
  with_tool(() => {
    write_file("euros", "package,price,placements\nSingle,900,50%\nPair,1.500,2x50%\n")
    expect run_command("history euros --goal 1")
      == refusal("euros, line 3: '1.500' isn't a price such as 1200 or 99.50")
  })
}

test "a bad card is refused, with the file and the line" with scenarios {
  with_tool(() => {
    expect run_on(six_issues, slots: "A,1,5%,1\nB,1,5%,-1", options: "--goal 1")
      == refusal("card, line 3: '-1' isn't a number left to sell, such as 4 or 0")
    expect run_on(six_issues, slots: "A,1,5%,0", options: "--goal 1")
      == refusal("card: the card has nothing available")
  })
}

test "all three files are read as a spreadsheet writes them" with scenarios {
  history = "\u{feff}Reader,\"Jan 1, 2027\",i2,i3,i4\r\n a , 1,1,0,1\r\n,,,,\r\nb,0,1,0,0\r\n\r\n\"c\",1,-,-,1\r\nd,-,-,-,1\r\ne,0,0,0,0"
  packages = "\u{feff}Package,Price,Placements\r\n\u{200f},,\r\n\"Month\", 90 ,40%  3x40%\r\n"
  card = "Slot,Price,Chance,Available\r\nBest mix,30.00, 60% ,2\r\n \u{200e} ,,,\r\nMonth,12.5,25%, 4\r\n"
  stdout = """
    Audience: 5 readers, from a history of 4 issues

    Month: 4 placements for 90.00
    Times seen  Readers    Odds  At least this often     Odds
             0     2.08  41.51%                 5.00  100.00%
             1     1.52  30.46%                 2.92   58.49%
             2     0.98  19.59%                 1.40   28.03%
             3     0.37   7.42%                 0.42    8.44%
             4     0.05   1.02%                 0.05    1.02%
    Issues were reused for 2 readers sent fewer than 4.

    Best mix: 2 placements for 60.00
    Times seen  Readers    Odds  At least this often     Odds
             0     2.30  46.00%                 5.00  100.00%
             1     1.80  36.00%                 2.70   54.00%
             2     0.90  18.00%                 0.90   18.00%
    Issues were reused for 1 reader sent fewer than 2.

    Package   Price  Sightings  Readers reached  Per 1,000 reached
    Month     90.00       4.80             2.92          30,771.33
    Best mix  60.00       3.60             2.70          22,222.22

    Best mix: the cheapest that meets the goal
    Slot      Placements   Each   Cost
    Best mix           2  30.00  60.00

    Goal: seen at least once by 50% of the audience, on average
    Package   Price  Readers  Meets the goal
    Month     90.00     2.92  yes
    Best mix  60.00     2.70  yes

    Cheapest package that meets the goal: Best mix, for 60.00

    """
  with_tool(() => {
    write_file("history", history)
    write_file("packages", packages)
    write_file("card", card)
    expect run_command("history packages --card card --goal 50%") == CommandResult { stdout }
  })
}

test "a second header is refused even if it's quoted after a byte-order mark" with scenarios {
  history = "reader,i1,i2\na,1,1\n\u{feff}\"Reader\",\"i1\",\"i2\"\nb,1,0\n"
  with_tool(() => {
    expect run_on(history, "Single,40,80%\n") == refusal("history, line 3: the header is repeated")
  })
}

test "a blank cell is refused with its line and its issue" with scenarios {
  with_tool(() => {
    expect run_on("reader,i1,i2\na,1,1\nb,,1\n", "Single,40,80%\n") == refusal(
      "history, line 3: issue 'i1' has '': write 1 (opened), 0 (not opened) or - (not sent)"
    )
  })
}

test "a price of 1.500 is refused with no goal too" with scenarios {
  history = "reader,i1,i2,i3,i4\na,1,1,0,1\nb,0,1,0,0\nc,1,-,-,1\nd,-,-,-,1\ne,0,0,0,0\n"
  with_tool(() => {
    expect run_on(history, "Single,900,50%\nPair,1.500,2x50%\n")
      == refusal("packages, line 3: '1.500' isn't a price such as 1200 or 99.50")
  })
}
