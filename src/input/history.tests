import server/scenarios { run_command, write_file }
import ../command { refusal, run_on, with_tool }

fn history_mistake(text: Str) -> Text { mistake_in(() => read_history(text)) }

test "a history is read as a spreadsheet writes it" {
  history =
    read_history("\u{feff}Reader,\"Jan 1, 2027\",Jan 8\r\na, 1,0\r\n,,\r\n\r\nb,-,1\r\nc,-,-")
  expect (history.issues, history.audience, history.left_out) == (2, 2, 1)
  expect history.groups.keys() == [Habit { sent: 2, opened: 1 }, Habit { sent: 1, opened: 1 }]
}

// The claims only cover a file that's accepted, so this checks that a valid one is.
test "any valid history is accepted, and each row is in its group" (records: List<[Mark; 5]>) {
  var text = "reader,a,b,c,d,e\nloyal,1,1,1,1,1\n"
  var groups = Map.of_pairs([(Habit { sent: 5, opened: 5 }, 1)])
  for id, record in records {
    text += "{id},{record.map(mark => mark.symbol).join(",")}\n"
    sent = record.count(mark => mark != :not_sent)
    if sent > 0 {
      groups.increment(Habit { sent, opened: record.count(mark => mark == :opened) })
    }
  }

  history = read_history(text)
  expect history.groups == groups
  expect history.audience + history.left_out == records.size + 1
}

test "each mistake in a history is refused, with its line" {
  bad_header = "1: the header should be 'reader' and then the issues, with commas between"
  expect history_mistake("") == "0: the file is empty"
  expect history_mistake("a,1,0\n") == bad_header
  expect history_mistake("reader\na\n") == bad_header
  expect history_mistake("reader,x,\n") == "1: an issue has no name"
  expect history_mistake("reader,x,x\n") == "1: issue 'x' is listed twice"
  expect history_mistake("reader,x\n") == "0: no reader has been sent an issue"
  expect history_mistake("reader,x\na,-\n") == "0: no reader has been sent an issue"
  expect history_mistake("reader,x\n,1\n") == "2: the reader has no id"
  expect history_mistake("reader,x\na,1\n\n a ,0\n") == "4: reader 'a' is listed twice"
  expect history_mistake("reader,x,y\na,1\n")
    == "2: expected 3 cells, as in the header, but found 2"
  expect history_mistake("reader,x\n\"a,1\n").starts_with("2: ")
}

test "a blank is never taken for an ignored issue" {
  cell = each("", "2", "yes")
  expect history_mistake("reader,x,y\na,{cell},1\n")
    == "2: issue 'x' has '{cell}': write 1 (opened), 0 (not opened) or - (not sent)"
}

test "a blank cell is refused with its line and its issue" with scenarios {
  with_tool(() => {
    expect run_on("reader,i1,i2\na,1,1\nb,,1\n", "Single,40,80%\n") == refusal(
      "history, line 3: issue 'i1' has '': write 1 (opened), 0 (not opened) or - (not sent)"
    )
  })
}

test "ids and issues are told apart by a direction mark or a no-break space" {
  history =
    read_history("reader,a b,a\u{a0}b,a b\u{200f}\nx y,1,1,1\nx\u{a0}y,1,1,1\nx y\u{200f},1,1,1")
  expect (history.issues, history.audience) == (3, 3)
}

type Export = List<[Mark; 2]> where it.size <= 3

fn rows_text(export: Export, prefix: Str, line_end: Str) -> Text {
  var text = ""
  for id, record in export {
    text += "{prefix}{id},{record.map(mark => mark.symbol).join(",")}{line_end}"
  }

  text
}

test "whatever is read as a header is refused where two exports are joined" (
  first: Export,
  second: Export,
  capitals: [Bool; 6],
) {
  set_time_limit(120s)
  word =
    List.filled_by(6, at => (if capitals[at] { "READER" } else { "reader" })[at..at + 1]).join("")
  id = each("", "\u{feff}") + each("{word}", " {word}\u{a0}", "\"{word}\"")
  issues = each("0,1", "\"-\",\"1\"", "Jan 1,Jan 8", "1", "0,1,-")
  line_end = each("\n", "\r\n")
  header = "{id},{issues}{line_end}"
  expect history_mistake("{header}x{",1".repeat(issues.count(",") + 1)}") == "accepted"

  joined = "reader,0,1{line_end}"
    + rows_text(first, "a", line_end)
    + header
    + rows_text(second, "b", line_end)
  expect history_mistake(joined) == "{first.size + 2}: the header is repeated"
}

test "a second header isn't counted as a reader" with scenarios {
  with_tool(() => {
    write_file("joined", "reader,0,1\nx,1,1\nreader,0,1\n")
    write_file("packages", "package,price,placements\nSingle,40,80%\n")
    expect run_command("joined packages") == refusal("joined, line 3: the header is repeated")
  })
}

test "a second header is refused even if it's quoted after a byte-order mark" with scenarios {
  history = "reader,i1,i2\na,1,1\n\u{feff}\"Reader\",\"i1\",\"i2\"\nb,1,0\n"
  with_tool(() => {
    expect run_on(history, "Single,40,80%\n") == refusal("history, line 3: the header is repeated")
  })
}

test "an id may have the header's word in it" {
  id = each("reader1", "readers", "a reader", "reade", "\u{feff}reader1", "\"\"\"reader\"\"\"")
  expect read_history("reader,0,1\n{id},0,1\n").audience == 1
}
