import ./history { Habit }

fn history_mistake(text: Str) -> Text {
  _ = read_history(text) catch e { return "{e.line else 0}: {e.message}" }
  "accepted"
}

test "a history is read as a spreadsheet writes it" {
  history =
    read_history("\u{feff}Reader,\"Jan 1, 2027\",Jan 8\r\na, 1,0\r\n,,\r\n\r\nb,-,1\r\nc,-,-")
  expect (history.issues, history.audience, history.left_out) == (2, 2, 1)
  expect history.groups.keys() == [Habit { sent: 2, opened: 1 }, Habit { sent: 1, opened: 1 }]
}

test "each mistake in a history is refused, with its line" {
  bad_header = "1: the header should be 'reader' and then the issues, with commas between"
  expect history_mistake("") == "0: the file is empty"
  expect history_mistake("a,1,0\n") == bad_header
  expect history_mistake("reader\na\n") == bad_header
  expect history_mistake("reader,x,\n") == "1: an issue has no name"
  expect history_mistake("reader,x,x\n") == "1: issue 'x' is listed twice"
  expect history_mistake("reader,x\n") == "0: no reader has been sent an issue"
  expect history_mistake("reader,x\na,-\n") == "0: no reader has been sent an issue"
  expect history_mistake("reader,x\n,1\n") == "2: the reader has no id"
  expect history_mistake("reader,x\na,1\n\n a ,0\n") == "4: reader 'a' is listed twice"
  expect history_mistake("reader,x,y\na,1\n")
    == "2: expected 3 cells, as in the header, but found 2"
  expect history_mistake("reader,x\n\"a,1\n").starts_with("2: ")
}

test "a blank is never taken for an ignored issue" {
  cell = each("", "2", "yes")
  expect history_mistake("reader,x,y\na,{cell},1\n")
    == "2: issue 'x' has '{cell}': write 1 (opened), 0 (not opened) or - (not sent)"
}
