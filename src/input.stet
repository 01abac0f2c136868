// Reads the writer's CSV files.
import csv
import unicode
import ./history { History, Mark }

pub data Mistake { line: Int?, message: Text }

// Moves to the next row that has anything in it, or returns false at the end.
fn next_row(edit reader: csv.Reader) -> Bool {
  loop {
    has_row = reader.next() catch e { fail Mistake { line: e.line, message: "{e.kind.message()}" } }
    if not has_row { return false }
    if reader.row.any(cell => not cell.is_blank()) { return true }
  }
}

fn mistake(reader: csv.Reader, take message: Text) -> Mistake {
  Mistake { line: reader.line, message }
}

fn read_header(edit reader: csv.Reader) -> List<Text> {
  if not next_row(edit reader) { fail Mistake { line: none, message: "the file is empty" } }
  reader.row.map(cell => copy unicode.trim(cell))
}

fn check_width(reader: csv.Reader, columns: Int) {
  if reader.row.size != columns {
    fail mistake(reader, "expected {columns} cells, as in the header, but found {reader.row.size}")
  }
}

// The file has a row for each reader and a column for each issue.
pub fn read_history(text: Str) -> History {
  claim if succeeds { result.audience > 0 }

  var reader = csv.reader(text, ',')
  issues = read_issue_names(edit reader)
  var history = History(issues.size)
  while next_row(edit reader) {
    check_width(reader, issues.size + 1)
    id = unicode.trim(reader.row[0])
    if id.is_empty() { fail mistake(reader, "the reader has no id") }
    marks = List.filled_by(issues.size, index => {
      cell = reader.row[index + 1]
      parse_mark(cell) else fail mistake(
        reader,
        "issue '{issues[index]}' has '{cell}': write 1 (opened), 0 (not opened) or - (not sent)",
      )
    })

    if not history.add_reader(id, marks) { fail mistake(reader, "reader '{id}' is listed twice") }
  }

  if history.audience <= 0 {
    fail Mistake { line: none, message: "no reader has been sent an issue" }
  }

  history
}

fn read_issue_names(edit reader: csv.Reader) -> List<Text> {
  var names = read_header(edit reader)
  if names.size < 2 or not names[0].equals_no_case_ascii("reader") {
    fail mistake(reader, "the header should be 'reader' and then the issues, with commas between")
  }

  _ = names.remove(0)
  var seen = Set<Text>()
  for name in names {
    if name.is_empty() { fail mistake(reader, "an issue has no name") }
    if not seen.add(name) { fail mistake(reader, "issue '{name}' is listed twice") }
  }

  names
}

// A blank is refused, since exports use it both for "not opened" and for "not yet subscribed".
fn parse_mark(cell: Str) -> Mark? {
  symbol = cell.trim()
  Mark.all.first_where(mark => mark.symbol == symbol)
}
