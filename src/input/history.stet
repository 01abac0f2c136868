// Reads the history of which issues each reader opened.
part of input

// The file has a row for each reader and a column for each issue.
pub fn read_history(text: Str) -> History {
  claim if succeeds { result.audience > 0 }
  claim if succeeds { is_tally_of(result, rows_of(text)) }
  claim if succeeds { has_ids_of(result, rows_of(text)) }

  // A header is never counted as a reader.
  claim if succeeds {
    every id in result.ids.keys() { not is_like_header(id) }
  }

  var reader = csv.reader(text, ',')
  issues = read_issue_names(edit reader)
  var history = History(issues.size)
  spec var done = List<List<List<u8>>>()
  while next_reader_row(edit reader, text) {
    invariant done + rows_left(reader) == rows_of(text)
    invariant is_tally_of(history, done)
    invariant has_ids_of(history, done)

    check_width(reader, issues.size + 1)
    id = unicode.trim(reader.row[0])
    if id.is_empty() { fail mistake(reader, "the reader has no id") }
    marks = read_marks(reader, issues)
    if not history.add_reader(id, marks) { fail mistake(reader, "reader '{id}' is listed twice") }
    spec done = done + [cells(reader)]
  }

  if history.audience <= 0 {
    fail Mistake { line: none, message: "no reader has been sent an issue" }
  }

  history
}

fn read_issue_names(edit reader: csv.Reader) -> List<Text> {
  proved require is_plain_csv(reader)
  claim is_plain_csv(reader)
  claim if succeeds { rows_left(old reader) == [cells(reader)] + rows_left(reader) }

  var names = read_header(edit reader)
  if names.size < 2 or not is_header_word(names[0]) {
    fail mistake(reader, "the header should be 'reader' and then the issues, with commas between")
  }

  _ = names.remove(0)
  var seen = Set<Text>()
  for name in names {
    if name.is_empty() { fail mistake(reader, "an issue has no name") }
    if not seen.add(name) { fail mistake(reader, "issue '{name}' is listed twice") }
  }

  names
}

const bom = "\u{feff}"

fn is_header_word(word: Str) -> Bool { word.equals_no_case_ascii("reader") }

// Moves on as `next_row` does, but refuses a second header, as when two exports were joined.
fn next_reader_row(edit reader: csv.Reader, text: Str) -> Bool {
  proved require is_plain_csv(reader)
  claim is_plain_csv(reader)
  claim if succeeds and result { rows_left(old reader) == [cells(reader)] + rows_left(reader) }
  claim if succeeds and not result { rows_left(old reader) == [] }
  claim if succeeds and result { not is_like_header(unicode.trim(reader.row[0])) }

  has_row = next_row(edit reader) catch bad {
    // A byte-order mark before a quote isn't valid CSV, so such a header never becomes a row.
    if bad.line is some(line) and unquoted_first_cell(text, line) is some(cell) {
      refuse_header(cell, line)
    }

    fail bad
  }

  if has_row { refuse_header(unicode.trim(reader.row[0]), reader.line) }
  has_row
}

// The second export may still have its byte-order mark. This runs for every row, so it trims the
// cell again only after one.
fn refuse_header(first_cell: Str, line: Int) {
  claim if is_like_header(first_cell) { fails }

  word = if first_cell.strip_prefix(bom) is some(rest) { unicode.trim(rest) } else { first_cell }
  if is_header_word(word) { fail Mistake { line, message: "the header is repeated" } }
}

// If the line starts with a byte-order mark and a quote, returns one mark and what's in the quotes.
fn unquoted_first_cell(text: Str, line: Int) -> Text? {
  rest = try text.split('\n').get(line - 1)?.strip_prefix("{bom}\"")
  "{bom}{rest.cut('"').0.trim_prefix(bom)}"
}

fn read_marks(reader: csv.Reader, issues: [Text]) -> List<Mark> {
  proved require reader.row.size == issues.size + 1
  claim if succeeds { result.size == issues.size }
  claim if succeeds {
    result.count(mark => mark == :opened) == count_marked(cells(reader), "1")
  }

  claim if succeeds {
    result.count(mark => mark == :ignored) == count_marked(cells(reader), "0")
  }

  List.filled_by(issues.size, index => {
    cell = reader.row[index + 1]
    parse_mark(cell) else fail mistake(
      reader,
      "issue '{issues[index]}' has '{cell}': write 1 (opened), 0 (not opened) or - (not sent)",
    )
  })
}

// A blank is refused, since exports use it both for "not opened" and for "not yet subscribed".
fn parse_mark(cell: Str) -> Mark? {
  claim (result == :opened) == (cell.trim() == "1")
  claim (result == :ignored) == (cell.trim() == "0")
  claim (result == :not_sent) == (cell.trim() == "-")

  // This runs for every cell, and nearly all are one character, with nothing to trim.
  symbol = if cell.size == 1 { cell } else { cell.trim() }
  Mark.all.first_where(mark => mark.symbol == symbol)
}
