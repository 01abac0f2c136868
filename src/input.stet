// Reads the writer's CSV files.
import csv
import unicode
import ./card { Available, Slot, mix_name }
import ./history { Habit, History, Mark }
import ./names { key_of, name_in, unmarked_chars, without_direction_marks }
import ./packages { Package, Price, parse_price }
import ./percent { Percent, parse_percent }

pub data Mistake { line: Int?, message: Text }

pub spec fn filled_rows(text: [u8]) -> List<List<List<u8>>> {
  csv.table_of(text, ',').filter(row => row.any(cell => not is_blank(cell)))
}

pub spec fn is_blank(cell: [u8]) -> Bool {
  every char in utf8_chars(cell) { is_blank_char(char) }
}

spec fn is_plain_csv(reader: csv.Reader) -> Bool {
  reader.separator_byte() == ',' and not reader.is_exact()
}

spec fn rows_left(reader: csv.Reader) -> List<List<List<u8>>> { filled_rows(reader.remaining()) }

spec fn cells(reader: csv.Reader) -> List<List<u8>> { reader.row.map(cell => cell.bytes) }

// Moves to the next row that has anything in it, or returns false at the end.
fn next_row(edit reader: csv.Reader) -> Bool {
  proved require is_plain_csv(reader)
  claim is_plain_csv(reader)
  claim if succeeds and result { rows_left(old reader) == [cells(reader)] + rows_left(reader) }
  claim if succeeds and not result { rows_left(old reader) == [] }

  loop {
    invariant is_plain_csv(reader) and rows_left(reader) == rows_left(old reader)

    has_row = reader.next() catch e { fail Mistake { line: e.line, message: "{e.kind.message()}" } }
    if not has_row { return false }
    if reader.row.any(cell => not cell.is_blank()) { return true }
  }
}

fn mistake(reader: csv.Reader, take message: Text) -> Mistake {
  Mistake { line: reader.line, message }
}

fn read_header(edit reader: csv.Reader) -> List<Text> {
  proved require is_plain_csv(reader)
  claim is_plain_csv(reader)
  claim if succeeds { rows_left(old reader) == [cells(reader)] + rows_left(reader) }

  if not next_row(edit reader) { fail Mistake { line: none, message: "the file is empty" } }
  reader.row.map(cell => copy unicode.trim(cell))
}

fn check_width(reader: csv.Reader, columns: Int) {
  if reader.row.size != columns {
    fail mistake(reader, "expected {columns} cells, as in the header, but found {reader.row.size}")
  }
}

// The rows that come after the header.
pub spec fn rows_of(text: [u8]) -> List<List<List<u8>>> {
  rows = filled_rows(csv.without_bom(text, true))
  rows[min(1, rows.size)..]
}

// How many of a reader's cells, after the id, hold this symbol.
pub spec fn count_marked(row: [List<u8>], symbol: [u8]) -> Int {
  row[min(1, row.size)..].count(cell => cell.trim() == symbol)
}

// A `-` plays no part in this, so it's never taken for an ignored issue.
pub spec fn has_habit(row: [List<u8>], habit: Habit) -> Bool {
  count_marked(row, "1") == habit.opened and count_marked(row, "0") == habit.sent - habit.opened
}

// Each group has as many readers as there are rows with its habit.
pub spec fn is_tally_of(history: History, rows: [List<List<u8>>]) -> Bool {
  history.left_out == rows.count(row => has_habit(row, Habit { sent: 0, opened: 0 }))
    and every habit: Habit {
      habit.sent == 0 or history.readers_with(habit) == rows.count(row => has_habit(row, habit))
    }
}

// Each row has its own id, since a Set can't list one twice.
pub spec fn has_ids_of(history: History, rows: [List<List<u8>>]) -> Bool {
  history.ids.size == rows.size and every i, row in rows {
    row.size > 0 and is_utf8(row[0]) and history.ids.keys()[i] == unicode.trim(row[0])
  }
}

// The row starts as a header does, in any case, and perhaps after a byte-order mark.
pub spec fn is_like_header(id: [u8]) -> Bool {
  id.equals_no_case_ascii("reader") or id.equals_no_case_ascii("\u{feff}reader")
}

// The file has a row for each reader and a column for each issue.
pub fn read_history(text: Str) -> History {
  claim if succeeds { result.audience > 0 }
  claim if succeeds { is_tally_of(result, rows_of(text)) }
  claim if succeeds { has_ids_of(result, rows_of(text)) }

  // A header is never counted as a reader.
  claim if succeeds {
    every id in result.ids.keys() { not is_like_header(id) }
  }

  var reader = csv.reader(text, ',')
  issues = read_issue_names(edit reader)
  var history = History(issues.size)
  spec var done = List<List<List<u8>>>()
  while (next_row(edit reader) catch e { fail explain_bad_csv(text, e) }) {
    invariant done + rows_left(reader) == rows_of(text)
    invariant is_tally_of(history, done)
    invariant has_ids_of(history, done)

    id = unicode.trim(reader.row[0])
    if starts_header(id) { fail mistake(reader, repeated_header) }
    check_width(reader, issues.size + 1)
    if id.is_empty() { fail mistake(reader, "the reader has no id") }
    marks = read_marks(reader, issues)
    if not history.add_reader(id, marks) { fail mistake(reader, "reader '{id}' is listed twice") }
    spec done = done + [cells(reader)]
  }

  if history.audience <= 0 {
    fail Mistake { line: none, message: "no reader has been sent an issue" }
  }

  history
}

const repeated_header = "the header is repeated"

// The second of two joined exports may still have its byte-order mark.
fn starts_header(id: Str) -> Bool {
  claim if is_like_header(id) { result }

  unicode.trim(id.trim_prefix("\u{feff}")).equals_no_case_ascii("reader")
}

// A byte-order mark before a quote isn't valid CSV, so such a header never gets as far as a row.
fn explain_bad_csv(text: Str, take bad: Mistake) -> Mistake {
  if bad.line is some(line)
      and text.split('\n').get(line - 1)?.strip_prefix("\u{feff}\"") is some(quoted)
      and starts_header(quoted.cut('"').0) {
    return Mistake { line, message: repeated_header }
  }

  bad
}

fn read_issue_names(edit reader: csv.Reader) -> List<Text> {
  proved require is_plain_csv(reader)
  claim is_plain_csv(reader)
  claim if succeeds { rows_left(old reader) == [cells(reader)] + rows_left(reader) }

  var names = read_header(edit reader)
  if names.size < 2 or not names[0].equals_no_case_ascii("reader") {
    fail mistake(reader, "the header should be 'reader' and then the issues, with commas between")
  }

  _ = names.remove(0)
  var seen = Set<Text>()
  for name in names {
    if name.is_empty() { fail mistake(reader, "an issue has no name") }
    if not seen.add(name) { fail mistake(reader, "issue '{name}' is listed twice") }
  }

  names
}

fn read_marks(reader: csv.Reader, issues: [Text]) -> List<Mark> {
  proved require reader.row.size == issues.size + 1
  claim if succeeds { result.size == issues.size }
  claim if succeeds {
    result.count(mark => mark == :opened) == count_marked(cells(reader), "1")
  }

  claim if succeeds {
    result.count(mark => mark == :ignored) == count_marked(cells(reader), "0")
  }

  List.filled_by(issues.size, index => {
    cell = reader.row[index + 1]
    parse_mark(cell) else fail mistake(
      reader,
      "issue '{issues[index]}' has '{cell}': write 1 (opened), 0 (not opened) or - (not sent)",
    )
  })
}

// A blank is refused, since exports use it both for "not opened" and for "not yet subscribed".
fn parse_mark(cell: Str) -> Mark? {
  claim (result == :opened) == (cell.trim() == "1")
  claim (result == :ignored) == (cell.trim() == "0")
  claim (result == :not_sent) == (cell.trim() == "-")

  symbol = cell.trim()
  Mark.all.first_where(mark => mark.symbol == symbol)
}

// A row of packages or slots is blank if it has nothing but direction marks for a name.
pub spec fn shows_nothing(row: [List<u8>]) -> Bool {
  row.size > 0
    and (every char in unmarked_chars(row[0]) { is_blank_char(char) })
    and every cell in row[1..] { is_blank(cell) }
}

pub spec fn named_rows_of(text: [u8]) -> List<List<List<u8>>> {
  rows_of(text).filter(row => not shows_nothing(row))
}

spec fn named_rows_left(reader: csv.Reader) -> List<List<List<u8>>> {
  rows_left(reader).filter(row => not shows_nothing(row))
}

fn next_named_row(edit reader: csv.Reader) -> Bool {
  proved require is_plain_csv(reader)
  claim is_plain_csv(reader)
  claim if succeeds and result {
    named_rows_left(old reader) == [cells(reader)] + named_rows_left(reader)
  }

  claim if succeeds and not result { named_rows_left(old reader) == [] }

  while next_row(edit reader) {
    invariant is_plain_csv(reader) and named_rows_left(reader) == named_rows_left(old reader)

    if reader.row[1..].any(cell => not cell.is_blank()) { return true }
    if not without_direction_marks(reader.row[0]).is_blank() { return true }
  }

  false
}

pub spec fn is_row_of(package: Package, row: [List<u8>]) -> Bool {
  row.size == 3
    and is_utf8(row[0])
    and is_utf8(row[1])
    and package.name == name_in(row[0])
    and parse_price(row[1].trim()) == package.price
}

// The file has a row for each package. `issues` is how many the history has.
pub fn read_packages(text: Str, issues: Size, has_card: Bool = false) -> List<Package> {
  claim if succeeds {
    result.size > 0 and every package in result { 1 <= package.chances.size <= issues }
  }

  // No package is left out of the comparison, or given another's price.
  claim if succeeds {
    result.size == named_rows_of(text).size
      and every i, package in result { is_row_of(package, named_rows_of(text)[i]) }
  }

  var reader = csv.reader(text, ',')
  header = read_header(edit reader)
  if header.map(name => name.lower_ascii()) != ["package", "price", "placements"] {
    fail mistake(reader, "the header should be 'package,price,placements'")
  }

  var packages = List<Package>(), names = Set<Text>()
  spec var done = List<List<List<u8>>>()
  while next_named_row(edit reader) {
    invariant is_plain_csv(reader) and done + named_rows_left(reader) == named_rows_of(text)
    invariant packages.size == done.size
      and every i, package in packages { is_row_of(package, done[i]) }

    check_width(reader, header.size)
    name = read_name(reader, "package", edit names)
    if has_card and key_of(name) == key_of(mix_name) {
      fail mistake(reader, "package '{name}' needs another name, since the card's mix has that one")
    }

    price = read_price(reader)
    packages.push(Package { name, price, chances: read_chances(reader, issues) })
    spec done = done + [cells(reader)]
  }

  if packages.is_empty() {
    fail Mistake { line: none, message: "there are no packages" }
  }

  packages
}

// `seen` has the keys of the names in earlier rows.
fn read_name(reader: csv.Reader, noun: Str, edit seen: Set<Text>) -> Text {
  proved require reader.row.size > 0
  claim if succeeds { result == name_in(reader.row[0]) }

  name = name_in(reader.row[0])
  if name.is_empty() { fail mistake(reader, "the {noun} has no name") }
  if not seen.add(key_of(name)) { fail mistake(reader, "{noun} '{name}' is listed twice") }

  name
}

fn read_price(reader: csv.Reader) -> Price {
  parse_price(reader.row[1].trim())
    else fail mistake(reader, "'{reader.row[1]}' isn't a price such as 1200 or 99.50")
}

// Reads a cell such as "60% 3x35%", which has four placements.
fn read_chances(reader: csv.Reader, issues: Size) -> List<Percent> {
  claim if succeeds { 1 <= result.size <= issues }

  var chances = List<Percent>()
  for word in reader.row[2].words() {
    (count, chance) = parse_placements(word)
      else fail mistake(reader, "'{word}' isn't a chance from 0% to 100%, such as 60% or 3x35%")
    if count > issues - chances.size {
      available = issues.with_noun("issue", "issues")
      fail mistake(
        reader,
        "each placement needs its own issue, and the history has only {available}",
      )
    }

    chances.grow_by(count, chance)
  }

  if chances.is_empty() { fail mistake(reader, "the package has no placements") }
  chances
}

fn parse_placements(word: Str) -> (Int, Percent)? {
  (before, some(after)) = word.cut('x') else return (1, try parse_percent(word))
  count = try before.to_int()
  if count < 1 { return none }
  (count, try parse_percent(after))
}

pub spec fn is_row_of_slot(slot: Slot, row: [List<u8>]) -> Bool {
  row.size == 4
    and is_utf8(row[0])
    and is_utf8(row[1])
    and is_utf8(row[2])
    and is_utf8(row[3])
    and slot.name == name_in(row[0])
    and parse_price(row[1].trim()) == slot.price
    and parse_percent(row[2].trim()) == slot.chance
    and parse_available(row[3].trim()) == slot.available
}

// The file has a row for each slot.
pub fn read_slots(text: Str) -> List<Slot> {
  claim if succeeds {
    any slot in result { slot.available > 0 }
  }

  // No slot is left out of the search, or given another's figures.
  claim if succeeds {
    result.size == named_rows_of(text).size
      and every i, slot in result { is_row_of_slot(slot, named_rows_of(text)[i]) }
  }

  var reader = csv.reader(text, ',')
  header = read_header(edit reader)
  if header.map(name => name.lower_ascii()) != ["slot", "price", "chance", "available"] {
    fail mistake(reader, "the header should be 'slot,price,chance,available'")
  }

  var slots = List<Slot>(), names = Set<Text>()
  spec var done = List<List<List<u8>>>()
  while next_named_row(edit reader) {
    invariant is_plain_csv(reader) and done + named_rows_left(reader) == named_rows_of(text)
    invariant slots.size == done.size and every i, each in slots { is_row_of_slot(each, done[i]) }

    check_width(reader, header.size)
    name = read_name(reader, "slot", edit names)
    price = read_price(reader)
    chance = parse_percent(reader.row[2].trim())
      else fail mistake(reader, "'{reader.row[2]}' isn't a chance from 0% to 100%, such as 60%")
    available = parse_available(reader.row[3].trim())
      else fail mistake(reader, "'{reader.row[3]}' isn't a number left to sell, such as 4 or 0")
    slot = Slot { name, price, chance, available }
    prove is_row_of_slot(slot, cells(reader))
    slots.push(slot)
    spec done = done + [cells(reader)]
  }

  if not slots.any(slot => slot.available > 0) {
    fail Mistake { line: none, message: "the card has nothing available" }
  }

  slots
}

fn parse_available(text: Str) -> Available? { Available.of(try text.to_int()) }
