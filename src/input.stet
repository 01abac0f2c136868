// Reads the writer's CSV files.
import csv
import unicode
import ./history { History, Mark }
import ./packages { Package, parse_price }
import ./percent { Percent, parse_percent }

pub data Mistake { line: Int?, message: Text }

// Moves to the next row that has anything in it, or returns false at the end.
fn next_row(edit reader: csv.Reader) -> Bool {
  loop {
    has_row = reader.next() catch e { fail Mistake { line: e.line, message: "{e.kind.message()}" } }
    if not has_row { return false }
    if reader.row.any(cell => not cell.is_blank()) { return true }
  }
}

fn mistake(reader: csv.Reader, take message: Text) -> Mistake {
  Mistake { line: reader.line, message }
}

fn read_header(edit reader: csv.Reader) -> List<Text> {
  if not next_row(edit reader) { fail Mistake { line: none, message: "the file is empty" } }
  reader.row.map(cell => copy unicode.trim(cell))
}

fn check_width(reader: csv.Reader, columns: Int) {
  if reader.row.size != columns {
    fail mistake(reader, "expected {columns} cells, as in the header, but found {reader.row.size}")
  }
}

// The file has a row for each reader and a column for each issue.
pub fn read_history(text: Str) -> History {
  claim if succeeds { result.audience > 0 }

  var reader = csv.reader(text, ',')
  issues = read_issue_names(edit reader)
  var history = History(issues.size)
  while next_row(edit reader) {
    check_width(reader, issues.size + 1)
    id = unicode.trim(reader.row[0])
    if id.is_empty() { fail mistake(reader, "the reader has no id") }
    marks = List.filled_by(issues.size, index => {
      cell = reader.row[index + 1]
      parse_mark(cell) else fail mistake(
        reader,
        "issue '{issues[index]}' has '{cell}': write 1 (opened), 0 (not opened) or - (not sent)",
      )
    })

    if not history.add_reader(id, marks) { fail mistake(reader, "reader '{id}' is listed twice") }
  }

  if history.audience <= 0 {
    fail Mistake { line: none, message: "no reader has been sent an issue" }
  }

  history
}

fn read_issue_names(edit reader: csv.Reader) -> List<Text> {
  var names = read_header(edit reader)
  if names.size < 2 or not names[0].equals_no_case_ascii("reader") {
    fail mistake(reader, "the header should be 'reader' and then the issues, with commas between")
  }

  _ = names.remove(0)
  var seen = Set<Text>()
  for name in names {
    if name.is_empty() { fail mistake(reader, "an issue has no name") }
    if not seen.add(name) { fail mistake(reader, "issue '{name}' is listed twice") }
  }

  names
}

// A blank is refused, since exports use it both for "not opened" and for "not yet subscribed".
fn parse_mark(cell: Str) -> Mark? {
  symbol = cell.trim()
  Mark.all.first_where(mark => mark.symbol == symbol)
}

// The file has a row for each package. `issues` is how many the history has.
pub fn read_packages(text: Str, issues: Size) -> List<Package> {
  claim if succeeds {
    result.size > 0 and every package in result { 1 <= package.chances.size <= issues }
  }

  var reader = csv.reader(text, ',')
  header = read_header(edit reader)
  if header.map(name => name.lower_ascii()) != ["package", "price", "placements"] {
    fail mistake(reader, "the header should be 'package,price,placements'")
  }

  var packages = List<Package>(), names = Set<Text>()
  while next_row(edit reader) {
    check_width(reader, header.size)
    name = unicode.trim(reader.row[0])
    if name.is_empty() { fail mistake(reader, "the package has no name") }
    if not names.add(unicode.name_key(name)) {
      fail mistake(reader, "package '{name}' is listed twice")
    }

    price = parse_price(reader.row[1].trim())
      else fail mistake(reader, "'{reader.row[1]}' isn't a price such as 1200 or 99.50")
    packages.push(Package { name, price, chances: read_chances(reader, issues) })
  }

  if packages.is_empty() {
    fail Mistake { line: none, message: "there are no packages" }
  }

  packages
}

// Reads a cell such as "60% 3x35%", which has four placements.
fn read_chances(reader: csv.Reader, issues: Size) -> List<Percent> {
  claim if succeeds { 1 <= result.size <= issues }

  var chances = List<Percent>()
  for word in reader.row[2].words() {
    (count, chance) = parse_placements(word)
      else fail mistake(reader, "'{word}' isn't a chance from 0% to 100%, such as 60% or 3x35%")
    if count > issues - chances.size {
      available = issues.with_noun("issue", "issues")
      fail mistake(
        reader,
        "each placement needs its own issue, and the history has only {available}",
      )
    }

    chances.grow_by(count, chance)
  }

  if chances.is_empty() { fail mistake(reader, "the package has no placements") }
  chances
}

fn parse_placements(word: Str) -> (Int, Percent)? {
  (before, some(after)) = word.cut('x') else return (1, try parse_percent(word))
  count = try before.to_int()
  if count < 1 { return none }
  (count, try parse_percent(after))
}
