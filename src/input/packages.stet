// Reads the list of packages.
part of input

// The file has a row for each package. `issues` is how many the history has.
pub fn read_packages(text: Str, issues: Size, has_card: Bool = false) -> List<Package> {
  claim if succeeds {
    result.size > 0 and every package in result { 1 <= package.chances.size <= issues }
  }

  // No package is left out of the comparison, or given another's price.
  claim if succeeds {
    result.size == named_rows_of(text).size
      and every i, package in result { is_row_of_package(package, named_rows_of(text)[i]) }
  }

  var rows = NamedRows(text, ["package", "price", "placements"]), packages = List<Package>()
  while rows.next_name() is some(name) {
    invariant rows.is_in_step() and packages.size == rows.done.size
    invariant every i, package in packages { is_row_of_package(package, rows.done[i]) }

    reader = rows.reader
    if has_card and key_of(name) == key_of(mix_name) {
      fail mistake(reader, "package '{name}' needs another name, since the card's mix has that one")
    }

    price = read_price(reader)
    packages.push(Package { name, price, chances: read_chances(reader, issues) })
  }

  if packages.is_empty() {
    fail Mistake { line: none, message: "there are no packages" }
  }

  packages
}

// Reads a cell such as "60% 3x35%", which has four placements.
fn read_chances(reader: csv.Reader, issues: Size) -> List<Percent> {
  claim if succeeds { 1 <= result.size <= issues }

  var chances = List<Percent>()
  for word in reader.row[2].words() {
    (count, chance) = parse_placements(word)
      else fail mistake(reader, "'{word}' isn't a chance from 0% to 100%, such as 60% or 3x35%")
    if count > issues - chances.size {
      available = issues.with_noun("issue", "issues")
      fail mistake(
        reader,
        "each placement needs its own issue, and the history has only {available}",
      )
    }

    chances.grow_by(count, chance)
  }

  if chances.is_empty() { fail mistake(reader, "the package has no placements") }
  chances
}

fn parse_placements(word: Str) -> (Int, Percent)? {
  (before, some(after)) = word.cut('x') else return (1, try parse_percent(word))
  count = try before.to_int()
  if count < 1 { return none }
  (count, try parse_percent(after))
}
