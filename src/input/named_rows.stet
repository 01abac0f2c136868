// What the list of packages and the card share: each row starts with a name and a price.
part of input

fn next_named_row(edit reader: csv.Reader) -> Bool {
  proved require is_plain_csv(reader)
  claim is_plain_csv(reader)
  claim if succeeds and result {
    named_rows_left(old reader) == [cells(reader)] + named_rows_left(reader)
  }

  claim if succeeds and not result { named_rows_left(old reader) == [] }

  while next_row(edit reader) {
    invariant is_plain_csv(reader) and named_rows_left(reader) == named_rows_left(old reader)

    if reader.row[1..].any(cell => not cell.is_blank()) { return true }
    if not without_direction_marks(reader.row[0]).is_blank() { return true }
  }

  false
}

// `seen` has the keys of the names in earlier rows.
fn read_name(reader: csv.Reader, noun: Str, edit seen: Set<Text>) -> Text {
  proved require reader.row.size > 0
  claim if succeeds { result == name_in(reader.row[0]) }

  name = name_in(reader.row[0])
  if name.is_empty() { fail mistake(reader, "the {noun} has no name") }
  if not seen.add(key_of(name)) { fail mistake(reader, "{noun} '{name}' is listed twice") }

  name
}

fn read_price(reader: csv.Reader) -> Price {
  parse_price(reader.row[1].trim())
    else fail mistake(reader, "'{reader.row[1]}' isn't a price such as 1200 or 99.50")
}
