// What the list of packages and the card share: each row starts with a name and a price.
part of input

// Goes through a file's rows, and checks all that doesn't depend on its kind.
type NamedRows {
  reader: csv.Reader,
  columns: List<Text>,
  keys: Set<Text> = Set(),  // of the names so far
  all: ProofOnly<List<List<List<u8>>>>,
  done: ProofOnly<List<List<List<u8>>>> = proof_only([]),
}

// The rows that are done and those that are left make up the file.
spec fn NamedRows.is_in_step(self) -> Bool {
  is_plain_csv(@reader) and @done + named_rows_left(@reader) == @all
}

// The header has to be `columns`, in any case. The first of them says what a row is.
fn NamedRows.new(text: Str, take columns: List<Text>) -> NamedRows {
  claim if succeeds {
    result.is_in_step() and result.all == named_rows_of(text) and result.done == []
  }

  claim if succeeds { result.columns == old columns }

  var reader = csv.reader(text, ',')
  if read_header(edit reader).map(name => name.lower_ascii()) != columns {
    fail mistake(reader, "the header should be '{columns.join(",")}'")
  }

  NamedRows { reader, columns, all: proof_only(named_rows_of(text)) }
}

// Moves to the next row and returns its name, or returns none at the end.
fn NamedRows.next_name(edit self) -> Text? {
  proved require @is_in_step() and @columns.size > 0
  claim @columns == old @columns and @all == old @all
  claim if succeeds and result is some(name) {
    @is_in_step()
      and @done == old @done + [cells(@reader)]
      and @reader.row.size == @columns.size
      and name == name_in(@reader.row[0])
  }

  claim if succeeds and result is none { old @done == @all }

  if not next_named_row(edit @reader) { return none }
  check_width(@reader, @columns.size)
  noun = @columns[0]
  name = name_in(@reader.row[0])
  if name.is_empty() { fail mistake(@reader, "the {noun} has no name") }
  if not @keys.add(key_of(name)) { fail mistake(@reader, "{noun} '{name}' is listed twice") }
  @done = proof_only(@done + [cells(@reader)])
  name
}

// Moves on as `next_row` does, and also skips a row that has nothing but direction marks for a
// name.
fn next_named_row(edit reader: csv.Reader) -> Bool {
  proved require is_plain_csv(reader)
  claim is_plain_csv(reader)
  claim if succeeds and result {
    named_rows_left(old reader) == [cells(reader)] + named_rows_left(reader)
  }

  claim if succeeds and not result { named_rows_left(old reader) == [] }

  while next_row(edit reader) {
    invariant is_plain_csv(reader) and named_rows_left(reader) == named_rows_left(old reader)

    // The other cells come first for speed. They settle nearly every row, and dropping marks makes
    // a new text.
    if reader.row[1..].any(cell => not cell.is_blank()) { return true }
    if not without_direction_marks(reader.row[0]).is_blank() { return true }
  }

  false
}

fn read_price(reader: csv.Reader) -> Price {
  parse_price(reader.row[1].trim())
    else fail mistake(reader, "'{reader.row[1]}' isn't a price such as 1200 or 99.50")
}
