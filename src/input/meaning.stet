// What the files say, in terms that only claims use.
part of input

pub spec fn filled_rows(text: [u8]) -> List<List<List<u8>>> {
  csv.table_of(text, ',').filter(row => row.any(cell => not is_blank(cell)))
}

pub spec fn is_blank(cell: [u8]) -> Bool {
  every char in utf8_chars(cell) { is_blank_char(char) }
}

// The rows that come after the header.
pub spec fn rows_of(text: [u8]) -> List<List<List<u8>>> {
  rows = filled_rows(csv.without_bom(text, true))
  rows[min(1, rows.size)..]
}

// How many of a reader's cells, after the id, hold this symbol.
pub spec fn count_marked(row: [List<u8>], symbol: [u8]) -> Int {
  row[min(1, row.size)..].count(cell => cell.trim() == symbol)
}

// A `-` plays no part in this, so it's never taken for an ignored issue.
pub spec fn has_habit(row: [List<u8>], habit: Habit) -> Bool {
  count_marked(row, "1") == habit.opened and count_marked(row, "0") == habit.sent - habit.opened
}

// Each group has as many readers as there are rows with its habit.
pub spec fn is_tally_of(history: History, rows: [List<List<u8>>]) -> Bool {
  history.left_out == rows.count(row => has_habit(row, Habit { sent: 0, opened: 0 }))
    and every habit: Habit {
      habit.sent == 0 or history.readers_with(habit) == rows.count(row => has_habit(row, habit))
    }
}

// Each row has its own id, since a Set can't list one twice.
pub spec fn has_ids_of(history: History, rows: [List<List<u8>>]) -> Bool {
  history.ids.size == rows.size and every i, row in rows {
    row.size > 0 and is_utf8(row[0]) and history.ids.keys()[i] == unicode.trim(row[0])
  }
}

// The row starts as a header does, in any case, and perhaps after a byte-order mark.
pub spec fn is_like_header(id: [u8]) -> Bool {
  id.equals_no_case_ascii("reader") or id.equals_no_case_ascii("\u{feff}reader")
}

// A row of packages or slots is blank if it has nothing but direction marks for a name.
pub spec fn shows_nothing(row: [List<u8>]) -> Bool {
  row.size > 0
    and (every char in unmarked_chars(row[0]) { is_blank_char(char) })
    and every cell in row[1..] { is_blank(cell) }
}

pub spec fn named_rows_of(text: [u8]) -> List<List<List<u8>>> {
  rows_of(text).filter(row => not shows_nothing(row))
}

pub spec fn is_row_of_package(package: Package, row: [List<u8>]) -> Bool {
  row.size == 3
    and is_utf8(row[0])
    and is_utf8(row[1])
    and package.name == name_in(row[0])
    and parse_price(row[1].trim()) == package.price
}

pub spec fn is_row_of_slot(slot: Slot, row: [List<u8>]) -> Bool {
  row.size == 4
    and is_utf8(row[0])
    and is_utf8(row[1])
    and is_utf8(row[2])
    and is_utf8(row[3])
    and slot.name == name_in(row[0])
    and parse_price(row[1].trim()) == slot.price
    and parse_percent(row[2].trim()) == slot.chance
    and parse_available(row[3].trim()) == slot.available
}

// The rest say where a reader has got to in its file.
spec fn is_plain_csv(reader: csv.Reader) -> Bool {
  reader.separator_byte() == ',' and not reader.is_exact()
}

spec fn cells(reader: csv.Reader) -> List<List<u8>> { reader.row.map(cell => cell.bytes) }

spec fn rows_left(reader: csv.Reader) -> List<List<List<u8>>> { filled_rows(reader.remaining()) }

spec fn named_rows_left(reader: csv.Reader) -> List<List<List<u8>>> {
  rows_left(reader).filter(row => not shows_nothing(row))
}
