// Reads the writer's CSV files. Each kind has its own part, and this file has what they all share.
part input/history, input/packages, input/card, input/named_rows, input/meaning

import csv
import unicode
import ./card { Available, Slot, mix_name }
import ./history { Habit, History, Mark }
import ./names { key_of, name_in, unmarked_chars, without_direction_marks }
import ./packages { Package, Price, parse_price }
import ./percent { Percent, parse_percent }

pub data Mistake { line: Int?, message: Text }

// Moves to the next row that has anything in it, or returns false at the end.
fn next_row(edit reader: csv.Reader) -> Bool {
  proved require is_plain_csv(reader)
  claim is_plain_csv(reader)
  claim if succeeds and result { rows_left(old reader) == [cells(reader)] + rows_left(reader) }
  claim if succeeds and not result { rows_left(old reader) == [] }

  loop {
    invariant is_plain_csv(reader) and rows_left(reader) == rows_left(old reader)

    has_row = reader.next() catch e { fail Mistake { line: e.line, message: "{e.kind.message()}" } }
    if not has_row { return false }
    if reader.row.any(cell => not cell.is_blank()) { return true }
  }
}

fn mistake(reader: csv.Reader, take message: Text) -> Mistake {
  Mistake { line: reader.line, message }
}

fn read_header(edit reader: csv.Reader) -> List<Text> {
  proved require is_plain_csv(reader)
  claim is_plain_csv(reader)
  claim if succeeds { rows_left(old reader) == [cells(reader)] + rows_left(reader) }

  if not next_row(edit reader) { fail Mistake { line: none, message: "the file is empty" } }
  reader.row.map(cell => copy unicode.trim(cell))
}

fn check_width(reader: csv.Reader, columns: Int) {
  if reader.row.size != columns {
    fail mistake(reader, "expected {columns} cells, as in the header, but found {reader.row.size}")
  }
}
