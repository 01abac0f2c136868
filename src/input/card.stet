// Reads a rate card.
part of input

// The file has a row for each slot.
pub fn read_slots(text: Str) -> List<Slot> {
  claim if succeeds {
    any slot in result { slot.available > 0 }
  }

  // No slot is left out of the search, or given another's figures.
  claim if succeeds {
    result.size == named_rows_of(text).size
      and every i, slot in result { is_row_of_slot(slot, named_rows_of(text)[i]) }
  }

  var rows = NamedRows(text, ["slot", "price", "chance", "available"]), slots = List<Slot>()
  while rows.next_name() is some(name) {
    invariant rows.is_in_step() and slots.size == rows.done.size
    invariant every i, each in slots { is_row_of_slot(each, rows.done[i]) }

    reader = rows.reader
    price = read_price(reader)
    chance = parse_percent(reader.row[2].trim())
      else fail mistake(reader, "'{reader.row[2]}' isn't a chance from 0% to 100%, such as 60%")
    available = parse_available(reader.row[3].trim())
      else fail mistake(reader, "'{reader.row[3]}' isn't a number left to sell, such as 4 or 0")
    slot = Slot { name, price, chance, available }
    prove is_row_of_slot(slot, rows.done[slots.size])
    slots.push(slot)
  }

  if not slots.any(slot => slot.available > 0) {
    fail Mistake { line: none, message: "the card has nothing available" }
  }

  slots
}

fn parse_available(text: Str) -> Available? { Available.of(try text.to_int()) }
