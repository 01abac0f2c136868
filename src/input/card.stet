// Reads a rate card.
part of input

// The file has a row for each slot.
pub fn read_slots(text: Str) -> List<Slot> {
  claim if succeeds {
    any slot in result { slot.available > 0 }
  }

  // No slot is left out of the search, or given another's figures.
  claim if succeeds {
    result.size == named_rows_of(text).size
      and every i, slot in result { is_row_of_slot(slot, named_rows_of(text)[i]) }
  }

  var reader = csv.reader(text, ',')
  header = read_header(edit reader)
  if header.map(name => name.lower_ascii()) != ["slot", "price", "chance", "available"] {
    fail mistake(reader, "the header should be 'slot,price,chance,available'")
  }

  var slots = List<Slot>(), names = Set<Text>()
  spec var done = List<List<List<u8>>>()
  while next_named_row(edit reader) {
    invariant is_plain_csv(reader) and done + named_rows_left(reader) == named_rows_of(text)
    invariant slots.size == done.size and every i, each in slots { is_row_of_slot(each, done[i]) }

    check_width(reader, header.size)
    name = read_name(reader, "slot", edit names)
    price = read_price(reader)
    chance = parse_percent(reader.row[2].trim())
      else fail mistake(reader, "'{reader.row[2]}' isn't a chance from 0% to 100%, such as 60%")
    available = parse_available(reader.row[3].trim())
      else fail mistake(reader, "'{reader.row[3]}' isn't a number left to sell, such as 4 or 0")
    slot = Slot { name, price, chance, available }
    prove is_row_of_slot(slot, cells(reader))
    slots.push(slot)
    spec done = done + [cells(reader)]
  }

  if not slots.any(slot => slot.available > 0) {
    fail Mistake { line: none, message: "the card has nothing available" }
  }

  slots
}

fn parse_available(text: Str) -> Available? { Available.of(try text.to_int()) }
