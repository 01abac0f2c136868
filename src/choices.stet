// How many ways there are to choose some items from among others, in no order.
import big { Integer }

pub spec fn choose(items: Int, chosen: Int) -> Int {
  decreases items
  claim result >= 0 and (result > 0) == (0 <= chosen <= items)
  claim if items >= 0 and chosen == 0 { result == 1 }

  if not (0 <= chosen <= items) { return 0 }
  if items == 0 { 1 } else { choose(items - 1, chosen - 1) + choose(items - 1, chosen) }
}

// Pascal's triangle, as far as it's needed.
pub type Choices {
  pub readonly most_items: Size,
  pub readonly most_chosen: Size,
  rows: List<List<Integer>>,
}
  claim @rows.size == @most_items + 1
  claim every items, row in @rows { is_row(row, items, @most_chosen) }

spec fn is_row(row: [Integer], items: Int, most_chosen: Int) -> Bool {
  row.size == most_chosen + 1
    and every chosen, ways in row { ways.value() == choose(items, chosen) }
}

pub fn Choices.new(most_items: Size, most_chosen: Size) -> Choices {
  claim result.most_items == most_items and result.most_chosen == most_chosen

  var rows: List<List<Integer>> = [
    List.filled_by(most_chosen + 1, chosen => Integer.from_int(Int(chosen == 0))),
  ]
  for items in 0..most_items {
    invariant rows.size == items + 1 and every n, row in rows { is_row(row, n, most_chosen) }

    rows.push(next_row(rows[items], proof_only(items)))
  }

  Choices { most_items, most_chosen, rows }
}

fn next_row(above: [Integer], items: ProofOnly<Int>) -> List<Integer> {
  proved require items >= 0 and is_row(above, items, above.size - 1)
  claim is_row(result, items + 1, above.size - 1)

  List.filled_by(above.size, at => if at == 0 { above[0] } else { above[at - 1].add(above[at]) })
}

pub fn Choices.ways(self, items: Int, chosen: Int) -> read Integer {
  proved require 0 <= items <= @most_items and 0 <= chosen <= @most_chosen
  claim result.value() == choose(items, chosen)

  @rows[items][chosen]
}

test "the ways to choose are those of the triangle, even when they outgrow an Int" {
  choices = Choices(100, 50)
  expect List.filled_by(6, chosen => choices.ways(4, chosen).decimal())
    == ["1", "4", "6", "4", "1", "0"]
  expect choices.ways(100, 50).decimal() == "100891344545564193334812497256"
}
