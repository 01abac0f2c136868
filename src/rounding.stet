// Rounds a spread for printing. Figures rounded one by one wouldn't add up, so only the "at least"
// figures are rounded, always down, and each frequency gets the difference between two of them.
import big { Integer }
import ./spread { Spread, value_at }

pub data Rounded { exactly: Int, at_least: Int }

// Returns each frequency's share of `whole`, which stands for all the readers.
pub fn round_shares(spread: Spread, whole: Int) -> List<Rounded> {
  require spread.readers > 0, whole >= 0
  claim result.size == spread.parts.size
  claim result.sum(row => row.exactly) == whole
  claim every row in result { row.exactly >= 0 }
  claim every times, row in result { is_rounded_down(row.at_least, spread, times, whole) }

  claim every times, row in result { is_within_one(row.exactly, spread, times, whole) }

  // A table may end anywhere, and the next row's "at least" figure is just what it leaves out.
  claim every times, row in result {
    result[..times].sum(shown => shown.exactly) + row.at_least == whole
  }

  var rows = List<Rounded>(), at_least = share_at_least(spread, 0, whole)
  for times in 0..spread.parts.size {
    invariant rows.size == times and is_rounded_down(at_least, spread, times, whole)
    invariant rows.sum(row => row.exactly) + at_least == whole
    invariant every f, row in rows { is_within_one(row.exactly, spread, f, whole) }

    above = share_at_least(spread, times + 1, whole)
    proof difference_is_within_one(at_least, above, spread, times, whole)
    rows.push(Rounded { exactly: at_least - above, at_least })
    at_least = above
  }

  rows
}

fn share_at_least(spread: Spread, times: Size, whole: Int) -> Int {
  proved require spread.readers > 0 and times <= spread.parts.size
  claim is_rounded_down(result, spread, times, whole)

  scaled = spread.at_least(times).numerator.mul_int(whole)
  share = scaled.div_rem_floor(spread.scale.mul_int(spread.readers)) else panic("there are readers")
  share.quotient.to_int() else panic("a share is no larger than the whole")
}

pub spec fn denominator(spread: Spread) -> Int { spread.scale.value() * spread.readers }

pub spec fn is_rounded_down(share: Int, spread: Spread, times: Int, whole: Int) -> Bool {
  0 <= times <= spread.parts.size
    and share * denominator(spread)
      <= spread.at_or_above(times).top * whole
      < (share + 1) * denominator(spread)
}

pub spec fn is_within_one(share: Int, spread: Spread, times: Int, whole: Int) -> Bool {
  exact = value_at(spread.parts, times) * whole
  (share - 1) * denominator(spread) < exact < (share + 1) * denominator(spread)
}

proof fn difference_is_within_one(
  at_least: Int,
  above: Int,
  spread: Spread,
  times: Int,
  whole: Int,
) {
  require is_rounded_down(at_least, spread, times, whole)
  require is_rounded_down(above, spread, times + 1, whole)
  claim is_within_one(at_least - above, spread, times, whole)
}

test "thirds still add up, and reach is rounded down" {
  thirds = Spread(1, List.filled(3, Integer.from_int(1)), Integer.from_int(3))
  expect round_shares(thirds, 100) == [
    Rounded { exactly: 34, at_least: 100 },
    Rounded { exactly: 33, at_least: 66 },
    Rounded { exactly: 33, at_least: 33 },
  ]
}

test "figures that need no rounding are left as they are" {
  quarters = Spread.unreached(3).after_placement(1, 4)
  expect round_shares(quarters, 300).map(row => row.exactly) == [225, 75]
}
