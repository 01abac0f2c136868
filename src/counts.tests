// Lists a card's mixes the slow way, for tests to compare with.

// Each mix says how many it takes of each slot.
pub fn all_counts(available: [Int], most: Int) -> List<List<Int>> {
  var mixes: List<List<Int>> = [[]]
  for left in available {
    mixes = mixes.flat_map(counts => List.filled_by(left + 1, taken => counts + [taken]))
  }

  mixes.filter(counts => 1 <= counts.sum() <= most)
}
