// Finds a card's best mix, by trying every mix that it allows with exact figures.
import ./card { Card, Mix }
import ./fraction { Fraction }
import ./goal { Goal }
import ./history { History }
import ./outlook { Outlook }

// Returns the cheapest mix that meets the goal, or else the closest, or none if there are no mixes.
pub fn best_mix(history: History, card: Card, goal: Goal) -> Mix? {
  search = Search { card, needed: goal.readers_needed(history.audience), stock: stock_of(card) }
  var best: Candidate? = none
  search.try_longer([], Outlook(history, goal.times, search.stock[0]), edit best)
  best.map(candidate => candidate.mix)
}

// `stock[at]` is the most placements that a mix could take from that slot and the later ones.
data Search { card: Card, needed: Fraction, stock: List<Size> }

fn stock_of(card: Card) -> List<Size> {
  var stock = List<Size>.filled(card.slots.size + 1, 0)
  for at, slot in reverse card.slots {
    stock[at] = stock[at + 1] + min(slot.available, card.most_placements - stock[at + 1])
  }

  stock
}

// Tries every mix that starts with this one and has more placements. `outlook` is this one's.
fn Search.try_longer(self, mix: [Size], outlook: Outlook, edit best: Candidate?) {
  if mix.size >= @card.most_placements { return }
  for at in (mix.last() else 0)..@card.slots.size {
    slot = @card.slots[at]
    taken = mix.count(each => each == at)
    if taken >= slot.available { continue }

    longer = mix + [at]
    room = min(@card.most_placements - mix.size, @stock[at] - taken) - 1
    next = outlook.after_placement(slot.chance, room)
    candidate = @candidate(longer, next.readers())
    if best is not some(leader) or candidate.beats(leader) { best = candidate }
    @try_longer(longer, next, edit best)
  }
}

// `readers` is how many are expected at the goal's frequency or above.
data Candidate { mix: Mix, cents: i128, readers: Fraction, meets_goal: Bool }

fn Search.candidate(self, mix: [Size], take readers: Fraction) -> Candidate {
  meets_goal = not readers.is_below(@needed)
  Candidate { mix, cents: @card.cents_for(mix), readers, meets_goal }
}

fn Candidate.beats(self, rival: Candidate) -> Bool {
  if @meets_goal != rival.meets_goal { return @meets_goal }
  if @meets_goal and @cents != rival.cents { return @cents < rival.cents }
  if @readers.is_below(rival.readers) { return false }
  if rival.readers.is_below(@readers) { return true }
  if @cents != rival.cents { return @cents < rival.cents }
  if @mix.size != rival.mix.size { return @mix.size < rival.mix.size }

  // The one that comes first has more of the first slot where they differ.
  @mix < rival.mix
}
