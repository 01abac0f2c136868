// Finds a card's best mix, by trying every mix that could be the best, with exact figures.
part proofs/search

import ./card { Card, Mix }
import ./fraction { Fraction, as_ratio }
import ./goal { Goal, Times, is_enough, meets, more_is_enough }
import ./history { History }
import ./model { expected_at_least, is_exact, longest_record, tail_is_exact }
import ./outlook { Outlook }
import ./packages { Offer }
import ./ratio { Ratio }

// Returns the cheapest mix that meets the goal, or else the closest, or none if there are no mixes.
pub fn best_mix(history: History, card: Card, goal: Goal) -> Mix? {
  claim if result is some(mix) { card.allows(mix) }
  claim every rival: Mix {
    if card.allows(rival) {
      result is some(mix)
        and is_no_worse(standing(history, card, goal, mix), standing(history, card, goal, rival))
    }
  }

  search = Search {
    card,
    needed: goal.readers_needed(history.audience),
    stock: stock_of(card),
    history: proof_only(history),
    goal: proof_only(goal),
  }

  search.best_up_to(card.most_placements, history, goal.times).map(candidate => candidate.mix)
}

// How a mix does, by the model's count. `readers` is how many are expected at the goal's frequency
// or above.
pub spec data Standing { meets_goal: Bool, cents: Int, readers: Ratio, placements: Int }

pub spec fn standing(history: History, card: Card, goal: Goal, mix: [Size]) -> Standing {
  groups = history.groups.entry_list()
  readers = expected_at_least(groups, longest_record(groups), card.chances_of(mix), goal.times)
  Standing {
    meets_goal: is_enough(readers, goal, history.audience),
    cents: card.cost_of(mix),
    readers,
    placements: mix.size,
  }
}

pub spec fn is_no_worse(ours: Standing, theirs: Standing) -> Bool {
  no_fewer = theirs.readers.is_at_most(ours.readers)
  as_many = theirs.readers.is_equal_to(ours.readers)
  no_longer = ours.placements <= theirs.placements
  if ours.meets_goal != theirs.meets_goal { return ours.meets_goal }
  if ours.meets_goal {
    ours.cents < theirs.cents
      or (ours.cents == theirs.cents and no_fewer and (not as_many or no_longer))
  } else {
    no_fewer
      and (not as_many or ours.cents < theirs.cents or (ours.cents == theirs.cents and no_longer))
  }
}

// The writer can't do better by listing one of the card's mixes as a package: if that meets the
// goal, so does the best mix, and it costs no more.
pub proof fn no_listed_mix_is_a_better_buy(
  history: History,
  card: Card,
  goal: Goal,
  mix: Mix,
  rival: Mix,
  ours: Offer,
  theirs: Offer,
) {
  require best_mix(history, card, goal) == mix, card.allows(rival)
  require is_listing_of(ours, history, card, mix), is_listing_of(theirs, history, card, rival)
  claim if meets(theirs, goal) {
    meets(ours, goal) and ours.package.price <= theirs.package.price
  }

  // Each of them meets the goal as a package just when it does by the model's count.
  listing_meets_goal(ours, history, card, goal, mix)
  listing_meets_goal(theirs, history, card, goal, rival)
}

pub spec fn is_listing_of(offer: Offer, history: History, card: Card, mix: [Size]) -> Bool {
  offer.package.price.units == card.cost_of(mix)
    and offer.exposures.readers == history.audience
    and is_exact(offer.exposures, history.groups.entry_list(), card.chances_of(mix))
}

// `stock[at]` is the most placements that a mix could take from that slot and the later ones.
type Search {
  card: Card,
  needed: Fraction,
  stock: List<Size>,
  history: ProofOnly<History>,
  goal: ProofOnly<Goal>,
}
  claim every readers: Fraction {
    readers.is_at_least(@needed) == is_enough(as_ratio(readers), @goal, @history.audience)
  }

fn stock_of(card: Card) -> List<Size> {
  var stock = List<Size>.filled(card.slots.size + 1, 0)
  for at, slot in reverse card.slots {
    stock[at] = stock[at + 1] + min(slot.available, card.most_placements - stock[at + 1])
  }

  stock
}

// Returns a mix that's no worse than any of up to `most` placements.
//
// The work grows with about the cube of that number, so mixes of up to a third as many come first,
// which adds little. If one of them meets the goal, its price rules out most of the longer ones.
fn Search.best_up_to(self, most: Size, history: History, times: Times) -> Candidate? {
  proved require most <= @card.most_placements
  proved require identical(history, @history) and times == @goal.times
  claim if result is some(leader) { @is_right(leader) }
  claim every rival: Mix {
    if @card.allows(rival) and rival.size <= most { @has_matched(result, rival) }
  }

  third = min(most, @stock[0]) / 3
  var best = if third > 0 { @best_up_to(third, history, times) } else { none }
  var longest = most
  if best is some(leader) and leader.meets_goal {
    longest = Size(min(i128(most), @card.most_placements_for(leader.cents)))
  }

  if longest > third {
    @try_longer([], Outlook(history, times, min(longest, @stock[0])), longest, edit best)
  }

  best
}

// Tries every mix that starts with this one and has more placements, up to `most`. `outlook` is
// this one's.
fn Search.try_longer(self, mix: [Size], outlook: Outlook, most: Size, edit best: Candidate?) {
  proved require most <= @card.most_placements and (mix.size == 0 or @card.allows(mix))
  proved require @is_outlook_of(outlook, mix)
  proved require if best is some(leader) { @is_right(leader) }
  claim if best is some(leader) { @is_right(leader) }
  claim every rival: Mix {
    if @has_matched(old best, rival) { @has_matched(best, rival) }
  }

  claim every rival: Mix {
    if @goes_on_from(rival, mix) and rival.size <= most { @has_matched(best, rival) }
  }

  if mix.size >= most { return }
  for at in (mix.last() else 0)..@card.slots.size {
    invariant every rival: Mix {
      if @goes_on_from(rival, mix) and rival.size <= most and rival[mix.size] < at {
        @has_matched(best, rival)
      }
    }

    slot = @card.slots[at]
    taken = mix.count(each => each == at)
    prove every rival: Mix {
      if @goes_on_from(rival, mix) and rival[mix.size] == at {
        taken < slot.available and (rival == mix + [at] or @goes_on_from(rival, mix + [at]))
      }
    } by {
      if @goes_on_from(rival, mix) and rival[mix.size] == at {
        next_is_available(self, rival, mix, at)
      }
    }

    if taken >= slot.available { continue }

    longer = mix + [at]
    proof longer_is_allowed(@card, mix, at)
    room = min(most - mix.size, @stock[at] - taken) - 1
    next = outlook.after_placement(slot.chance, room)
    candidate = @candidate(longer, next.readers())
    @keep_better(edit best, candidate)
    @try_longer(longer, next, most, edit best)
  }
}

// `readers` is how many are expected at the goal's frequency or above.
data Candidate { mix: Mix, cents: i128, readers: Fraction, meets_goal: Bool }

fn Search.candidate(self, mix: [Size], take readers: Fraction) -> Candidate {
  proved require @card.allows(mix) and as_ratio(readers).is_equal_to(@standing_of(mix).readers)
  claim @is_right(result) and result.mix == mix

  proof more_is_enough(as_ratio(readers), @standing_of(mix).readers, @goal, @history.audience)
  proof more_is_enough(@standing_of(mix).readers, as_ratio(readers), @goal, @history.audience)
  meets_goal = not readers.is_below(@needed)
  Candidate { mix, cents: @card.cents_for(mix), readers, meets_goal }
}

fn Search.keep_better(self, edit best: Candidate?, take candidate: Candidate) {
  proved require @is_right(candidate) and if best is some(leader) { @is_right(leader) }
  claim best is some(leader) and @is_right(leader) and @has_matched(best, (old candidate).mix)
  claim every rival: Mix {
    if @has_matched(old best, rival) { @has_matched(best, rival) }
  }

  if best is some(leader) {
    proof figures_decide(self, candidate, leader)
    if not candidate.beats(leader) { return }
    prove every rival: Mix {
      if @has_matched(best, rival) {
        is_no_worse(@standing_of(candidate.mix), @standing_of(rival))
      }
    } by {
      no_worse_passes_on(@standing_of(candidate.mix), @standing_of(leader.mix), @standing_of(rival))
    }
  }

  best = candidate
}

fn Candidate.beats(self, rival: Candidate) -> Bool {
  claim if result {
    is_no_worse(@figures(), rival.figures())
  } else {
    is_no_worse(rival.figures(), @figures())
  }

  if @meets_goal != rival.meets_goal { return @meets_goal }
  if @meets_goal and @cents != rival.cents { return @cents < rival.cents }
  if @readers.is_below(rival.readers) { return false }
  if rival.readers.is_below(@readers) { return true }
  if @cents != rival.cents { return @cents < rival.cents }
  if @mix.size != rival.mix.size { return @mix.size < rival.mix.size }

  // The one that comes first has more of the first slot where they differ.
  @mix < rival.mix
}
