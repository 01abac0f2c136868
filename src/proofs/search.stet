part of search

spec fn Search.standing_of(self, mix: [Size]) -> Standing { standing(@history, @card, @goal, mix) }

spec fn Search.is_outlook_of(self, outlook: Outlook, mix: [Size]) -> Bool {
  outlook.groups == @history.groups.entry_list()
    and outlook.times == @goal.times
    and outlook.chances == @card.chances_of(mix)
}

spec fn Candidate.figures(self) -> Standing {
  Standing {
    meets_goal: @meets_goal,
    cents: @cents,
    readers: as_ratio(@readers),
    placements: @mix.size,
  }
}

// The card allows the candidate, and its figures are the model's.
spec fn Search.is_right(self, candidate: Candidate) -> Bool {
  expected = @standing_of(candidate.mix)
  @card.allows(candidate.mix)
    and candidate.meets_goal == expected.meets_goal
    and candidate.cents == expected.cents
    and as_ratio(candidate.readers).is_equal_to(expected.readers)
}

spec fn Search.has_matched(self, best: Candidate?, rival: [Size]) -> Bool {
  best is some(leader) and is_no_worse(@standing_of(leader.mix), @standing_of(rival))
}

spec fn Search.goes_on_from(self, rival: [Size], mix: [Size]) -> Bool {
  @card.allows(rival) and mix.size < rival.size and rival[..mix.size] == mix
}

proof fn next_is_available(search: Search, rival: [Size], mix: [Size], at: Size) {
  require search.goes_on_from(rival, mix), rival[mix.size] == at
  claim at < search.card.slots.size and mix.count_of(at) < search.card.slots[at].available
  claim rival == mix + [at] or search.goes_on_from(rival, mix + [at])
}

proof fn longer_is_allowed(card: Card, mix: [Size], at: Size) {
  require mix.size == 0 or card.allows(mix), mix.size < card.most_placements
  require (mix.last() else 0) <= at < card.slots.size, mix.count_of(at) < card.slots[at].available
  claim card.allows(mix + [at])
  claim card.chances_of(mix + [at]) == card.chances_of(mix) + [card.slots[at].chance]
}

proof fn no_worse_passes_on(a: Standing, b: Standing, c: Standing) {
  claim if is_no_worse(a, b) and is_no_worse(b, c) { is_no_worse(a, c) }
}

proof fn equals_compare_alike(a: Ratio, b: Ratio, like_a: Ratio, like_b: Ratio) {
  require a.is_equal_to(like_a), b.is_equal_to(like_b)
  claim a.is_at_most(b) == like_a.is_at_most(like_b)
}

proof fn figures_decide(search: Search, a: Candidate, b: Candidate) {
  require search.is_right(a), search.is_right(b)
  claim is_no_worse(a.figures(), b.figures())
    == is_no_worse(search.standing_of(a.mix), search.standing_of(b.mix))

  ours = search.standing_of(a.mix).readers
  theirs = search.standing_of(b.mix).readers
  equals_compare_alike(as_ratio(a.readers), as_ratio(b.readers), ours, theirs)
}

proof fn listing_meets_goal(offer: Offer, history: History, card: Card, goal: Goal, mix: [Size]) {
  require is_listing_of(offer, history, card, mix)
  claim meets(offer, goal) == standing(history, card, goal, mix).meets_goal

  groups = history.groups.entry_list()
  listed = offer.exposures.at_or_above(goal.times)
  expected = standing(history, card, goal, mix).readers
  tail_is_exact(offer.exposures, groups, longest_record(groups), card.chances_of(mix), goal.times)
  more_is_enough(listed, expected, goal, history.audience)
  more_is_enough(expected, listed, goal, history.audience)
}
