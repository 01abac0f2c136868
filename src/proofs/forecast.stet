part of forecast

// Of the sets of issues that the last round could draw, counts those that bring the opens to this.
spec fn sets_to_open(habit: Habit, draws: Int, opens: Int) -> Int {
  claim result >= 0

  if habit.sent == 0 { return 0 }
  last_opens = opens - draws / habit.sent * habit.opened
  choose(habit.opened, last_opens)
    * choose(habit.sent - habit.opened, draws % habit.sent - last_opens)
}

spec fn all_sets_to_open(groups: [Group], draws: Int, opens: Int) -> Int {
  groups.sum(group => group.value * sets_to_open(group.key, draws, opens))
}

// Counts the sets of `draws` issues in which fewer than `limit` were opened.
spec fn sets_below(opened: Int, ignored: Int, draws: Int, limit: Int) -> Int {
  decreases limit
  claim if limit <= draws - ignored { result == 0 }

  if limit <= 0 { return 0 }
  sets_below(opened, ignored, draws, limit - 1)
    + choose(opened, limit - 1) * choose(ignored, draws - (limit - 1))
}

proof fn split_sets(opened: Int, ignored: Int, draws: Int, limit: Int) {
  require opened > 0
  decreases limit
  claim sets_below(opened, ignored, draws, limit)
    == sets_below(opened - 1, ignored, draws - 1, limit - 1)
      + sets_below(opened - 1, ignored, draws, limit)

  if limit > 0 { split_sets(opened, ignored, draws, limit - 1) }
}

proof fn sets_of_ignored(ignored: Int, draws: Int, limit: Int) {
  decreases limit
  claim sets_below(0, ignored, draws, limit) == if limit > 0 { choose(ignored, draws) } else { 0 }

  if limit > 0 { sets_of_ignored(ignored, draws, limit - 1) }
}

// Every set is counted at one frequency. This is Vandermonde's identity.
proof fn sets_add_up(opened: Int, ignored: Int, draws: Int, limit: Int) {
  require opened >= 0, ignored >= 0, limit > min(opened, draws)
  decreases opened
  claim sets_below(opened, ignored, draws, limit) == choose(opened + ignored, draws)

  if opened == 0 {
    sets_of_ignored(ignored, draws, limit)
  } else {
    split_sets(opened, ignored, draws, limit)
    sets_add_up(opened - 1, ignored, draws - 1, limit - 1)
    sets_add_up(opened - 1, ignored, draws, limit)
  }
}

proof fn choose_one_first(items: Int, chosen: Int) {
  require items >= 0
  decreases items
  claim chosen * choose(items, chosen) == items * choose(items - 1, chosen - 1)

  if items > 0 {
    choose_one_first(items - 1, chosen - 1)
    choose_one_first(items - 1, chosen)
  }
}

// The model counts orders of issues, and the code counts sets. Each set starts this many orders.
spec fn orders_per_set(sent: Int, draws: Int) -> Int { factorial(draws) * factorial(sent - draws) }

proof fn all_orders_by_sets(sent: Int, draws: Int) {
  require 0 <= draws <= sent
  decreases sent
  claim factorial(sent) == choose(sent, draws) * orders_per_set(sent, draws)

  if draws > 0 {
    choose_one_first(sent, draws)
    all_orders_by_sets(sent - 1, draws - 1)
  }
}

proof fn orders_by_sets(opened: Int, ignored: Int, draws: Int, opens: Int) {
  require opened >= 0, ignored >= 0, 0 <= draws <= opened + ignored
  decreases draws
  claim ways_to_open(opened, ignored, draws, opens)
    == choose(opened, opens) * choose(ignored, draws - opens)
      * orders_per_set(opened + ignored, draws)

  if draws > 0 {
    choose_one_first(opened, opens)
    choose_one_first(ignored, draws - opens)
    if opened > 0 { orders_by_sets(opened - 1, ignored, draws - 1, opens - 1) }
    if ignored > 0 { orders_by_sets(opened, ignored - 1, draws - 1, opens) }
  }
}

proof fn orders_by_last_round(habit: Habit, draws: Int, opens: Int) {
  require habit.sent > 0, draws >= 0
  claim ways_to_open(habit.opened, habit.sent - habit.opened, draws, opens)
    == sets_to_open(habit, draws, opens) * orders_per_set(habit.sent, draws % habit.sent)

  ignored = habit.sent - habit.opened
  rounds = draws / habit.sent
  model.full_rounds_open_all(habit.opened, ignored, rounds, draws % habit.sent, opens)
  orders_by_sets(habit.opened, ignored, draws % habit.sent, opens - rounds * habit.opened)
}

proof fn sets_are_exact(groups: [Group], sent: Int, longest: Int, draws: Int, opens: Int) {
  require sent > 0, draws >= 0, every group in groups { group.key.sent == sent }
  decreases groups.size
  claim all_ways_to_open(groups, longest, draws, opens)
    == all_sets_to_open(groups, draws, opens) * orders_per_set(sent, draws % sent)
      * (factorial(longest) / factorial(sent))

  if groups.last() is some(group) {
    sets_are_exact(groups[..groups.size - 1], sent, longest, draws, opens)
    orders_by_last_round(group.key, draws, opens)
  }
}

proof fn cohort_is_exact(opens: Spread, groups: [Group], sent: Int, longest: Int, draws: Int) {
  require 0 < sent <= longest, draws >= 0, every group in groups { group.key.sent == sent }
  require opens.readers == groups.sum(group => group.value)
  require opens.parts.size == draws + 1, opens.scale.value() == choose(sent, draws % sent)
  require every f, part in opens.parts { part.value() == all_sets_to_open(groups, draws, f) }
  claim is_opens_of(opens, groups, longest, draws)

  model.factorials_divide(sent, longest)
  all_orders_by_sets(sent, draws % sent)
  prove every f in 0..=draws {
    opens.at(f).is_equal_to(expected_opening(groups, longest, draws, f))
  } by {
    sets_are_exact(groups, sent, longest, draws, f)
  }
}

spec fn are_within(groups: [Group], longest: Int) -> Bool {
  every group in groups { 0 < group.key.sent <= longest and group.value > 0 }
}

spec fn sent_at_least(groups: [Group], issues: Int) -> List<Group> {
  groups.filter(group => group.key.sent >= issues)
}

spec fn sent_fewer_than(groups: [Group], issues: Int) -> List<Group> {
  groups.filter(group => group.key.sent < issues)
}

proof fn split_at_least(groups: [Group], issues: Int) {
  decreases groups.size
  claim sent_at_least(sent_at_least(groups, issues), issues + 1)
    == sent_at_least(groups, issues + 1)
  claim sent_fewer_than(sent_at_least(groups, issues), issues + 1)
    == groups.filter(group => group.key.sent == issues)

  if groups.size > 0 { split_at_least(groups[..groups.size - 1], issues) }
}

proof fn halves_add_up(groups: [Group], issues: Int, term: fn(Group) -> Int) {
  claim sent_at_least(groups, issues).sum(term) + sent_fewer_than(groups, issues).sum(term)
    == groups.sum(term)
}

proof fn halves_hold_everyone(
  sum: Spread,
  older: Spread,
  newer: Spread,
  groups: [Group],
  issues: Int,
  longest: Int,
  draws: Int,
) {
  require sum.readers == older.readers + newer.readers and sum.parts.size == draws + 1
  require every f in 0..=draws { sum.at(f).is_equal_to(older.at(f).plus(newer.at(f))) }
  require is_opens_of(older, sent_at_least(groups, issues), longest, draws)
  require is_opens_of(newer, sent_fewer_than(groups, issues), longest, draws)
  claim is_opens_of(sum, groups, longest, draws)

  prove every f in 0..=draws {
    sum.at(f).is_equal_to(expected_opening(groups, longest, draws, f))
  } by {
    halves_add_up(
      groups,
      issues,
      group => model.weight(group, longest)
        * ways_to_open(group.key.opened, group.key.sent - group.key.opened, draws, f),
    )
    tops_add_up(
      sum.at(f),
      older.at(f),
      newer.at(f),
      all_ways_to_open(sent_at_least(groups, issues), longest, draws, f),
      all_ways_to_open(sent_fewer_than(groups, issues), longest, draws, f),
      factorial(longest),
    )
  }
}

proof fn one_fewer_is_exact(
  fewer: Spread,
  more: Spread,
  groups: [Group],
  longest: Int,
  draws: Int,
) {
  require draws >= 0, every group in groups { group.key.sent > draws }
  require is_opens_of(more, groups, longest, draws + 1)
  require fewer.readers == more.readers, fewer.parts.size == draws + 1
  require every f in 0..=draws {
    fewer.at(f).is_equal_to(Ratio {
      top: part_without_draw(more.parts, f),
      bottom: more.scale.value() * (draws + 1),
    })
  }

  claim is_opens_of(fewer, groups, longest, draws)

  prove every f in 0..=draws {
    fewer.at(f).is_equal_to(expected_opening(groups, longest, draws, f))
  } by {
    model.all_leave_out_one(groups, longest, draws, f)

    // Those at f either opened f before, or opened one more and had it left out.
    prove more.at(f).is_equal_to(expected_opening(groups, longest, draws + 1, f))
    prove more.at(f + 1).is_equal_to(expected_opening(groups, longest, draws + 1, f + 1))
    equality_passes_on(
      fewer.at(f),
      Ratio { top: part_without_draw(more.parts, f), bottom: more.scale.value() * (draws + 1) },
      expected_opening(groups, longest, draws, f),
    )
  }
}

spec fn chance_of_noticing(chances: [Percent], noticed: Int) -> Ratio {
  Ratio { top: ways_to_notice(chances, noticed), bottom: all_ways_to_notice(chances.size) }
}

spec fn are_odds_of(odds: Spread, chances: [Percent]) -> Bool {
  every noticed in 0..=chances.size {
    odds.at(noticed).is_equal_to(chance_of_noticing(chances, noticed))
  }
}

proof fn noticing_is_exact(
  before: Spread,
  after: Spread,
  chances: [Percent],
  reduced: ReducedChance,
) {
  spec sees = reduced.sees
  spec out_of = reduced.out_of

  require chances.size > 0, reduced.is_equal_to(chances[chances.size - 1])
  require before.parts.size == chances.size, after.parts.size == chances.size + 1
  require after.scale.value() == before.scale.value() * out_of
  require every f in 0..=chances.size {
    after.parts[f].value() == part_after(before.parts, sees, out_of, f)
  }

  require are_odds_of(before, chances[..chances.size - 1])

  claim are_odds_of(after, chances)

  rest = chances[..chances.size - 1]
  prove every f in 0..=chances.size { after.at(f).is_equal_to(chance_of_noticing(chances, f)) } by {
    prove before.at(f).is_equal_to(chance_of_noticing(rest, f))
    prove before.at(f - 1).is_equal_to(chance_of_noticing(rest, f - 1))
    prove after.at(f).top * all_ways_to_notice(rest.size)
      == before.scale.value()
        * (ways_to_notice(rest, f) * (out_of - sees) + ways_to_notice(rest, f - 1) * sees)

    // The model has the same sum, in the units of a whole chance.
    prove ways_to_notice(chances, f) * out_of
      == certain.units
        * (ways_to_notice(rest, f) * (out_of - sees) + ways_to_notice(rest, f - 1) * sees)
  }
}

pub proof fn nobody_opens_more(groups: [Group], longest: Int, draws: Int, opens: Int) {
  require 0 <= draws < opens
  claim all_ways_to_open(groups, longest, draws, opens) == 0

  prove every group in groups {
    ways_to_open(group.key.opened, group.key.sent - group.key.opened, draws, opens) == 0
  } by {
    model.opens_are_at_most_draws(group.key.opened, group.key.sent - group.key.opened, draws, opens)
  }
}

proof fn average_so_far(
  outcomes: [Spread],
  odds: Spread,
  groups: [Group],
  longest: Int,
  chances: [Percent],
  times: Int,
) {
  require outcomes.size <= chances.size + 1, times >= 0
  require are_opens_of(outcomes, groups, longest), are_odds_of(odds, chances)
  decreases outcomes.size

  spec bottom = factorial(longest) * all_ways_to_notice(chances.size)
  claim average_at(outcomes, odds, times).is_equal_to(Ratio {
    top: model.ways_by_noticing(groups, longest, chances, 0, times, outcomes.size),
    bottom,
  })

  if outcomes.size > 0 {
    last = outcomes.size - 1
    average_so_far(outcomes[..last], odds, groups, longest, chances, times)
    if times > last { nobody_opens_more(groups, longest, last, times) }
    products_are_equal(
      outcomes[last].at(times),
      odds.at(last),
      expected_opening(groups, longest, last, times),
      chance_of_noticing(chances, last),
    )
    tops_add_up(
      average_at(outcomes, odds, times),
      average_at(outcomes[..last], odds, times),
      outcomes[last].at(times).times(odds.at(last)),
      model.ways_by_noticing(groups, longest, chances, 0, times, last),
      all_ways_to_open(groups, longest, last, times) * ways_to_notice(chances, last),
      bottom,
    )
  }
}

proof fn averaging_is_exact(
  spread: Spread,
  outcomes: [Spread],
  odds: Spread,
  groups: [Group],
  chances: [Percent],
) {
  require outcomes.size == chances.size + 1, spread.parts.size == outcomes.size
  require are_opens_of(outcomes, groups, longest_record(groups)), are_odds_of(odds, chances)
  require every f in 0..outcomes.size { spread.at(f).is_equal_to(average_at(outcomes, odds, f)) }
  claim is_exact(spread, groups, chances)

  prove every f in 0..=chances.size {
    spread.at(f).is_equal_to(model.expected_readers(groups, chances, f))
  } by {
    average_so_far(outcomes, odds, groups, longest_record(groups), chances, f)
    model.expected_by_noticing(groups, chances, f)
  }
}
