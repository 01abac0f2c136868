part of forecast

spec fn group_opening(habit: Habit, readers: Int, draws: Int, opens: Int) -> Ratio {
  Ratio {
    top: readers * ways_to_open(habit.opened, habit.sent - habit.opened, draws, opens),
    bottom: factorial(habit.sent),
  }
}

spec fn is_opens_of_group(spread: Spread, habit: Habit, readers: Int, draws: Int) -> Bool {
  every f in 0..=draws {
    spread.at(f).is_equal_to(group_opening(habit, readers, draws, f))
  }
}

proof fn dealing_is_exact(
  before: Spread,
  after: Spread,
  habit: Habit,
  readers: Int,
  rounds: Int,
  draws: Int,
  in_deck: Int,
  supplied: Int,
  sees: [Int],
) {
  require rounds >= 1, 0 < in_deck <= habit.sent, draws >= 0
  require draws + in_deck == rounds * habit.sent, supplied == rounds * habit.opened
  require before.parts.size == draws + 1, after.parts.size == draws + 2, sees.size == draws + 1
  require every f in 0..=draws { sees[f] == supplied - f }
  require after.scale.value() == before.scale.value() * in_deck
  require every f in 0..=draws + 1 {
    after.parts[f].value()
      == staying(before.parts, sees, in_deck, f) + rising(before.parts, sees, f - 1)
  }

  require is_opens_of_group(before, habit, readers, draws)
  claim is_opens_of_group(after, habit, readers, draws + 1)

  ignored = habit.sent - habit.opened
  model.opens_are_at_most_draws(habit.opened, ignored, draws, -1)
  prove every f in 0..=draws + 1 {
    after.at(f).is_equal_to(group_opening(habit, readers, draws + 1, f))
  } by {
    model.one_more_draw(habit.opened, ignored, rounds, draws, in_deck, supplied, f)
    prove before.at(f).is_equal_to(group_opening(habit, readers, draws, f))
    prove before.at(f - 1).is_equal_to(group_opening(habit, readers, draws, f - 1))
    prove after.at(f).top
      == before.at(f).top * (in_deck - (supplied - f)) + before.at(f - 1).top * (supplied - (f - 1))
  }
}

proof fn group_is_rescaled(opens: [Spread], group: Group, longest: Int) {
  require group.key.sent <= longest
  require every draws, spread in opens { is_opens_of_group(spread, group.key, group.value, draws) }
  claim are_opens_of(opens, [group], longest)

  model.factorials_divide(group.key.sent, longest)
  prove every draws, spread in opens {
    every f in 0..=draws {
      spread.at(f).is_equal_to(expected_opening([group], longest, draws, f))
    }
  } by {
    equal_in_turn(
      spread.at(f),
      group_opening(group.key, group.value, draws, f),
      expected_opening([group], longest, draws, f),
    )
  }
}

spec fn are_sums_of(sums: [Spread], a: [Spread], b: [Spread]) -> Bool {
  sums.size == a.size == b.size and every i, sum in sums {
    every f in 0..sum.parts.size { sum.at(f).is_equal_to(a[i].at(f).plus(b[i].at(f))) }
  }
}

proof fn tables_add_up(
  sums: [Spread],
  a: [Spread],
  b: [Spread],
  a_groups: [Group],
  b_groups: [Group],
  longest: Int,
) {
  require are_sums_of(sums, a, b), every draws, sum in sums { sum.parts.size == draws + 1 }
  require are_opens_of(a, a_groups, longest), are_opens_of(b, b_groups, longest)
  claim are_opens_of(sums, a_groups + b_groups, longest)

  prove every draws, sum in sums {
    every f in 0..=draws {
      sum.at(f).is_equal_to(expected_opening(a_groups + b_groups, longest, draws, f))
    }
  } by {
    tops_add_up(
      sum.at(f),
      a[draws].at(f),
      b[draws].at(f),
      all_ways_to_open(a_groups, longest, draws, f),
      all_ways_to_open(b_groups, longest, draws, f),
      factorial(longest),
    )
  }
}

spec fn members(cohorts: [MapEntry<Int, List<Group>>]) -> List<Group> {
  cohorts.flat_map(cohort => cohort.value)
}

proof fn sum_of_members(cohorts: [MapEntry<Int, List<Group>>], term: fn(Group) -> Int) {
  claim members(cohorts).sum(term) == cohorts.sum(cohort => cohort.value.sum(term))
}

proof fn cohorts_hold_everyone(
  opens: [Spread],
  groups: [Group],
  cohorts: Map<Int, List<Group>>,
  longest: Int,
) {
  require every group in groups { cohorts.has(group.key.sent) }
  require every sent, cohort in cohorts {
    identical(cohort, groups.filter(group => group.key.sent == sent))
  }

  require are_opens_of(opens, members(cohorts.entry_list()), longest)
  claim are_opens_of(opens, groups, longest)

  prove every draws, spread in opens {
    every f in 0..=draws {
      spread.at(f).is_equal_to(expected_opening(groups, longest, draws, f))
    }
  } by {
    sum_of_members(
      cohorts.entry_list(),
      group => model.weight(group, longest)
        * ways_to_open(group.key.opened, group.key.sent - group.key.opened, draws, f),
    )
    sum_by_groups(
      groups,
      group => group.key.sent,
      cohorts,
      group => model.weight(group, longest)
        * ways_to_open(group.key.opened, group.key.sent - group.key.opened, draws, f),
    )
  }
}

spec fn chance_of_noticing(chances: [Percent], noticed: Int) -> Ratio {
  Ratio { top: ways_to_notice(chances, noticed), bottom: all_ways_to_notice(chances.size) }
}

spec fn are_odds_of(odds: Spread, chances: [Percent]) -> Bool {
  every noticed in 0..=chances.size {
    odds.at(noticed).is_equal_to(chance_of_noticing(chances, noticed))
  }
}

proof fn noticing_is_exact(
  before: Spread,
  after: Spread,
  chances: [Percent],
  sees: [Int],
  out_of: Int,
  common: Int,
) {
  require chances.size > 0, out_of * common == certain.units
  require before.parts.size == chances.size,
    after.parts.size == chances.size + 1,
    sees.size == chances.size
  require every each in sees { each * common == chances[chances.size - 1].units }
  require after.scale.value() == before.scale.value() * out_of
  require every f in 0..=chances.size {
    after.parts[f].value()
      == staying(before.parts, sees, out_of, f) + rising(before.parts, sees, f - 1)
  }

  require are_odds_of(before, chances[..chances.size - 1])
  claim are_odds_of(after, chances)

  rest = chances[..chances.size - 1]
  units = chances[chances.size - 1].units
  prove every f in 0..=chances.size { after.at(f).is_equal_to(chance_of_noticing(chances, f)) } by {
    prove before.at(f).is_equal_to(chance_of_noticing(rest, f))
    prove before.at(f - 1).is_equal_to(chance_of_noticing(rest, f - 1))
    prove after.at(f).top * common
      == before.at(f).top * (certain.units - units) + before.at(f - 1).top * units
  }
}

proof fn nobody_opens_more(groups: [Group], longest: Int, draws: Int, opens: Int) {
  require 0 <= draws < opens
  claim all_ways_to_open(groups, longest, draws, opens) == 0

  prove every group in groups {
    ways_to_open(group.key.opened, group.key.sent - group.key.opened, draws, opens) == 0
  } by {
    model.opens_are_at_most_draws(group.key.opened, group.key.sent - group.key.opened, draws, opens)
  }
}

proof fn average_so_far(
  outcomes: [Spread],
  odds: Spread,
  groups: [Group],
  longest: Int,
  chances: [Percent],
  times: Int,
) {
  require outcomes.size <= chances.size + 1, times >= 0
  require every draws, outcome in outcomes { outcome.parts.size == draws + 1 }
  require are_opens_of(outcomes, groups, longest), are_odds_of(odds, chances)
  decreases outcomes.size

  spec bottom = factorial(longest) * all_ways_to_notice(chances.size)
  claim average_at(outcomes, odds, times).is_equal_to(Ratio {
    top: model.ways_by_noticing(groups, longest, chances, 0, times, outcomes.size),
    bottom,
  })

  if outcomes.size > 0 {
    last = outcomes.size - 1
    average_so_far(outcomes[..last], odds, groups, longest, chances, times)
    if times > last { nobody_opens_more(groups, longest, last, times) }
    products_are_equal(
      outcomes[last].at(times),
      odds.at(last),
      expected_opening(groups, longest, last, times),
      chance_of_noticing(chances, last),
    )
    tops_add_up(
      average_at(outcomes, odds, times),
      average_at(outcomes[..last], odds, times),
      outcomes[last].at(times).times(odds.at(last)),
      model.ways_by_noticing(groups, longest, chances, 0, times, last),
      all_ways_to_open(groups, longest, last, times) * ways_to_notice(chances, last),
      bottom,
    )
  }
}

proof fn averaging_is_exact(
  spread: Spread,
  outcomes: [Spread],
  odds: Spread,
  groups: [Group],
  chances: [Percent],
) {
  require outcomes.size == chances.size + 1, spread.parts.size == outcomes.size
  require every draws, outcome in outcomes { outcome.parts.size == draws + 1 }
  require are_opens_of(outcomes, groups, longest_record(groups)), are_odds_of(odds, chances)
  require every f in 0..outcomes.size { spread.at(f).is_equal_to(average_at(outcomes, odds, f)) }
  claim is_exact(spread, groups, chances)

  prove every f in 0..=chances.size {
    spread.at(f).is_equal_to(model.expected_readers(groups, chances, f))
  } by {
    average_so_far(outcomes, odds, groups, longest_record(groups), chances, f)
    model.expected_by_noticing(groups, chances, f)
  }
}
