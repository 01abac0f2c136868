part of outlook

// Counts the cases in which readers see the sponsor at least `times` times, if they'd notice
// `noticed` placements besides these.
spec fn ways_often(groups: [Group], chances: [Percent], noticed: Int, times: Int) -> Int {
  decreases chances.size + noticed + 1 - times

  if times > chances.size + noticed { return 0 }
  all_ways_to_see(groups, longest_record(groups), chances, noticed, times)
    + ways_often(groups, chances, noticed, times + 1)
}

spec fn expected_often(groups: [Group], chances: [Percent], noticed: Int, times: Int) -> Ratio {
  Ratio {
    top: ways_often(groups, chances, noticed, times),
    bottom: factorial(longest_record(groups)) * all_ways_to_notice(chances.size),
  }
}

spec fn are_parts_of(
  parts: [Integer],
  scale: Int,
  groups: [Group],
  chances: [Percent],
  times: Int,
) -> Bool {
  scale > 0 and every noticed, part in parts {
    Ratio { top: part.value(), bottom: scale }.is_equal_to(
      expected_often(groups, chances, noticed, times)
    )
  }
}

proof fn nothing_more_is_noticed(groups: [Group], chances: [Percent], times: Int) {
  decreases chances.size + 1 - times
  claim ways_often(groups, chances, 0, times)
    == expected_at_least(groups, longest_record(groups), chances, times).top

  split_tail(groups, longest_record(groups), chances, times)
  if times <= chances.size { nothing_more_is_noticed(groups, chances, times + 1) }
}

proof fn opening_often_is_exact(opens: Spread, groups: [Group], draws: Int, times: Int) {
  require times >= 0, is_opens_of(opens, groups, longest_record(groups), draws)
  decreases draws + 1 - times

  spec tail = opens.at_or_above(times)
  claim tail.is_equal_to(expected_often(groups, [], draws, times))

  if times <= draws {
    opening_often_is_exact(opens, groups, draws, times + 1)
    longest = longest_record(groups)
    prove all_ways_to_see(groups, longest, [], draws, times)
      == all_ways_to_open(groups, longest, draws, times)
    prove opens.at_or_above(times).top == opens.at(times).top + opens.at_or_above(times + 1).top
  }
}

proof fn one_more_part(
  before: [Integer],
  after: [Integer],
  scale: Int,
  last: Ratio,
  factor: Int,
  last_factor: Int,
  groups: [Group],
  times: Int,
) {
  require are_parts_of(before, scale, groups, [], times)
  require last.is_equal_to(expected_often(groups, [], before.size, times))
  require factor > 0, scale * factor == last.bottom * last_factor
  require after.size == before.size + 1, after[before.size].value() == last.top * last_factor
  require every n, part in before { after[n].value() == part.value() * factor }
  claim are_parts_of(after, scale * factor, groups, [], times)
}

proof fn nobody_sees_more(
  groups: [Group],
  longest: Int,
  chances: [Percent],
  noticed: Int,
  times: Int,
) {
  require noticed >= 0, times > chances.size + noticed
  decreases chances.size
  claim all_ways_to_see(groups, longest, chances, noticed, times) == 0

  if chances.size == 0 {
    nobody_opens_more(groups, longest, noticed, times)
  } else {
    split_seeing(groups, longest, chances, noticed, times)
    nobody_sees_more(groups, longest, chances[..chances.size - 1], noticed + 1, times)
    nobody_sees_more(groups, longest, chances[..chances.size - 1], noticed, times)
  }
}

proof fn split_often(
  groups: [Group],
  chances: [Percent],
  chance: Percent,
  noticed: Int,
  times: Int,
) {
  require noticed >= 0
  decreases chances.size + noticed + 2 - times
  claim ways_often(groups, chances + [chance], noticed, times)
    == chance.units * ways_often(groups, chances, noticed + 1, times)
      + (certain.units - chance.units) * ways_often(groups, chances, noticed, times)

  if times <= chances.size + noticed + 1 {
    split_often(groups, chances, chance, noticed, times + 1)
    split_seeing(groups, longest_record(groups), chances + [chance], noticed, times)
    if times > chances.size + noticed {
      nobody_sees_more(groups, longest_record(groups), chances, noticed, times)
    }
  }
}

proof fn placing_is_exact(
  before: Outlook,
  after: [Integer],
  chance: Percent,
  reduced: ReducedChance,
) {
  spec sees = reduced.sees
  spec out_of = reduced.out_of

  require reduced.is_equal_to(chance), after.size < before.parts.size
  require every n, part in after {
    part.value() == before.parts[n].value() * (out_of - sees) + before.parts[n + 1].value() * sees
  }

  claim are_parts_of(
    after,
    before.scale.value() * out_of,
    before.groups,
    before.chances + [chance],
    before.times,
  )

  groups = before.groups
  chances = before.chances
  times = before.times
  scale = before.scale.value()
  prove every n, part in after {
    Ratio { top: part.value(), bottom: scale * out_of }.is_equal_to(
      expected_often(groups, chances + [chance], n, times)
    )
  } by {
    split_often(groups, chances, chance, n, times)
    missed = expected_often(groups, chances, n, times)
    seen = expected_often(groups, chances, n + 1, times)
    whole = expected_often(groups, chances + [chance], n, times)

    // The part is right if the placement is missed, and the next one is if it's noticed.
    prove before.parts[n].value() * missed.bottom == missed.top * scale
    prove before.parts[n + 1].value() * missed.bottom == seen.top * scale

    // The code weighs the two by the reduced chance.
    prove part.value() * missed.bottom == scale * (missed.top * (out_of - sees) + seen.top * sees)

    // The model weighs them alike, in the units of a whole chance.
    prove whole.top * out_of == certain.units * (missed.top * (out_of - sees) + seen.top * sees)
    prove whole.bottom == certain.units * missed.bottom
  }
}
