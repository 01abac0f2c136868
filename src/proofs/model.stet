part of model

pub proof fn opens_are_at_most_draws(opened: Int, ignored: Int, draws: Int, opens: Int) {
  require draws >= 0, opens < 0 or opens > draws
  decreases draws
  claim ways_to_open(opened, ignored, draws, opens) == 0

  if draws > 0 and opened >= 0 and ignored >= 0 and opened + ignored > 0 {
    if draws > opened + ignored {
      if opens < 0 or opens - opened > draws - opened - ignored {
        opens_are_at_most_draws(opened, ignored, draws - opened - ignored, opens - opened)
      }
    } else {
      opens_are_at_most_draws(opened - 1, ignored, draws - 1, opens - 1)
      if opens < 0 or opens > draws - 1 {
        opens_are_at_most_draws(opened, ignored - 1, draws - 1, opens)
      }
    }
  }
}

proof fn full_round_opens_all(opened: Int, ignored: Int, opens: Int) {
  require opened >= 0, ignored >= 0
  decreases opened + ignored
  claim ways_to_open(opened, ignored, opened + ignored, opens)
    == ways_to_open(opened, ignored, 0, opens - opened)

  if opened > 0 { full_round_opens_all(opened - 1, ignored, opens - 1) }
  if ignored > 0 { full_round_opens_all(opened, ignored - 1, opens) }
}

pub proof fn full_rounds_open_all(opened: Int, ignored: Int, rounds: Int, draws: Int, opens: Int) {
  require opened >= 0, ignored >= 0, rounds >= 0, 0 <= draws < opened + ignored
  decreases rounds
  claim ways_to_open(opened, ignored, rounds * (opened + ignored) + draws, opens)
    == ways_to_open(opened, ignored, draws, opens - rounds * opened)

  if rounds > 0 {
    full_rounds_open_all(opened, ignored, rounds - 1, draws, opens - opened)
    full_round_opens_all(opened, ignored, opens)
  }
}

// Setting an issue aside unseen doesn't change the odds for those that are drawn after it.
proof fn first_issue_is_skipped(opened: Int, ignored: Int, draws: Int, opens: Int) {
  require opened >= 0, ignored >= 0, 0 <= draws < opened + ignored
  decreases draws
  claim ways_to_open(opened, ignored, draws, opens)
    == opened * ways_to_open(opened - 1, ignored, draws, opens)
      + ignored * ways_to_open(opened, ignored - 1, draws, opens)

  if draws > 0 {
    if opened > 0 {
      first_issue_is_skipped(opened - 1, ignored, draws - 1, opens - 1)
    }

    if ignored > 0 {
      first_issue_is_skipped(opened, ignored - 1, draws - 1, opens)
    }
  }
}

// Leaving out one of some distinct issues at random is the same as drawing one fewer.
proof fn leave_out_one(opened: Int, ignored: Int, draws: Int, opens: Int) {
  require opened >= 0, ignored >= 0, 0 <= draws < opened + ignored
  decreases draws
  claim (draws + 1) * ways_to_open(opened, ignored, draws, opens)
    == (draws + 1 - opens) * ways_to_open(opened, ignored, draws + 1, opens)
      + (opens + 1) * ways_to_open(opened, ignored, draws + 1, opens + 1)

  first_issue_is_skipped(opened, ignored, draws, opens)
  if draws > 0 {
    if opened > 0 { leave_out_one(opened - 1, ignored, draws - 1, opens - 1) }
    if ignored > 0 { leave_out_one(opened, ignored - 1, draws - 1, opens) }
  }
}

pub proof fn all_leave_out_one(groups: [Group], longest: Int, draws: Int, opens: Int) {
  require draws >= 0, every group in groups { group.key.sent > draws }
  decreases groups.size
  claim (draws + 1) * all_ways_to_open(groups, longest, draws, opens)
    == (draws + 1 - opens) * all_ways_to_open(groups, longest, draws + 1, opens)
      + (opens + 1) * all_ways_to_open(groups, longest, draws + 1, opens + 1)

  if groups.last() is some(group) {
    all_leave_out_one(groups[..groups.size - 1], longest, draws, opens)
    leave_out_one(group.key.opened, group.key.sent - group.key.opened, draws, opens)
  }
}

proof fn first_issue_is_wasted(
  opened: Int,
  ignored: Int,
  chances: [Percent],
  noticed: Int,
  times: Int,
) {
  require opened >= 0, ignored >= 0, noticed >= 0, noticed + chances.size < opened + ignored
  decreases chances.size
  claim ways_to_see(opened, ignored, chances, noticed, times)
    == opened * ways_to_see(opened - 1, ignored, chances, noticed, times)
      + ignored * ways_to_see(opened, ignored - 1, chances, noticed, times)

  if chances.size == 0 {
    first_issue_is_skipped(opened, ignored, noticed, times)
  } else {
    first_issue_is_wasted(opened, ignored, chances[..chances.size - 1], noticed + 1, times)
    first_issue_is_wasted(opened, ignored, chances[..chances.size - 1], noticed, times)
  }
}

proof fn first_issue_is_noticed(
  opened: Int,
  ignored: Int,
  chances: [Percent],
  noticed: Int,
  times: Int,
) {
  require opened >= 0, ignored >= 0, noticed >= 0, noticed + chances.size < opened + ignored
  decreases chances.size
  claim ways_to_see(opened, ignored, chances, noticed + 1, times)
    == opened * ways_to_see(opened - 1, ignored, chances, noticed, times - 1)
      + ignored * ways_to_see(opened, ignored - 1, chances, noticed, times)

  if chances.size > 0 {
    first_issue_is_noticed(opened, ignored, chances[..chances.size - 1], noticed + 1, times)
    first_issue_is_noticed(opened, ignored, chances[..chances.size - 1], noticed, times)
  }
}

pub proof fn factorials_divide(small: Int, large: Int) {
  require small <= large
  decreases large - small
  claim factorial(large) / factorial(small) * factorial(small) == factorial(large)
  claim factorial(large) / factorial(small) > 0

  if small < large { factorials_divide(small, large - 1) }
}

// The code works out apart how many placements are noticed, and how many of that many issues the
// audience opens. The lemmas down to `expected_by_noticing` show that this comes to the same thing.
pub spec fn ways_to_notice(chances: [Percent], noticed: Int) -> Int {
  claim if noticed < 0 or noticed > chances.size { result == 0 }

  chance = chances.last() else return Int(noticed == 0)
  rest = chances[..chances.size - 1]
  chance.units * ways_to_notice(rest, noticed - 1)
    + (certain.units - chance.units) * ways_to_notice(rest, noticed)
}

pub spec fn all_ways_to_open(groups: [Group], longest: Int, draws: Int, opens: Int) -> Int {
  groups.sum(
    group => weight(group, longest)
      * ways_to_open(group.key.opened, group.key.sent - group.key.opened, draws, opens)
  )
}

pub spec fn all_ways_to_see(
  groups: [Group],
  longest: Int,
  chances: [Percent],
  noticed: Int,
  times: Int,
) -> Int {
  groups.sum(
    group => weight(group, longest)
      * ways_to_see(group.key.opened, group.key.sent - group.key.opened, chances, noticed, times)
  )
}

// Adds up the cases in which fewer than `limit` of these placements are noticed.
pub spec fn ways_by_noticing(
  groups: [Group],
  longest: Int,
  chances: [Percent],
  noticed: Int,
  times: Int,
  limit: Int,
) -> Int {
  decreases limit

  if limit <= 0 { return 0 }
  ways_by_noticing(groups, longest, chances, noticed, times, limit - 1)
    + ways_to_notice(chances, limit - 1) * all_ways_to_open(
      groups,
      longest,
      noticed + limit - 1,
      times,
    )
}

pub proof fn split_seeing(
  groups: [Group],
  longest: Int,
  chances: [Percent],
  noticed: Int,
  times: Int,
) {
  require chances.size > 0
  decreases groups.size

  spec chance = chances[chances.size - 1]
  spec rest = chances[..chances.size - 1]
  claim all_ways_to_see(groups, longest, chances, noticed, times)
    == chance.units * all_ways_to_see(groups, longest, rest, noticed + 1, times)
      + (certain.units - chance.units) * all_ways_to_see(groups, longest, rest, noticed, times)

  if groups.size > 0 {
    split_seeing(groups[..groups.size - 1], longest, chances, noticed, times)
  }
}

proof fn split_noticing(
  groups: [Group],
  longest: Int,
  chances: [Percent],
  noticed: Int,
  times: Int,
  limit: Int,
) {
  require chances.size > 0
  decreases limit

  spec chance = chances[chances.size - 1]
  spec rest = chances[..chances.size - 1]
  claim ways_by_noticing(groups, longest, chances, noticed, times, limit)
    == chance.units * ways_by_noticing(groups, longest, rest, noticed + 1, times, limit - 1)
      + (certain.units - chance.units) * ways_by_noticing(
        groups, longest, rest, noticed, times, limit,
      )

  if limit > 0 {
    split_noticing(groups, longest, chances, noticed, times, limit - 1)
  }
}

proof fn noticing_comes_first(
  groups: [Group],
  longest: Int,
  chances: [Percent],
  noticed: Int,
  times: Int,
) {
  decreases chances.size
  claim ways_by_noticing(groups, longest, chances, noticed, times, chances.size + 1)
    == all_ways_to_see(groups, longest, chances, noticed, times)

  if chances.size > 0 {
    split_seeing(groups, longest, chances, noticed, times)
    split_noticing(groups, longest, chances, noticed, times, chances.size + 1)
    noticing_comes_first(groups, longest, chances[..chances.size - 1], noticed + 1, times)
    noticing_comes_first(groups, longest, chances[..chances.size - 1], noticed, times)
  }
}

pub proof fn expected_by_noticing(groups: [Group], chances: [Percent], times: Int) {
  claim expected_readers(groups, chances, times).top
    == ways_by_noticing(groups, longest_record(groups), chances, 0, times, chances.size + 1)

  noticing_comes_first(groups, longest_record(groups), chances, 0, times)
}

// A part of the audience may have shorter records than the whole, which only changes the scale.
proof fn any_scale_will_do(
  groups: [Group],
  own: Int,
  longest: Int,
  chances: [Percent],
  times: Int,
) {
  require own <= longest, every group in groups { group.key.sent <= own }
  decreases groups.size
  claim all_ways_to_see(groups, longest, chances, 0, times) * factorial(own)
    == all_ways_to_see(groups, own, chances, 0, times) * factorial(longest)

  if groups.last() is some(group) {
    any_scale_will_do(groups[..groups.size - 1], own, longest, chances, times)
    factorials_divide(group.key.sent, own)
    factorials_divide(group.key.sent, longest)
  }
}

pub proof fn split_tail(groups: [Group], longest: Int, chances: [Percent], times: Int) {
  decreases groups.size
  claim expected_at_least(groups, longest, chances, times).top
    == if times > chances.size {
      0
    } else {
      all_ways_to_see(groups, longest, chances, 0, times)
        + expected_at_least(groups, longest, chances, times + 1).top
    }

  if groups.size > 0 {
    split_tail(groups[..groups.size - 1], longest, chances, times)
  }
}

// A spread that's exact at each frequency is exact at or above each, too.
pub proof fn tail_is_exact(
  spread: Spread,
  groups: [Group],
  longest: Int,
  chances: [Percent],
  times: Int,
) {
  require times >= 0, longest >= longest_record(groups), is_exact(spread, groups, chances)
  decreases chances.size + 1 - times

  spec tail = spread.at_or_above(times)
  claim tail.is_equal_to(expected_at_least(groups, longest, chances, times))

  split_tail(groups, longest, chances, times)
  if times <= chances.size {
    tail_is_exact(spread, groups, longest, chances, times + 1)
    any_scale_will_do(groups, longest_record(groups), longest, chances, times)
    prove spread.at(times).is_equal_to(expected_readers(groups, chances, times))
    prove spread.at_or_above(times).top == spread.at(times).top + spread.at_or_above(times + 1).top
    tops_add_up(
      tail,
      spread.at(times),
      spread.at_or_above(times + 1),
      all_ways_to_see(groups, longest, chances, 0, times),
      expected_at_least(groups, longest, chances, times + 1).top,
      factorial(longest) * all_ways_to_notice(chances.size),
    )
  }
}

proof fn order_of_groups_is_ignored(
  a: Spread,
  b: Spread,
  a_groups: [Group],
  b_groups: [Group],
  chances: [Percent],
) {
  require is_permutation(a_groups, b_groups),
    is_exact(a, a_groups, chances),
    is_exact(b, b_groups, chances)
  claim every times in 0..=chances.size { a.at(times).is_equal_to(b.at(times)) }

  longest = longest_record(a_groups)
  prove longest_record(b_groups) == longest

  prove every times in 0..=chances.size { a.at(times).is_equal_to(b.at(times)) } by {
    // Each frequency is a sum over the groups, which is the same in any order.
    permutation_sum(
      a_groups,
      b_groups,
      group => weight(group, longest)
        * ways_to_see(group.key.opened, group.key.sent - group.key.opened, chances, 0, times),
    )
  }
}

proof fn more_draws_miss_less(opened: Int, ignored: Int, draws: Int) {
  require draws >= 0
  decreases draws
  claim ways_to_open(opened, ignored, draws + 1, 0) <= ways_to_open(opened, ignored, draws, 0)

  sent = opened + ignored
  if opened >= 0 and ignored >= 0 and sent > 0 {
    if draws < sent {
      opens_are_at_most_draws(opened, ignored, draws, -1)
    } else {
      full_round_opens_all(opened, ignored, 0)
      if opened == 0 { more_draws_miss_less(opened, ignored, draws - sent) }
    }
  }
}

proof fn more_noticed_miss_less(opened: Int, ignored: Int, chances: [Percent], noticed: Int) {
  require noticed >= 0
  decreases chances.size
  claim ways_to_see(opened, ignored, chances, noticed + 1, 0)
    <= ways_to_see(opened, ignored, chances, noticed, 0)

  if chances.size == 0 {
    more_draws_miss_less(opened, ignored, noticed)
  } else {
    more_noticed_miss_less(opened, ignored, chances[..chances.size - 1], noticed + 1)
    more_noticed_miss_less(opened, ignored, chances[..chances.size - 1], noticed)
  }
}

proof fn more_placements_miss_less(
  opened: Int,
  ignored: Int,
  chances: [Percent],
  added_at: Int,
  noticed: Int,
) {
  require noticed >= 0, 0 <= added_at < chances.size
  decreases chances.size
  claim ways_to_see(opened, ignored, chances, noticed, 0)
    <= certain.units * ways_to_see(opened, ignored, chances.without(added_at), noticed, 0)

  rest = chances[..chances.size - 1]
  if added_at == rest.size {
    more_noticed_miss_less(opened, ignored, rest, noticed)
  } else {
    prove chances.without(added_at) == rest.without(added_at) + [chances[rest.size]]
    more_placements_miss_less(opened, ignored, rest, added_at, noticed + 1)
    more_placements_miss_less(opened, ignored, rest, added_at, noticed)
  }
}

proof fn groups_miss_less(groups: [Group], longest: Int, chances: [Percent], added_at: Int) {
  require 0 <= added_at < chances.size, every group in groups { group.value >= 0 }
  decreases groups.size
  claim all_ways_to_see(groups, longest, chances, 0, 0)
    <= certain.units * all_ways_to_see(groups, longest, chances.without(added_at), 0, 0)

  if groups.last() is some(group) {
    groups_miss_less(groups[..groups.size - 1], longest, chances, added_at)
    more_placements_miss_less(
      group.key.opened,
      group.key.sent - group.key.opened,
      chances,
      added_at,
      0,
    )
  }
}

proof fn fewer_are_unreached(groups: [Group], chances: [Percent], added_at: Int) {
  require 0 <= added_at < chances.size, every group in groups { group.value >= 0 }
  claim expected_readers(groups, chances, 0)
    .is_at_most(expected_readers(groups, chances.without(added_at), 0))

  groups_miss_less(groups, longest_record(groups), chances, added_at)
}

proof fn reach_is_the_rest(a: Spread, b: Spread, a_unreached: Ratio, b_unreached: Ratio) {
  require a.readers == b.readers, a.parts.size > 0, b.parts.size > 0
  require a.at(0).is_equal_to(a_unreached),
    b.at(0).is_equal_to(b_unreached),
    a_unreached.is_at_most(b_unreached)
  claim b.at_or_above(1).is_at_most(a.at_or_above(1))

  prove a.at(0).is_at_most(b.at(0))
  prove a.at_or_above(1).top == a.readers * a.scale.value() - a.at(0).top
  prove b.at_or_above(1).top == b.readers * b.scale.value() - b.at(0).top
}
