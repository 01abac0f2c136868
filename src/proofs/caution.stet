part of caution

// Unless an opened issue is reused, nobody sees the sponsor in more issues than they opened.
proof fn draws_need_opens(opened: Int, ignored: Int, draws: Int, opens: Int) {
  require opens > opened, opened == 0 or draws <= opened + ignored
  decreases draws
  claim ways_to_open(opened, ignored, draws, opens) == 0

  if opened > 0 and draws > 0 {
    draws_need_opens(opened - 1, ignored, draws - 1, opens - 1)
    draws_need_opens(opened, ignored - 1, draws - 1, opens)
  }
}

proof fn sightings_need_opens(
  opened: Int,
  ignored: Int,
  chances: [Percent],
  noticed: Int,
  times: Int,
) {
  require times > opened, opened == 0 or noticed + chances.size <= opened + ignored
  decreases chances.size
  claim ways_to_see(opened, ignored, chances, noticed, times) == 0

  if chances.size == 0 {
    draws_need_opens(opened, ignored, noticed, times)
  } else {
    sightings_need_opens(opened, ignored, chances[..chances.size - 1], noticed + 1, times)
    sightings_need_opens(opened, ignored, chances[..chances.size - 1], noticed, times)
  }
}

proof fn seeing_often_needs_opens(habit: Habit, chances: [Percent], times: Int) {
  require times > habit.opened, habit.opened == 0 or chances.size <= habit.sent
  decreases chances.size + 1 - times
  claim ways_to_see_often(habit, chances, times) == 0

  if times <= chances.size {
    sightings_need_opens(habit.opened, habit.sent - habit.opened, chances, 0, times)
    seeing_often_needs_opens(habit, chances, times + 1)
  }
}

proof fn everyone_is_backed(groups: [Group], chances: [Percent], times: Int) {
  require every group in groups {
    group.key.opened == 0 or group.key.opened >= times or group.key.sent >= chances.size
  }

  claim expected_backed(groups, chances, times)
    == expected_at_least(groups, longest_record(groups), chances, times)

  prove every group in groups {
    group.key.opened >= times or ways_to_see_often(group.key, chances, times) == 0
  } by {
    if group.key.opened < times { seeing_often_needs_opens(group.key, chances, times) }
  }
}

proof fn enough_without_reuse(goal: Goal, offer: Offer, groups: [Group]) {
  spec chances = offer.package.chances

  require is_exact(offer.exposures, groups, chances), meets(offer, goal)

  claim if goal.times == 1 or every group in groups { group.key.sent >= chances.size } {
    is_enough(expected_backed(groups, chances, goal.times), goal, offer.exposures.readers)
  }

  if goal.times == 1 or every group in groups { group.key.sent >= chances.size } {
    tail_is_exact(offer.exposures, groups, longest_record(groups), chances, goal.times)
    everyone_is_backed(groups, chances, goal.times)
    more_is_enough(
      offer.exposures.at_or_above(goal.times),
      expected_backed(groups, chances, goal.times),
      goal,
      offer.exposures.readers,
    )
  }
}

// The rest shows that a reader's chances, over any range of frequencies, add up to at most 1.
spec fn ways_to_open_in(opened: Int, ignored: Int, draws: Int, from: Int, to: Int) -> Int {
  decreases to - from

  if from >= to { return 0 }
  ways_to_open(opened, ignored, draws, from) + ways_to_open_in(opened, ignored, draws, from + 1, to)
}

proof fn split_opening_in(opened: Int, ignored: Int, draws: Int, from: Int, to: Int) {
  require opened >= 0, ignored >= 0
  decreases to - from

  spec sent = opened + ignored
  claim ways_to_open_in(opened, ignored, draws, from, to)
    == if draws <= 0 {
      if from <= 0 < to { factorial(sent) } else { 0 }
    } else if sent == 0 {
      0
    } else if draws > sent {
      ways_to_open_in(opened, ignored, draws - sent, from - opened, to - opened)
    } else {
      opened * ways_to_open_in(opened - 1, ignored, draws - 1, from - 1, to - 1)
        + ignored * ways_to_open_in(opened, ignored - 1, draws - 1, from, to)
    }

  if from < to { split_opening_in(opened, ignored, draws, from + 1, to) }
}

proof fn opening_is_at_most_certain(opened: Int, ignored: Int, draws: Int, from: Int, to: Int) {
  require opened >= 0, ignored >= 0
  decreases draws
  claim ways_to_open_in(opened, ignored, draws, from, to) <= factorial(opened + ignored)

  split_opening_in(opened, ignored, draws, from, to)
  if draws > opened + ignored > 0 {
    opening_is_at_most_certain(
      opened,
      ignored,
      draws - opened - ignored,
      from - opened,
      to - opened,
    )
  } else if draws > 0 {
    if opened > 0 {
      opening_is_at_most_certain(opened - 1, ignored, draws - 1, from - 1, to - 1)
    }

    if ignored > 0 {
      opening_is_at_most_certain(opened, ignored - 1, draws - 1, from, to)
    }
  }
}

spec fn ways_to_see_in(habit: Habit, chances: [Percent], noticed: Int, from: Int, to: Int) -> Int {
  decreases to - from
  claim if noticed == 0 and to == chances.size + 1 {
    result == ways_to_see_often(habit, chances, from)
  }

  if from >= to { return 0 }
  ways_to_see(habit.opened, habit.sent - habit.opened, chances, noticed, from)
    + ways_to_see_in(habit, chances, noticed, from + 1, to)
}

proof fn split_seeing_in(habit: Habit, chances: [Percent], noticed: Int, from: Int, to: Int) {
  decreases to - from
  claim ways_to_see_in(habit, chances, noticed, from, to)
    == if chances.last() is some(chance) {
      chance.units * ways_to_see_in(habit, chances[..chances.size - 1], noticed + 1, from, to)
        + (certain.units - chance.units) * ways_to_see_in(
          habit,
          chances[..chances.size - 1],
          noticed,
          from,
          to,
        )
    } else {
      ways_to_open_in(habit.opened, habit.sent - habit.opened, noticed, from, to)
    }

  if from < to { split_seeing_in(habit, chances, noticed, from + 1, to) }
}

proof fn seeing_is_at_most_certain(
  habit: Habit,
  chances: [Percent],
  noticed: Int,
  from: Int,
  to: Int,
) {
  decreases chances.size
  claim ways_to_see_in(habit, chances, noticed, from, to)
    <= factorial(habit.sent) * all_ways_to_notice(chances.size)

  split_seeing_in(habit, chances, noticed, from, to)
  if chances.size == 0 {
    opening_is_at_most_certain(habit.opened, habit.sent - habit.opened, noticed, from, to)
  } else {
    seeing_is_at_most_certain(habit, chances[..chances.size - 1], noticed + 1, from, to)
    seeing_is_at_most_certain(habit, chances[..chances.size - 1], noticed, from, to)
  }
}

proof fn each_counts_at_most_once(groups: [Group], longest: Int, chances: [Percent], times: Int) {
  require every group in groups { group.value >= 0 and group.key.sent <= longest }
  decreases groups.size
  claim expected_at_least(groups, longest, chances, times)
    .is_at_most(Ratio { top: groups.sum(group => group.value), bottom: 1 })

  if groups.last() is some(group) {
    each_counts_at_most_once(groups[..groups.size - 1], longest, chances, times)
    seeing_is_at_most_certain(group.key, chances, 0, times, chances.size + 1)
    model.factorials_divide(group.key.sent, longest)
    prove weight(group, longest) * ways_to_see_often(group.key, chances, times)
      <= group.value * factorial(longest) * all_ways_to_notice(chances.size)
  }
}

proof fn backed_are_at_most_those_who_opened(groups: [Group], chances: [Percent], times: Int) {
  require every group in groups { group.value >= 0 }
  claim expected_backed(groups, chances, times)
    .is_at_most(Ratio { top: readers_who_opened(groups, times), bottom: 1 })

  backed = groups.filter(group => group.key.opened >= times)
  each_counts_at_most_once(backed, longest_record(groups), chances, times)
}
