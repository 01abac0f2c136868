// What the forecast has to be, in terms that only claims use. It counts equally likely cases, and
// calls none of the code that works the forecast out.
part proofs/model

import ./history { Habit, History }
import ./percent { Percent, certain }
import ./ratio { Ratio, tops_add_up }
import ./spread { Spread }

// A habit, and how many readers have it.
pub type Group = MapEntry<Habit, Int>

// The spread has just the expected readers at each frequency.
pub spec fn is_exact(spread: Spread, groups: [Group], chances: [Percent]) -> Bool {
  spread.parts.size == chances.size + 1 and every times in 0..=chances.size {
    spread.at(times).is_equal_to(expected_readers(groups, chances, times))
  }
}

// Adds up every reader's chance of seeing the sponsor just this many times.
pub spec fn expected_readers(groups: [Group], chances: [Percent], times: Int) -> Ratio {
  longest = longest_record(groups)
  Ratio {
    top: groups.sum(
      group => weight(group, longest)
        * ways_to_see(group.key.opened, group.key.sent - group.key.opened, chances, 0, times)
    ),
    bottom: factorial(longest) * all_ways_to_notice(chances.size),
  }
}

// Adds up the chance of seeing the sponsor at least this many times, for just the readers who have
// opened that many issues. Each of them counts as they do in `expected_readers`.
pub spec fn expected_backed(groups: [Group], chances: [Percent], times: Int) -> Ratio {
  backed = groups.filter(group => group.key.opened >= times)
  expected_at_least(backed, longest_record(groups), chances, times)
}

pub spec fn expected_at_least(
  groups: [Group],
  longest: Int,
  chances: [Percent],
  times: Int,
) -> Ratio {
  Ratio {
    top: groups.sum(group => weight(group, longest) * ways_to_see_often(group.key, chances, times)),
    bottom: factorial(longest) * all_ways_to_notice(chances.size),
  }
}

// Counts the cases in which a reader sees the sponsor at least `times` times.
pub spec fn ways_to_see_often(habit: Habit, chances: [Percent], times: Int) -> Int {
  decreases chances.size + 1 - times

  if times > chances.size { return 0 }
  ways_to_see(habit.opened, habit.sent - habit.opened, chances, 0, times)
    + ways_to_see_often(habit, chances, times + 1)
}

// A reader's cases are counted out of the orders of their own issues. This scales them to those of
// the longest record, so that groups can be added up.
pub spec fn weight(group: Group, longest: Int) -> Int {
  group.value * (factorial(longest) / factorial(group.key.sent))
}

pub spec fn longest_record(groups: [Group]) -> Int {
  claim every group in groups { group.key.sent <= result }
  claim result == 0 or any group in groups { group.key.sent == result }
  claim 0 <= result <= Int.max_value()

  group = groups.last() else return 0
  max(longest_record(groups[..groups.size - 1]), group.key.sent)
}

// Each placement is noticed in `chance.units` of `certain.units` cases.
pub spec fn all_ways_to_notice(placements: Int) -> Int {
  claim result > 0

  if placements <= 0 { 1 } else { certain.units * all_ways_to_notice(placements - 1) }
}

// Counts the cases in which a reader sees the sponsor just `times` times, if they'd notice
// `noticed` placements besides these. Each one that they'd notice takes the next of their issues.
pub spec fn ways_to_see(
  opened: Int,
  ignored: Int,
  chances: [Percent],
  noticed: Int,
  times: Int,
) -> Int {
  chance = chances.last() else return ways_to_open(opened, ignored, noticed, times)
  rest = chances[..chances.size - 1]
  chance.units * ways_to_see(opened, ignored, rest, noticed + 1, times)
    + (certain.units - chance.units) * ways_to_see(opened, ignored, rest, noticed, times)
}

// Of all the orders of a reader's issues, counts those in which the first `draws` have `opens`
// opened ones among them. A reader who has too few issues uses them all, and then starts again.
pub spec fn ways_to_open(opened: Int, ignored: Int, draws: Int, opens: Int) -> Int {
  decreases draws
  claim result >= 0

  sent = opened + ignored
  if opened < 0 or ignored < 0 { return 0 }
  if draws <= 0 {
    return if opens == 0 { factorial(sent) } else { 0 }
  }

  if sent == 0 { return 0 }
  if draws > sent {
    return ways_to_open(opened, ignored, draws - sent, opens - opened)
  }

  opened * ways_to_open(opened - 1, ignored, draws - 1, opens - 1)
    + ignored * ways_to_open(opened, ignored - 1, draws - 1, opens)
}

// Counts the same cases as SPEC.md words it: each placement is given a different issue, whether
// it's noticed or not, and is seen if that issue was opened and the placement is noticed.
pub spec fn ways_with_own_issues(opened: Int, ignored: Int, chances: [Percent], times: Int) -> Int {
  if opened < 0 or ignored < 0 { return 0 }
  chance = chances.last() else return if times == 0 { factorial(opened + ignored) } else { 0 }
  rest = chances[..chances.size - 1]
  seen = chance.units * ways_with_own_issues(opened - 1, ignored, rest, times - 1)
  missed = (certain.units - chance.units) * ways_with_own_issues(opened - 1, ignored, rest, times)
  unopened = certain.units * ways_with_own_issues(opened, ignored - 1, rest, times)
  opened * (seen + missed) + ignored * unopened
}

// For a reader who has issues enough, the model is a random choice of distinct past issues.
pub proof fn each_placement_has_its_own_issue(
  opened: Int,
  ignored: Int,
  chances: [Percent],
  times: Int,
) {
  require opened >= 0, ignored >= 0, chances.size <= opened + ignored
  decreases chances.size
  claim ways_to_see(opened, ignored, chances, 0, times)
    == ways_with_own_issues(opened, ignored, chances, times)

  if chances.size > 0 {
    rest = chances[..chances.size - 1]
    first_issue_is_noticed(opened, ignored, rest, 0, times)
    first_issue_is_wasted(opened, ignored, rest, 0, times)
    if opened > 0 {
      each_placement_has_its_own_issue(opened - 1, ignored, rest, times - 1)
      each_placement_has_its_own_issue(opened - 1, ignored, rest, times)
    }

    if ignored > 0 {
      each_placement_has_its_own_issue(opened, ignored - 1, rest, times)
    }
  }
}

// However late they subscribed, a reader who never ignored an issue opens all that are drawn.
pub proof fn loyal_readers_open_all(opened: Int, draws: Int, opens: Int) {
  require draws >= 0, opens != draws
  decreases draws
  claim ways_to_open(opened, 0, draws, opens) == 0

  if draws > opened > 0 {
    loyal_readers_open_all(opened, draws - opened, opens - opened)
  }

  if draws > 0 { loyal_readers_open_all(opened - 1, draws - 1, opens - 1) }
}

// A reader who never opened an issue opens none.
pub proof fn silent_readers_open_none(ignored: Int, draws: Int, opens: Int) {
  require opens != 0
  decreases draws
  claim ways_to_open(0, ignored, draws, opens) == 0

  if draws > ignored > 0 { silent_readers_open_none(ignored, draws - ignored, opens) }
  if draws > 0 { silent_readers_open_none(ignored - 1, draws - 1, opens) }
}

// A package's figures depend only on how many readers have each habit, and so not on the order of
// the readers, or on how many issues were sent before they subscribed.
pub proof fn only_habits_matter(
  a: History,
  b: History,
  chances: [Percent],
  from_a: Spread,
  from_b: Spread,
) {
  require every habit: Habit { a.readers_with(habit) == b.readers_with(habit) }
  require is_exact(from_a, a.groups.entry_list(), chances)
  require is_exact(from_b, b.groups.entry_list(), chances)
  claim every times in 0..=chances.size { from_a.at(times).is_equal_to(from_b.at(times)) }

  permutation_of_equal_maps(a.groups, b.groups)
  order_of_groups_is_ignored(from_a, from_b, a.groups.entry_list(), b.groups.entry_list(), chances)
}

// Wherever it goes in the package, and even if it makes a reader's issues be reused.
pub proof fn another_placement_never_lowers_reach(
  history: History,
  chances: [Percent],
  added_at: Size,
  without: Spread,
  whole: Spread,
) {
  require added_at < chances.size, without.readers == whole.readers
  require is_exact(whole, history.groups.entry_list(), chances)
  require is_exact(without, history.groups.entry_list(), chances.without(added_at))
  claim whole.at_least(1).is_at_least(without.at_least(1))

  fewer_are_unreached(history.groups.entry_list(), chances, added_at)
  reach_is_the_rest(
    whole,
    without,
    expected_readers(history.groups.entry_list(), chances, 0),
    expected_readers(history.groups.entry_list(), chances.without(added_at), 0),
  )
}

pub spec fn factorial(n: Int) -> Int {
  claim result > 0

  if n <= 0 { 1 } else { n * factorial(n - 1) }
}
