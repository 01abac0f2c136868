// Whether a package meets a goal only because new subscribers' issues were reused.
part proofs/caution

import ./forecast { Forecaster }
import ./fraction { Fraction, as_ratio }
import ./goal { Goal, Times, is_enough, meets, more_is_enough }
import ./history { Habit, History }
import ./model {
  Group, all_ways_to_notice, expected_at_least, expected_backed, factorial, is_exact,
  longest_record, tail_is_exact, ways_to_open, ways_to_see, ways_to_see_often, weight,
}
import ./packages { Offer }
import ./percent { Percent, certain }
import ./ratio { Ratio }

// Returns what the offer gets from those who have opened as many issues as the goal's frequency, if
// that misses the goal. A share is still a share of the whole audience.
pub fn caution_for(goal: Goal, history: History, offer: Offer) -> Fraction? {
  spec groups = history.groups.entry_list()
  spec chances = offer.package.chances
  proved require is_exact(offer.exposures, groups, chances)
  proved require offer.exposures.readers == history.audience and meets(offer, goal)

  spec expected = expected_backed(groups, chances, goal.times)
  claim (result is none) == is_enough(expected, goal, history.audience)
  claim if result is some(readers) { as_ratio(readers).is_equal_to(expected) }

  // A sponsor is never promised, without a caution, more readers than have opened that many issues.
  spec opened_enough = Ratio { top: readers_who_opened(groups, goal.times), bottom: 1 }
  claim if result is none { is_enough(opened_enough, goal, history.audience) }

  // Reuse is never blamed if it can't have helped.
  claim if goal.times == 1 { result is none }
  claim if every group in groups { group.key.sent >= chances.size } { result is none }

  backed = backed_readers(history, offer, goal.times)
  needed = goal.readers_needed(history.audience)
  proof backed_are_at_most_those_who_opened(groups, chances, goal.times)
  prove is_enough(as_ratio(backed), goal, history.audience) == backed.is_at_least(needed)
  proof more_is_enough(as_ratio(backed), expected, goal, history.audience)
  proof more_is_enough(expected, as_ratio(backed), goal, history.audience)
  proof enough_without_reuse(goal, offer, groups)
  if backed.is_below(needed) { backed } else { none }
}

pub spec fn readers_who_opened(groups: [Group], issues: Int) -> Int {
  groups.filter(group => group.key.opened >= issues).sum(group => group.value)
}

// Of the readers who are expected to see the offer at least this many times, returns the part that
// comes from those who have opened that many issues.
fn backed_readers(history: History, offer: Offer, times: Times) -> Fraction {
  proved require is_exact(offer.exposures, history.groups.entry_list(), offer.package.chances)
  claim as_ratio(result)
    .is_equal_to(expected_backed(history.groups.entry_list(), offer.package.chances, times))

  groups = history.groups.entry_list()
  chances = offer.package.chances

  // A second forecast can take as long as the first, so it's made only if it could differ.
  if not groups.any(group => relies_on_reuse(group.key, chances.size, times)) {
    proof tail_is_exact(offer.exposures, groups, longest_record(groups), chances, times)
    proof everyone_is_backed(groups, chances, times)
    return offer.exposures.at_least(times)
  }

  backed = groups.filter(group => group.key.opened >= times)
  exposures = Forecaster.of_groups(backed, chances.size).exposures(chances)
  proof tail_is_exact(exposures, backed, longest_record(groups), chances, times)
  exposures.at_least(times)
}

// Such a reader has opened too few issues for this frequency, but one of them may be reused.
fn relies_on_reuse(habit: Habit, placements: Size, times: Times) -> Bool {
  0 < habit.opened < times and habit.sent < placements
}
