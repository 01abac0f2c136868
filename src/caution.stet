// Whether a package meets a goal only because new subscribers' issues were reused.
import ./forecast { Forecaster }
import ./fraction { Fraction }
import ./goal { Goal, Times }
import ./history { Habit, History }
import ./packages { Offer }

// Returns what the offer gets from those who have opened as many issues as the goal's frequency, if
// that misses the goal. A share is still a share of the whole audience.
pub fn caution_for(goal: Goal, history: History, offer: Offer) -> Fraction? {
  backed = backed_readers(history, offer, goal.times)
  if backed.is_below(goal.readers_needed(history.audience)) { backed } else { none }
}

// Of the readers who are expected to see the offer at least this many times, returns the part that
// comes from those who have opened that many issues.
fn backed_readers(history: History, offer: Offer, times: Times) -> Fraction {
  groups = history.groups.entry_list()
  chances = offer.package.chances

  // A second forecast can take as long as the first, so it's made only if it could differ.
  if not groups.any(group => relies_on_reuse(group.key, chances.size, times)) {
    return offer.exposures.at_least(times)
  }

  backed = groups.filter(group => group.key.opened >= times)
  Forecaster.of_groups(backed, chances.size).exposures(chances).at_least(times)
}

// Such a reader has opened too few issues for this frequency, but one of them may be reused.
fn relies_on_reuse(habit: Habit, placements: Size, times: Times) -> Bool {
  0 < habit.opened < times and habit.sent < placements
}
