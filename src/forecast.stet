// Works out how often the audience is expected to see a package's placements.
//
// Noticing is independent of opening, so the two are worked out apart: how many of the placements a
// reader would notice if they opened every issue, and how many they open of that many issues drawn
// at random. The second depends only on the history, so all the packages share it.
part proofs/forecast

import ./history { Habit, History }
import ./model { factorial, one_more_draw, opens_are_at_most_draws, ways_to_open }
import ./percent { Percent, certain }
import ./ratio { Ratio }
import ./spread { Spread, rising, staying }

// `opens[n]` spreads the audience over how many they open of n issues drawn at random.
pub type Forecaster { pub readonly audience: Int, pub readonly opens: List<Spread> }
  claim @audience >= 0 and is_table_of(@opens, @audience)

pub spec fn is_table_of(opens: [Spread], readers: Int) -> Bool {
  every draws, spread in opens { spread.readers == readers and spread.parts.size == draws + 1 }
}

pub fn Forecaster.new(history: History, most_placements: Size) -> Forecaster {
  claim result.audience == history.audience and result.opens.size == most_placements + 1

  // Groups that were sent as many issues share a scale, so adding those up first is much quicker.
  groups = history.groups.entry_list()
  cohorts = groups.group_by(group => group.key.sent)
  proof sum_by_groups(groups, group => group.key.sent, cohorts, group => group.value)

  var opens = opens_of_nobody(most_placements)
  cohort_list = cohorts.entry_list()
  for index, cohort in cohort_list {
    invariant opens.size == most_placements + 1
    invariant is_table_of(
      opens,
      cohort_list[..index].sum(each => each.value.sum(group => group.value)),
    )

    opens = added(opens, opens_of_groups(cohort.value, most_placements))
  }

  Forecaster { audience: history.audience, opens }
}

// Returns how often the audience sees placements that have these chances of being noticed.
pub fn Forecaster.exposures(self, chances: [Percent]) -> Spread {
  require chances.size < @opens.size

  // With Spread's own claim, this says that the frequencies add up to the audience.
  claim result.readers == @audience and result.parts.size == chances.size + 1

  Spread.average(@opens[..chances.size + 1], odds_of_noticing(chances), @audience)
}

// Spreads one reader, who opens every issue, over how many of the placements they notice.
fn odds_of_noticing(chances: [Percent]) -> Spread {
  claim result.readers == 1 and result.parts.size == chances.size + 1

  var odds = Spread.unreached(1)
  for chance in chances {
    common = chance.units.gcd(certain.units)
    sees = List.filled(odds.parts.size, chance.units / common)
    odds = odds.after_placement(sees, certain.units / common)
  }

  odds
}

fn opens_of_groups(groups: [MapEntry<Habit, Int>], most_draws: Size) -> List<Spread> {
  proved require every group in groups { group.key.sent > 0 and group.value > 0 }
  claim result.size == most_draws + 1 and is_table_of(result, groups.sum(group => group.value))

  var opens = opens_of_nobody(most_draws)
  for group in groups {
    opens = added(opens, opens_of_group(group.key, group.value, most_draws))
  }

  opens
}

// Deals issues one at a time from a shuffled deck of those that the readers were sent. If it runs
// out, as it may for new subscribers, the same issues are shuffled and dealt again.
fn opens_of_group(habit: Habit, readers: Int, most_draws: Size) -> List<Spread> {
  proved require habit.sent > 0 and readers >= 0
  claim result.size == most_draws + 1 and is_table_of(result, readers)

  claim every draws, spread in result { is_opens_of_group(spread, habit, readers, draws) }

  // However late they subscribed, readers who never ignored an issue open all that are drawn.
  claim if habit.opened == habit.sent {
    every draws, spread in result { is_only_at(spread, draws) }
  }

  // Readers who never opened an issue open none.
  claim if habit.opened == 0 {
    every spread in result { is_only_at(spread, 0) }
  }

  var opens: List<Spread> = [Spread.unreached(readers)]
  var in_deck = habit.sent
  var supplied = habit.opened  // the opened issues that have been dealt or are still in the deck
  spec var rounds = 1
  for draws in 0..most_draws {
    invariant opens.size == draws + 1 and is_table_of(opens, readers) and in_deck > 0
    invariant every f, part in opens[draws].parts {
      part.value() == 0 or 0 <= supplied - f <= in_deck
    }

    invariant rounds >= 1 and in_deck <= habit.sent
    invariant draws + in_deck == rounds * habit.sent and supplied == rounds * habit.opened
    invariant every n, spread in opens { is_opens_of_group(spread, habit, readers, n) }
    invariant if habit.opened == habit.sent {
      supplied == draws + in_deck and every n, spread in opens { is_only_at(spread, n) }
    }

    invariant if habit.opened == 0 {
      supplied == 0 and every spread in opens { is_only_at(spread, 0) }
    }

    opened_in_deck = List.filled_by(draws + 1, dealt => supplied - dealt)
    opens.push(opens[draws].after_placement(opened_in_deck, in_deck))
    prove is_opens_of_group(opens[draws + 1], habit, readers, draws + 1) by {
      dealing_is_exact(
        opens[draws],
        opens[draws + 1],
        habit,
        readers,
        rounds,
        draws,
        in_deck,
        supplied,
        opened_in_deck,
      )
    }

    in_deck -= 1
    if in_deck == 0 {
      in_deck = habit.sent
      supplied += habit.opened
      spec rounds += 1
    }
  }

  opens
}

spec fn group_opening(habit: Habit, readers: Int, draws: Int, opens: Int) -> Ratio {
  Ratio {
    top: readers * ways_to_open(habit.opened, habit.sent - habit.opened, draws, opens),
    bottom: factorial(habit.sent),
  }
}

spec fn is_opens_of_group(spread: Spread, habit: Habit, readers: Int, draws: Int) -> Bool {
  every f in 0..=draws {
    spread.at(f).is_equal_to(group_opening(habit, readers, draws, f))
  }
}

spec fn is_only_at(spread: Spread, frequency: Int) -> Bool {
  every f, part in spread.parts { f == frequency or part.value() == 0 }
}

fn opens_of_nobody(most_draws: Size) -> List<Spread> {
  claim result.size == most_draws + 1 and is_table_of(result, 0)

  opens_of_group(Habit { sent: 1, opened: 0 }, 0, most_draws)
}

fn added(a: [Spread], b: [Spread]) -> List<Spread> {
  proved require a.size == b.size
  claim result.size == a.size
  claim every i, sum in result {
    sum.readers == a[i].readers + b[i].readers
      and sum.parts.size == max(a[i].parts.size, b[i].parts.size)
  }

  List.filled_by(a.size, draws => a[draws].plus(b[draws]))
}
