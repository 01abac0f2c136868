// Works out how often the audience is expected to see a package's placements.
//
// Noticing is independent of opening, so the two are worked out apart: how many of the placements a
// reader would notice if they opened every issue, and how many they open of that many issues drawn
// at random. The second depends only on the history, so all the packages share it.
part proofs/forecast

import ./history { Habit, History }
import ./model {
  Group, all_ways_to_notice, all_ways_to_open, factorial, is_exact, longest_record, ways_to_notice,
  ways_to_open,
}
import ./percent { Percent, certain }
import ./ratio { Ratio, equal_in_turn, products_are_equal, tops_add_up }
import ./spread { Spread, average_at, rising, staying }

// `opens[n]` spreads the audience over how many they open of n issues drawn at random.
pub type Forecaster {
  pub readonly audience: Int,
  pub readonly opens: List<Spread>,
  pub readonly groups: ProofOnly<List<Group>>,
}
  claim @audience >= 0 and is_table_of(@opens, @audience)
  claim are_opens_of(@opens, @groups, longest_record(@groups))

pub spec fn is_table_of(opens: [Spread], readers: Int) -> Bool {
  every draws, spread in opens { spread.readers == readers and spread.parts.size == draws + 1 }
}

pub spec fn are_opens_of(opens: [Spread], groups: [Group], longest: Int) -> Bool {
  every draws, spread in opens {
    every f in 0..=draws {
      spread.at(f).is_equal_to(expected_opening(groups, longest, draws, f))
    }
  }
}

pub spec fn expected_opening(groups: [Group], longest: Int, draws: Int, opens: Int) -> Ratio {
  Ratio { top: all_ways_to_open(groups, longest, draws, opens), bottom: factorial(longest) }
}

pub fn Forecaster.new(history: History, most_placements: Size) -> Forecaster {
  claim result.audience == history.audience and result.opens.size == most_placements + 1
  claim result.groups == history.groups.entry_list()

  // Groups that were sent as many issues share a scale, so adding those up first is much quicker.
  groups = history.groups.entry_list()
  cohorts = groups.group_by(group => group.key.sent)
  proof sum_by_groups(groups, group => group.key.sent, cohorts, group => group.value)

  longest: ProofOnly<Int> = proof_only(longest_record(groups))
  var opens = opens_of_nobody(most_placements)
  cohort_list = cohorts.entry_list()
  for index, cohort in cohort_list {
    invariant opens.size == most_placements + 1
    invariant is_table_of(
      opens,
      cohort_list[..index].sum(each => each.value.sum(group => group.value)),
    )

    invariant are_opens_of(opens, members(cohort_list[..index]), longest)

    of_cohort = opens_of_groups(cohort.value, most_placements, longest)
    sums = added(opens, of_cohort)
    proof tables_add_up(
      sums,
      opens,
      of_cohort,
      members(cohort_list[..index]),
      cohort.value,
      longest,
    )
    prove members(cohort_list[..index + 1]) == members(cohort_list[..index]) + cohort.value
    opens = sums
  }

  proof cohorts_hold_everyone(opens, groups, cohorts, longest)
  Forecaster { audience: history.audience, opens, groups: proof_only(groups) }
}

// Returns how often the audience sees placements that have these chances of being noticed.
pub fn Forecaster.exposures(self, chances: [Percent]) -> Spread {
  require chances.size < @opens.size

  // With Spread's own claim, this says that the frequencies add up to the audience.
  claim result.readers == @audience and result.parts.size == chances.size + 1
  claim is_exact(result, @groups, chances)

  outcomes = @opens[..chances.size + 1]
  odds = odds_of_noticing(chances)
  spread = Spread.average(outcomes, odds, @audience)
  proof averaging_is_exact(spread, outcomes, odds, @groups, chances)
  spread
}

// Spreads one reader, who opens every issue, over how many of the placements they notice.
fn odds_of_noticing(chances: [Percent]) -> Spread {
  claim result.readers == 1 and result.parts.size == chances.size + 1
  claim are_odds_of(result, chances)

  var odds = Spread.unreached(1)
  for index, chance in chances {
    common = chance.units.gcd(certain.units)
    sees = List.filled(odds.parts.size, chance.units / common)
    spec before = odds
    odds = odds.after_placement(sees, certain.units / common)
    proof noticing_is_exact(
      before,
      odds,
      chances[..index + 1],
      sees,
      certain.units / common,
      common,
    )
  }

  odds
}

fn opens_of_groups(groups: [Group], most_draws: Size, longest: ProofOnly<Int>) -> List<Spread> {
  proved require every group in groups { 0 < group.key.sent <= longest and group.value > 0 }
  claim are_opens_of(result, groups, longest)
  claim result.size == most_draws + 1 and is_table_of(result, groups.sum(group => group.value))

  var opens = opens_of_nobody(most_draws)
  for index, group in groups {
    invariant opens.size == most_draws + 1
      and is_table_of(opens, groups[..index].sum(each => each.value))

    of_group = opens_of_group(group.key, group.value, most_draws)
    proof group_is_rescaled(of_group, group, longest)
    sums = added(opens, of_group)
    proof tables_add_up(sums, opens, of_group, groups[..index], [group], longest)
    opens = sums
  }

  opens
}

// Deals issues one at a time from a shuffled deck of those that the readers were sent. If it runs
// out, as it may for new subscribers, the same issues are shuffled and dealt again.
fn opens_of_group(habit: Habit, readers: Int, most_draws: Size) -> List<Spread> {
  proved require habit.sent > 0 and readers >= 0
  claim result.size == most_draws + 1 and is_table_of(result, readers)

  claim every draws, spread in result { is_opens_of_group(spread, habit, readers, draws) }

  // However late they subscribed, readers who never ignored an issue open all that are drawn.
  claim if habit.opened == habit.sent {
    every draws, spread in result { is_only_at(spread, draws) }
  }

  // Readers who never opened an issue open none.
  claim if habit.opened == 0 {
    every spread in result { is_only_at(spread, 0) }
  }

  var opens: List<Spread> = [Spread.unreached(readers)]
  var in_deck = habit.sent
  var supplied = habit.opened  // the opened issues that have been dealt or are still in the deck
  spec var rounds = 1
  for draws in 0..most_draws {
    invariant opens.size == draws + 1 and is_table_of(opens, readers) and in_deck > 0
    invariant every f, part in opens[draws].parts {
      part.value() == 0 or 0 <= supplied - f <= in_deck
    }

    // `rounds` is how many times the deck has been filled.
    invariant draws + in_deck == rounds * habit.sent and supplied == rounds * habit.opened
    invariant every n, spread in opens { is_opens_of_group(spread, habit, readers, n) }
    invariant if habit.opened == habit.sent {
      supplied == draws + in_deck and every n, spread in opens { is_only_at(spread, n) }
    }

    invariant if habit.opened == 0 {
      supplied == 0 and every spread in opens { is_only_at(spread, 0) }
    }

    opened_in_deck = List.filled_by(draws + 1, dealt => supplied - dealt)
    opens.push(opens[draws].after_placement(opened_in_deck, in_deck))
    prove is_opens_of_group(opens[draws + 1], habit, readers, draws + 1) by {
      dealing_is_exact(
        opens[draws],
        opens[draws + 1],
        habit,
        readers,
        rounds,
        draws,
        in_deck,
        supplied,
        opened_in_deck,
      )
    }

    in_deck -= 1
    if in_deck == 0 {
      in_deck = habit.sent
      supplied += habit.opened
      spec rounds += 1
    }
  }

  opens
}

spec fn is_only_at(spread: Spread, frequency: Int) -> Bool {
  every f, part in spread.parts { f == frequency or part.value() == 0 }
}

fn opens_of_nobody(most_draws: Size) -> List<Spread> {
  claim result.size == most_draws + 1 and is_table_of(result, 0)
  claim every spread in result {
    every part in spread.parts { part.value() == 0 }
  }

  opens_of_group(Habit { sent: 1, opened: 0 }, 0, most_draws)
}

fn added(a: [Spread], b: [Spread]) -> List<Spread> {
  proved require a.size == b.size
  claim result.size == a.size
  claim every i, sum in result {
    sum.readers == a[i].readers + b[i].readers
      and sum.parts.size == max(a[i].parts.size, b[i].parts.size)
  }

  claim are_sums_of(result, a, b)

  List.filled_by(a.size, draws => a[draws].plus(b[draws]))
}
