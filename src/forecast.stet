// Works out how often the audience is expected to see a package's placements.
//
// Noticing is independent of opening, so the two are worked out apart: how many of the placements a
// reader would notice if they opened every issue, and how many they open of that many issues drawn
// at random. The second depends only on the history, so all the packages share it.
//
// A reader who was sent fewer issues than are drawn has theirs reused. `add_readers_with_reuse`
// brings such readers in, and `add_opens` has the rule that they're counted by.
part proofs/forecast

import big { Integer }
import parallel
import ./choices { Choices, choose }
import ./history { Habit, History }
import ./model {
  Group, all_ways_to_notice, all_ways_to_open, factorial, is_exact, longest_record, ways_to_notice,
  ways_to_open,
}
import ./percent { Percent, ReducedChance, certain, reduce }
import ./ratio { Ratio, equality_passes_on, products_are_equal, tops_add_up }
import ./spread { Spread, average_at, none_negative, part_after, part_without_draw, total }

// `opens[n]` spreads the audience over how many they open of n issues drawn at random.
pub type Forecaster {
  pub readonly audience: Int,
  pub readonly opens: List<Spread>,
  pub readonly groups: ProofOnly<List<Group>>,
}
  claim @audience >= 0 and @audience == @groups.sum(group => group.value)
  claim are_opens_of(@opens, @groups, longest_record(@groups))

pub spec fn are_opens_of(opens: [Spread], groups: [Group], longest: Int) -> Bool {
  every draws, spread in opens { is_opens_of(spread, groups, longest, draws) }
}

// The spread has just these groups' readers, by how many they open of this many issues.
pub spec fn is_opens_of(spread: Spread, groups: [Group], longest: Int, draws: Int) -> Bool {
  spread.readers == groups.sum(group => group.value)
    and spread.parts.size == draws + 1
    and every f in 0..=draws {
      spread.at(f).is_equal_to(expected_opening(groups, longest, draws, f))
    }
}

pub spec fn expected_opening(groups: [Group], longest: Int, draws: Int, opens: Int) -> Ratio {
  Ratio { top: all_ways_to_open(groups, longest, draws, opens), bottom: factorial(longest) }
}

pub fn Forecaster.new(history: History, most_placements: Size) -> Forecaster {
  claim result.audience == history.audience and result.opens.size == most_placements + 1
  claim result.groups == history.groups.entry_list()

  Forecaster.of_groups(history.groups.entry_list(), most_placements)
}

// The groups may be just a part of a history's audience, or none of it.
pub fn Forecaster.of_groups(groups: [Group], most_placements: Size) -> Forecaster {
  proved require every group in groups { group.key.sent > 0 and group.value > 0 }
  claim result.audience == groups.sum(group => group.value)
  claim result.opens.size == most_placements + 1 and result.groups == groups

  audience = groups.sum(group => group.value)
  longest = groups.map(group => group.key.sent).max() else 0
  choices = Choices(longest, most_placements)
  var opens = opens_without_reuse(groups, choices)
  opens.parallel_each((draws, edit spread) => {
    add_readers_with_reuse(edit spread, groups, draws, choices)
  })

  Forecaster { audience, opens, groups: proof_only(groups) }
}

// Returns how often the audience sees placements that have these chances of being noticed.
pub fn Forecaster.exposures(self, chances: [Percent]) -> Spread {
  require chances.size < @opens.size

  // With Spread's own claim, this says that the frequencies add up to the audience.
  claim result.readers == @audience and result.parts.size == chances.size + 1
  claim is_exact(result, @groups, chances)

  outcomes = @opens[..chances.size + 1]
  odds = odds_of_noticing(chances)
  spread = Spread.average(outcomes, odds, @audience)
  proof averaging_is_exact(spread, outcomes, odds, @groups, chances)
  spread
}

// Spreads one reader, who opens every issue, over how many of the placements they notice.
fn odds_of_noticing(chances: [Percent]) -> Spread {
  claim result.readers == 1 and result.parts.size == chances.size + 1
  claim are_odds_of(result, chances)

  var odds = Spread.unreached(1)
  for index, chance in chances {
    reduced = reduce(chance)
    spec before = odds
    odds = odds.after_placement(reduced.sees, reduced.out_of)
    proof noticing_is_exact(before, odds, chances[..index + 1], reduced)
  }

  odds
}

// For each number of issues, spreads the readers who were sent that many over how many they open.
//
// Leaving out one of some distinct issues at random gives a random choice of one fewer, whoever the
// reader is. So a group is counted only for the most that it has issues for, and each smaller
// number's spread comes from the one above it.
fn opens_without_reuse(groups: [Group], choices: Choices) -> List<Spread> {
  proved require are_within(groups, choices.most_items)
  claim result.size == choices.most_chosen + 1
  claim every draws, spread in result {
    is_opens_of(spread, sent_at_least(groups, draws), choices.most_items, draws)
  }

  most = choices.most_chosen
  var opens = List.filled(most + 1, Spread.of_nobody(0))
  opens[most] = opens_of_all(groups.filter(group => group.key.sent >= most), most, choices)
  for draws in reverse 0..most {
    // The spreads for more draws are done, and have only readers who need no issue reused.
    invariant opens.size == most + 1 and every n in draws..=most {
      is_opens_of(opens[n], sent_at_least(groups, n), choices.most_items, n)
    }

    var spread = opens[draws + 1].without_one_draw()
    proof one_fewer_is_exact(
      spread,
      opens[draws + 1],
      sent_at_least(groups, draws + 1),
      choices.most_items,
      draws,
    )
    add_readers_with_just_enough(edit spread, groups, draws, choices)
    opens[draws] = spread
  }

  opens
}

// The spread has the readers who were sent more issues than are drawn. This adds those who were
// sent just that many, and so still need none reused.
fn add_readers_with_just_enough(
  edit opens: Spread,
  groups: [Group],
  draws: Size,
  choices: Choices,
) {
  spec longest = choices.most_items
  spec enough = sent_at_least(groups, draws)
  proved require draws <= choices.most_chosen and are_within(groups, longest)
  proved require is_opens_of(opens, sent_at_least(groups, draws + 1), longest, draws)
  claim is_opens_of(opens, enough, longest, draws)

  cohort = groups.filter(group => group.key.sent == draws)
  proof split_at_least(groups, draws)
  if cohort.is_empty() { return }
  added = opens_of_all(cohort, draws, choices)
  sum = opens.plus(added)
  proof halves_hold_everyone(sum, opens, added, enough, draws + 1, longest, draws)
  opens = sum
}

// The spread has the readers who were sent enough issues, and this adds the rest, by reusing
// theirs. Their draws aren't distinct, so they're counted afresh for each number of draws, which is
// why reuse makes a long forecast slow.
fn add_readers_with_reuse(edit opens: Spread, groups: [Group], draws: Size, choices: Choices) {
  spec longest = choices.most_items
  proved require draws <= choices.most_chosen and are_within(groups, longest)
  proved require is_opens_of(opens, sent_at_least(groups, draws), longest, draws)
  claim is_opens_of(opens, groups, longest, draws)

  too_new = groups.filter(group => group.key.sent < draws)
  if too_new.is_empty() { return }
  added = opens_of_all(too_new, draws, choices)
  sum = opens.plus(added)
  proof halves_hold_everyone(sum, opens, added, groups, draws, longest, draws)
  opens = sum
}

// Spreads the groups' readers over how many they open of this many issues.
fn opens_of_all(groups: [Group], draws: Size, choices: Choices) -> Spread {
  proved require draws <= choices.most_chosen and are_within(groups, choices.most_items)
  claim is_opens_of(result, groups, choices.most_items, draws)

  if groups.is_empty() { return Spread.of_nobody(draws) }

  records = groups.map(group => group.key.sent)
  shortest = records.min() else panic("there are groups")
  longest = records.max() else panic("there are groups")
  if shortest == longest { return opens_of_cohort(groups, longest, draws, choices) }

  // Groups that were sent about as many issues have a small common scale, so adding those up first
  // is much quicker.
  middle = (shortest + longest + 1) / 2
  older = groups.filter(group => group.key.sent >= middle)
  newer = groups.filter(group => group.key.sent < middle)
  (of_older, of_newer) = parallel.both_complete(
    () => opens_of_all(older, draws, choices),
    () => opens_of_all(newer, draws, choices),
  )
  opens = of_older.plus(of_newer)
  proof halves_hold_everyone(opens, of_older, of_newer, groups, middle, choices.most_items, draws)
  opens
}

// The same, for groups that were all sent as many issues.
fn opens_of_cohort(groups: [Group], sent: Int, draws: Size, choices: Choices) -> Spread {
  proved require 0 < sent <= choices.most_items and draws <= choices.most_chosen
  proved require every group in groups { group.key.sent == sent and group.value > 0 }
  claim is_opens_of(result, groups, choices.most_items, draws)

  scale = choices.ways(sent, draws % sent)
  var parts = List.filled(draws + 1, Integer.from_int(0)), readers = 0
  for index, group in groups {
    invariant parts.size == draws + 1 and none_negative(parts)
    invariant readers == groups[..index].sum(each => each.value) and readers >= 0
    invariant total(parts) == readers * scale.value()
    invariant every f, part in parts { part.value() == all_sets_to_open(groups[..index], draws, f) }

    add_opens(edit parts, group.key, group.value, draws, choices)
    readers += group.value
  }

  opens = Spread(readers, parts, scale)
  proof cohort_is_exact(opens, groups, sent, choices.most_items, draws)
  opens
}

// Adds the readers to `parts[f]` once for each set of issues that could be drawn of which they open
// f. If there are too few issues, as there may be for new subscribers, all are used in each of some
// full rounds, and only those of the last round are left to chance.
fn add_opens(edit parts: [Integer], habit: Habit, readers: Int, draws: Size, choices: Choices) {
  proved require 0 < habit.sent <= choices.most_items and draws <= choices.most_chosen
  proved require parts.size == draws + 1 and readers > 0
  claim total(parts) == total(old parts) + readers * choose(habit.sent, draws % habit.sent)
  claim every f, part in parts {
    part.value() == (old parts)[f].value() + readers * sets_to_open(habit, draws, f)
  }

  ignored = habit.sent - habit.opened
  sure_opens = draws / habit.sent * habit.opened
  last_draws = draws % habit.sent
  for last_opens in max(last_draws - ignored, 0)..min(habit.opened, last_draws) + 1 {
    invariant total(parts)
      == total(old parts) + readers * sets_below(habit.opened, ignored, last_draws, last_opens)
    invariant every f, part in parts {
      part.value()
        == (old parts)[f].value()
          + if f < sure_opens + last_opens { readers * sets_to_open(habit, draws, f) } else { 0 }
    }

    sets =
      choices.ways(habit.opened, last_opens).mul(choices.ways(ignored, last_draws - last_opens))
    edit part = parts[sure_opens + last_opens]
    part = part.add(sets.mul_int(readers))
  }

  proof sets_add_up(habit.opened, ignored, last_draws, min(habit.opened, last_draws) + 1)
}
