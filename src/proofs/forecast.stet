part of forecast

proof fn dealing_is_exact(
  before: Spread,
  after: Spread,
  habit: Habit,
  readers: Int,
  rounds: Int,
  draws: Int,
  in_deck: Int,
  supplied: Int,
  sees: [Int],
) {
  require rounds >= 1, 0 < in_deck <= habit.sent, draws >= 0
  require draws + in_deck == rounds * habit.sent, supplied == rounds * habit.opened
  require before.parts.size == draws + 1, after.parts.size == draws + 2, sees.size == draws + 1
  require every f in 0..=draws { sees[f] == supplied - f }
  require after.scale.value() == before.scale.value() * in_deck
  require every f in 0..=draws + 1 {
    after.parts[f].value()
      == staying(before.parts, sees, in_deck, f) + rising(before.parts, sees, f - 1)
  }

  require is_opens_of_group(before, habit, readers, draws)
  claim is_opens_of_group(after, habit, readers, draws + 1)

  ignored = habit.sent - habit.opened
  opens_are_at_most_draws(habit.opened, ignored, draws, -1)
  opens_are_at_most_draws(habit.opened, ignored, draws, draws + 1)
  prove every f in 0..=draws + 1 {
    after.at(f).is_equal_to(group_opening(habit, readers, draws + 1, f))
  } by {
    one_more_draw(habit.opened, ignored, rounds, draws, in_deck, supplied, f)
    prove before.at(f).is_equal_to(group_opening(habit, readers, draws, f))
    prove before.at(f - 1).is_equal_to(group_opening(habit, readers, draws, f - 1))
    prove after.at(f).top
      == before.at(f).top * (in_deck - (supplied - f)) + before.at(f - 1).top * (supplied - (f - 1))
  }
}
