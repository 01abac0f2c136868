part of model

pub proof fn opens_are_at_most_draws(opened: Int, ignored: Int, draws: Int, opens: Int) {
  require draws >= 0, opens < 0 or opens > draws
  decreases draws
  claim ways_to_open(opened, ignored, draws, opens) == 0

  if draws > 0 and opened >= 0 and ignored >= 0 and opened + ignored > 0 {
    if draws > opened + ignored {
      if opens < 0 or opens - opened > draws - opened - ignored {
        opens_are_at_most_draws(opened, ignored, draws - opened - ignored, opens - opened)
      }
    } else {
      opens_are_at_most_draws(opened - 1, ignored, draws - 1, opens - 1)
      if opens < 0 or opens > draws - 1 {
        opens_are_at_most_draws(opened, ignored - 1, draws - 1, opens)
      }
    }
  }
}

proof fn full_round_opens_all(opened: Int, ignored: Int, opens: Int) {
  require opened >= 0, ignored >= 0
  decreases opened + ignored
  claim ways_to_open(opened, ignored, opened + ignored, opens)
    == ways_to_open(opened, ignored, 0, opens - opened)

  if opened > 0 { full_round_opens_all(opened - 1, ignored, opens - 1) }
  if ignored > 0 { full_round_opens_all(opened, ignored - 1, opens) }
}

// The model splits its cases by the first issue drawn, and the code by the last.
proof fn split_by_last_draw(opened: Int, ignored: Int, draws: Int, opens: Int) {
  require opened >= 0, ignored >= 0, 0 <= draws < opened + ignored
  decreases draws
  claim (opened + ignored - draws) * ways_to_open(opened, ignored, draws + 1, opens)
    == ways_to_open(opened, ignored, draws, opens) * (ignored - (draws - opens))
      + ways_to_open(opened, ignored, draws, opens - 1) * (opened - (opens - 1))

  if draws > 0 {
    if opened > 0 {
      split_by_last_draw(opened - 1, ignored, draws - 1, opens - 1)
    }

    if ignored > 0 { split_by_last_draw(opened, ignored - 1, draws - 1, opens) }
  }
}

// The same holds after any number of full rounds.
pub proof fn one_more_draw(
  opened: Int,
  ignored: Int,
  rounds: Int,
  draws: Int,
  in_deck: Int,
  supplied: Int,
  opens: Int,
) {
  require opened >= 0, ignored >= 0, rounds >= 1, 0 < in_deck <= opened + ignored
  require draws + in_deck == rounds * (opened + ignored), supplied == rounds * opened
  decreases rounds
  claim in_deck * ways_to_open(opened, ignored, draws + 1, opens)
    == ways_to_open(opened, ignored, draws, opens) * (in_deck - (supplied - opens))
      + ways_to_open(opened, ignored, draws, opens - 1) * (supplied - (opens - 1))

  if rounds == 1 {
    split_by_last_draw(opened, ignored, draws, opens)
  } else {
    one_more_draw(
      opened,
      ignored,
      rounds - 1,
      draws - opened - ignored,
      in_deck,
      supplied - opened,
      opens - opened,
    )
    full_round_opens_all(opened, ignored, opens)
    full_round_opens_all(opened, ignored, opens - 1)
  }
}
