// A sponsor's goal, and the cheapest package that meets it.
import big { Integer }
import ./fraction { Fraction }
import ./packages { Offer }
import ./percent { Percent, certain, parse_percent }
import ./ratio { Ratio }

pub type Readers = Int where it >= 0
pub type Times = Int where it >= 1

pub type Target = readers(Readers) | share(Percent)

pub Target is Shown {
  fn text(self) -> Text {
    match self {
      :readers(count) => "{count}"
      :share(percent) => "{percent.text().without_trailing_zeros()}%"
    }
  }
}

pub Target is FromText {
  misfit = "must be a number of readers or a share of them, such as 500 or 40%"

  fn read(text: Str) -> Target? {
    if parse_percent(text) is some(percent) { return :share(percent) }
    :readers(try Readers.of(try text.to_int()))
  }
}

// The target is how many readers should be expected to see the sponsor at least `times` times.
pub data Goal { target: Target, times: Times }

// The exact figures decide, and not the printed ones.
pub fn Goal.is_met_by(self, offer: Offer) -> Bool {
  claim result == meets(offer, self)

  not offer.exposures.at_least(@times).is_below(@readers_needed(offer.exposures.readers))
}

pub fn Goal.readers_needed(self, audience: Int) -> Fraction {
  require audience >= 0

  match @target {
    :readers(count) => Fraction(count)
    :share(percent) => Fraction {
      numerator: Integer.from_int(audience).mul_int(percent.units),
      denominator: Integer.from_int(certain.units),
    }
  }
}

// This many readers, at the goal's frequency or above, meet it. Every claim about meeting a goal
// comes down to this.
pub spec fn is_enough(readers: Ratio, goal: Goal, audience: Int) -> Bool {
  match goal.target {
    :readers(count) => readers.top >= count * readers.bottom
    :share(percent) => readers.top * certain.units >= percent.units * audience * readers.bottom
  }
}

pub proof fn more_is_enough(fewer: Ratio, more: Ratio, goal: Goal, audience: Int) {
  require fewer.is_at_most(more)
  claim if is_enough(fewer, goal, audience) { is_enough(more, goal, audience) }
}

pub spec fn meets(offer: Offer, goal: Goal) -> Bool {
  is_enough(offer.exposures.at_or_above(goal.times), goal, offer.exposures.readers)
}

// Returns the position of the cheapest offer that meets the goal. Between offers at the same price,
// it's the one that gets more readers to the goal's frequency, and then the earlier one.
pub fn Goal.find_cheapest(self, offers: [Offer]) -> Size? {
  claim if result is none {
    every offer in offers { not meets(offer, self) }
  }

  claim if result is some(at) { at < offers.size and meets(offers[at], self) }
  claim if result is some(at) {
    every offer in offers {
      if offer.package.price < offers[at].package.price { not meets(offer, self) }
    }
  }

  claim if result is some(at) {
    every i, offer in offers {
      if offer.package.price == offers[at].package.price and meets(offer, self) {
        wins_tie(offers, at, i, @times)
      }
    }
  }

  var best: Size? = none
  for index, offer in offers {
    invariant if best is none {
      every i in 0..index { not meets(offers[i], self) }
    }

    invariant if best is some(at) {
      at < index and meets(offers[at], self) and every i in 0..index {
        if offers[i].package.price < offers[at].package.price { not meets(offers[i], self) }
      }
    }

    invariant if best is some(at) {
      every i in 0..index {
        if offers[i].package.price == offers[at].package.price and meets(offers[i], self) {
          wins_tie(offers, at, i, @times)
        }
      }
    }

    if not @is_met_by(offer) { continue }
    if best is some(at) and not @prefers(offer, offers[at]) { continue }
    best = index
  }

  best
}

// The winner gets at least as many readers to the frequency as its rival does, and more of them if
// the rival is listed first.
pub spec fn wins_tie(offers: [Offer], winner: Int, rival: Int, times: Int) -> Bool {
  require 0 <= winner < offers.size, 0 <= rival < offers.size, times >= 0

  ours = offers[winner].exposures.at_or_above(times)
  theirs = offers[rival].exposures.at_or_above(times)
  if rival < winner { not ours.is_at_most(theirs) } else { theirs.is_at_most(ours) }
}

fn Goal.prefers(self, offer: Offer, rival: Offer) -> Bool {
  if offer.package.price != rival.package.price { return offer.package.price < rival.package.price }
  rival.exposures.at_least(@times).is_below(offer.exposures.at_least(@times))
}
