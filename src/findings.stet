// All that a run works out, for the report to lay out.
import ./card { Card, Mix }
import ./caution { caution_for }
import ./fraction { Fraction }
import ./goal { Goal }
import ./history { History }
import ./packages { Offer, Package, forecast_offers }

// There's a verdict if the sponsor has a goal.
pub data Findings { offers: List<Offer>, verdict: Verdict? }

pub data Verdict {
  goal: Goal,
  best_mix: BestMix?,  // if there's a card
  cheapest: Size?,     // the position of the offer that's recommended, if any meets the goal
  caution: Fraction?,  // what that offer gets from those who've opened enough, if it's too few
}

// `listed_at` is the mix's position among the packages, and so among their offers.
pub data BestMix { card: Card, mix: Mix, listed_at: Size }

pub fn Findings.without_goal(history: History, packages: [Package]) -> Findings {
  Findings { offers: forecast_offers(history, packages), verdict: none }
}

pub fn Findings.for_goal(
  history: History,
  packages: [Package],
  goal: Goal,
  take best_mix: BestMix?,
) -> Findings {
  offers = forecast_offers(history, packages)
  cheapest = goal.find_cheapest(offers)
  caution = if cheapest is some(at) { caution_for(goal, history, offers[at]) } else { none }
  Findings { offers, verdict: Verdict { goal, best_mix, cheapest, caution } }
}

pub fn Findings.misses_goal(self) -> Bool { @verdict is some(verdict) and verdict.cheapest is none }
