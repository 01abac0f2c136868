// The packages of placements that a sponsor can buy.
import ./forecast { Forecaster }
import ./fraction { Fraction }
import ./history { History }
import ./model { is_exact }
import ./percent { Percent }
import ./spread { Spread }

pub type Money = Decimal(2)
pub type Price = Money where it >= 0

// A third place is refused even if it's a zero, since 1.500 could mean either 1.50 or 1500.
pub fn parse_price(text: Str) -> Price? {
  if text.cut('.') is (_, some(places)) and places.size > 2 { return none }
  Price.of(try Money.read(text))
}

// Each placement is in a different issue, and has its own chance of being noticed.
pub data Package { name: Text, price: Price, chances: List<Percent> }

// A package, and how often the audience is expected to see it.
pub data Offer { package: Package, exposures: Spread }

pub fn forecast_offers(history: History, packages: [Package]) -> List<Offer> {
  claim result.size == packages.size
  claim every i, offer in result {
    offer.package == packages[i] and offer.exposures.readers == history.audience
  }

  claim every i, offer in result {
    is_exact(offer.exposures, history.groups.entry_list(), packages[i].chances)
  }

  longest = packages.map(package => package.chances.size).max() else return []
  forecaster = Forecaster(history, longest)
  packages.map(package => Offer { package, exposures: forecaster.exposures(package.chances) })
}

// Returns the price of reaching a thousand different readers, or none if nobody is reached.
pub fn Offer.price_per_thousand(self) -> Fraction? {
  spec reached = @exposures.at_or_above(1)
  claim (result is none) == (reached.top == 0)

  // At that rate, the readers who are reached cost the package's price. Its units are cents.
  claim if result is some(rate) {
    rate.numerator.value() * reached.top * 100
      == @package.price.units * 1000 * rate.denominator.value() * reached.bottom
  }

  reach = @exposures.at_least(1)
  if reach.numerator.is_zero() { return none }
  Fraction {
    numerator: reach.denominator.mul_int(@package.price.units).mul_int(1000),
    denominator: reach.numerator.mul_int(100),
  }
}
