// The packages of placements that a sponsor can buy.
import ./percent { Percent }

pub type Money = Decimal(2)
pub type Price = Money where it >= 0

pub fn parse_price(text: Str) -> Price? { Price.of(try Money.read(text)) }

// Each placement is in a different issue, and has its own chance of being noticed.
pub data Package { name: Text, price: Price, chances: List<Percent> }
