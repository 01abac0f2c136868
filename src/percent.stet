pub type Number = Decimal(16)  // room for all the digits that a spreadsheet writes

pub type Percent = Number where 0 <= it <= 100

pub const certain: Percent = 100

// The sign is required, since 0.6 could mean either 60% or 0.6%.
pub fn parse_percent(text: Str) -> Percent? {
  digits = try text.strip_suffix("%")
  Percent.of(try Number.read(digits))
}

// A chance of `sees` in `out_of`.
pub data ReducedChance { sees: Int, out_of: Int } where 0 <= sees <= out_of and out_of > 0

pub spec fn ReducedChance.is_equal_to(self, chance: Percent) -> Bool {
  @sees * certain.units == chance.units * @out_of
}

// Every placement multiplies a forecast's scale by `out_of`, so it pays to keep that small.
pub fn reduce(chance: Percent) -> ReducedChance {
  claim result.is_equal_to(chance)

  common = chance.units.gcd(certain.units)
  ReducedChance { sees: chance.units / common, out_of: certain.units / common }
}

expect reduce(37.5) == ReducedChance { sees: 3, out_of: 8 }
expect parse_percent("33.3333333333333%") == 33.3333333333333
