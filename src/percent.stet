pub type Number = Decimal(16)  // room for all the digits that a spreadsheet writes

pub type Percent = Number where 0 <= it <= 100

pub const certain: Percent = 100

// The sign is required, since 0.6 could mean either 60% or 0.6%.
pub fn parse_percent(text: Str) -> Percent? {
  digits = try text.strip_suffix("%")
  Percent.of(try Number.read(digits))
}

expect parse_percent("33.3333333333333%") == 33.3333333333333
