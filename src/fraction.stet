// Exact fractions of any size. The odds for a long package soon outgrow an Int.
import big { Integer }
import ./ratio { Ratio }

pub data Fraction { numerator: Integer, denominator: Integer }
  where not numerator.negative and denominator.sign() > 0

pub fn Fraction.new(numerator: Int, denominator: Int = 1) -> Fraction {
  require numerator >= 0, denominator > 0
  claim result.numerator.value() == numerator and result.denominator.value() == denominator

  Fraction { numerator: Integer.from_int(numerator), denominator: Integer.from_int(denominator) }
}

pub spec fn as_ratio(fraction: Fraction) -> Ratio {
  Ratio { top: fraction.numerator.value(), bottom: fraction.denominator.value() }
}

pub spec fn Fraction.is_at_least(self, other: Fraction) -> Bool {
  @numerator.value() * other.denominator.value() >= other.numerator.value() * @denominator.value()
}

pub fn Fraction.is_below(self, other: Fraction) -> Bool {
  claim result == not @is_at_least(other)

  @numerator.mul(other.denominator).compare(other.numerator.mul(@denominator)) < 0
}

pub fn Fraction.divided_by(self, divisor: Int) -> Fraction {
  require divisor > 0
  claim result.numerator == @numerator
    and result.denominator.value() == @denominator.value() * divisor

  Fraction { ..self, denominator: @denominator.mul_int(divisor) }
}

pub fn Fraction.in_lowest_terms(self) -> Fraction {
  claim result.is_at_least(self) and @is_at_least(result)

  common = @numerator.magnitude.gcd(@denominator.magnitude).to_integer()
  Fraction {
    numerator: divide_exactly(@numerator, common),
    denominator: divide_exactly(@denominator, common),
  }
}

// The library's gcd isn't proved, so this checks that it leaves no remainder.
pub fn divide_exactly(multiple: Integer, divisor: Integer) -> Integer {
  claim result.value() * divisor.value() == multiple.value()

  division = multiple.div_rem_floor(divisor) else panic("a common divisor isn't zero")
  if not division.remainder.is_zero() { panic("a common divisor leaves no remainder") }
  division.quotient
}

// Returns text such as "7/2", or "3" for a whole number.
pub fn Fraction.text(self) -> Text {
  lowest = @in_lowest_terms()
  if lowest.denominator.to_int() == 1 { return "{lowest.numerator}" }
  "{lowest.numerator}/{lowest.denominator}"
}

fn Fraction.hundredths(self, rounding: Round) -> Integer {
  spec exact = @numerator.value() * 100
  spec unit = @denominator.value()
  claim if rounding == :down { 0 <= exact - result.value() * unit < unit }
  claim if rounding == :half_up { -unit <= 2 * (exact - result.value() * unit) < unit }

  @numerator.mul_int(100).div_rounded(@denominator, rounding) else panic("a denominator isn't zero")
}

// Returns text such as "1,234.50".
pub fn Fraction.to_two_places(self, rounding: Round) -> Text {
  digits = @hundredths(rounding).decimal().pad_start(3, '0')
  "{digits[..digits.size - 2]}.{digits[digits.size - 2..]}".with_commas()
}

expect Fraction(2, 30).to_two_places(:down) == "0.06"
expect Fraction(20_000, 3).to_two_places(:half_up) == "6,666.67"
expect Fraction(14, 4).text() == "7/2"
expect Fraction(12, 4).text() == "3"
expect Fraction(0, 9).text() == "0"
expect Fraction(1, 3).is_below(Fraction(1, 2))
expect not Fraction(2, 4).is_below(Fraction(1, 2))
