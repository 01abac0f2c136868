// The forecast by the textbook formula, for tests to compare with.
import big { Integer }
import ./fraction { Fraction }
import ./percent { Percent, certain }
import ./readers { Reader }

fn choose(items: Int, chosen: Int) -> Int {
  if not (0 <= chosen <= items) { return 0 }
  var ways = 1
  for index in 0..chosen { ways = ways * (items - index) / (index + 1) }
  ways
}

// The hypergeometric formula, for the draws that are left once each full round has been counted.
fn chance_of_opening(reader: Reader, draws: Int, opens: Int) -> Fraction {
  last_draws = draws % reader.sent
  last_opens = opens - draws / reader.sent * reader.opened
  Fraction(
    choose(reader.opened, last_opens)
      * choose(reader.sent - reader.opened, last_draws - last_opens),
    choose(reader.sent, last_draws),
  )
}

// Returns the coefficients of the product of (1 - chance) + chance * x, in a Percent's units.
fn noticing_polynomial(chances: [Percent]) -> List<Integer> {
  zero = Integer.from_int(0)
  var terms: List<Integer> = [Integer.from_int(1)]
  for chance in chances {
    missed = terms.map(term => term.mul_int(certain.units - chance.units)) + [zero]
    noticed = [zero] + terms.map(term => term.mul_int(chance.units))
    terms = List.filled_by(missed.size, power => missed[power].add(noticed[power]))
  }

  terms
}

pub fn plus(a: Fraction, b: Fraction) -> Fraction {
  Fraction {
    numerator: a.numerator.mul(b.denominator).add(b.numerator.mul(a.denominator)),
    denominator: a.denominator.mul(b.denominator),
  }
}

// Returns the expected readers at each frequency.
pub fn frequencies(readers: [Reader], chances: [Percent]) -> List<Fraction> {
  noticing = noticing_polynomial(chances)
  all_noticing = Integer.from_int(certain.units).pow(chances.size)
  List.filled_by(chances.size + 1, times => {
    var sum = Fraction(0)
    for reader in readers.filter(reader => reader.sent > 0) {
      for draws, weight in noticing {
        opening = chance_of_opening(reader, draws, times)
        sum = plus(sum, Fraction { ..opening, numerator: opening.numerator.mul(weight) })
      }
    }

    Fraction { ..sum, denominator: sum.denominator.mul(all_noticing) }
  })
}

// Returns the expected readers at this frequency or above, of those who opened that many issues.
pub fn backed(readers: [Reader], chances: [Percent], times: Int) -> Fraction {
  var sum = Fraction(0)
  for seen, exactly in frequencies(readers.filter(reader => reader.opened >= times), chances) {
    if seen >= times { sum = plus(sum, exactly).in_lowest_terms() }
  }

  sum
}
