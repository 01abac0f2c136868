// How some readers are expected to be spread over frequencies: how many do something no times,
// once, twice and so on. In a report, that's seeing the sponsor. On the way there, the forecast
// also counts how many of some drawn issues they open, and how many placements one reader would
// notice.
import big { Integer }
import parallel
import ./fraction { Fraction, as_ratio, divide_exactly }
import ./ratio { Ratio }

// `parts[f] / scale` readers are expected at frequency f.
pub type Spread {
  pub readonly readers: Int,
  pub readonly parts: List<Integer>,
  pub readonly scale: Integer,
}
  claim @readers >= 0 and @scale.value() > 0 and none_negative(@parts)
  // Expected readers at all frequencies add up exactly to the readers that there are.
  claim total(@parts) == @readers * @scale.value()

pub spec fn total(parts: [Integer]) -> Int { parts.sum(part => part.value()) }

pub spec fn none_negative(parts: [Integer]) -> Bool {
  every part in parts { part.value() >= 0 }
}

// Nobody is at a frequency outside the list.
pub spec fn value_at(parts: [Integer], frequency: Int) -> Int {
  if 0 <= frequency < parts.size { parts[frequency].value() } else { 0 }
}

// How many readers are expected at this frequency.
pub spec fn Spread.at(self, frequency: Int) -> Ratio {
  Ratio { top: value_at(@parts, frequency), bottom: @scale.value() }
}

// How many readers are expected at this frequency or above.
pub spec fn Spread.at_or_above(self, frequency: Int) -> Ratio {
  require frequency >= 0

  Ratio { top: total(@parts[min(frequency, @parts.size)..]), bottom: @scale.value() }
}

pub fn Spread.new(readers: Int, take parts: List<Integer>, take scale: Integer) -> Spread {
  proved require readers >= 0 and scale.value() > 0 and none_negative(parts)
  proved require total(parts) == readers * scale.value()

  Spread { readers, parts, scale }
}

// Readers who are all at frequency 0, as they are before any placement.
pub fn Spread.unreached(readers: Int) -> Spread {
  require readers >= 0
  claim result.readers == readers and result.parts.size == 1

  Spread { readers, parts: [Integer.from_int(readers)], scale: Integer.from_int(1) }
}

pub fn Spread.of_nobody(most_times: Size) -> Spread {
  claim result.readers == 0 and result.parts.size == most_times + 1
  claim every part in result.parts { part.value() == 0 }

  Spread(0, List.filled(most_times + 1, Integer.from_int(0)), Integer.from_int(1))
}

// Returns the spread after one more placement, which a reader sees with the chance `sees / out_of`.
// Each reader either stays or moves up by one, so none is counted twice.
pub fn Spread.after_placement(self, sees: Int, out_of: Int) -> Spread {
  proved require out_of > 0 and 0 <= sees <= out_of
  claim result.readers == @readers and result.parts.size == @parts.size + 1
  claim result.scale.value() == @scale.value() * out_of
  claim every f in 0..=@parts.size {
    result.parts[f].value() == part_after(@parts, sees, out_of, f)
  }

  var parts = List<Integer>(), risen = Integer.from_int(0)
  for frequency, part in @parts {
    invariant parts.size == frequency and none_negative(parts)
    invariant risen.value() == value_at(@parts, frequency - 1) * sees and risen.value() >= 0
    invariant total(parts) + risen.value() == total(@parts[..frequency]) * out_of
    invariant every f in 0..frequency { parts[f].value() == part_after(@parts, sees, out_of, f) }

    parts.push(part.mul_int(out_of - sees).add(risen))
    risen = part.mul_int(sees)
  }

  parts.push(risen)
  Spread { readers: @readers, parts, scale: @scale.mul_int(out_of) }
}

// Those who stay at this frequency, and those who rise to it.
pub spec fn part_after(parts: [Integer], sees: Int, out_of: Int, frequency: Int) -> Int {
  value_at(parts, frequency) * (out_of - sees) + value_at(parts, frequency - 1) * sees
}

// This spreads readers over how many they open of some issues. Returns the spread after one of
// those is left out at random, so that a reader who opened f of n falls by one in f cases of n.
pub fn Spread.without_one_draw(self) -> Spread {
  proved require @parts.size > 1
  claim result.readers == @readers and result.parts.size == @parts.size - 1
  claim every f in 0..result.parts.size {
    result.at(f).is_equal_to(Ratio {
      top: part_without_draw(@parts, f),
      bottom: @scale.value() * (@parts.size - 1),
    })
  }

  draws = @parts.size - 1
  parts =
    parallel.filled_by(draws, f => @parts[f].mul_int(draws - f).add(@parts[f + 1].mul_int(f + 1)))

  proof nobody_is_lost(@parts, parts, draws)

  // Otherwise the scale would grow with every issue that's left out.
  Spread { readers: @readers, parts, scale: @scale.mul_int(draws) }.in_lowest_terms()
}

// Those who stay at this frequency, and those who fall to it.
pub spec fn part_without_draw(parts: [Integer], frequency: Int) -> Int {
  value_at(parts, frequency) * (parts.size - 1 - frequency)
    + value_at(parts, frequency + 1) * (frequency + 1)
}

proof fn nobody_is_lost(before: [Integer], after: [Integer], limit: Int) {
  require before.size == after.size + 1, 0 <= limit <= after.size
  require every f, part in after { part.value() == part_without_draw(before, f) }
  decreases limit
  claim total(after[..limit]) == total(before[..limit]) * after.size + before[limit].value() * limit

  if limit > 0 { nobody_is_lost(before, after, limit - 1) }
}

fn Spread.in_lowest_terms(self) -> Spread {
  claim result.readers == @readers and result.parts.size == @parts.size
  claim every f in 0..@parts.size { result.at(f).is_equal_to(@at(f)) }

  var common = copy @scale
  for part in @parts { common = part.magnitude.gcd(common.magnitude).to_integer() }
  parts = parallel.map(@parts, part => divide_exactly(part, common))
  proof total_is_divided(@parts, parts, common.value())
  Spread { readers: @readers, parts, scale: divide_exactly(@scale, common) }
}

proof fn total_is_divided(before: [Integer], after: [Integer], divisor: Int) {
  require before.size == after.size
  require every f, part in after { part.value() * divisor == before[f].value() }
  decreases after.size
  claim total(after) * divisor == total(before)

  if after.size > 0 {
    total_is_divided(before[..after.size - 1], after[..after.size - 1], divisor)
  }
}

// Returns the spread of two separate sets of readers, taken together.
pub fn Spread.plus(self, other: Spread) -> Spread {
  claim result.readers == @readers + other.readers
  claim result.parts.size == max(@parts.size, other.parts.size)
  claim every f in 0..result.parts.size { result.at(f).is_equal_to(@at(f).plus(other.at(f))) }

  factors = factors_to_common_scale(@scale, other.scale)
  Spread {
    readers: @readers + other.readers,
    parts: weighted_sum(@parts, factors.0, other.parts, factors.1),
    scale: @scale.mul(factors.0),
  }
}

// Returns the spread that's expected if `outcomes[i]` happens as often as the one reader of `odds`
// is at frequency i.
pub fn Spread.average(outcomes: [Spread], odds: Spread, readers: Int) -> Spread {
  proved require odds.readers == 1 and outcomes.size == odds.parts.size and readers >= 0
  proved require every i, outcome in outcomes {
    outcome.readers == readers and outcome.parts.size == i + 1
  }

  claim result.readers == readers and result.parts.size == outcomes.size
  claim every f in 0..outcomes.size { result.at(f).is_equal_to(average_at(outcomes, odds, f)) }

  var parts = List<Integer>(), scale = Integer.from_int(1)
  for index, outcome in outcomes {
    invariant total(parts) == total(odds.parts[..index]) * readers * scale.value()
    invariant every f in 0..outcomes.size {
      Ratio { top: value_at(parts, f), bottom: scale.value() * odds.scale.value() }.is_equal_to(
        average_at(outcomes[..index], odds, f)
      )
    }

    factors = factors_to_common_scale(scale, outcome.scale)
    prove every f in 0..outcomes.size {
      Ratio {
        top: value_at(parts, f) * factors.0.value()
          + value_at(outcome.parts, f) * (factors.1.value() * odds.parts[index].value()),
        bottom: scale.value() * factors.0.value() * odds.scale.value(),
      }.is_equal_to(average_at(outcomes[..index + 1], odds, f))
    } by {
      one_more_outcome(
        value_at(parts, f),
        scale.value(),
        average_at(outcomes[..index], odds, f),
        outcome.at(f),
        odds.at(index),
        factors.0.value(),
        factors.1.value(),
      )
    }

    parts = weighted_sum(parts, factors.0, outcome.parts, factors.1.mul(odds.parts[index]))
    scale = scale.mul(factors.0)
  }

  Spread { readers, parts, scale: scale.mul(odds.scale) }
}

// Adds up each outcome's readers at this frequency, times the odds of that outcome.
pub spec fn average_at(outcomes: [Spread], odds: Spread, frequency: Int) -> Ratio {
  outcome = outcomes.last() else return Ratio { top: 0, bottom: 1 }
  last = outcomes.size - 1
  average_at(outcomes[..last], odds, frequency).plus(outcome.at(frequency).times(odds.at(last)))
}

proof fn one_more_outcome(
  part: Int,
  scale: Int,
  so_far: Ratio,
  outcome: Ratio,
  odds: Ratio,
  factor: Int,
  outcome_factor: Int,
) {
  require scale > 0, factor > 0, scale * factor == outcome.bottom * outcome_factor
  require Ratio { top: part, bottom: scale * odds.bottom }.is_equal_to(so_far)
  claim Ratio {
    top: part * factor + outcome.top * (outcome_factor * odds.top),
    bottom: scale * factor * odds.bottom,
  }.is_equal_to(so_far.plus(outcome.times(odds)))
}

// Returns the smallest factors that make two scales equal.
pub fn factors_to_common_scale(a: Integer, b: Integer) -> (Integer, Integer) {
  proved require a.value() > 0 and b.value() > 0
  claim result.0.value() > 0 and result.1.value() > 0
  claim a.value() * result.0.value() == b.value() * result.1.value()

  ratio = Fraction { numerator: a, denominator: b }.in_lowest_terms()
  (ratio.denominator, ratio.numerator)
}

fn weighted_sum(a: [Integer], a_weight: Integer, b: [Integer], b_weight: Integer) -> List<Integer> {
  proved require none_negative(a) and none_negative(b)
  proved require a_weight.value() >= 0 and b_weight.value() >= 0
  claim result.size == max(a.size, b.size) and none_negative(result)
  claim total(result) == total(a) * a_weight.value() + total(b) * b_weight.value()
  claim every i, sum in result {
    sum.value() == value_at(a, i) * a_weight.value() + value_at(b, i) * b_weight.value()
  }

  var sums = List<Integer>()
  for index in 0..max(a.size, b.size) {
    invariant sums.size == index and none_negative(sums)
    invariant total(sums)
      == total(a[..min(index, a.size)]) * a_weight.value()
        + total(b[..min(index, b.size)]) * b_weight.value()

    var sum = if index < a.size { a[index].mul(a_weight) } else { Integer.from_int(0) }
    if index < b.size { sum = sum.add(b[index].mul(b_weight)) }
    sums.push(sum)
  }

  sums
}

// Returns how many readers are expected to see the sponsor this many times.
pub fn Spread.exactly(self, times: Size) -> Fraction {
  require times < @parts.size
  claim result.numerator == @parts[times] and result.denominator == @scale

  Fraction { numerator: @parts[times], denominator: @scale }
}

// Returns how many readers are expected to see the sponsor this many times or more. Reach is
// `at_least(1)`.
pub fn Spread.at_least(self, times: Int) -> Fraction {
  require times >= 0
  claim as_ratio(result) == @at_or_above(times) and result.denominator == @scale

  // However many placements there are, no more readers are reached than exist.
  claim result.numerator.value() <= @readers * result.denominator.value()

  often = @parts[min(times, @parts.size)..]
  var sum = Integer.from_int(0)
  for index, part in often {
    invariant sum.value() == total(often[..index]) and sum.value() >= 0

    sum = sum.add(part)
  }

  Fraction { numerator: sum, denominator: @scale }
}

// Returns how many times the sponsor is expected to be seen in all, which counts loyal readers
// again and again.
pub fn Spread.sightings(self) -> Fraction {
  claim result.numerator.value() == range_list(0, @parts.size).sum(f => f * value_at(@parts, f))
  claim result.denominator == @scale

  var sum = Integer.from_int(0)
  for times, part in @parts {
    invariant sum.value() == range_list(0, times).sum(f => f * value_at(@parts, f))

    sum = sum.add(part.mul_int(times))
  }

  Fraction { numerator: sum, denominator: @scale }
}
