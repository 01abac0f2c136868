// How many readers see some placements often enough, in a form that's quick to add a placement to.
// A search can then share the work between mixes that start alike.
part proofs/outlook

import big { Integer }
import ./forecast { Forecaster, is_opens_of, nobody_opens_more }
import ./fraction { Fraction, as_ratio }
import ./goal { Times }
import ./history { History }
import ./model {
  Group, all_ways_to_notice, all_ways_to_open, all_ways_to_see, expected_at_least, factorial,
  longest_record, split_seeing, split_tail,
}
import ./percent { Percent, ReducedChance, certain, reduce }
import ./ratio { Ratio }
import ./spread { Spread, factors_to_common_scale }

// `parts[n] / scale` readers would see the sponsor often enough, if there were n more placements
// that are sure to be noticed.
pub type Outlook {
  pub readonly parts: List<Integer>,
  pub readonly scale: Integer,
  pub readonly groups: ProofOnly<List<Group>>,
  pub readonly times: ProofOnly<Times>,
  pub readonly chances: ProofOnly<List<Percent>>,
}
  claim @scale.value() > 0 and are_parts_of(@parts, @scale.value(), @groups, @chances, @times)

// Starts with no placements, and with room to add this many.
pub fn Outlook.new(history: History, times: Times, room: Size) -> Outlook {
  claim result.groups == history.groups.entry_list() and result.times == times
  claim result.chances == [] and result.parts.size == room + 1

  forecaster = Forecaster(history, room)
  spec groups = history.groups.entry_list()
  var parts = List<Integer>(), scale = Integer.from_int(1)
  for draws, opens in forecaster.opens {
    invariant parts.size == draws and scale.value() > 0

    // The parts so far stay right as their common scale grows.
    invariant are_parts_of(parts, scale.value(), groups, [], times)

    often = opens.at_least(times)
    proof opening_often_is_exact(opens, groups, draws, times)
    factors = factors_to_common_scale(scale, often.denominator)
    spec before = parts
    parts = parts.map(part => part.mul(factors.0))
    parts.push(often.numerator.mul(factors.1))
    proof one_more_part(
      before,
      parts,
      scale.value(),
      as_ratio(often),
      factors.0.value(),
      factors.1.value(),
      groups,
      times,
    )
    scale = scale.mul(factors.0)
  }

  Outlook {
    parts,
    scale,
    groups: proof_only(groups),
    times: proof_only(times),
    chances: proof_only([]),
  }
}

// The new placement is either missed, which changes nothing, or is one more that's noticed. The
// work is in proportion to the room that's kept for adding others.
pub fn Outlook.after_placement(self, chance: Percent, room: Size) -> Outlook {
  require room + 1 < @parts.size
  claim result.groups == @groups and result.times == @times
  claim result.chances == @chances + [chance] and result.parts.size == room + 1

  reduced = reduce(chance)
  misses = reduced.out_of - reduced.sees
  parts = List.filled_by(
    room + 1,
    n => @parts[n].mul_int(misses).add(@parts[n + 1].mul_int(reduced.sees)),
  )
  proof placing_is_exact(self, parts, chance, reduced)
  Outlook {
    parts,
    scale: @scale.mul_int(reduced.out_of),
    groups: @groups,
    times: @times,
    chances: proof_only(@chances + [chance]),
  }
}

// Returns how many readers are expected to see the placements so far often enough.
pub fn Outlook.readers(self) -> Fraction {
  claim as_ratio(result)
    .is_equal_to(expected_at_least(@groups, longest_record(@groups), @chances, @times))

  proof nothing_more_is_noticed(@groups, @chances, @times)
  Fraction { numerator: @parts[0], denominator: @scale }
}
