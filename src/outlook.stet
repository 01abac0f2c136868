// How many readers see some placements often enough, in a form that's quick to add a placement to.
// A search can then share the work between mixes that start alike.
import big { Integer }
import ./forecast { Forecaster }
import ./fraction { Fraction }
import ./goal { Times }
import ./history { History }
import ./percent { Percent, certain }
import ./spread { factors_to_common_scale }

// `parts[n] / scale` readers would see the sponsor often enough, if there were n more placements
// that are sure to be noticed.
pub type Outlook { pub readonly parts: List<Integer>, pub readonly scale: Integer }

// Starts with no placements, and with room to add this many.
pub fn Outlook.new(history: History, times: Times, room: Size) -> Outlook {
  var parts = List<Integer>(), scale = Integer.from_int(1)
  for opens in Forecaster(history, room).opens {
    often = opens.at_least(times)
    factors = factors_to_common_scale(scale, often.denominator)
    parts = parts.map(part => part.mul(factors.0))
    parts.push(often.numerator.mul(factors.1))
    scale = scale.mul(factors.0)
  }

  Outlook { parts, scale }
}

// The new placement is either missed, which changes nothing, or is one more that's noticed. The
// work is in proportion to the room that's kept for adding others.
pub fn Outlook.after_placement(self, chance: Percent, room: Size) -> Outlook {
  require room + 1 < @parts.size

  common = chance.units.gcd(certain.units)
  sees = chance.units / common
  out_of = certain.units / common
  Outlook {
    parts: List.filled_by(
      room + 1,
      n => @parts[n].mul_int(out_of - sees).add(@parts[n + 1].mul_int(sees)),
    ),
    scale: @scale.mul_int(out_of),
  }
}

// Returns how many readers are expected to see the placements so far often enough.
pub fn Outlook.readers(self) -> Fraction { Fraction { numerator: @parts[0], denominator: @scale } }
