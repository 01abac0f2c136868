// A rate card: the single slots that a writer sells, and the mixes that can be made of them.
import ./packages { Money, Package, Price }
import ./percent { Percent }

pub const max_mixes = 1_000_000
pub const mix_name = "Best mix"

pub type Available = Int where it >= 0
pub type Most = Int where it >= 1

// The price and the chance are those of one placement.
pub data Slot { name: Text, price: Price, chance: Percent, available: Available }

pub data Card { slots: List<Slot>, most_placements: Size }

// The position on the card of each placement's slot, in the card's order. So `[0, 2, 2]` takes one
// of the first slot and two of the third.
pub type Mix = List<Size>

// Each placement needs its own issue, and the writer may want fewer still.
pub fn Card.new(take slots: List<Slot>, issues: Size, most: Most?) -> Card {
  claim result.slots == old slots and result.most_placements <= issues
  claim every placements in 0..=issues {
    (placements <= result.most_placements) == (most is not some(limit) or placements <= limit)
  }

  Card { slots, most_placements: min(issues, most else issues) }
}

pub spec fn Card.allows(self, mix: [Size]) -> Bool {
  1 <= mix.size <= @most_placements
    and (every i in 1..mix.size { mix[i - 1] <= mix[i] })
    and (every at in mix { at < @slots.size })
    and every at, slot in @slots { mix.count_of(at) <= slot.available }
}

pub spec fn Card.chances_of(self, mix: [Size]) -> [Percent] {
  mix.map(at => if at < @slots.size { @slots[at].chance } else { 0 })
}

// The sum of the placements' prices, in cents.
pub spec fn Card.cost_of(self, mix: [Size]) -> Int {
  mix.sum(at => if at < @slots.size { @slots[at].price.units } else { 0 })
}

// This may be more than a Price can hold.
pub fn Card.cents_for(self, mix: [Size]) -> i128 {
  proved require @allows(mix)
  claim result == @cost_of(mix)

  mix.sum(at => i128(@slots[at].price.units))
}

// No mix that costs this much or less has more placements than this.
pub fn Card.most_placements_for(self, cents: i128) -> i128 {
  proved require cents >= 0
  claim result >= 0
  claim every mix: Mix {
    if @allows(mix) and @cost_of(mix) <= cents { mix.size <= result }
  }

  var most: i128 = 0
  for at, slot in @slots {
    invariant most >= 0 and every mix: Mix {
      if @allows(mix) and @cost_of(mix) <= cents { mix.count(each => each < at) <= most }
    }

    price = slot.price.units
    taken = if price == 0 { i128(slot.available) } else { min(i128(slot.available), cents / price) }
    prove every mix: Mix {
      if @allows(mix) and @cost_of(mix) <= cents {
        mix.count(each => each < at + 1) <= most + taken
      }
    } by {
      one_more_slot(self, mix, at)
    }

    most += taken
  }

  most
}

proof fn one_more_slot(card: Card, mix: [Size], at: Size) {
  require at < card.slots.size
  decreases mix.size
  claim mix.count(each => each < at + 1) == mix.count(each => each < at) + mix.count_of(at)
  claim mix.count_of(at) * card.slots[at].price.units <= card.cost_of(mix)

  if mix.size > 0 { one_more_slot(card, mix[..mix.size - 1], at) }
}

// Returns none if the mix costs more than a package can.
pub fn Card.package_for(self, mix: [Size]) -> Package? {
  proved require @allows(mix)
  claim (result is none) == (@cost_of(mix) > Int.max_value())
  claim if result is some(package) {
    package.price.units == @cost_of(mix) and package.chances == @chances_of(mix)
  }

  price = Money.units(try Int.of(@cents_for(mix)))
  Package { name: mix_name, price, chances: mix.map(at => @slots[at].chance) }
}

// Stops counting at the limit, so it's quick however many mixes there are.
pub fn Card.allows_more_than(self, limit: Size) -> Bool {
  // `by_size[n]` is how many ways there are to take n placements from the slots so far.
  var by_size = List.filled(@most_placements + 1, 0), mixes = 0
  by_size[0] = 1
  for slot in @slots {
    for size in reverse 0..@most_placements {
      if by_size[size] == 0 { continue }
      for taken in 1..=min(slot.available, @most_placements - size) {
        by_size[size + taken] += by_size[size]
        mixes += by_size[size]
        if mixes > limit { return true }
      }
    }
  }

  false
}
