// A rate card: the single slots that a writer sells.
import ./packages { Price }
import ./percent { Percent }

pub type Available = Int where it >= 0

// The price and the chance are those of one placement.
pub data Slot { name: Text, price: Price, chance: Percent, available: Available }
