// Numbers the diagrams' variables, whose order decides how large the diagrams get. They test the
// household first, then its size, and then one member at a time, from the last. Within each tier
// the newest variable comes first, so that a formula can be extended without being rebuilt.
import ./logic { Variable }
import ./script { member_limit }

pub type Tier = household | size | member(Int)

// Each tier has room for this many variables, which is more than any script can have in all.
const tier_size = 1 << 32

// `position` is how many variables were made before this one, in any tier.
pub fn numbered(tier: Tier, position: Size) -> Variable {
  rank = match tier {
    :household => member_limit + 2
    :size => member_limit + 1
    :member(member) => member
  }

  rank * tier_size + position
}

pub fn position_of(variable: Variable) -> Size { variable % tier_size }
