// Chooses which holes a new oak or practice has.
import ./rules/game { OakNumber }

pub fn any_oak() -> OakNumber { 1 + Random.below(999_999) }

// No address names a practice's holes, so they come from a port, and the tests can know them.
pub port Dice {
  roll() -> u32
}

pub data FairDice {}

pub FairDice is Dice {
  fn roll(self) -> u32 { u32(Random.below(1 << 32)) }
}
