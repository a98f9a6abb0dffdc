// Chooses which holes a new practice has. It's a port so that the tests can know them.
pub port Dice {
  roll() -> u32
}

pub data FairDice {}

pub FairDice is Dice {
  fn roll(self) -> u32 { u32(Random.below(1 << 32)) }
}
