// Where a turn's seed comes from. This is a port so that a test can choose how the rivals will fly.
pub port Luck {
  seed() -> Int
}

pub data Dice {}

pub Dice is Luck {
  fn seed(self) -> Int { Random.below(1_000_000) }
}
