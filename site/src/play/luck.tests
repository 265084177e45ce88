test "each turn gets a seed of its own" with Luck = Dice {} {
  expect Set.of(List.filled_by(20, _ => Luck.seed())).size >= 19
}
