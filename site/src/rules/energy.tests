test "a fall of five meters from rest reaches 9.9 meters a second" {
  var energy = Energy(5000, 0)
  energy.trade(-5000, 0)
  expect (energy.height, energy.speed) == (0, 9904)
}

test "a climb stops where the speed runs out" {
  var energy = Energy(1000, 4000)
  energy.trade(50_000, 0)
  expect energy.height == 1815 and energy.speed < 100
}

test "drag can't be turned into thrust" {
  var energy = Energy(1000, 4000)
  energy.trade(0, -9_000_000)
  expect (energy.height, energy.speed) == (1000, 3999)
}

test "a glider with no speed sinks" {
  var energy = Energy(1000, 0)
  energy.trade(0, 0)
  expect energy.height == 999
}
