fn hold(take glider: Glider, controls: Controls, ticks: Int, grams: Int = 140) -> Glider {
  for _ in 0..ticks { glider.glide(controls, grams) }
  glider
}

fn cruising(grams: Int = 140) -> Glider { hold(Glider.leap(0.0), Controls {}, 240, grams: grams) }

test "an easy glide goes straight, about four meters for each one that it sinks" {
  before = cruising()
  after = hold(before, Controls {}, 120)
  expect after.x == 0.0
  expect 3.9 < (after.z - before.z) / (before.height() - after.height()) < 4.6
}

test "a flare climbs, and pays for it in speed" {
  before = hold(cruising(), Controls { pitch: 1.0 }, 20)
  after = hold(before, Controls { pitch: 1.0 }, 25)
  expect after.height() > before.height() + 0.5
  expect after.speed() < before.speed() - 2.0
}

test "a dive sells height for speed" {
  easy = hold(cruising(), Controls {}, 60)
  diving = hold(cruising(), Controls { pitch: -1.0 }, 60)
  expect diving.height() < easy.height() - 1.0 and diving.speed() > easy.speed() + 1.0
}

test "banks to the left and the right are mirror images, and cost height" {
  left = hold(cruising(), Controls { bank: -1.0 }, 70)
  right = hold(cruising(), Controls { bank: 1.0 }, 70)
  expect right.x > 2.0 and left.x == -right.x
  expect right.height() < hold(cruising(), Controls {}, 70).height()
}

test "a heavy squirrel flies faster and turns more slowly than a light one" {
  light = hold(cruising(grams: 85), Controls { bank: 1.0 }, 50, grams: 85)
  heavy = hold(cruising(grams: 210), Controls { bank: 1.0 }, 50, grams: 210)
  expect heavy.speed() > light.speed() + 1.5
  expect heavy.heading < light.heading
}

test "no controls, however wild, turn a squirrel back" (aim: F64, moves: List<Controls>) {
  var glider = Glider.leap(aim)
  for controls in moves {
    before = copy glider
    glider = hold(glider, controls, 20)
    expect glider.z > before.z and glider.position().is_finite()
  }
}

test "a second's glide covers as many meters as the speed says" {
  before = cruising()
  after = hold(before, Controls {}, 60)
  expect 9.3 < after.speed() <= before.speed() < 9.6
  expect after.speed() <= (after.position() - before.position()).length() <= before.speed()
}

test "steering is rounded to the nearest hundredth, and a second rounding changes nothing" {
  expect Controls { bank: 0.123, pitch: -0.456 }.rounded() == Controls { bank: 0.12, pitch: -0.46 }
  expect Controls { bank: -7.0, pitch: F64.nan() }.rounded() == Controls { bank: -1.0, pitch: 0.0 }
  for notch in -100..=100 {
    expect Controls.at(notch, -notch).notches() == (notch, -notch)
  }
}
