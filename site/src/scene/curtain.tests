import ../rivals/plan { pilot_for }
import ../rules/air { Controls }
import ../rules/line { Species }
import ../rules/wood { Wood }
import ../support/flying { fly_to }

test "a curtain is drawn where its pass counts" {
  var curtains = 0
  for wood in Wood.all {
    for seed in 0..4 {
      flight = pilot_for(:wisp, wood, none, seed).fly(wood, :wisp)
      challenge = Challenge.from(flight) else continue
      for pass in challenge.line.passes {
        curtain = Curtain.of(pass, challenge, flight)
        curtains += 1
        top = curtain.inner.mix(curtain.outer, 0.01) + point(0.0, curtain.above - 0.01, 0.0)
        bottom = curtain.inner.mix(curtain.outer, 0.99) - point(0.0, curtain.below - 0.01, 0.0)
        for place in [curtain.middle, top, bottom] {
          expect wood.tree(pass.tree).way_past(place) == pass.way
        }
      }
    }
  }

  expect curtains > 40
}

test "the next curtain is the first that's still ahead" {
  challenge = Challenge.from(fly_to(:oak, :you)) else panic("it didn't land")
  var attempt = Flight(:bluebell_ride, :you, 0.0)
  for (z, tree) in [(0.0, some(Species.birch)), (24.0, :beech), (42.0, none)] {
    while attempt.glider.z < z { attempt.advance(Controls {}) }
    expect next_pass(challenge, attempt)?.tree == tree
  }
}
