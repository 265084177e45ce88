import ../rivals/plan { pilot_for }
import ../rules/wood { Wood }

test "a gate is drawn where its pass counts" {
  var gates = 0
  for wood in Wood.all {
    for seed in 0..4 {
      flight = pilot_for(:wisp, wood, none, seed).fly(wood, :wisp)
      challenge = Challenge.from(flight) else continue
      for pass in challenge.line.passes {
        gate = gate_for(pass, challenge, flight)
        gates += 1
        top = gate.inner.mix(gate.outer, 0.01) + point(0.0, gate.above - 0.01, 0.0)
        bottom = gate.inner.mix(gate.outer, 0.99) - point(0.0, gate.below - 0.01, 0.0)
        for place in [gate.middle, top, bottom] {
          expect wood.tree(pass.tree).way_past(place) == pass.way
        }
      }
    }
  }

  expect gates > 40
}
