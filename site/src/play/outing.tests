import ../rules/line { Pass }
import ../rules/flying { fly_to }

// Flies the player's turn straight ahead, with a flare if it's to land on the oak.
fn Outing.fly_straight(edit self, flares: Bool) {
  @hurry()
  while @turn.phase != :down {
    @run(0.02, Controls { pitch: if flares and @turn.flight.glider.z > 52.0 { 1.0 } else { 0.0 } })
  }
}

fn Outing.letters(self) -> List<Int> { @contest?.entrants.map(entrant => entrant.letters) else [] }

test "a line that's set is the one that the next rival is shown and judged by" (seed: u8) {
  var outing = Outing.contest_in(:bluebell_ride, 0)
  outing.fly_straight(true)
  expect outing.verdict == :line_set and outing.turn.challenge is none

  outing.next_turn(seed)
  expect outing.turn.flight.squirrel == :pip and outing.verdict is none
  expect outing.turn.challenge?.line.words()
    == "left of the birch, under the beech bough and onto the oak"

  // However long the result stays on the screen, it costs one letter at most.
  outing.hurry()
  for _ in 0..10 { outing.run(1.0, Controls {}) }
  is_match = outing.turn.flight.line()?.landing == :oak
    and outing.turn.flight.passes.has(Pass { way: :left, tree: :birch })
    and outing.turn.flight.passes.has(Pass { way: :under, tree: :beech })
  expect outing.letters() == [0, if is_match { 0 } else { 1 }, 0]
}

test "a flight can't be left behind in the air, or before it has been judged" {
  var outing = Outing.contest_in(:bluebell_ride, 0)
  outing.hurry()
  outing.run(1.0, Controls {})
  outing.next_turn(0)
  expect outing.turn.phase == :flying

  outing.fly_straight(true)
  outing.next_turn(0)
  outing.hurry()
  outing.next_turn(0)
  expect outing.turn.phase == :down and outing.turn.flight.squirrel == :pip
}

test "practice is never judged" {
  var outing = Outing.for_fun(:bluebell_ride, :you, Challenge.from(fly_to(:oak, :you)), 0)
  outing.fly_straight(false)
  expect outing.verdict is none and outing.contest is none
}
