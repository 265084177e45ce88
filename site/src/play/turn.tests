fn played_out(take turn: Turn, frame_seconds: F64, controls: Controls) -> Flight {
  while turn.phase != :down { turn.run(frame_seconds, controls) }
  turn.flight
}

fn players_turn() -> Turn { Turn(:bluebell_ride, :you, none, 0) }

test "the player waits on the perch, and can only aim so far" {
  var turn = players_turn()
  turn.run(60.0, Controls { bank: -1.0 })
  expect turn.phase == :perched and turn.aim == -widest_aim
  turn.leap()
  expect turn.flight.glider.heading == -widest_aim
}

test "a second leap doesn't start the flight again, and the player can't be skipped" {
  var turn = players_turn()
  turn.leap()
  turn.run(1.0, Controls {})
  before = copy turn
  turn.leap()
  turn.skip()
  expect turn == before and turn.flight.glider.z > 4.0
}

test "a rival's flight is the same at any frame rate, skipped, or with the player's keys held" (
  rival: Rival,
  seed: u8,
) {
  set_time_limit(120s)
  var turn = Turn(:amber_hollow, rival.squirrel, none, seed)
  watched = played_out(turn, 1.0 / 144.0, Controls {})
  expect played_out(turn, 0.1, Controls { bank: 1.0, pitch: -1.0 }) == watched
  turn.skip()
  expect turn.flight == watched

  // It's also the flight that the rival's plan was checked against.
  expect watched == pilot_for(rival, :amber_hollow, none, seed).fly(:amber_hollow, rival.squirrel)
}

test "a replay is the very flight at any frame rate, skipped, or with the player's keys held" (
  squirrel: Squirrel,
  seed: u8,
) {
  set_time_limit(120s)
  first = pilot_for(:wisp, :moth_wood, none, seed).fly(:moth_wood, squirrel)
  var turn = Turn.replay_of(Challenge.from(first) else return)
  expect played_out(turn, 1.0 / 144.0, Controls {}) == first
  expect played_out(turn, 0.1, Controls { bank: 1.0, pitch: -1.0 }) == first
  turn.skip()
  expect turn.flight == first
}
