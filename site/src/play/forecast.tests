import ../support/flying { fly_to }

fn line_to(tree: Species) -> Challenge {
  Challenge.from(fly_to(tree, :you)) else panic("it didn't land")
}

fn coasted_to(z: F64) -> Flight {
  var flight = Flight(:bluebell_ride, :you, 0.0)
  while flight.glider.z < z { flight.advance(Controls {}) }
  flight
}

test "a forecast comes true" {
  var flight = coasted_to(51.0)
  for place in forecast(flight, 1.0, ticks: 130) {
    expect not flight.is_over()
    flight.advance(Controls { pitch: 1.0 })
    expect flight.glider.position() == place
  }

  expect flight.ending == some(:landed(:oak))
}

test "the cue to flare comes with most of a second to spare, and goes when it's too late" {
  expect cue_for(coasted_to(44.0), 0.0, none) is none
  expect cue_for(coasted_to(48.0), 0.0, none) == some(:flare(:oak))
  expect cue_for(coasted_to(54.0), 0.0, line_to(:oak)) == some(:flare(:oak))
  expect cue_for(coasted_to(56.0), 0.0, line_to(:oak)) == some(:trunk_ahead(:oak))
}

test "the player is never told to land on a tree that would miss the challenge" {
  expect cue_for(coasted_to(52.0), 0.0, line_to(:elm)) == some(:trunk_ahead(:oak))
}

// Holds each bank and pitch for its number of ticks.
fn steered(take flight: Flight, moves: [(Int, F64, F64)]) -> Flight {
  for (ticks, bank, pitch) in moves {
    for _ in 0..ticks { flight.advance(Controls { bank, pitch }) }
  }

  flight
}

test "the player isn't told to flare while that would leave out a pass" {
  so_far =
    steered(Flight(:moth_wood, :you, 0.05), [(60, 0.0, 0.0), (30, -1.0, 0.0), (50, 0.0, 0.0)])
  swerved = steered(so_far, [(15, 1.0, 0.0), (30, -1.0, 1.0), (300, 0.0, 1.0)])
  challenge = Challenge.from(swerved) else panic("it didn't land")
  expect challenge.line.words() == "left of the spruce and onto the birch"
  expect steered(so_far, [(300, 0.0, 1.0)]).line()?.words() == "straight onto the birch"
  expect cue_for(so_far, 0.0, challenge) is not some(:flare(_))
}

test "a used line is only warned of when it's being set, and not when it's being matched" {
  challenge = line_to(:oak)
  used = [UsedLine { line: challenge.line, setter: :pip }]
  expect cue_for(coasted_to(44.0), 0.0, none, used: used) is none
  expect cue_for(coasted_to(52.0), 0.0, none, used: used) == some(:used_line)
  expect cue_for(coasted_to(52.0), 0.0, challenge, used: used) == some(:flare(:oak))

  others = [UsedLine { line: line_to(:elm).line, setter: :pip }]
  expect cue_for(coasted_to(52.0), 0.0, none, used: others) == some(:flare(:oak))
}
