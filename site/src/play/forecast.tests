fn coasted_to(z: F64) -> Flight {
  var flight = Flight(:bluebell_ride, :you, 0.0)
  while flight.glider.z < z { flight.advance(Controls {}) }
  flight
}

test "a forecast comes true" {
  var flight = coasted_to(51.0)
  foreseen = forecast(flight, 1.0, ticks: 130)
  for place in foreseen.path {
    flight.advance(Controls { pitch: 1.0 })
    expect flight.glider.position() == place
  }

  expect flight.ending == foreseen.ending and flight.ending == some(:landed(:oak))
}

test "the cue to flare comes with most of a second to spare, and goes when it's too late" {
  expect cue_for(coasted_to(44.0), 0.0, none) is none
  expect cue_for(coasted_to(48.0), 0.0, none) == some(:flare(:oak))
  expect cue_for(coasted_to(54.0), 0.0, :oak) == some(:flare(:oak))
  expect cue_for(coasted_to(56.0), 0.0, :oak) == some(:trunk_ahead(:oak))
}

test "the player is never told to land on a tree that would miss the challenge" {
  expect cue_for(coasted_to(52.0), 0.0, :elm) == some(:trunk_ahead(:oak))
}
