import ../support/flying { coast, fly_to }

fn oak_challenge() -> Challenge {
  Challenge.from(fly_to(:oak, :you)) else panic("it didn't land")
}

fn marks(challenge: Challenge, attempt: Flight) -> List<Mark> {
  challenge.line.passes.map(pass => mark_pass(pass, attempt))
    + [mark_landing(challenge.line, attempt)]
}

test "a flight that wasn't completed sets no challenge" {
  expect Challenge.from(coast(:you)) is none
  expect Challenge.from(Flight(:bluebell_ride, :you, 0.0)) is none
}

test "a different squirrel on a different path can meet a challenge" {
  expect oak_challenge().is_met_by(fly_to(:oak, :bramble, aim: -0.2, flare_gap: 9.0))
}

test "every pass and no landing isn't enough" {
  expect not oak_challenge().is_met_by(coast(:pip))
  expect marks(oak_challenge(), coast(:pip)) == [:made, :made, :missed]
}

test "nothing is marked before the leap" {
  expect marks(oak_challenge(), Flight(:bluebell_ride, :pip, 0.0)) == [:ahead, :ahead, :ahead]
}

test "the list is all ticked just when the challenge is met" {
  challenge = oak_challenge()
  var met = 0
  for target in [line.Species.oak, :elm, :larch] {
    for aim in -5..=5 {
      attempt = fly_to(target, :conker, aim: F64(aim) / 10.0)
      expect marks(challenge, attempt).all(mark => mark == :made) == challenge.is_met_by(attempt)
      if challenge.is_met_by(attempt) { met += 1 }
    }
  }

  expect 0 < met < 33
}
