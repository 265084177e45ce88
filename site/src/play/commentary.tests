import ../support/flying { coast, curl_left, fly_to, round_the_birch }

fn miss(attempt: Flight) -> Text {
  challenge = Challenge.from(fly_to(:oak, :you)) else panic("it didn't land")
  expect not challenge.is_met_by(attempt)
  miss_words(challenge, attempt)
}

test "a miss is put down to the first thing that went wrong" {
  expect miss(coast(:pip, aim: 0.2)) == "Went right of the birch, and not left of the birch."
  expect miss(coast(:pip, aim: -0.2)) == "Passed too far from the birch."
  expect miss(coast(:pip)) == "Hit the oak at 8.3 m/s."
  expect miss(fly_to(:birch, :pip)) == "Landed on the birch, and not the oak."
}

test "a slow squirrel that clips a trunk isn't told to flare sooner" {
  expect ending_words(curl_left(140, 175)) == "Clipped the rowan while going by it."
}

test "a line that Bramble has set is refused in Bramble's name" {
  var contest = Contest(:bluebell_ride, [:bramble])
  for _ in 0..2 { _ = contest.judge(coast(:you)) }
  expect contest.judge(round_the_birch(:bramble)) == :line_set
  expect contest.judge(round_the_birch(:you)) == :matched
  expect contest.judge(round_the_birch(:you)) == :try_again
  expect failed_try_words(round_the_birch(:you), contest)
    == "Bramble has set that line already: right of the birch, under the beech bough and onto the oak."
}
