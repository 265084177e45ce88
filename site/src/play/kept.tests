import ../rules/air { Controls }
import ../rules/flight { Flight }
import ../support/flying { coast, fly_to, round_the_birch }

// The player has set the straight line, and Pip has missed it. Bramble has set another, which is
// the player's to match.
fn midway() -> Kept {
  var contest = Contest(:bluebell_ride, [:pip, :bramble])
  for flight in [
    fly_to(:oak, :you),
    coast(:pip),
    fly_to(:oak, :bramble, flare_gap: 8.0),
    coast(:pip),
    coast(:pip),
    round_the_birch(:bramble),
  ] {
    _ = contest.judge(flight)
  }

  Kept { contest, progress: :begun(7) }
}

test "a contest reads back as it was, with the flight of the line to match" {
  kept = midway()
  expect kept.contest.up_next() == :you and kept.contest.challenge is not none
  expect Kept.read(kept.write()) == kept
}

test "a contest that was kept before steering was rounded opens with the very same flight" {
  var flight = Flight(:bluebell_ride, :you, 0.0)
  while not flight.is_over() {
    flight.advance_exactly(Controls {
      bank: 0.004,
      pitch: if flight.glider.z > 52.0 { 1.0 } else { 0.0 },
    })
  }

  var contest = Contest(:bluebell_ride, [:pip, :bramble])
  expect contest.judge(flight) == :line_set
  expect Kept.read(Kept(contest, :not_begun).write())?.contest.challenge?.flight == flight
}

test "a contest that's cut off anywhere is refused" {
  text = midway().write()
  for size in 0..text.size by 97 { expect Kept.read(text[..size]) is none }
}

test "a contest that couldn't have been played is refused" {
  text = midway().write()
  for (from, to) in [
    // The line to match isn't the one that its flight flies.
    (`"landing":"oak"},"setter":"bramble"`, `"landing":"elm"},"setter":"bramble"`),
    (`"way":"right"`, `"way":"over"`),
    (`"pitch":1}`, `"pitch":0}`),
    (`"recording"`, `"something"`),
    (`"setter":"bramble"`, `"setter":"pip"`),
    // A line has been set twice, or by a stranger, or in another wood.
    (`"way":"left"`, `"way":"right"`),
    (`"setter":"you"`, `"setter":"wisp"`),
    (`"landing":"oak"},"setter":"you"`, `"landing":"ash"},"setter":"you"`),
    (`"wood":"bluebell_ride"`, `"wood":"moth_wood"`),
    // The scores or the turn make no sense.
    (`"squirrel":"pip"`, `"squirrel":"tansy"`),
    (`"letters":1,`, ""),
    (`"letters":1`, `"letters":5`),
    (`"letters":1`, `"letters":-1`),
    (`"you","letters":0`, `"you","letters":4`),
    (`"lines_matched":1`, `"lines_matched":3`),
    (`"flyer":0`, `"flyer":2`),
    (`"flyer":0`, `"flyer":3`),
    (`"setter":2`, `"setter":-1`),
  ] {
    expect text.contains(from)
    expect (to, Kept.read(text.replace(from, to)) is none) == (to, true)
  }
}

test "only the player can have leapt" {
  leapt = Kept { ..midway(), progress: :player_leapt }.write()
  expect Kept.read(leapt) is not none
  expect Kept.read(leapt.replace(`"flyer":0`, `"flyer":1`)) is none
}
