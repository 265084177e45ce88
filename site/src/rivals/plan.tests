import ../rules/line { Pass }
import ../support/flying { fly_to }

fn set_line(rival: Rival, wood: Wood, seed: Int) -> Challenge? {
  Challenge.from(pilot_for(rival, wood, none, seed).fly(wood, rival.squirrel))
}

// Ten tries by one rival in each wood, less those that didn't land.
fn lines_by(rival: Rival) -> List<Challenge> {
  Wood.all.flat_map(
    wood => List.filled_by(10, seed => set_line(rival, wood, seed)).filter_map(it => it)
  )
}

fn count_matches(rival: Rival, challenges: [Challenge]) -> Int {
  var matches = 0
  for seed, challenge in challenges {
    wood = challenge.flight.wood
    attempt = pilot_for(rival, wood, challenge, 100 + seed).fly(wood, rival.squirrel)
    if challenge.is_met_by(attempt) { matches += 1 }
  }

  matches
}

test "a rival nearly always lands a line of its own, and doesn't keep to a few" {
  set_time_limit(120s)
  for rival in Rival.all {
    challenges = lines_by(rival)
    expect challenges.size >= 27
    expect Set.of(challenges.map(challenge => challenge.line)).size >= 12
  }
}

test "a daring rival sets longer lists than a timid one" {
  set_time_limit(120s)
  timid = lines_by(:bramble).sum(challenge => challenge.line.passes.size)
  expect lines_by(:wisp).sum(challenge => challenge.line.passes.size) > timid * 3 / 2
}

test "skill tells, but anyone can match a line and anyone can fumble one" {
  set_time_limit(120s)
  challenges = lines_by(:tansy)
  for rival in Rival.all {
    expect 3 < count_matches(rival, challenges) < challenges.size
  }

  expect count_matches(:sorrel, challenges) >= count_matches(:pip, challenges) + 5
}

test "a squirrel of the player's weight can follow most of the hardest lines" {
  set_time_limit(120s)
  challenges = lines_by(:wisp)
  followed = challenges.count(challenge => {
    challenge.is_met_by(
      Pilot { course: Course.watched(challenge) }.fly(challenge.flight.wood, :you)
    )
  })

  expect followed >= challenges.size * 3 / 4
}

test "a light rival doesn't set a line over a bough that's too high for the player" {
  set_time_limit(120s)
  for seed in 0..60 {
    challenge = set_line(:pip, :bluebell_ride, seed) else continue
    expect not challenge.line.passes.has(Pass { way: :over, tree: :beech })
  }
}

test "a good rival can match a player's line to any tree, near or far" {
  set_time_limit(120s)
  for tree in Wood.bluebell_ride.trees() {
    flights = List.filled_by(41, i => fly_to(tree.species, :you, aim: F64(i - 20) / 40.0))
    challenges = flights
      .filter_map(flight => Challenge.from(flight))
      .filter(it => it.line.landing == tree.species)
    expect challenges.size >= 3
    expect count_matches(:sorrel, challenges) * 2 >= challenges.size
  }
}

test "a rival that can't think of a new line stops thinking, and loses the try" {
  set_time_limit(120s)
  var used = List<UsedLine>(), times_stumped = 0
  for seed in 0..400 {
    pilot = pilot_for(:bramble, :bluebell_ride, none, seed, used: used)
    if pilot == out_of_ideas(:bramble, :bluebell_ride) { times_stumped += 1 }
    line = pilot.fly(:bluebell_ride, :bramble).line() else continue
    expect not used.any(it => it.line == line)
    used.push(UsedLine { line, setter: :bramble })
  }

  expect used.size >= 40 and times_stumped > 0
}

test "no rival lands when it's out of ideas" {
  for wood in Wood.all {
    for rival in Rival.all {
      expect out_of_ideas(rival, wood).fly(wood, rival.squirrel).line() is none
    }
  }
}
