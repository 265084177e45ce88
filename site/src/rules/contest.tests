import ../rivals/plan { pilot_for }
import ../support/flying { coast, fly_to, round_the_birch }

fn trio() -> Contest { Contest(:bluebell_ride, [:pip, :bramble]) }

// Matches the line if there is one, and otherwise sets a new one.
fn Contest.land(edit self) -> Verdict {
  for seed in 0..100 {
    flight = pilot_for(:conker, @wood, @challenge, seed).fly(@wood, @up_next())
    line = flight.line() else continue
    if @challenge?.is_met_by(flight) else @used.all(it => it.line != line) { return @judge(flight) }
  }

  panic("there's no such line")
}

fn Contest.land_on_oak(edit self) -> Verdict { @judge(fly_to(:oak, @up_next())) }

fn Contest.crash(edit self) -> Verdict { @judge(coast(@up_next())) }

fn Contest.letters(self) -> List<Int> { @entrants.map(entrant => entrant.letters) }

test "everyone attempts the player's line, and then the first rival sets one" {
  var contest = trio()
  expect contest.land() == :line_set and contest.up_next() == :pip
  expect contest.crash() == :missed and contest.up_next() == :bramble
  expect contest.land() == :matched
  expect contest.letters() == [0, 1, 0]
  expect contest.entrants.map(entrant => entrant.lines_matched) == [0, 0, 1]
  expect contest.up_next() == :pip and contest.challenge is none
}

test "a fine landing on the wrong tree is a miss" {
  var contest = trio()
  _ = contest.land_on_oak()
  elsewhere = fly_to(:aspen, :pip, aim: 0.16)
  expect elsewhere.line() is not none
  expect contest.judge(elsewhere) == :missed
}

test "each setter gets two tries, and no letter for failing" {
  var contest = trio()
  expect contest.crash() == :try_again and contest.up_next() == :you
  expect contest.crash() == :turn_lost and contest.up_next() == :pip
  expect contest.crash() == :try_again and contest.up_next() == :pip
  expect contest.letters() == [0, 0, 0]
}

test "a rival with four letters is skipped, and the last one in wins" {
  var contest = trio()
  while contest.entrants[1].is_in() {
    _ = if contest.up_next() == :pip { contest.crash() } else { contest.land() }
  }

  expect contest.letters() == [0, 4, 0] and not contest.is_over()
  while not contest.is_over() {
    expect contest.up_next() != :pip
    _ = if contest.up_next() == :you { contest.land() } else { contest.crash() }
  }

  expect contest.letters() == [0, 4, 4] and contest.is_won()
}

test "the contest is lost as soon as the player is out" {
  var contest = trio()
  while not contest.is_over() {
    _ = if contest.up_next() == :you { contest.crash() } else { contest.land() }
  }

  expect contest.letters() == [4, 0, 0] and not contest.is_won()
}

// Everyone who's left matches the line with this flight, or else loses their turn to set.
fn Contest.go_round_to_player(edit self, matching: fn(Squirrel) -> Flight) {
  while @up_next() != :you {
    _ = if @challenge is none { @crash() } else { @judge(matching(@up_next())) }
  }
}

fn after_straight_line() -> Contest {
  var contest = trio()
  expect contest.land_on_oak() == :line_set
  contest.go_round_to_player(rival => fly_to(:oak, rival, flare_gap: 8.0))
  contest
}

test "a setter who repeats a line twice loses the turn, and takes no letter" {
  var contest = after_straight_line()
  expect contest.land_on_oak() == :try_again and contest.up_next() == :you
  expect contest.land_on_oak() == :turn_lost and contest.up_next() == :pip
  expect contest.letters() == [0, 0, 0] and contest.challenge is none and contest.used.size == 1

  // It doesn't matter who set it.
  expect contest.land_on_oak() == :try_again
}

test "one different pass makes a new line" {
  var contest = after_straight_line()
  expect contest.land_on_oak() == :try_again
  expect contest.judge(round_the_birch(:you)) == :line_set and contest.up_next() == :pip
  expect contest.used.map(it => it.line.words()) == [
    "left of the birch, under the beech bough and onto the oak",
    "right of the birch, under the beech bough and onto the oak",
  ]
}

expect penalty_word.size == letters_to_lose
