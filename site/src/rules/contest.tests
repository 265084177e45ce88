import ./flying { coast, fly_to }

fn trio() -> Contest { Contest(:bluebell_ride, [:pip, :bramble]) }

fn Contest.land(edit self) -> Verdict { @judge(fly_to(:oak, @up_next())) }

fn Contest.crash(edit self) -> Verdict { @judge(coast(@up_next())) }

fn Contest.letters(self) -> List<Int> { @entrants.map(entrant => entrant.letters) }

test "everyone attempts the player's line, and then the first rival sets one" {
  var contest = trio()
  expect contest.land() == :line_set and contest.up_next() == :pip
  expect contest.crash() == :missed and contest.up_next() == :bramble
  expect contest.land() == :matched
  expect contest.letters() == [0, 1, 0]
  expect contest.entrants.map(entrant => entrant.lines_matched) == [0, 0, 1]
  expect contest.up_next() == :pip and contest.challenge is none
}

test "a fine landing on the wrong tree is a miss" {
  var contest = trio()
  _ = contest.land()
  elsewhere = fly_to(:aspen, :pip, aim: 0.16)
  expect elsewhere.line() is not none
  expect contest.judge(elsewhere) == :missed
}

test "each setter gets two tries, and no letter for failing" {
  var contest = trio()
  expect contest.crash() == :try_again and contest.up_next() == :you
  expect contest.crash() == :turn_lost and contest.up_next() == :pip
  expect contest.crash() == :try_again and contest.up_next() == :pip
  expect contest.letters() == [0, 0, 0]
}

test "a rival with four letters is skipped, and the last one in wins" {
  var contest = trio()
  while contest.entrants[1].is_in() {
    _ = if contest.up_next() == :pip { contest.crash() } else { contest.land() }
  }

  expect contest.letters() == [0, 4, 0] and not contest.is_over()
  while not contest.is_over() {
    expect contest.up_next() != :pip
    _ = if contest.up_next() == :you { contest.land() } else { contest.crash() }
  }

  expect contest.letters() == [0, 4, 4] and contest.is_won()
}

test "the contest is lost as soon as the player is out" {
  var contest = trio()
  while not contest.is_over() {
    _ = if contest.up_next() == :you { contest.crash() } else { contest.land() }
  }

  expect contest.letters() == [4, 0, 0] and not contest.is_won()
}

expect penalty_word.size == letters_to_lose
