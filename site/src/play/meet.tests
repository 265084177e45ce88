import random
import ../support/turns { play_out }

data Tally { wins: Int = 0, rivals_tries: Int = 0, rivals_repeats: Int = 0 }

fn play(contests: Int, wood: Wood, skill: Rival) -> Tally {
  var rng = random.new(1), tally = Tally {}
  for _ in 0..contests {
    (contest, turns) = play_out(wood, skill, edit rng)
    var lines = Set<Text>()
    for turn in turns {
      words = turn.flight.line()?.words() else ""
      if turn.was_setting and turn.flight.squirrel != :you {
        tally.rivals_tries += 1
        if lines.has(words) { tally.rivals_repeats += 1 }
      }

      if turn.verdict == :line_set {
        expect not lines.has(words)
        lines.add(words)
      }
    }

    if contest.is_won() { tally.wins += 1 }
  }

  tally
}

test "a middling player nearly always wins the gentle wood, and seldom the fiendish one" {
  set_time_limit(120s)
  expect play(10, :bluebell_ride, :conker).wins >= 7
  expect play(10, :moth_wood, :conker).wins <= 3
}

test "a good player usually wins the tricky wood, and can win or lose the fiendish one" {
  set_time_limit(120s)
  expect play(10, :amber_hollow, :sorrel).wins >= 6
  expect 0 < play(10, :moth_wood, :sorrel).wins < 10
}

test "in 30 contests in each wood, rivals find new lines, and the woods keep their order" {
  set_time_limit(5m)
  tallies = Wood.all.map(wood => play(30, wood, :conker))
  for tally in tallies { expect tally.rivals_repeats * 10 < tally.rivals_tries }
  expect tallies[0].wins > tallies[1].wins > tallies[2].wins
}
