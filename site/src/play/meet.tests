import random
import ../rivals/plan { pilot_for }
import ../rules/contest { Contest }

data Tally { wins: Int = 0, rivals_tries: Int = 0, rivals_repeats: Int = 0 }

// Plays contests with ordinary luck, for a player who steers as well as this rival does.
fn play(contests: Int, wood: Wood, skill: Rival) -> Tally {
  var rng = random.new(1), tally = Tally {}
  for _ in 0..contests {
    var contest = Contest(wood, rivals_in(wood)), lines = Set<Text>()
    while not contest.is_over() {
      flyer = contest.up_next()
      seed = rng.below(1_000_000)
      pilot =
        pilot_for(Rival.of(flyer) else skill, wood, contest.challenge, seed, used: contest.used)
      flight = pilot.fly(wood, flyer)
      words = flight.line()?.words() else ""
      if contest.challenge is none and flyer != :you {
        tally.rivals_tries += 1
        if lines.has(words) { tally.rivals_repeats += 1 }
      }

      if contest.judge(flight) == :line_set {
        expect not lines.has(words)
        lines.add(words)
      }
    }

    if contest.is_won() { tally.wins += 1 }
  }

  tally
}

test "a middling player nearly always wins the gentle wood, and seldom the fiendish one" {
  set_time_limit(120s)
  expect play(10, :bluebell_ride, :conker).wins >= 7
  expect play(10, :moth_wood, :conker).wins <= 3
}

test "a good player usually wins the tricky wood, and can win or lose the fiendish one" {
  set_time_limit(120s)
  expect play(10, :amber_hollow, :sorrel).wins >= 6
  expect 0 < play(10, :moth_wood, :sorrel).wins < 10
}

test "in 30 contests in each wood, rivals find new lines, and the woods keep their order" {
  set_time_limit(5m)
  tallies = Wood.all.map(wood => play(30, wood, :conker))
  for tally in tallies { expect tally.rivals_repeats * 10 < tally.rivals_tries }
  expect tallies[0].wins > tallies[1].wins > tallies[2].wins
}
