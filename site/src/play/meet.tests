import random
import ../rivals/plan { pilot_for }
import ../rules/contest { Contest }

// Plays ten contests with ordinary luck, for a player who steers as well as this rival does.
fn wins_in_ten(wood: Wood, skill: Rival) -> Int {
  var rng = random.new(1), wins = 0
  for _ in 0..10 {
    var contest = Contest(wood, rivals_in(wood))
    while not contest.is_over() {
      flyer = contest.up_next()
      pilot = pilot_for(Rival.of(flyer) else skill, wood, contest.challenge, rng.below(1_000_000))
      _ = contest.judge(pilot.fly(wood, flyer))
    }

    if contest.is_won() { wins += 1 }
  }

  wins
}

test "a middling player nearly always wins the gentle wood, and seldom the fiendish one" {
  set_time_limit(120s)
  expect wins_in_ten(:bluebell_ride, :conker) >= 7
  expect wins_in_ten(:moth_wood, :conker) <= 3
}

test "a good player usually wins the tricky wood, and can win or lose the fiendish one" {
  set_time_limit(120s)
  expect wins_in_ten(:amber_hollow, :sorrel) >= 6
  expect 0 < wins_in_ten(:moth_wood, :sorrel) < 10
}
