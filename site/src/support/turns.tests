// Turns and whole contests, played without a page.
import random
import ../play/meet { rivals_in }
import ../play/outing { Outing }
import ../rivals/plan { pilot_for }
import ../rivals/rival { Rival }
import ../rules/air { Controls }
import ../rules/contest { Contest, Verdict }
import ../rules/flight { Flight }
import ../rules/wood { Wood }

// Flies the player's turn straight ahead, with a flare if it's to land on the oak.
pub fn fly_straight(edit outing: Outing, flares: Bool) {
  outing.hurry()
  while outing.turn.phase != :down {
    _ = outing.run(0.02, Controls {
      pitch: if flares and outing.turn.flight.glider.z > 52.0 { 1.0 } else { 0.0 },
    })
  }
}

pub data Played { flight: Flight, was_setting: Bool, verdict: Verdict }

// Plays a contest with ordinary luck, for a player who steers as well as this rival does. It
// returns the finished contest, and each of its turns.
pub fn play_out(wood: Wood, skill: Rival, edit rng: random.Rng) -> (Contest, List<Played>) {
  var contest = Contest(wood, rivals_in(wood)), turns = List<Played>()
  while not contest.is_over() {
    (flyer, seed) = (contest.up_next(), rng.below(1_000_000))
    pilot = pilot_for(Rival.of(flyer) else skill, wood, contest.challenge, seed, used: contest.used)
    (flight, was_setting) = (pilot.fly(wood, flyer), contest.challenge is none)
    verdict = contest.judge(flight)
    turns.push(Played { flight, was_setting, verdict })
  }

  (contest, turns)
}
