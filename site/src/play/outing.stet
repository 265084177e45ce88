// The turn on the screen, and the contest or other mode that it belongs to. Keeping the two in one
// value lets the claims say that they never get out of step.
import ../rules/air { Controls }
import ../rules/challenge { Challenge }
import ../rules/contest { Contest, Scorecard, Verdict }
import ../rules/flight { Flight }
import ../rules/squirrel { Squirrel }
import ../rules/wood { Wood }
import ./feat { Feat }
import ./kept { Kept, Progress }
import ./landing { Landing }
import ./meet { rivals_in }
import ./mode { Mode, Origin }
import ./turn { Turn, follows }
import ./win { Win }

pub type Outing {
  pub readonly turn: Turn,
  pub readonly mode: Mode,
  // What the contest made of this turn, once it's down.
  pub readonly verdict: Verdict? = none,
  // The contest as it stood when this turn began.
  opening: ProofOnly<Contest?>,
}
  // Watch is always a replay, and nothing else is.
  claim (@mode is :watch(_, _)) == @turn.is_replay()

  // The squirrel and the lines on the screen are those that the contest asked for.
  claim if @opening is some(opening) { is_turn_in(@turn, opening) }

  // The contest is as the turn found it, or else has judged the flight on the screen just once.
  claim if @verdict is some(verdict) {
    @turn.phase == :down
      and @opening is some(opening)
      and @contest() is some(contest)
      and if judged(opening, @turn.flight) returns judgment {
        identical((contest, verdict), judgment)
      }
  } else {
    identical(@contest(), @opening)
  }

  // The verdict is about the challenge on the screen.
  claim if @verdict is some(verdict) and @turn.challenge is some(challenge) {
    verdict == (if challenge.is_met_by(@turn.flight) { Verdict.matched } else { Verdict.missed })
  }

  // A setter who is told to try again has used their first try, and nothing else has changed.
  claim if @verdict == some(:try_again) {
    @opening is some(before) and @contest() is some(after) and spends_first_try(before, after)
  }

  // A contest is always against its wood's own rivals.
  claim if @contest() is some(contest) { contest.has_rivals(rivals_in(contest.wood)) }

spec fn is_turn_in(turn: Turn, contest: Contest) -> Bool {
  not contest.is_over()
    and not turn.is_replay()
    and turn.flight.wood == contest.wood
    and turn.flight.squirrel == contest.up_next()
    and identical(turn.challenge, contest.challenge)
    and turn.used == contest.used
}

spec fn spends_first_try(before: Contest, after: Contest) -> Bool {
  before.challenge is none
    and not before.is_second_try
    and after.challenge is none
    and not after.is_over()
    and after.scorecard() == Scorecard { ..before.scorecard(), is_second_try: true }
}

fn judged(take contest: Contest, flight: Flight) -> (Contest, Verdict) {
  proved require not contest.is_over(), flight.is_over()
  proved require flight.squirrel == contest.up_next(), flight.wood == contest.wood

  verdict = contest.judge(flight)
  (contest, verdict)
}

pub fn Outing.contest(self) -> read Contest? {
  if @mode is :contest(contest) { contest } else { none }
}

// A turn that counts for nothing.
fn for_fun(
  take mode: Mode,
  wood: Wood,
  squirrel: Squirrel,
  challenge: Challenge?,
  seed: Int,
) -> Outing {
  proved require mode is :demonstration | :practice | :fly(_, _)
  require if challenge is some(set) { set.flight.wood == wood }
  claim result.contest() is none and not result.turn.is_replay()

  Outing { turn: Turn(wood, squirrel, challenge, seed), mode, opening: proof_only(none) }
}

pub fn Outing.demonstration(wood: Wood, rival: Squirrel, seed: Int) -> Outing {
  for_fun(:demonstration, wood, rival, none, seed)
}

pub fn Outing.practice(wood: Wood, challenge: Challenge?, seed: Int) -> Outing {
  for_fun(:practice, wood, :you, challenge, seed)
}

pub fn Outing.flying(feat: Feat, origin: Origin, seed: Int) -> Outing {
  for_fun(:fly(feat, origin), feat.wood(), :you, copy feat.challenge, seed)
}

pub fn Outing.watching(feat: Feat, origin: Origin) -> Outing {
  claim result.contest() is none and not result.turn.is_players()

  turn = Turn.replay_of(feat.challenge)
  Outing { turn, mode: :watch(feat, origin), opening: proof_only(none) }
}

pub fn Outing.contest_in(wood: Wood, seed: Int) -> Outing {
  claim result.contest() is some(contest) and identical(contest, Contest(wood, rivals_in(wood)))

  next_in(Contest(wood, rivals_in(wood)), seed)
}

fn next_in(take contest: Contest, seed: Int) -> Outing {
  proved require not contest.is_over(), contest.has_rivals(rivals_in(contest.wood))

  turn = Turn(contest.wood, contest.up_next(), contest.challenge, seed, used: contest.used)
  Outing { turn, opening: proof_only(some(contest)), mode: :contest(contest) }
}

// What the browser has to keep, for a reload to change nothing that has happened.
pub fn Outing.to_keep(self) -> Kept? {
  claim (result is not none) == (@contest() is some(contest) and not contest.is_over())
  claim if result is some(kept) { identical(some(kept.contest), @contest()) }

  contest = try @contest()
  if contest.is_over() { return none }
  progress: Progress = if @verdict is not none {
    :not_begun
  } else if @turn.is_players() and @turn.phase != :perched {
    :player_leapt
  } else {
    :begun(@turn.seed)
  }

  Kept(contest, progress)
}

// The seed is only for a turn that hadn't begun.
pub fn Outing.carry_on(kept: Kept, seed: Int) -> Outing {
  claim identical(result.contest(), some(kept.contest)) and result.verdict is none

  var outing = next_in(kept.contest, if kept.progress is :begun(first) { first } else { seed })
  if kept.progress == :player_leapt { outing.turn.interrupt() }
  outing
}

// What a reload does to a contest, at any moment of it.
pub proof fn reload_is_fair(before: Outing, seed: Int) {
  spec after = before.to_keep().map(kept => Outing.carry_on(kept, seed))

  // Nobody's letters, tries or lines change, so a flight that was judged isn't flown again.
  claim if after is some(outing) { identical(outing.contest(), before.contest()) }

  // A player who had leapt gets no new flight, but one that's down and didn't land. Any other turn
  // starts from the perch, and one that had begun has the seed that it had.
  claim if after is some(outing) {
    is_open = before.verdict is none
    if is_open and before.turn.flight.squirrel == :you and before.turn.phase != :perched {
      outing.turn.phase == :down and outing.turn.flight.line() is none
    } else {
      outing.turn.phase == :perched and (not is_open or outing.turn.seed == before.turn.seed)
    }
  }
}

// The player leaps, or a rival's flight or a replay is skipped.
pub fn Outing.hurry(edit self) {
  claim identical(@contest(), old @contest()) and @verdict == old @verdict
  claim follows(@turn, old @turn)

  // It never flies the player's turn for them.
  claim if @turn.flight.squirrel == :you and not @turn.is_replay() {
    @turn.phase != :perched and @turn.flight.trail.size == old @turn.flight.trail.size
  } else {
    @turn.phase == :down
  }

  if @turn.is_players() { @turn.leap() } else { @turn.skip() }
}

// What came of some time passing. The landing is only ever the player's own.
pub data News { landing: Landing? = none, verdict: Verdict? = none, win: Win? = none }

// Lets time pass, and has the contest judge a flight that has ended. A landing, a verdict or a win
// is reported by the call that it happens in, and by no later one.
pub fn Outing.run(edit self, seconds: F64, controls: Controls) -> News {
  claim identical(@opening, old @opening) and follows(@turn, old @turn)
  claim (@verdict is not none) == (@contest() is not none and @turn.phase == :down)
  claim identical(result.landing, if old @turn.phase == :down { none } else { Landing.from(@turn) })
  claim result.verdict == (if old @verdict is none { @verdict } else { none })
  claim result.win?.wood
    == (if old @verdict is none and @contest() is some(contest) and contest.is_won() {
      some(contest.wood)
    } else {
      none
    })

  was_down = @turn.phase == :down
  @turn.run(seconds, controls)
  if @turn.phase != :down or @verdict is not none { return News {} }
  landing = if was_down { none } else { Landing.from(@turn) }
  opening = @contest() else return News { landing }
  (contest, verdict) = judged(opening, @turn.flight)
  win = Win.from(contest)
  @mode = :contest(contest)
  @verdict = verdict
  News { landing, verdict, win }
}

// Moves a contest on to its next turn. No flight can be left behind until it has been judged.
pub fn Outing.next_turn(edit self, seed: Int) {
  claim identical(@contest(), old @contest())
  claim if old @verdict is not none and @contest() is some(contest) and not contest.is_over() {
    @verdict is none and @turn.phase == :perched
  } else {
    identical(self, old self)
  }

  contest = @contest() else return
  if @verdict is not none and not contest.is_over() { self = next_in(contest, seed) }
}

// A contest never takes a flight back, so there the player has to have a second try to go back for.
pub fn Outing.can_go_back(self) -> Bool {
  claim if result { @turn.is_players() and @turn.phase != :perched }
  claim if @contest() is none and @turn.is_players() and @turn.phase != :perched { result }

  if not @turn.is_players() or @turn.phase == :perched { return false }
  contest = @contest() else return true
  if @verdict is some(verdict) { return verdict == :try_again }
  @turn.phase == :flying and contest.challenge is none and not contest.is_second_try
}

// Puts the player back on the perch, aimed as they leapt.
pub fn Outing.go_back(edit self) {
  claim if not old @can_go_back() { identical(self, old self) }

  // It's a new turn in the same wood and against the same line, with nothing else but the aim.
  claim if old @can_go_back() {
    @turn.is_players()
      and @turn.phase == :perched
      and @verdict is none
      and @turn.flight.wood == old @turn.flight.wood
      and identical(@turn.challenge, old @turn.challenge)
      and identical(@turn.aim, old @turn.aim)
      and @turn.flight.passes.is_empty()
      and Landing.from(@turn) is none
  }

  // It never saves a letter, undoes a line or gives an extra try. All that it can do to a contest
  // is to go from the player's first try at setting to their second.
  claim (@contest() is none) == (old @contest() is none)
  claim if old @can_go_back() and old @opening is some(before) {
    @contest() is some(after) and spends_first_try(before, after)
  }

  if not @can_go_back() { return }
  (wood, aim, seed) = (@turn.flight.wood, @turn.aim, @turn.seed)
  self = match @mode {
    :contest(contest) if @verdict is not none => next_in(contest, seed)

    // A try that's left in the air didn't land, just as after a reload.
    :contest(contest) => next_in(judged(contest, Flight.interrupted(wood, :you)).0, seed)
    else => for_fun(@mode, wood, :you, copy @turn.challenge, seed)
  }

  @turn.aim_at(aim)
}
