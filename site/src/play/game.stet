// The state of the game, and everything that changes it.
import ../rules/challenge { Challenge }
import ../rules/contest { Contest, Verdict }
import ../rules/squirrel { Squirrel }
import ../rules/wood { Wood }
import ./forecast { cue_for }
import ./input
import ./meet { meet_in }
import ./saved
import ./sound
import ./turn { Turn }

// A result waits this long, so that a late press of the flare key doesn't dismiss it.
const settling_seconds = 0.8

pub type Screen = menu | playing | paused | standings

pub var screen = Screen.menu
pub var turn = demonstration(:bluebell_ride)

// There's no contest in practice, or behind the menu.
pub var contest: Contest? = none

// What the contest made of this turn, once it's down.
pub var verdict: Verdict? = none

pub live wood = @turn.flight.wood
pub live is_player_flying = @turn.is_players() and @turn.phase == :flying
pub live is_settled = @turn.phase == :down and @turn.seconds_in_phase >= settling_seconds

pub live cue = if @is_player_flying {
  cue_for(@turn.flight, input.controls.pitch, @turn.challenge?.line.landing)
} else {
  none
}

// In practice, the player can attempt the line that they've just flown, or just attempted.
pub live line_to_rehearse = if @is_settled and @contest is none {
  @turn.challenge else Challenge.from(@turn.flight)
} else {
  none
}

fn new_turn(place: Wood, squirrel: Squirrel, challenge: Challenge?) -> Turn {
  Turn(place, squirrel, challenge, Random.below(1_000_000))
}

// Behind the menu, the wood's rivals fly for fun.
fn demonstration(place: Wood) -> Turn {
  rivals = meet_in(place).rivals
  new_turn(place, rivals[Random.below(rivals.size)].squirrel, none)
}

pub fn show_menu(place: Wood) {
  @screen = :menu
  @contest = none
  @turn = demonstration(place)
  input.let_go()
}

pub fn start_practice() {
  sound.wake()
  @screen = :playing
  start_turn()
}

pub fn start_contest() {
  sound.wake()
  @screen = :playing
  @contest = Contest(@wood, meet_in(@wood).rivals.map(rival => rival.squirrel))
  start_turn()
}

fn start_turn() {
  @verdict = none
  @turn = new_turn(@wood, @contest?.up_next() else :you, @contest?.challenge)
}

pub fn rehearse() {
  if @line_to_rehearse is some(challenge) { @turn = new_turn(@wood, :you, challenge) }
}

pub fn pass_time(seconds: F64) {
  if @screen == :paused { return }
  if @screen == :menu and Window.matches_media("(prefers-reduced-motion: reduce)") { return }
  @turn.run(seconds, input.controls)
  if @turn.phase != :down { return }

  // The Flare button goes with the flight, and so never hears the finger lift.
  input.press_flare(false)
  judge_once()
  if @screen == :menu and @turn.seconds_in_phase > 2.0 { @turn = demonstration(@wood) }
}

fn judge_once() {
  if @verdict is not none { return }
  if edit @contest is some(contest) { @verdict = contest.judge(@turn.flight) }
  if @contest?.is_won() == true { saved.award_trophy(@wood) }
}

// Does the one thing that comes next, for the main button and the space bar.
pub fn go_on() {
  if @turn.phase != :down {
    if @turn.is_players() { @turn.leap() } else { @turn.skip() }
  } else if @is_settled {
    if @contest?.is_over() == true { @screen = :standings } else { start_turn() }
  }
}

pub fn pause() {
  if @screen == :playing { @screen = :paused }
  input.let_go()
}

pub fn resume() { @screen = :playing }

// A key that's let go in another window is never reported, and nobody should crash while away.
task pause_when_away {
  loop {
    await Window.wait_for(["blur"])
    if @is_player_flying { pause() } else { input.let_go() }
  }
}
