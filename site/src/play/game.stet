// The state of the game, and everything that changes it.
import ../rules/challenge { Challenge }
import ./forecast { cue_for }
import ./input
import ./turn { Turn }

// A result waits this long, so that a late press of the flare key doesn't dismiss it.
const settling_seconds = 0.8

pub var turn = Turn(:bluebell_ride, :you, none, 0)
pub var is_paused = false

pub live is_player_flying = @turn.is_players() and @turn.phase == :flying
pub live is_settled = @turn.phase == :down and @turn.seconds_in_phase >= settling_seconds

pub live cue = if @is_player_flying {
  cue_for(@turn.flight, input.controls.pitch, @turn.challenge?.line.landing)
} else {
  none
}

pub fn pass_time(seconds: F64) {
  if @is_paused { return }
  @turn.run(seconds, input.controls)
  if @turn.phase == :down and input.is_flare_pressed { input.press_flare(false) }
}

// Does the one thing that comes next, for the main button and the space bar.
pub fn go_on() {
  match @turn.phase {
    :perched => @turn.leap()
    :flying => return
    :down => if @is_settled { @turn = Turn(:bluebell_ride, :you, none, 0) }
  }
}

// In practice, the player can attempt the line that they've just flown, or just attempted.
pub live line_to_rehearse = if @is_settled {
  @turn.challenge else Challenge.from(@turn.flight)
} else {
  none
}

pub fn rehearse() {
  if @line_to_rehearse is some(challenge) { @turn = Turn(:bluebell_ride, :you, challenge, 0) }
}

pub fn pause() {
  @is_paused = true
  input.let_go()
}

pub fn resume() { @is_paused = false }

// A key that's let go in another window is never reported, and nobody should crash while away.
task pause_when_away {
  loop {
    await Window.wait_for(["blur"])
    if @is_player_flying { pause() } else { input.let_go() }
  }
}
