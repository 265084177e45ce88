// The outing that's on the screen: how it plays on, and what it leaves in the saves.
import ../rules/challenge { Challenge }
import ../rules/wood { Wood }
import ./forecast { cue_for }
import ./input
import ./landing { Landing }
import ./luck { Luck }
import ./meet { rivals_in }
import ./notices
import ./outing { News, Outing }
import ./saved
import ./shelf

// A result waits this long, so that a late press of the flare key doesn't dismiss it.
const settling_seconds = 0.8

// Behind the menu, the next rival takes the perch this long after a flight has ended.
const rest_seconds = 2.0

var outing = demonstration(:bluebell_ride)

pub live mode = @outing.mode
pub live turn = @outing.turn
pub live verdict = @outing.verdict
pub live wood = @turn.flight.wood
pub live is_player_flying = @turn.is_players() and @turn.phase == :flying
pub live can_go_back_to_perch = @outing.can_go_back()
pub live is_settled = @turn.phase == :down and @turn.seconds_in_phase >= settling_seconds

pub live cue = if @is_player_flying {
  cue_for(@turn.flight, input.controls.pitch, @turn.challenge, used: @turn.used)
} else {
  none
}

// In practice, the player can attempt the line that they've just flown, or just attempted.
pub live line_to_rehearse = if @is_settled and @mode is :practice {
  @turn.challenge else Challenge.from(@turn.flight)
} else {
  none
}

pub live landing_to_keep = if @is_settled and @mode is :practice | :fly(_, _) {
  Landing.from(@turn)
} else {
  none
}

fn demonstration(place: Wood) -> Outing {
  rivals = rivals_in(place)
  Outing.demonstration(place, rivals[Random.below(rivals.size)], Luck.seed())
}

pub fn begin(take outing: Outing) { @outing = outing }

pub fn begin_demonstration(place: Wood) { begin(demonstration(place)) }

pub fn rehearse() {
  challenge = @line_to_rehearse else return
  begin(Outing.practice(@wood, challenge, Luck.seed()))
}

pub fn pass_time(seconds: F64) {
  if @mode is :demonstration {
    run_demonstration(seconds)
  } else {
    record(@outing.run(seconds, input.controls))
  }
}

fn run_demonstration(seconds: F64) {
  if Window.matches_media("(prefers-reduced-motion: reduce)") { return }
  _ = @outing.run(seconds, input.controls)
  if @turn.phase == :down and @turn.seconds_in_phase > rest_seconds { begin_demonstration(@wood) }
}

// Brings the kept contest, the trophies and the book up to date.
fn record(news: News) {
  if news.verdict is not none { save_contest() }
  if news.win is some(win) { saved.award_trophy(win) }
  if news.landing is some(landing) { shelf.tick(landing) }
  if news.verdict == :line_set { shelf.add_set_line(@turn) }
}

// The player leaps, or a rival's flight or a replay is skipped.
pub fn hurry() {
  @outing.hurry()
  save_contest()
}

pub fn next_turn() {
  @outing.next_turn(Luck.seed())
  save_contest()
}

pub fn go_back_to_perch() {
  // It can't tick a line or award a trophy.
  claim never uses Storage.set except [saved.keep_contest, saved.forget_contest]
  claim never uses shelf.tick

  if not @can_go_back_to_perch { return }
  @outing.go_back()
  input.let_go_until_pressed_again()
  save_contest()
}

// This has to follow whatever a reload mustn't undo: a turn's start, a leap, and a verdict.
pub fn save_contest() {
  if @mode is not :contest(_) { return }
  if @outing.to_keep() is some(kept) { saved.keep_contest(kept) } else { saved.forget_contest() }
}

// The player is told when a contest's saves start to fail, and not again at each turn.
task warn_if_unsaved {
  run while @mode is :contest(_) and saved.has_failed_to_keep

  notices.unsaved_contest()
}
