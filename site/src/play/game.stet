// The state of the game, and everything that changes it.
import browser
import widgets/dialog
import ../rules/challenge { Challenge }
import ../rules/wood { Wood }
import ./feat { Feat }
import ./forecast { cue_for }
import ./input
import ./landing { Landing }
import ./luck { Luck }
import ./meet { meet_in, rivals_in }
import ./outing { Outing }
import ./saved
import ./shelf
import ./sound

// A result waits this long, so that a late press of the flare key doesn't dismiss it.
const settling_seconds = 0.8

// A page is stale once the player has left it.
pub type Screen = menu | book | link | playing | paused | standings | stale

pub var screen = Screen.menu
var outing = demonstration(:bluebell_ride)

// The line in the link that was opened, until the player goes on to the book or the menu.
pub var sent: Feat? = none

// The line that's being watched or flown. It stays on the way back, to keep the place in the book.
pub var studied: Feat? = none

pub live is_at_menu = @screen is :menu | :book | :link
pub live turn = @outing.turn
pub live contest = @outing.contest
pub live verdict = @outing.verdict
pub live wood = @turn.flight.wood
pub live is_player_flying = @turn.is_players() and @turn.phase == :flying
pub live can_go_back = @screen == :playing and @outing.can_go_back()
pub live is_settled = @turn.phase == :down and @turn.seconds_in_phase >= settling_seconds

pub live cue = if @is_player_flying {
  cue_for(@turn.flight, input.controls.pitch, @turn.challenge, used: @turn.used)
} else {
  none
}

// In practice, the player can attempt the line that they've just flown, or just attempted.
pub live line_to_rehearse = if @is_settled and @contest is none and @studied is none {
  @turn.challenge else Challenge.from(@turn.flight)
} else {
  none
}

pub live way_back = if @sent is none { "Back to the book" } else { "Back to the link" }

pub live landing_to_keep = if @is_settled and @contest is none { Landing.from(@turn) } else { none }

// Behind the menu, the wood's rivals fly for fun.
fn demonstration(place: Wood) -> Outing {
  rivals = rivals_in(place)
  Outing.for_fun(place, rivals[Random.below(rivals.size)], none, Luck.seed())
}

pub fn show_menu(place: Wood) {
  back_to_menu()
  @outing = demonstration(place)
  input.let_go()
}

pub fn open_book() {
  @screen = :book
  @sent = none
  shelf.open(@wood)
}

pub fn back_to_menu() {
  @screen = :menu
  @sent = none
  @studied = none
}

// This drops whatever was on the screen, as a reload would. A contest has been kept already.
pub fn open_link(text: Str) {
  // It can change a book, but not the kept contest or the trophies.
  claim never uses Storage.set except [Storage.set_file]

  start_contest.stop()
  saved.forget_failure()
  feat = Feat.read(text, true) else {
    show_menu(@wood)
    return saved.warn("That link is damaged, or its line can’t be flown here.")
  }

  show_menu(feat.wood())
  @screen = :link
  @sent = feat
  shelf.add_sent_line(feat)
}

pub fn watch(feat: Feat) { study(feat, Outing.watching(feat.challenge)) }

pub fn fly(feat: Feat) {
  study(feat, Outing.for_fun(feat.wood(), :you, copy feat.challenge, Luck.seed()))
}

fn study(feat: Feat, take outing: Outing) {
  proved require outing.contest is none
  claim never uses Storage.set

  sound.wake()
  @screen = :playing
  @outing = outing
  @studied = feat
}

fn stop_studying() {
  @outing = demonstration(@wood)
  input.let_go()
  if @sent is none { open_book() } else { @screen = :link }
}

pub fn start_practice() {
  sound.wake()
  @screen = :playing
  practice(none)
}

pub action start_contest() {
  skip if running

  if saved.kept is some(kept) {
    is_sure = await dialog.confirm(
      "Start a new contest?",
      detail: "That gives up your unfinished contest in {meet_in(kept.contest.wood).title}.",
      accept: "Start a new one",
      decline: "Keep it",
      is_destructive: true,
    )

    if not is_sure { return }
  }

  shelf.begin_contest()
  enter(Outing.contest_in(@wood, Luck.seed()))
}

pub fn carry_on_contest() {
  if saved.kept is some(kept) { enter(Outing.carry_on(kept, Luck.seed())) }
}

fn enter(take outing: Outing) {
  sound.wake()
  @screen = :playing
  @outing = outing
  keep()
}

// This has to follow whatever a reload mustn't undo: a turn's start, a leap, and a verdict.
fn keep() {
  if @contest is none { return }
  if @outing.to_keep() is some(kept) { saved.keep_contest(kept) } else { saved.forget_contest() }
}

// Leaves practice or a replay, or gives up the contest.
pub fn leave() {
  if @contest is not none { saved.forget_contest() }
  if @studied is none { show_menu(@wood) } else { stop_studying() }
}

fn practice(challenge: Challenge?) {
  @outing = Outing.for_fun(@wood, :you, challenge, Luck.seed())
}

pub fn rehearse() {
  if @line_to_rehearse is some(challenge) { practice(challenge) }
}

pub fn pass_time(seconds: F64) {
  if @screen is :paused | :stale { return }
  if @is_at_menu and Window.matches_media("(prefers-reduced-motion: reduce)") { return }
  (was_down, was_judged) = (@turn.phase == :down, @verdict is not none)
  win = @outing.run(seconds, input.controls)
  if @verdict is not none and not was_judged { keep() }
  if win is some(won) { saved.award_trophy(won) }
  if @turn.phase != :down { return }
  if not was_down and Landing.from(@turn) is some(landing) { shelf.tick(landing) }
  if not was_judged and @verdict == :line_set { shelf.add_set_line(@turn) }

  // The Flare button goes with the flight, and so never hears the finger lift.
  input.press_flare(false)
  if @is_at_menu and @turn.seconds_in_phase > 2.0 { @outing = demonstration(@wood) }
}

// Does the one thing that comes next, for the main button and the space bar.
pub fn go_on() {
  if @turn.phase != :down {
    @outing.hurry()
    return keep()
  }

  if not @is_settled { return }
  match @contest?.is_over() {
    none if @turn.is_replay() => stop_studying()
    none => practice(@studied?.challenge)
    some(true) => @screen = :standings
    some(false) => {
      @outing.next_turn(Luck.seed())
      keep()
    }
  }
}

pub fn go_back() {
  // It can't tick a line or award a trophy.
  claim never uses Storage.set except [saved.keep_contest, saved.forget_contest]
  claim never uses shelf.tick

  if not @can_go_back { return }
  @outing.go_back()
  input.let_go_until_pressed_again()
  keep()
}

pub fn pause() {
  if @screen == :playing { @screen = :paused }
  input.let_go()
}

pub fn resume() { @screen = :playing }

// A key that's let go in another window is never reported, and nobody should crash while away.
task pause_when_away {
  loop {
    await Window.wait_for(["blur"])
    if @is_player_flying { pause() } else { input.let_go() }
  }
}

// The browser may cache this page and show it again on Back or Forward, when what it knows could be
// older than what's saved. So it plays no more, and makes way for a fresh one.
task reload_on_coming_back {
  await Window.wait_for(["pagehide"])
  @screen = :stale
  await Window.wait_for(["pageshow"])
  window.location.reload()
}
