// The state of the game, and everything that changes it.
import browser
import widgets/dialog
import ../rules/challenge { Challenge }
import ../rules/line { Line }
import ../rules/wood { Wood }
import ./feat { Feat }
import ./forecast { cue_for }
import ./input
import ./landing { Landing }
import ./luck { Luck }
import ./meet { meet_in, rivals_in }
import ./mode { Origin }
import ./outing { News, Outing }
import ./saved
import ./shelf
import ./sound

// A result waits this long, so that a late press of the flare key doesn't dismiss it.
const settling_seconds = 0.8

// Behind the menu, the next rival takes the perch this long after a flight has ended.
const rest_seconds = 2.0

// A page is stale once the player has left it.
pub type Screen = menu | book | link(Feat) | playing | paused | standings | stale

pub var screen = Screen.menu
var outing = demonstration(:bluebell_ride)

// The book opens at the line that was last watched or flown, until the player is back at the menu.
pub var place_in_book: Line? = none

pub live is_at_menu = @screen is :menu | :book | :link(_)
pub live mode = @outing.mode
pub live turn = @outing.turn
pub live verdict = @outing.verdict
pub live wood = @turn.flight.wood
pub live is_player_flying = @turn.is_players() and @turn.phase == :flying
pub live can_go_back = @screen == :playing and @outing.can_go_back()
pub live is_settled = @turn.phase == :down and @turn.seconds_in_phase >= settling_seconds

pub live cue = if @is_player_flying {
  cue_for(@turn.flight, input.controls.pitch, @turn.challenge, used: @turn.used)
} else {
  none
}

// In practice, the player can attempt the line that they've just flown, or just attempted.
pub live line_to_rehearse = if @is_settled and @mode is :practice {
  @turn.challenge else Challenge.from(@turn.flight)
} else {
  none
}

pub live landing_to_keep = if @is_settled and @mode is :practice | :fly(_, _) {
  Landing.from(@turn)
} else {
  none
}

fn demonstration(place: Wood) -> Outing {
  rivals = rivals_in(place)
  Outing.demonstration(place, rivals[Random.below(rivals.size)], Luck.seed())
}

pub fn show_menu(place: Wood) {
  back_to_menu()
  @outing = demonstration(place)
  input.let_go()
}

pub fn open_book() {
  @screen = :book
  shelf.open(@wood)
}

pub fn back_to_menu() {
  @screen = :menu
  @place_in_book = none
}

// This drops whatever was on the screen, as a reload would. A contest has been kept already.
pub fn open_link(text: Str) {
  // It can change a book, but not the kept contest or the trophies.
  claim never uses Storage.set except [Storage.set_file]

  start_contest.stop()
  saved.forget_failure()
  feat = Feat.read(text, true) else {
    show_menu(@wood)
    return saved.warn("That link is damaged, or its line can’t be flown here.")
  }

  show_menu(feat.wood())
  @screen = :link(feat)
  shelf.add_sent_line(feat)
}

pub fn watch(feat: Feat, origin: Origin) { study(feat, Outing.watching(feat, origin)) }

pub fn fly(feat: Feat, origin: Origin) { study(feat, Outing.flying(feat, origin, Luck.seed())) }

fn study(feat: Feat, take outing: Outing) {
  proved require outing.contest() is none
  claim never uses Storage.set

  sound.wake()
  @screen = :playing
  @outing = outing
  @place_in_book = feat.line()
}

fn stop_studying(feat: Feat, origin: Origin) {
  @outing = demonstration(@wood)
  input.let_go()
  if origin == :book { open_book() } else { @screen = :link(feat) }
}

pub fn start_practice() {
  sound.wake()
  @screen = :playing
  practice(none)
}

pub action start_contest() {
  skip if running

  if saved.kept is some(kept) {
    is_sure = await dialog.confirm(
      "Start a new contest?",
      detail: "That gives up your unfinished contest in {meet_in(kept.contest.wood).title}.",
      accept: "Start a new one",
      decline: "Keep it",
      is_destructive: true,
    )

    if not is_sure { return }
  }

  shelf.begin_contest()
  enter(Outing.contest_in(@wood, Luck.seed()))
}

pub fn carry_on_contest() {
  if saved.kept is some(kept) { enter(Outing.carry_on(kept, Luck.seed())) }
}

fn enter(take outing: Outing) {
  sound.wake()
  @screen = :playing
  @outing = outing
  keep()
}

// This has to follow whatever a reload mustn't undo: a turn's start, a leap, and a verdict.
fn keep() {
  if @mode is not :contest(_) { return }
  if @outing.to_keep() is some(kept) { saved.keep_contest(kept) } else { saved.forget_contest() }
}

// Leaves practice or a replay, or gives up the contest.
pub fn leave() {
  if @mode is :contest(_) { saved.forget_contest() }
  match copy @mode {
    :watch(feat, origin) | :fly(feat, origin) => stop_studying(feat, origin)
    else => show_menu(@wood)
  }
}

fn practice(challenge: Challenge?) { @outing = Outing.practice(@wood, challenge, Luck.seed()) }

pub fn rehearse() {
  if @line_to_rehearse is some(challenge) { practice(challenge) }
}

pub fn pass_time(seconds: F64) {
  if @screen is :paused | :stale { return }
  if @mode is :demonstration {
    run_demonstration(seconds)
  } else {
    record(@outing.run(seconds, input.controls))
  }
}

fn run_demonstration(seconds: F64) {
  if Window.matches_media("(prefers-reduced-motion: reduce)") { return }
  _ = @outing.run(seconds, input.controls)
  if @turn.phase == :down and @turn.seconds_in_phase > rest_seconds {
    @outing = demonstration(@wood)
  }
}

// Brings the kept contest, the trophies and the book up to date.
fn record(news: News) {
  if news.verdict is not none { keep() }
  if news.win is some(win) { saved.award_trophy(win) }
  if news.landing is some(landing) { shelf.tick(landing) }
  if news.verdict == :line_set { shelf.add_set_line(@turn) }
}

// Does the one thing that comes next, for the main button and the space bar.
pub fn go_on() {
  if @turn.phase != :down {
    @outing.hurry()
    return keep()
  }

  if not @is_settled { return }
  match @mode {
    :contest(contest) if contest.is_over() => @screen = :standings
    :contest(_) => {
      @outing.next_turn(Luck.seed())
      keep()
    }
    :practice => practice(none)
    :fly(feat, origin) => @outing = Outing.flying(feat, origin, Luck.seed())
    :watch(_, _) => leave()
    :demonstration => return
  }
}

pub fn go_back() {
  // It can't tick a line or award a trophy.
  claim never uses Storage.set except [saved.keep_contest, saved.forget_contest]
  claim never uses shelf.tick

  if not @can_go_back { return }
  @outing.go_back()
  input.let_go_until_pressed_again()
  keep()
}

pub fn pause() {
  if @screen == :playing { @screen = :paused }
  input.let_go()
}

pub fn resume() { @screen = :playing }

// A key that's let go in another window is never reported, and nobody should crash while away.
task pause_when_away {
  loop {
    await Window.wait_for(["blur"])
    if @is_player_flying { pause() } else { input.let_go() }
  }
}

// The browser may cache this page and show it again on Back or Forward, when what it knows could be
// older than what's saved. So it plays no more, and makes way for a fresh one.
task reload_on_coming_back {
  await Window.wait_for(["pagehide"])
  @screen = :stale
  await Window.wait_for(["pageshow"])
  window.location.reload()
}
