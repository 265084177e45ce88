// Which screen is showing, and every way from one to another.
import browser
import widgets/dialog
import ../rules/line { Line }
import ../rules/wood { Wood }
import ./feat { Feat }
import ./game
import ./input
import ./luck { Luck }
import ./meet { meet_in }
import ./mode { Origin }
import ./notices
import ./outing { Outing }
import ./saved
import ./shelf
import ./sound

// The book and a link's line are dialogs over the menu. A page that has been left is stale.
pub type Screen = menu | book | link(Feat) | playing | paused | standings | stale

pub var current = Screen.menu

// The book opens at the line that was last watched or flown, until the player is back at the menu.
pub var place_in_book: Line? = none

pub live has_menu = @current is :menu | :book | :link(_)
pub live is_time_stopped = @current is :paused | :stale

// This ends whatever was being played, and has the wood's rivals fly behind the menu.
pub fn open_menu_in(wood: Wood) {
  stop_playing(wood)
  close_book_or_link()
}

fn stop_playing(wood: Wood) {
  game.begin_demonstration(wood)
  input.let_go()
}

pub fn open_book() {
  @current = :book
  shelf.open(game.wood)
}

// This drops whatever was on the screen, as a reload would. A contest has been kept already.
pub fn open_link(text: Str) {
  // It can change a book, but not the kept contest or the trophies.
  claim never uses Storage.set except [Storage.set_file]

  start_contest.stop()
  feat = Feat.read(text, true) else {
    open_menu_in(game.wood)
    return notices.bad_link()
  }

  open_menu_in(feat.wood())
  @current = :link(feat)
  shelf.add_sent_line(feat)
}

pub fn close_book_or_link() {
  @current = :menu
  @place_in_book = none
}

// Every mode of play starts here.
fn play(take outing: Outing) {
  sound.wake()
  @current = :playing
  game.begin(outing)
}

pub fn start_practice() { play(Outing.practice(game.wood, none, Luck.seed())) }

pub fn watch(feat: Feat, origin: Origin) { study(feat, Outing.watching(feat, origin)) }

pub fn fly(feat: Feat, origin: Origin) { study(feat, Outing.flying(feat, origin, Luck.seed())) }

fn study(feat: Feat, take outing: Outing) {
  proved require outing.contest() is none
  claim never uses Storage.set

  @place_in_book = feat.line()
  play(outing)
}

pub action start_contest() {
  skip if running

  if saved.kept is some(kept) {
    is_sure = await dialog.confirm(
      "Start a new contest?",
      detail: "That gives up your unfinished contest in {meet_in(kept.contest.wood).title}.",
      accept: "Start a new one",
      decline: "Keep it",
      is_destructive: true,
    )

    if not is_sure { return }
  }

  notices.reset_for_new_contest()
  play(Outing.contest_in(game.wood, Luck.seed()))
  game.save_contest()
}

pub fn carry_on_contest() {
  kept = saved.kept else return
  play(Outing.carry_on(kept, Luck.seed()))
  game.save_contest()
}

// Does the one thing that comes next, for the main button and the space bar.
pub fn go_on() {
  if game.turn.phase != :down { return game.hurry() }
  if not game.is_settled { return }
  match game.mode {
    :contest(contest) if contest.is_over() => @current = :standings
    :contest(_) => game.next_turn()
    :practice => game.begin(Outing.practice(game.wood, none, Luck.seed()))
    :fly(feat, origin) => game.begin(Outing.flying(feat, origin, Luck.seed()))
    :watch(_, _) => leave_play()
    :demonstration => return
  }
}

// Goes back to where this mode was started from. That gives up a contest.
pub fn leave_play() {
  if game.mode is :contest(_) { saved.forget_contest() }
  match game.mode {
    :watch(feat, origin) | :fly(feat, origin) => {
      stop_playing(game.wood)
      if origin == :book { open_book() } else { @current = :link(feat) }
    }
    else => open_menu_in(game.wood)
  }
}

pub fn pause() {
  if @current == :playing { @current = :paused }
  input.let_go()
}

pub fn resume() { @current = :playing }

// A key that's let go in another window is never reported, and nobody should crash while away.
task pause_when_away {
  loop {
    await Window.wait_for(["blur"])
    if game.is_player_flying { pause() } else { input.let_go() }
  }
}

// The browser may cache this page and show it again on Back or Forward, when what it knows could be
// older than what's saved. So it plays no more, and makes way for a fresh one.
task reload_on_coming_back {
  await Window.wait_for(["pagehide"])
  @current = :stale
  await Window.wait_for(["pageshow"])
  window.location.reload()
}
