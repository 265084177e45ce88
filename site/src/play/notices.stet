// What the player is told when a link, a save or a book goes wrong.
import storage
import widgets/toasts
import ../rules/wood { Wood }
import ./meet { meet_in }

fn warn(notice: Str) { toasts.show(notice, kind: :warning, duration: 10s) }

pub fn bad_link() {
  warn("That link is damaged, or its line can’t be flown here.")
}

pub fn damaged_contest() {
  warn("The unfinished contest was damaged, and has been dropped.")
}

pub fn unsaved_contest() {
  warn("This browser won’t save the contest, so a reload would end it.")
}

pub fn unsaved_book() {
  warn("This browser won’t save the line book, so a reload would undo its changes.")
}

pub fn damaged_lines(wood: Wood, count: Int) {
  warn("Dropped {count.with_noun("damaged line", "damaged lines")} from {book_title(wood)}.")
}

pub fn full_book(wood: Wood) {
  warn("{book_title(wood)} is full of starred lines, so new ones stay out.")
}

fn book_title(wood: Wood) -> Text { "{meet_in(wood).title}’s line book" }

// This has a record once the contest's player has been told of a full book. It has to outlast a
// reload, and nothing about a book may change the kept contest.
live told = storage.records<Bool>("told", shows_notice: false)
const no_room_key = "no_room"

pub action full_book_once_a_contest(wood: Wood) {
  queue if running

  await until not @told.is_loading
  if @told.all.has(no_room_key) { return }
  @told.set(no_room_key, true)
  full_book(wood)
}

pub action reset_for_new_contest() {
  restart if running

  await until not @told.is_loading
  if @told.all.has(no_room_key) { @told.remove(no_room_key) }
}
