// The line books as the browser keeps them.
//
// Each entry is a record of its own, so that it can be dropped alone, and two tabs don't undo each
// other's lines. Records aren't kept with the trophies and the contest, and take none of their
// room.
import json { Json }
import storage
import ../rules/challenge { Challenge }
import ../rules/line { Line }
import ../rules/wood { Wood }
import ./book { Book, Entry }
import ./feat { Feat }
import ./landing { Landing }
import ./meet { meet_in }
import ./saved { warn }
import ./turn { Turn }

// Nobody adds this many lines, so a place beyond it is damage.
const last_place = 1_000_000_000_000_000

// Its key is the feat's name.
data Written { feat: Text, is_friends: Bool, place: Int, is_starred: Bool, is_flown: Bool }
Written is Json

live records =
  storage.records<Written>("lines", shows_notice: false, on.outside_change: read_again())

// This has a record once the contest's player has been told of a full book. It has to outlast a
// reload, and nothing about a book may change the kept contest.
live told = storage.records<Bool>("told", shows_notice: false)
const no_room_key = "no_room"

// The book that was last wanted. Reading one means flying all of its lines, so the others wait.
pub var book: Book? = none

pub live is_unsaved = @records.has_failed or @records.is_unavailable

fn take_down(wood: Wood) {
  await until not @records.is_loading and not @told.is_loading
  if @book?.wood != wood { read(wood) }
}

fn read_again() {
  if @book?.wood is some(wood) { read(wood) }
}

fn read(wood: Wood) {
  keys = (@records.all.keys() + @records.unreadable).filter(key => key.starts_with("{wood.name}."))
  entries = keys.filter_map(key => entry_at(key))
  restored = Book.restore(wood, entries)
  remove_others(keys, restored)
  @book = restored
  damaged = keys.size - entries.size
  if damaged > 0 {
    warn("Dropped {damaged.with_noun("damaged line", "damaged lines")} from {title_of(wood)}.")
  }
}

fn entry_at(key: Str) -> Entry? {
  Written { feat: text, is_friends, place, is_starred, is_flown } = try @records.all.get(key)
  feat = try Feat.read(text, is_friends)
  if feat.name() != key or not (0 < place < last_place) { return none }
  Entry { feat, place, is_starred, is_flown }
}

fn remove_others(keys: [Text], left: Book) {
  names = left.entries.map(entry => entry.feat.name())
  for key in keys {
    if not names.has(key) { @records.remove(key) }
  }
}

// Only the entries that it changes are written.
fn change<R>(make_change: fn(edit Book) -> R) -> R {
  claim never uses Storage.set except [Storage.set_file]

  before = copy @book else panic("no book has been read")
  var after = copy before
  result = make_change(edit after)
  remove_others(before.entries.map(entry => entry.feat.name()), after)
  for entry in after.entries {
    if before.entries.has(entry) { continue }
    Entry { feat, place, is_starred, is_flown } = entry
    @records.set(feat.name(), Written {
      feat: feat.write(),
      is_friends: feat.is_friends,
      place,
      is_starred,
      is_flown,
    })
  }

  @book = after
  result
}

task warn_if_unsaved {
  restart on @records.has_failed

  if @records.has_failed {
    warn("This browser won’t save the line book, so a reload would undo its changes.")
  }
}

fn title_of(wood: Wood) -> Text { "{meet_in(wood).title}’s line book" }

fn no_room_words(wood: Wood) -> Text {
  "{title_of(wood)} is full of starred lines, so new ones stay out."
}

pub action open(wood: Wood) {
  restart if running

  await take_down(wood)
}

pub action tick(landing: Landing) {
  queue if running

  await take_down(landing.feat.wood())
  change((edit it) => it.tick(landing))
}

pub action begin_contest() {
  restart if running

  await until not @told.is_loading
  if @told.all.has(no_room_key) { @told.remove(no_room_key) }
}

// This is for a turn that has set a line in a contest.
pub action add_set_line(turn: Turn) {
  queue if running

  await take_down(turn.flight.wood)
  admission = if Landing.from(turn) is some(landing) {
    change((edit it) => it.add_own(landing))
  } else {
    set = Challenge.from(turn.flight) else panic("a line is set by a landing")
    feat = Feat.from(set) else panic("a rival only sets a line that's within reach")
    change((edit it) => it.add(feat))
  }

  if admission != :no_room or @told.all.has(no_room_key) { return }
  @told.set(no_room_key, true)
  warn(no_room_words(turn.flight.wood))
}

pub action add_sent_line(feat: Feat) {
  queue if running

  await take_down(feat.wood())
  if change((edit it) => it.add(feat)) == :no_room { warn(no_room_words(feat.wood())) }
}

// Returns false if there's no room for it.
pub fn keep(landing: Landing) -> Bool {
  await take_down(landing.feat.wood())
  if change((edit it) => it.add_own(landing)) == :no_room {
    warn(no_room_words(landing.feat.wood()))
    return false
  }

  set_star(landing.feat.line(), true)
  true
}

pub fn set_star(line: Line, is_starred: Bool) { change((edit it) => it.set_star(line, is_starred)) }

pub fn remove(line: Line) { change((edit it) => it.remove(line)) }
