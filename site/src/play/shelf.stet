// The line books as the browser keeps them.
//
// Each entry is a record of its own, so that it can be dropped alone, and two tabs don't undo each
// other's lines. Records aren't kept with the trophies and the contest, and take none of their
// room.
import json { Json }
import storage
import ../rules/challenge { Challenge }
import ../rules/line { Line }
import ../rules/wood { Wood }
import ./book { Book, Entry }
import ./feat { Feat }
import ./landing { Landing }
import ./notices
import ./turn { Turn }

// Nobody adds this many lines, so a place beyond it is damage.
const last_place = 1_000_000_000_000_000

// Its key is the feat's name.
data Written { feat: Text, is_friends: Bool, place: Int, is_starred: Bool, is_flown: Bool }
Written is Json

live records =
  storage.records<Written>("lines", shows_notice: false, on.outside_change: read_again())

// The book that was last wanted. Reading one means flying all of its lines, so the others wait.
pub var book: Book? = none

pub live is_unsaved = @records.has_failed or @records.is_unavailable

fn load_book(wood: Wood) {
  await until not @records.is_loading
  if @book?.wood != wood { read(wood) }
}

fn read_again() {
  if @book?.wood is some(wood) { read(wood) }
}

fn read(wood: Wood) {
  keys = (@records.all.keys() + @records.unreadable).filter(key => key.starts_with("{wood.name}."))
  entries = keys.filter_map(key => entry_at(key))
  restored = Book.restore(wood, entries)
  remove_others(keys, restored)
  @book = restored
  damaged = keys.size - entries.size
  if damaged > 0 { notices.damaged_lines(wood, damaged) }
}

fn entry_at(key: Str) -> Entry? {
  Written { feat: text, is_friends, place, is_starred, is_flown } = try @records.all.get(key)
  feat = try Feat.read(text, is_friends)
  if feat.name() != key or not (0 < place < last_place) { return none }
  Entry { feat, place, is_starred, is_flown }
}

fn remove_others(keys: [Text], left: Book) {
  names = left.entries.map(entry => entry.feat.name())
  for key in keys {
    if not names.has(key) { @records.remove(key) }
  }
}

// Only the entries that it changes are written.
fn change<R>(make_change: fn(edit Book) -> R) -> R {
  claim never uses Storage.set except [Storage.set_file]

  before = copy @book else panic("no book has been read")
  var after = copy before
  result = make_change(edit after)
  remove_others(before.entries.map(entry => entry.feat.name()), after)
  for entry in after.entries {
    if before.entries.has(entry) { continue }
    Entry { feat, place, is_starred, is_flown } = entry
    @records.set(feat.name(), Written {
      feat: feat.write(),
      is_friends: feat.is_friends,
      place,
      is_starred,
      is_flown,
    })
  }

  @book = after
  result
}

task warn_if_unsaved {
  restart on @records.has_failed

  if @records.has_failed { notices.unsaved_book() }
}

pub action open(wood: Wood) {
  restart if running

  await load_book(wood)
}

pub action tick(landing: Landing) {
  queue if running

  await load_book(landing.feat.wood())
  change((edit it) => it.tick(landing))
}

type NewLine = own(Landing) | someone_elses(Feat)

// Every line comes into its book here. If there's no room, this says so and returns false.
fn add_line(line: NewLine, is_set_in_contest: Bool = false) -> Bool {
  wood = match line {
    :own(landing) => landing.feat.wood()
    :someone_elses(feat) => feat.wood()
  }

  await load_book(wood)
  admission = change((edit it) => match line {
    :own(landing) => it.add_own(landing)
    :someone_elses(feat) => it.add(feat)
  })

  if admission != :no_room { return true }
  if is_set_in_contest { notices.full_book_once_a_contest(wood) } else { notices.full_book(wood) }
  false
}

// This is for a turn that has set a line in a contest.
pub action add_set_line(turn: Turn) {
  queue if running

  line: NewLine = if Landing.from(turn) is some(landing) {
    :own(landing)
  } else {
    set = Challenge.from(turn.flight) else panic("a line is set by a landing")
    :someone_elses(Feat.from(set) else panic("a rival only sets a line that's within reach"))
  }

  _ = await add_line(line, is_set_in_contest: true)
}

pub action add_sent_line(feat: Feat) {
  queue if running

  _ = await add_line(:someone_elses(feat))
}

// Returns false if there's no room for it.
pub fn add_and_star(landing: Landing) -> Bool {
  is_in_book = await add_line(:own(landing))
  if is_in_book { set_star(landing.feat.line(), true) }
  is_in_book
}

pub fn set_star(line: Line, is_starred: Bool) { change((edit it) => it.set_star(line, is_starred)) }

pub fn remove(line: Line) { change((edit it) => it.remove(line)) }
