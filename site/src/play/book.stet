// One wood's line book: what goes in, what goes out, and what's ticked.
import ../rules/line { Line, occurs_in }
import ../rules/wood { Wood }
import ./feat { Feat }
import ./landing { Landing }

pub const book_size = 50

// A newer entry has a higher place.
pub data Entry { feat: Feat, place: Int, is_starred: Bool = false, is_flown: Bool = false }

// A line that's known was in the book already.
pub type Admission = added | known | no_room

// The entries run from the newest to the oldest.
pub type Book { pub readonly wood: Wood, pub readonly entries: List<Entry> = [] }
  claim @entries.size <= 50
  claim every entry in @entries { entry.feat.wood() == @wood }

  // A line appears once.
  claim every later in 0..@entries.size {
    every earlier in 0..later { @entries[earlier].feat.line() != @entries[later].feat.line() }
  }

  // Only a landing gives a tick. `admit` is for this file's own use, and takes an entry as it is.
  claim every method except [tick, add_own, admit] {
    every entry in @entries {
      if entry.is_flown {
        any before in old @entries { before.is_flown and identical(before.feat, entry.feat) }
      }
    }
  }

// Two tabs that add at the same moment can leave a line too many, so each goes in by the usual
// rule.
pub fn Book.restore(wood: Wood, entries: [Entry]) -> Book {
  require entries.all(entry => entry.feat.wood() == wood)
  claim result.wood == wood
  claim every entry in result.entries {
    any given in entries { identical(given, entry) }
  }

  var book = Book { wood }
  for entry in entries.sorted_by(it => (it.place, it.feat.name())) {
    invariant every kept in book.entries {
      any given in entries { identical(given, kept) }
    }

    _ = book.admit(entry)
  }

  book
}

pub fn Book.has(self, line: Line) -> Bool { @entries.any(entry => entry.feat.line() == line) }

pub fn Book.lines_flown(self) -> Int { @entries.count(entry => entry.is_flown) }

// What becomes of a book that's offered an entry.
spec fn admits(before: [Entry], new: Entry, after: [Entry], result: Admission) -> Bool {
  if any entry in before { entry.feat.line() == new.feat.line() } {
    result == :known and identical(after, before)
  } else if before.size < 50 {
    result == :added and identical(after, [new] + before)
  } else if every entry in before { entry.is_starred } {
    result == :no_room and identical(after, before)
  } else {
    result == :added and any out in 0..before.size {
      not before[out].is_starred
        and (every older in out + 1..before.size { before[older].is_starred })
        and identical(after, [new] + before[..out] + before[out + 1..])
    }
  }
}

fn Book.admit(edit self, take entry: Entry) -> Admission {
  proved require entry.feat.wood() == @wood
  claim @wood == old @wood and admits(old @entries, entry, @entries, result)

  // However many lines come, one with a star is never lost.
  claim every before in old @entries {
    if before.is_starred { @has(before.feat.line()) }
  }

  if @has(entry.feat.line()) { return :known }
  if @entries.size >= book_size {
    _ = @entries.remove(@entries.find_last_where(it => not it.is_starred) else return :no_room)
  }

  @entries.insert(0, entry)
  :added
}

fn Book.next_place(self) -> Int { (@entries.first()?.place else 0) + 1 }

// Somebody else's line starts with no star or tick.
pub fn Book.add(edit self, feat: Feat) -> Admission {
  require feat.wood() == @wood
  claim admits(old @entries, Entry { feat, place: old @next_place() }, @entries, result)

  @admit(Entry { feat, place: @next_place() })
}

pub fn Book.add_own(edit self, landing: Landing) -> Admission {
  require landing.feat.wood() == @wood
  claim admits(
    old @entries,
    Entry { feat: landing.feat, place: old @next_place(), is_flown: true },
    @entries,
    result,
  )

  @admit(Entry { feat: landing.feat, place: @next_place(), is_flown: true })
}

pub fn Book.tick(edit self, landing: Landing) {
  require landing.feat.wood() == @wood

  // It ticks every line that it matches and no other, and changes nothing else.
  claim @entries.size == old @entries.size
  claim every i, before in old @entries {
    (line, flight) = (before.feat.line(), landing.feat.challenge.flight)
    is_match =
      flight.ending == some(:landed(line.landing)) and occurs_in(line.passes, flight.passes)
    identical(@entries[i], Entry { ..before, is_flown: before.is_flown or is_match })
  }

  for edit entry in @entries {
    if entry.feat.challenge.is_met_by(landing.feat.challenge.flight) { entry.is_flown = true }
  }
}

pub fn Book.set_star(edit self, line: Line, is_starred: Bool) {
  claim @entries.size == old @entries.size
  claim every i, before in old @entries {
    identical(
      @entries[i],
      if before.feat.line() == line { Entry { ..before, is_starred } } else { before },
    )
  }

  at = @entries.find_where(entry => entry.feat.line() == line) else return
  @entries[at].is_starred = is_starred
}

pub fn Book.remove(edit self, line: Line) {
  claim identical(@entries, old @entries.filter(entry => entry.feat.line() != line))

  @entries.retain(entry => entry.feat.line() != line)
}
