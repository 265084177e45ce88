import ../support/flying { round_the_birch }
import ../support/sample_lines {
  feat_of, pips_line, rivals_lines, straight_line, wide_of_the_birch,
}
import ../support/turns { fly_straight }
import ./outing { Outing }
import ./turn { Turn }

fn straight_turn(flares: Bool) -> Turn {
  var outing = Outing.practice(:bluebell_ride, none, 0)
  fly_straight(edit outing, flares)
  outing.turn
}

fn straight_landing() -> Landing {
  Landing.from(straight_turn(true)) else panic("it didn't land")
}

fn book_of(feats: [Feat]) -> Book {
  var book = Book.restore(feats[0].wood(), [])
  for feat in feats { expect book.add(feat) == :added }
  book
}

fn Book.feats(self) -> List<Feat> { @entries.map(entry => entry.feat) }

test "a crash, a rival's landing and a replay of the player's aren't landings of the player's" {
  expect Landing.from(straight_turn(false)) is none
  var turn =
    each(Turn(:bluebell_ride, :pip, none, 0), Turn.replay_of(straight_line(:you).challenge))
  turn.skip()
  expect turn.flight.line() is not none and Landing.from(turn) is none
}

test "a landing ticks each line that it matches, and a known line keeps its setter and place" {
  feats = [straight_line(:bramble), wide_of_the_birch(), feat_of(round_the_birch(:pip))]
  expect feats[1].line().words() == "under the beech bough and onto the oak"
  var book = book_of(feats)
  book.tick(straight_landing())
  expect book.add_own(straight_landing()) == :known
  expect book.feats() == feats.reversed()
  expect book.entries.map(entry => entry.is_flown) == [false, true, true]
}

test "the player's own line starts ticked, and one that comes after a landing doesn't" {
  var book = book_of([pips_line()])
  book.tick(straight_landing())
  expect book.add_own(straight_landing()) == :added and book.add(wide_of_the_birch()) == :added
  expect book.entries.map(entry => entry.is_flown) == [false, true, false]
  expect book.lines_flown() == 1 and not book.entries.any(entry => entry.is_starred)
}

test "a full book loses its oldest line without a star, and takes no more once all have one" {
  set_time_limit(120s)
  feats = rivals_lines(:moth_wood, 52)
  var book = book_of(feats[..50])
  book.set_star(feats[0].line(), true)
  expect book.add(feats[7]) == :known and book.feats() == feats[..50].reversed()
  expect book.add(feats[50]) == :added
  expect book.feats() == feats[2..51].reversed() + [feats[0]]

  for feat in feats { book.set_star(feat.line(), true) }
  before = copy book
  expect book.add(feats[51]) == :no_room and book == before
  book.remove(feats[9].line())
  expect book.add(feats[51]) == :added and not book.has(feats[9].line())
  expect Book.restore(:moth_wood, book.entries) == book
}

test "if two tabs each added a fiftieth line, both are kept, and the oldest goes" {
  set_time_limit(120s)
  feats = rivals_lines(:moth_wood, 51)
  (first, second) = (book_of(feats[..50]), book_of(feats[..49] + [feats[50]]))
  book = Book.restore(:moth_wood, first.entries + [second.entries[0]])
  expect feats.map(feat => book.has(feat.line())) == [false] + List.filled(50, true)
}
