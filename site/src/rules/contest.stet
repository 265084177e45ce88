// A contest: whose turn it is, and who has taken which penalties.
//
// The squirrels take turns to set a line, and all the others then get one attempt at it. A miss
// costs a letter of THUD, and whoever has the whole word is out.
import json { Json }
import ./challenge { Challenge }
import ./flight { Flight }
import ./squirrel { Squirrel }
import ./used { UsedLine, has_repeat, setter_of }
import ./wood { Wood }

pub const penalty_word = "THUD"
pub const letters_to_lose = 4

pub data Entrant is Json { key squirrel: Squirrel, letters: Int, lines_matched: Int }

fn Entrant.new(squirrel: Squirrel) -> Entrant { Entrant { squirrel, letters: 0, lines_matched: 0 } }

pub fn Entrant.is_in(self) -> Bool { @letters < letters_to_lose }

// A setter who doesn't land a new line gets a second try, and then loses the turn.
pub type Verdict = line_set | try_again | turn_lost | matched | missed

// The player is the first entrant. The setter and the flyer are positions in that list.
pub type Contest {
  pub readonly wood: Wood,
  pub readonly entrants: List<Entrant>,
  pub readonly setter: Int = 0,
  pub readonly flyer: Int = 0,
  pub readonly challenge: Challenge? = none,
  pub readonly is_second_try: Bool = false,
  pub readonly used: List<UsedLine> = [],
}
  claim every entrant in @entrants { 0 <= entrant.letters <= letters_to_lose }

  // The player has somebody to beat, and only flies as the first entrant.
  claim @entrants.size >= 2
  claim every i, entrant in @entrants { (entrant.squirrel == :you) == (i == 0) }

  // Nobody who is out is asked to fly.
  claim 0 <= @setter < @entrants.size and @entrants[@setter].is_in()
  claim 0 <= @flyer < @entrants.size and @entrants[@flyer].is_in()

  // Nobody has to match their own line, and the line to match was flown here by its setter.
  claim (@challenge is none) == (@flyer == @setter)
  claim if @challenge is some(set) {
    set.flight.wood == @wood and set.flight.squirrel == @entrants[@setter].squirrel
  }

  // No line is set twice, and the line to match is the latest.
  claim every later in 0..@used.size {
    every earlier in 0..later { @used[earlier].line != @used[later].line }
  }

  claim if @challenge is some(set) {
    @used.last() == some(UsedLine { line: set.line, setter: set.flight.squirrel })
  }

pub fn Contest.new(wood: Wood, rivals: [Squirrel]) -> Contest {
  require not rivals.is_empty(), not rivals.has(:you)

  // Everyone starts level, and the player sets the first line.
  claim result.wood == wood and result.has_rivals(rivals)
  claim every entrant in result.entrants { entrant.letters == 0 and entrant.lines_matched == 0 }
  claim result.flyer == 0 and result.challenge is none and not result.is_second_try
  claim result.used.is_empty() and not result.is_over()

  var entrants: List<Entrant> = [Entrant(:you)]
  for squirrel in rivals { entrants.push(Entrant(squirrel)) }
  Contest { wood, entrants }
}

// All of a contest but its challenge, as plain values that may have come from anywhere.
pub data Scorecard is Json {
  wood: Wood,
  entrants: List<Entrant>,
  setter: Int,
  flyer: Int,
  is_second_try: Bool,
  used: List<UsedLine>,
}

pub fn Contest.scorecard(self) -> Scorecard {
  Scorecard {
    wood: @wood,
    entrants: @entrants,
    setter: @setter,
    flyer: @flyer,
    is_second_try: @is_second_try,
    used: @used,
  }
}

// This is none unless the two make a contest that keeps every rule above.
pub fn Contest.restore(take card: Scorecard, take challenge: Challenge?) -> Contest? {
  claim if result is some(contest) {
    contest.scorecard() == card and identical(contest.challenge, challenge)
  }

  Scorecard { wood, entrants, setter, flyer, is_second_try, used } = take card
  if entrants.size < 2 or (challenge is none) != (flyer == setter) { return none }
  if not (try entrants.get(setter)).is_in() or not (try entrants.get(flyer)).is_in() { return none }
  if not entrants.all(entrant => 0 <= entrant.letters <= letters_to_lose) { return none }
  if entrants[0].squirrel != :you or entrants[1..].any(it => it.squirrel == :you) { return none }
  if has_repeat(used) { return none }
  if challenge is some(set) {
    if set.flight.wood != wood or set.flight.squirrel != entrants[setter].squirrel { return none }
    if used.last() != some(UsedLine { line: set.line, setter: set.flight.squirrel }) { return none }
  }

  Contest { wood, entrants, setter, flyer, challenge, is_second_try, used }
}

// No true scorecard is refused, and nothing is lost on one.
pub proof fn is_restored_whole(contest: Contest) {
  claim identical(Contest.restore(contest.scorecard(), contest.challenge), some(contest))
}

pub spec fn Contest.has_rivals(self, rivals: [Squirrel]) -> Bool {
  @entrants.size == rivals.size + 1
    and every i, rival in rivals { @entrants[i + 1].squirrel == rival }
}

pub fn Contest.up_next(self) -> Squirrel { @entrants[@flyer].squirrel }

pub fn Contest.is_won(self) -> Bool {
  claim result == every entrant in @entrants { entrant.squirrel == :you or entrant.letters == 4 }

  // A player who is out never wins.
  claim if result { @entrants[0].letters < 4 }

  @entrants[1..].all(rival => not rival.is_in())
}

pub fn Contest.is_over(self) -> Bool {
  // It goes on just as long as the player and some rival are both short of the whole word.
  claim result
    != (@entrants[0].letters < 4
      and any rival in @entrants { rival.squirrel != :you and rival.letters < 4 })

  @is_won() or not @entrants[0].is_in()
}

// Settles the flight of whoever's turn it is, and moves the turn on.
pub fn Contest.judge(edit self, flight: Flight) -> Verdict {
  require not @is_over(), flight.is_over()
  require flight.squirrel == @up_next(), flight.wood == @wood

  claim if old @challenge is some(set) {
    result == (if set.is_met_by(flight) { Verdict.matched } else { Verdict.missed })
  } else {
    result != :matched
      and result != :missed
      and (result == :line_set)
        == (flight.line() is some(line) and every it in old @used { it.line != line })
  }

  // A line that's set is remembered with its setter, and none is ever forgotten.
  claim if result == :line_set {
    flight.line() is some(line)
      and @used == old @used + [UsedLine { line, setter: flight.squirrel }]
  } else {
    @used == old @used
  }

  // A setter gets two tries, and no more.
  claim if result == :try_again or result == :turn_lost {
    (result == :turn_lost) == old @is_second_try
  }

  claim if @challenge is none { @is_second_try == (result == :try_again) }

  // Only a miss ends a contest. The player's own miss can't win it, and a rival's can't lose it.
  claim if @is_over() { result == :missed and @is_won() == (flight.squirrel != :you) }
  claim @wood == old @wood

  // A miss costs the flyer one letter, and nothing else ever changes anyone's letters.
  claim @entrants.size == old @entrants.size
  claim every i, before in old @entrants {
    @entrants[i].squirrel == before.squirrel
      and @entrants[i].letters
        == before.letters + (if i == old @flyer and result == :missed { 1 } else { 0 })
  }

  claim every i, before in old @entrants {
    @entrants[i].lines_matched
      == before.lines_matched + (if i == old @flyer and result == :matched { 1 } else { 0 })
  }

  // A new challenge is this very flight, and it stays the same until everyone has had a go.
  claim if result == :line_set { @challenge is some(set) and identical(set.flight, flight) }
  claim if result != :line_set and @challenge is not none { identical(@challenge, old @challenge) }

  // Nobody who is still in can dodge a line, or be passed over as the next setter.
  claim if result == :line_set or result == :matched or result == :missed {
    is_next(@entrants, old @flyer, if @challenge is none { old @setter } else { @flyer })
  }

  claim if @challenge is not none or result == :try_again {
    @setter == old @setter
  } else {
    is_next(@entrants, old @setter, @setter)
  }

  if @challenge is some(set) { return @settle_attempt(set.is_met_by(flight)) }
  if Challenge.from(flight) is some(set) and setter_of(@used, set.line) is none {
    @used.push(UsedLine { line: set.line, setter: flight.squirrel })
    @challenge = set
    @flyer = next_in(@entrants, @flyer)
    return :line_set
  }

  if @is_second_try {
    @start_round()
    return :turn_lost
  }

  @is_second_try = true
  :try_again
}

fn Contest.settle_attempt(edit self, is_match: Bool) -> Verdict {
  proved require @challenge is not none

  edit entrant = @entrants[@flyer]
  if is_match { entrant.lines_matched += 1 } else { entrant.letters += 1 }

  @flyer = next_in(@entrants, @flyer)
  if @flyer == @setter {
    @challenge = none
    @start_round()
  }

  if is_match { :matched } else { :missed }
}

fn Contest.start_round(edit self) {
  proved require @challenge is none

  @setter = next_in(@entrants, @setter)
  @flyer = @setter
  @is_second_try = false
}

// Going round the ring from one position, `to` is the first that's still in.
spec fn is_next(entrants: [Entrant], from: Int, to: Int) -> Bool {
  0 <= to < entrants.size and entrants[to].is_in() and every i, entrant in entrants {
    is_between = if from < to { from < i < to } else { i > from or i < to }
    if is_between { not entrant.is_in() }
  }
}

fn next_in(entrants: [Entrant], from: Int) -> Int {
  require 0 <= from < entrants.size
  claim is_next(entrants, from, result)

  for i in from + 1..entrants.size {
    if entrants[i].is_in() { return i }
  }

  entrants.find_where(entrant => entrant.is_in()) else panic("the setter is always still in")
}
