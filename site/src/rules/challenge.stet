// A challenge is a line that somebody has really flown. It keeps that flight as its evidence.
import ./flight { Flight }
import ./line { Line, Pass, occurs_in }
import ./referee { is_in_order }
import ./space { Point, point }
import ./wood { Wood }

pub type Challenge { pub readonly line: Line, pub readonly flight: Flight }
  claim @flight.ending == some(:landed(@line.landing))
  claim @line.passes == @flight.passes

pub fn Challenge.from(flight: Flight) -> Challenge? {
  claim (result is not none) == (flight.ending is some(:landed(_)))
  claim if result is some(challenge) { identical(challenge.flight, flight) }

  Challenge { line: try flight.line(), flight }
}

// Only the list counts. It doesn't matter who flew, how fast, or how near to the first flight.
pub fn Challenge.is_met_by(self, attempt: Flight) -> Bool {
  claim result
    == (attempt.ending == some(:landed(@line.landing)) and occurs_in(@line.passes, attempt.passes))

  flown = attempt.line() else return false
  @line.is_matched_by(flown)
}

// The flight that set a challenge would meet it. That doesn't say that a heavier squirrel could.
pub proof fn can_be_met(challenge: Challenge) { claim challenge.is_met_by(challenge.flight) }

// Trees can only be passed in one order, so making each pass is the same as making them in order.
pub proof fn is_met_by_every_pass(challenge: Challenge, attempt: Flight) {
  require attempt.wood == challenge.flight.wood
  claim occurs_in(challenge.line.passes, attempt.passes)
    == every pass in challenge.line.passes { attempt.passes.has(pass) }

  order_follows(attempt.wood, challenge.line.passes, attempt.passes)
}

proof fn order_follows(wood: Wood, wanted: [Pass], flown: [Pass]) {
  require is_in_order(wood, wanted), is_in_order(wood, flown)
  claim occurs_in(wanted, flown) == every pass in wanted { flown.has(pass) }

  if wanted.size > 0 and flown.size > 0 {
    order_follows(wood, wanted, flown[1..])
    order_follows(wood, wanted[1..], flown[1..])
  }
}

// Where the setter made one of the passes.
pub fn Challenge.place_of(self, pass: Pass) -> Point {
  tree = @flight.wood.tree(pass.tree)
  level = @flight.trail.first_where(glider => glider.z >= tree.z) else @flight.glider
  point(level.x, level.height(), tree.z)
}

// How one item of the list stands, partway through an attempt.
pub type Mark = ahead | made | missed

pub fn mark_pass(pass: Pass, attempt: Flight) -> Mark {
  claim (result == :made) == attempt.passes.has(pass)

  if attempt.passes.has(pass) { return :made }
  is_behind = attempt.glider.z >= attempt.wood.tree(pass.tree).z
  if is_behind or attempt.is_over() { :missed } else { :ahead }
}

pub fn mark_landing(line: Line, attempt: Flight) -> Mark {
  if attempt.ending == some(:landed(line.landing)) { return :made }
  if attempt.is_over() { :missed } else { :ahead }
}
