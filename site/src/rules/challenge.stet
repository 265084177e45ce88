// A challenge is a line that somebody has really flown. It keeps that flight as its evidence.
import ./flight { Flight }
import ./line { Line, Pass, occurs_in }
import ./space { Point, point }

pub type Challenge { pub readonly line: Line, pub readonly flight: Flight }
  claim @flight.ending == some(:landed(@line.landing))
  claim @line.passes == @flight.passes

pub fn Challenge.from(flight: Flight) -> Challenge? {
  claim (result is not none) == (flight.ending is some(:landed(_)))
  claim if result is some(challenge) { identical(challenge.flight, flight) }

  Challenge { line: try flight.line(), flight }
}

// Only the list counts. It doesn't matter who flew, how fast, or how near to the first flight.
pub fn Challenge.is_met_by(self, attempt: Flight) -> Bool {
  claim result
    == (attempt.ending == some(:landed(@line.landing)) and occurs_in(@line.passes, attempt.passes))

  flown = attempt.line() else return false
  @line.is_matched_by(flown)
}

// No challenge is impossible, since the flight that set it would meet it.
pub proof fn can_be_met(challenge: Challenge) { claim challenge.is_met_by(challenge.flight) }

// Where the setter made one of the passes.
pub fn Challenge.place_of(self, pass: Pass) -> Point {
  tree = @flight.wood.tree(pass.tree)
  level = @flight.trail.first_where(glider => glider.z >= tree.z) else @flight.glider
  point(level.x, level.height(), tree.z)
}

// How one item of the list stands, partway through an attempt.
pub type Mark = ahead | made | missed

pub fn mark_pass(pass: Pass, attempt: Flight) -> Mark {
  if attempt.passes.has(pass) { return :made }
  is_behind = attempt.glider.z >= attempt.wood.tree(pass.tree).z
  if is_behind or attempt.is_over() { :missed } else { :ahead }
}

pub fn mark_landing(line: Line, attempt: Flight) -> Mark {
  if attempt.ending == some(:landed(line.landing)) { return :made }
  if attempt.is_over() { :missed } else { :ahead }
}
