// How a rival decides what to fly.
import random
import ../rules/challenge { Challenge }
import ../rules/flight { Flight }
import ../rules/used { UsedLine, setter_of }
import ../rules/wood { Tree, Wood }
import ./course { Course, Waypoint }
import ./pilot { Pilot, Slips }
import ./rival { Rival }

const ideas = 6
const daydreams = 24
const stand_in_tries = 20

// A rival follows the challenge if there is one, and otherwise thinks up a line of its own.
pub fn pilot_for(
  rival: Rival,
  wood: Wood,
  challenge: Challenge?,
  seed: Int,
  used: [UsedLine] = [],
) -> Pilot {
  // A rival's line is new, and weight never puts it out of the player's reach.
  claim if challenge is none and Challenge.from(result.fly(wood, rival.squirrel)) is some(set) {
    setter_of(used, set.line) is none and match_at_players_weight(set) is not none
  }

  // It never thinks forever.
  claim terminates

  if challenge is some(set) { return follower(rival, set, seed) }

  var rng = random.new(seed)
  for _ in 0..ideas {
    pilot = setter(rival, wood, used, edit rng)
    planned = Challenge.from(pilot.fly(wood, rival.squirrel)) else return pilot
    is_new = setter_of(used, planned.line) is none
    if is_new and match_at_players_weight(planned) is not none { return pilot }
  }

  out_of_ideas(rival, wood)
}

// A rival with no line to set glides straight ahead and never flares, which loses the try.
fn out_of_ideas(rival: Rival, wood: Wood) -> Pilot {
  claim result.fly(wood, rival.squirrel).line() is none

  farthest = wood.trees().last() else panic("a wood has trees")
  pilot = Pilot {
    course: Course { waypoints: [], landing: farthest.species },
    slips: Slips { flare: -F64.infinity() },
  }

  if pilot.fly(wood, rival.squirrel).line() is not none { panic("nobody lands without a flare") }
  pilot
}

// One's own idea is easier to fly than someone else's.
fn setter(rival: Rival, wood: Wood, used: [UsedLine], edit rng: random.Rng) -> Pilot {
  course = invent(rival, wood, used, edit rng)
  slips = Slips.draw(rival, edit rng)
  Pilot { course, slips: Slips { drift: slips.drift / 3.0, flare: slips.flare / 3.0 } }
}

fn follower(rival: Rival, challenge: Challenge, seed: Int) -> Pilot {
  var rng = random.new(seed)
  Pilot { course: Course.watched(challenge), slips: Slips.draw(rival, edit rng) }
}

// Looks for a flight which shows that the player could meet a challenge.
pub fn match_at_players_weight(challenge: Challenge) -> Flight? {
  claim if result is some(flight) {
    flight.squirrel == :you and flight.wood == challenge.flight.wood and challenge.is_met_by(flight)
  }

  for seed in 0..stand_in_tries {
    flight = follower(:sorrel, challenge, seed).fly(challenge.flight.wood, :you)
    if challenge.is_met_by(flight) { return flight }
  }

  none
}

// Imagines flying several courses, and keeps the new one that best suits the rival's daring.
fn invent(rival: Rival, wood: Wood, used: [UsedLine], edit rng: random.Rng) -> Course {
  var courses = List<Course>()
  for _ in 0..daydreams { courses.push(sketch(wood, edit rng)) }
  courses.min_by(course => {
    rehearsal = Pilot { course }.fly(wood, rival.squirrel)
    would_count = rehearsal.line() is some(line)
      and line.landing == course.landing
      and setter_of(used, line) is none
    if would_count { (difficulty(rehearsal) - rival.daring).abs() } else { F64.infinity() }
  }) else panic("there is always a daydream")
}

// Each pass counts for one, and so does each radian of turning.
fn difficulty(flight: Flight) -> F64 {
  var turning = 0.0
  for i in 1..flight.trail.size {
    turning += (flight.trail[i].heading - flight.trail[i - 1].heading).abs()
  }

  F64(flight.passes.size) + turning
}

// Picks a far tree to land on, and some others to swing by on the way.
fn sketch(wood: Wood, edit rng: random.Rng) -> Course {
  target =
    rng.choice(wood.trees().filter(tree => tree.z > 45.0)) else panic("the wood is too small")
  var last = Waypoint { x: 0.0, z: 0.0 }, waypoints = List<Waypoint>()
  end = Waypoint { x: target.x, z: target.z }
  for tree in wood.trees() {
    next = beside(tree, edit rng)
    if is_easy_step(last, next) and is_easy_step(next, end) and rng.chance(0.65) {
      waypoints.push(next)
      last = next
    }
  }

  waypoints.push(end)
  Course { waypoints, landing: target.species }
}

fn beside(tree: Tree, edit rng: random.Rng) -> Waypoint {
  side = either_sign(edit rng)
  if tree.limb() is some((bough_side, height)) and bough_side == side {
    return Waypoint {
      x: tree.x + side * 3.8,
      z: tree.z,
      height: height + 1.8 * either_sign(edit rng),
    }
  }

  Waypoint { x: tree.x + side * 3.0, z: tree.z }
}

fn either_sign(edit rng: random.Rng) -> F64 {
  if rng.chance(0.5) { -1.0 } else { 1.0 }
}

fn is_easy_step(from: Waypoint, to: Waypoint) -> Bool {
  to.z - from.z >= 10.0 and (to.x - from.x).abs() <= 0.5 * (to.z - from.z)
}
