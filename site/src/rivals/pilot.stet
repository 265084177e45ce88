// A rival at the controls. A pilot can only look at a flight and say how to bank and pitch, just as
// the player does.
import random
import ../rules/air { Controls, Glider, cruising_speed }
import ../rules/energy { total }
import ../rules/flight { Flight }
import ../rules/space { bearing, point }
import ../rules/squirrel { Squirrel }
import ../rules/wood { Tree, Wood }
import ./course { Course }
import ./rival { Rival }

// The mistakes that a pilot is going to make on one flight, in meters.
pub data Slips { drift: F64 = 0.0, sway: F64 = 0.0, height: F64 = 0.0, flare: F64 = 0.0 }

pub fn Slips.draw(rival: Rival, edit rng: random.Rng) -> Slips {
  Slips {
    drift: rival.wobble * rng.normal(),
    sway: rival.wobble * rng.normal(),
    height: rival.misjudgment * rng.normal(),
    flare: rival.mistiming * rng.normal(),
  }
}

pub data Pilot { course: Course, slips: Slips = Slips {} }

pub fn Pilot.aim(self) -> F64 { @course.x_at(10.0).atan2(10.0) }

pub fn Pilot.steer(self, flight: Flight) -> Controls {
  glider = flight.glider
  target = flight.wood.tree(@course.landing)

  // A faster squirrel needs more room to stop. This leaves a meter or two to spare.
  flare_gap = 1.45 * (cruising_speed(flight.squirrel.grams) - 5.3) + @slips.flare
  is_flaring = target.gap(glider.position()) < flare_gap
  Controls { bank: @bank(glider, target), pitch: if is_flaring { 1.0 } else { @pitch(glider) } }
}

// Chases a point a little way along the course. The landing tree is hard to lose sight of, so the
// wobble fades as it comes near.
fn Pilot.bank(self, glider: Glider, target: Tree) -> F64 {
  z = min(glider.z + 0.6 * max(glider.speed(), 7.0), target.z)
  wobble = @slips.drift * (z / 9.0).sin() + @slips.sway * (z / 6.0).cos()
  x = @course.x_at(z) + wobble * min((target.z - z) / 14.0, 1.0)
  4.5 * (bearing(glider.position(), point(x, 0.0, z)) - glider.heading) - 0.5 * glider.pose.bank
}

// Glides easily, unless a bough is coming.
fn Pilot.pitch(self, glider: Glider) -> F64 {
  for waypoint in @course.waypoints {
    height = waypoint.height else continue
    ahead = waypoint.z - glider.z
    if 0.0 < ahead < 16.0 {
      slope = (height + @slips.height - glider.height()).atan2(max(ahead, 3.0))
      return (3.0 * (slope - glider.slope)).clamp(-1.0, 0.45)
    }
  }

  0.0
}

// Flies from the leap to the ending, all at once.
pub fn Pilot.fly(self, wood: Wood, squirrel: Squirrel) -> Flight {
  claim result.wood == wood and result.squirrel == squirrel

  var flight = Flight(wood, squirrel, @aim())
  while not flight.is_over() {
    // Each tick spends energy, and a squirrel that's still in the air has some left.
    decreases total(flight.glider.energy)

    flight.advance(@steer(flight))
  }

  flight
}
