// How a squirrel holds itself at each moment of its turn, and where the camera stands to watch.
import ../play/turn { Turn }
import ../rules/air { Glider, steepest_bank }
import ../rules/flight { Flight }
import ../rules/space { Point, mix, point }
import ./camera { Camera }

// Tilt raises the nose, and roll lowers the right side. Spread is 1 with the membranes open.
pub data Stance { place: Point, heading: F64, tilt: F64, roll: F64 = 0.0, spread: F64 }

pub fn stance_in(turn: Turn) -> Stance {
  match turn.phase {
    :perched => perched(turn)
    :flying => gliding(turn.flight, turn.flight.trail.size, turn.part_tick)
    :down => after_flight(turn.flight, turn.seconds_in_phase)
  }
}

fn perched(turn: Turn) -> Stance {
  breath = (turn.seconds_in_phase * 3.0).sin() * 0.03
  Stance {
    place: turn.flight.glider.position(),
    heading: turn.aim,
    tilt: 0.75 + breath,
    spread: 0.0,
  }
}

// The stance partway through one tick of a flight, so that motion is smooth at any frame rate.
pub fn gliding(flight: Flight, tick: Int, part: F64) -> Stance {
  from = glider_at(flight, max(tick - 1, 0))
  to = glider_at(flight, tick)
  Stance {
    place: from.position().mix(to.position(), part),
    heading: mix(from.heading, to.heading, part),
    tilt: 0.42 + to.slope * 0.5 + to.pose.pitch * (if to.pose.pitch > 0.0 { 0.65 } else { 0.15 }),
    roll: to.pose.bank * steepest_bank,
    spread: ease(F64(tick) / 18.0) + min(to.pose.pitch, 0.0) * 0.4,
  }
}

fn glider_at(flight: Flight, tick: Int) -> Glider {
  if tick < flight.trail.size { flight.trail[tick] } else { flight.glider }
}

// A squirrel that has landed hugs the trunk, and any other tumbles to the ground.
fn after_flight(flight: Flight, seconds: F64) -> Stance {
  last = gliding(flight, flight.trail.size, 1.0)
  if flight.ending is some(:landed(species)) {
    tree = flight.wood.tree(species)
    outward = point(last.place.x - tree.x, 0.0, last.place.z - tree.z - 0.6).normalize_or_zero()
    grip = tree.at_height(last.place.y + 0.45) + outward * (tree.radius + 0.1)
    share = ease(seconds / 0.25)
    return Stance {
      place: last.place.mix(grip, share),
      heading: last.heading,
      tilt: mix(last.tilt, 1.5, share),
      roll: last.roll * (1.0 - share),
      spread: mix(last.spread, 0.5, ease(seconds / 0.8)),
    }
  }

  fall = min(seconds, 0.5 + (last.place.y.abs() / 3.5).sqrt())
  height = max(last.place.y + 1.8 * fall - 4.0 * fall * fall, 0.15)
  place = point(last.place.x, height, last.place.z - 0.8 * ease(seconds))
  Stance { ..last, place, tilt: 0.9, roll: last.roll + fall * 9.0, spread: 0.7 }
}

pub fn camera_for(turn: Turn) -> Camera {
  flight = turn.flight
  seconds = turn.seconds_in_phase
  (subject, distance) = match turn.phase {
    :perched => (perched(turn), 6.4)
    :flying => (stance_in(turn), mix(6.4, 4.8, ease(seconds)))
    :down => (gliding(flight, flight.trail.size, 1.0), mix(4.8, 5.8, ease(seconds / 1.5)))
  }

  Camera.behind(subject.place, subject.heading * 0.8, distance)
}

// Goes from 0 to 1, gently at both ends.
pub fn ease(time: F64) -> F64 {
  share = time.clamp(0.0, 1.0)
  share * share * (3.0 - 2.0 * share)
}
