// Flights for the other tests to use.
import ../rules/air { Controls }
import ../rules/flight { Flight }
import ../rules/line { Species }
import ../rules/space { bearing, point }
import ../rules/squirrel { Squirrel }
import ../rules/wood { Wood }

pub fn coast(squirrel: Squirrel, aim: F64 = 0.0) -> Flight {
  var flight = Flight(:bluebell_ride, squirrel, aim)
  while not flight.is_over() { flight.advance(Controls {}) }
  flight
}

// Leaps toward `aim`, steers for a tree, and flares when it's `flare_gap` meters away.
pub fn fly_to(target: Species, squirrel: Squirrel, aim: F64 = 0.0, flare_gap: F64 = 6.0) -> Flight {
  tree = Wood.bluebell_ride.tree(target)
  var flight = Flight(:bluebell_ride, squirrel, aim)
  while not flight.is_over() {
    place = flight.glider.position()
    bank = 3.0 * (bearing(place, tree.at_height(0.0)) - flight.glider.heading)
    flight.advance(Controls { bank, pitch: if tree.gap(place) < flare_gap { 1.0 } else { 0.0 } })
  }

  flight
}

// Flies as `fly_to` does to the oak, but right of the birch.
pub fn round_the_birch(squirrel: Squirrel) -> Flight {
  oak = Wood.bluebell_ride.tree(:oak)
  var flight = Flight(:bluebell_ride, squirrel, 0.2)
  while not flight.is_over() {
    place = flight.glider.position()
    goal = if place.z < 19.0 { point(4.5, 0.0, 23.0) } else { point(-0.5, 0.0, place.z + 15.0) }
    bank = 3.0 * (bearing(place, goal) - flight.glider.heading)
    flight.advance(Controls { bank, pitch: if oak.gap(place) < 6.0 { 1.0 } else { 0.0 } })
  }

  flight
}

// Leaps straight ahead, and holds a full flare from one tick and a full left bank from another.
pub fn curl_left(flare_from: Int, bank_from: Int) -> Flight {
  var flight = Flight(:bluebell_ride, :you, 0.0)
  while not flight.is_over() {
    tick = flight.trail.size
    flight.advance(Controls {
      bank: if tick >= bank_from { -1.0 } else { 0.0 },
      pitch: if tick >= flare_from { 1.0 } else { 0.0 },
    })
  }

  flight
}

// Leaps toward `aim`, glides easily until a tick, and then holds these controls to the end.
pub fn hold_from(wood: Wood, aim: F64, tick: Int, controls: Controls) -> Flight {
  var flight = Flight(wood, :you, aim)
  while not flight.is_over() {
    flight.advance(if flight.trail.size < tick { Controls {} } else { controls })
  }

  flight
}
