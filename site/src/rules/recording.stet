// A flight in a form that can be saved. It has only what the flyer did, and not where that led, so
// the one way to get the flight back is to fly it again.
import json { Json }
import ./air { Controls }
import ./flight { Flight }
import ./squirrel { Squirrel }
import ./wood { Wood }

pub data Recording is Json { aim: F64, steering: List<Controls> }

pub fn Recording.of(flight: Flight) -> Recording {
  leap = flight.trail.first() else flight.glider
  Recording { aim: leap.heading, steering: flight.steering }
}

// This is none if the recording goes on after the flight has ended.
pub fn Recording.replay(self, wood: Wood, squirrel: Squirrel) -> Flight? {
  claim if result is some(flight) { flight.wood == wood and flight.squirrel == squirrel }

  var flight = Flight(wood, squirrel, @aim)
  for controls in @steering {
    if flight.is_over() { return none }
    flight.advance_exactly(controls)
  }

  flight
}
