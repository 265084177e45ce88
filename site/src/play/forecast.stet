// Looks a moment ahead for the player, by the same rules that the flight itself will follow.
import ../rules/air { Controls }
import ../rules/challenge { Challenge }
import ../rules/flight { Flight }
import ../rules/line { Species }
import ../rules/space { Point }
import ../rules/used { UsedLine, setter_of }

const flare_ticks = 130

// The flight as it will be if the player levels out now, and holds this pitch.
fn flown_on(take flight: Flight, pitch: F64, ticks: Int) -> Flight {
  for _ in 0..ticks { flight.advance(Controls { pitch }) }
  flight
}

// Where that will take the player, a tick at a time.
pub fn forecast(flight: Flight, pitch: F64, ticks: Int = 100) -> List<Point> {
  ahead = flown_on(flight, pitch, ticks)
  from_now = ahead.trail[flight.trail.size..] + [ahead.glider]
  from_now[1..].map(glider => glider.position())
}

pub type Cue =
  | flare(Species)
  | used_line
  | trunk_ahead(Species)
  | bough_ahead
  | ground_ahead
  | thicket_ahead

pub fn cue_for(flight: Flight, pitch: F64, challenge: Challenge?, used: [UsedLine] = []) -> Cue? {
  // A player who flares on cue lands on the tree that it names, and matches the line.
  claim if result is some(:flare(tree)) {
    flared = flown_on(flight, 1.0, flare_ticks)
    flared.ending == some(:landed(tree)) and if challenge is some(set) { set.is_met_by(flared) }
  }

  // A setter is warned just when a flare would repeat a line.
  claim (result == some(:used_line))
    == (challenge is none
      and flown_on(flight, 1.0, flare_ticks).line() is some(line)
      and any it in used { it.line == line })

  flaring = flown_on(flight, 1.0, flare_ticks)
  if challenge is none and flaring.line() is some(line) and setter_of(used, line) is not none {
    return :used_line
  }

  if flaring.ending is some(:landed(tree)) and (challenge?.is_met_by(flaring) else true) {
    return :flare(tree)
  }

  match try flown_on(flight, pitch, 65).ending {
    :landed(tree) | :too_fast(tree) | :clipped(tree) => :trunk_ahead(tree)
    :hit_bough(_) => :bough_ahead
    :grounded => :ground_ahead
    :in_thicket => :thicket_ahead
    :interrupted => none
  }
}

pub fn Cue.words(self) -> Text {
  match self {
    :flare(tree) => "Flare to land on the {tree.name}!"
    :used_line => "That line has been set!"
    :trunk_ahead(tree) => "Mind the {tree.name}!"
    :bough_ahead => "Mind the bough!"
    :ground_ahead => "Running out of height!"
    :thicket_ahead => "Turn back from the thicket!"
  }
}
