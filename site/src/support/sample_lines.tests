// Lines, true and forged, for the tests to put in books and links.
import codec
import crc { crc32 }
import random
import ../play/feat { Feat }
import ../play/meet { meet_in }
import ../rivals/course { Course, Waypoint }
import ../rivals/pilot { Pilot }
import ../rivals/plan { pilot_for }
import ../rules/challenge { Challenge }
import ../rules/flight { Flight }
import ../rules/line { Species }
import ../rules/squirrel { Squirrel }
import ../rules/used { UsedLine }
import ../rules/wood { Wood }
import ./flying { coast, fly_to }

pub fn feat_of(flight: Flight) -> Feat {
  Feat.from(Challenge.from(flight) else panic("it didn't land")) else panic("it's out of reach")
}

// Left of the birch, under the beech bough and onto the oak.
pub fn straight_line(setter: Squirrel) -> Feat { feat_of(fly_to(:oak, setter, flare_gap: 7.0)) }

// Flies through Bluebell Ride by way of each (x, z), and onto a tree.
fn by_way_of(
  places: [(F64, F64)],
  landing: Species,
  squirrel: Squirrel,
  height: F64? = none,
) -> Flight {
  tree = Wood.bluebell_ride.tree(landing)
  waypoints =
    places.map(((x, z)) => Waypoint { x, z, height }) + [Waypoint { x: tree.x, z: tree.z }]
  Pilot { course: Course { waypoints, landing } }.fly(:bluebell_ride, squirrel)
}

// Left of the birch, right of the aspen and onto the maple.
pub fn pips_line() -> Feat {
  feat_of(by_way_of([(0.5, 23.0), (4.5, 35.0), (12.0, 52.0)], :maple, :pip))
}

// Under the beech bough and onto the oak.
pub fn wide_of_the_birch() -> Feat {
  feat_of(by_way_of([(-2.9, 23.0), (-2.6, 28.0), (-1.0, 41.0)], :oak, :pip))
}

// Pip is light enough to get over the beech bough, and the player isn't.
pub fn too_high_for_you() -> Flight { by_way_of([(0.0, 41.0)], :oak, :pip, height: 19.0) }

// This many different lines, by the wood's rivals.
pub fn rivals_lines(wood: Wood, count: Int) -> List<Feat> {
  rivals = meet_in(wood).rivals
  var feats = List<Feat>(), used = List<UsedLine>(), seed = 0
  while feats.size < count {
    rival = rivals[seed % rivals.size]
    flight = pilot_for(rival, wood, none, seed, used: used).fly(wood, rival.squirrel)
    seed += 1
    line = flight.line() else continue
    used.push(UsedLine { line, setter: rival.squirrel })
    feats.push(feat_of(flight))
  }

  feats
}

// Gives an edited text the checksum that it should have.
fn resealed(text: Str) -> Text {
  body = text.cut_last('.').0
  "{body}.{Int(crc32(0, body)).hex(8)}"
}

// A text that names this line and this flight, whatever the flight comes to.
fn forged(name: Str, flight: Flight) -> Text {
  var bytes = List<u8>()
  bytes.put_be64(flight.trail[0].heading.bits())
  for controls in flight.steering {
    bytes.extend([u8(controls.notches().0 + 100), u8(controls.notches().1 + 100)])
  }

  resealed("{name}.{flight.squirrel.name}.{codec.base64_url(bytes)}.")
}

// Texts that no link may open with: one cut short, one that names another landing, a crash, a line
// beyond the player's reach, and noise. All but the first have a true checksum.
pub fn bad_texts() -> List<Text> {
  feat = straight_line(:you)
  text = feat.write()
  expect forged(feat.name(), feat.challenge.flight) == text

  var rng = random.new(1)
  letters = List.filled_by(4000, _ => "{Char(u8(97 + rng.below(26)))}").join("")
  [
    text[..text.size / 2],
    resealed(text.replace("-oak.", "-elm.")),
    forged(feat.name(), coast(:you)),
    forged("bluebell_ride.left-birch-over-beech-oak", too_high_for_you()),
    resealed("{feat.name()}.you.{letters}."),
  ]
}
