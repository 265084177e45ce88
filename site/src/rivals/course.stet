// The path that a rival means to fly. It's only an intention, and moves nobody.
import ../rules/challenge { Challenge }
import ../rules/line { Species, Way }
import ../rules/space { Point, mix }
import ../rules/wood { Tree }

// A rival likes to leave this many meters at each edge of a pass.
const room = 1.0

// The height only matters at a bough.
pub data Waypoint { x: F64, z: F64, height: F64? = none }

// The waypoints run from the nearest to the farthest, and the last is the landing tree.
pub data Course { waypoints: List<Waypoint>, landing: Species }

// What a rival remembers from watching a challenge being set.
pub fn Course.watched(challenge: Challenge) -> Course {
  flight = challenge.flight
  var waypoints = List<Waypoint>()
  for tick in 15..flight.trail.size by 15 {
    waypoints.push(Waypoint { x: flight.trail[tick].x, z: flight.trail[tick].z })
  }

  for pass in challenge.line.passes {
    flown = challenge.place_of(pass)
    safer = with_room(flight.wood.tree(pass.tree), pass.way, flown)
    for edit waypoint in waypoints {
      waypoint.x += (safer.x - flown.x) * (1.4 - (waypoint.z - flown.z).abs() / 9.0).clamp(0.0, 1.0)
    }

    waypoints.push(safer)
  }

  target = flight.wood.tree(challenge.line.landing)
  waypoints.push(Waypoint { x: target.x, z: target.z })
  waypoints.sort_by(waypoint => waypoint.z)
  Course { waypoints, landing: target.species }
}

// Only the list has to be matched, so a rival needn't shave a trunk just because the setter did.
fn with_room(tree: Tree, way: Way, flown: Point) -> Waypoint {
  reach = tree.outer_edge(way) - tree.x
  out = (flown.x - tree.x).abs().clamp(tree.radius + room, reach.abs() - room)
  height: F64? = match (way, tree.limb()) {
    (:over, some((_, bough))) => max(flown.y, bough + room)
    (:under, some((_, bough))) => min(flown.y, bough - room)
    else => none
  }

  Waypoint { x: tree.x + out.copysign(reach), z: tree.z, height }
}

pub fn Course.x_at(self, z: F64) -> F64 {
  var last = Waypoint { x: 0.0, z: 0.0 }
  for next in @waypoints {
    if next.z > z { return mix(last.x, next.x, (z - last.z) / (next.z - last.z)) }
    last = next
  }

  last.x
}
