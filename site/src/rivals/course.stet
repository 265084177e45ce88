// The path that a rival means to fly. It's only an intention, and moves nobody.
import ../rules/challenge { Challenge }
import ../rules/line { Species }
import ../rules/space { mix }

// The height only matters at a bough.
pub data Waypoint { x: F64, z: F64, height: F64? = none }

// The waypoints run from the nearest to the farthest, and the last is the landing tree.
pub data Course { waypoints: List<Waypoint>, landing: Species }

// What a rival remembers from watching a challenge being set.
pub fn Course.watched(challenge: Challenge) -> Course {
  flight = challenge.flight
  var waypoints = List<Waypoint>()
  for tick in 15..flight.trail.size by 15 {
    waypoints.push(Waypoint { x: flight.trail[tick].x, z: flight.trail[tick].z })
  }

  for pass in challenge.line.passes {
    if pass.way is :left | :right { continue }
    level = challenge.place_of(pass)
    waypoints.push(Waypoint { x: level.x, z: level.z, height: level.y })
  }

  target = flight.wood.tree(challenge.line.landing)
  waypoints.push(Waypoint { x: target.x, z: target.z })
  waypoints.sort_by(waypoint => waypoint.z)
  Course { waypoints, landing: target.species }
}

pub fn Course.x_at(self, z: F64) -> F64 {
  var last = Waypoint { x: 0.0, z: 0.0 }
  for next in @waypoints {
    if next.z > z { return mix(last.x, next.x, (z - last.z) / (next.z - last.z)) }
    last = next
  }

  last.x
}
