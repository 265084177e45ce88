// Where the wood is seen from, and where each place in it falls on the screen.
//
// The camera never tilts. It looks down by putting the horizon high on the screen, so trunks stay
// upright, and a whole tree can be drawn flat at one scale.
import ../rules/space { Point, point }

const nearest = 0.6

// The camera is this much higher for each meter that it's behind, so that the squirrel doesn't hide
// where it's going.
const rise = 0.55

pub data Camera { eye: Point, yaw: F64 = 0.0 }

// Looks at a place from a little above, and from `distance` meters behind.
pub fn Camera.behind(subject: Point, yaw: F64, distance: F64) -> Camera {
  Camera { eye: subject + point(-yaw.sin(), rise, -yaw.cos()) * distance, yaw }
}

// A place on the screen. The scale is how many pixels a meter takes there.
pub data Spot { x: F64, y: F64, scale: F64, depth: F64 }

pub type Lens {
  pub readonly camera: Camera,
  pub readonly width: F64,
  pub readonly height: F64,
  pub readonly horizon: F64,
  pub readonly focal_length: F64,
  forward: Point,
}

pub fn Lens.new(camera: Camera, width: F64, height: F64) -> Lens {
  focal_length = min(height * 0.8, width * 1.15)

  // On an upright phone, the card at the foot of the screen is taller.
  subject_y = height * (if width < height { 0.61 } else { 0.68 })
  horizon = subject_y - focal_length * rise
  forward = point(camera.yaw.sin(), 0.0, camera.yaw.cos())
  Lens { camera, width, height, horizon, focal_length, forward }
}

pub fn Lens.depth(self, place: Point) -> F64 { (place - @camera.eye).dot(@forward) }

// This is none for a place that's behind the camera.
pub fn Lens.spot(self, place: Point) -> Spot? {
  if @depth(place) < nearest { none } else { @project(place) }
}

// The ends of as much of a straight line as is in front of the camera.
pub fn Lens.span(self, from: Point, to: Point) -> (Spot, Spot)? {
  (start, end) = (@depth(from), @depth(to))
  if start < nearest and end < nearest { return none }
  cut = (nearest - start) / (end - start)
  (
    @project(if start < nearest { from.mix(to, cut) } else { from }),
    @project(if end < nearest { from.mix(to, cut) } else { to }),
  )
}

// Whether something that reaches this many meters to each side of a spot is in the picture.
pub fn Lens.shows(self, spot: Spot, reach: F64) -> Bool {
  (spot.x - @width / 2.0).abs() < @width / 2.0 + reach * spot.scale
}

fn Lens.project(self, place: Point) -> Spot {
  offset = place - @camera.eye
  depth = offset.dot(@forward)
  scale = @focal_length / depth
  across = offset.x * @forward.z - offset.z * @forward.x
  Spot { x: @width / 2.0 + across * scale, y: @horizon - offset.y * scale, scale, depth }
}
