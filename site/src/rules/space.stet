// Places in the wood are in meters. From the leaping trunk, x runs to the right, y up from the
// ground, and z away down the wood.
import vectors

pub type Point = vectors.Vec3<F64>

pub fn point(x: F64, y: F64, z: F64) -> Point { vectors.vec3(x, y, z) }

// Goes `share` of the way from one number to another.
pub fn mix(from: F64, to: F64, share: F64) -> F64 { from + (to - from) * share }

// The heading from one place to another. It's 0 straight down the wood, and positive to the right.
pub fn bearing(from: Point, to: Point) -> F64 { (to.x - from.x).atan2(to.z - from.z) }

// Keeps a number between -limit and limit.
pub fn within(value: F64, limit: F64) -> F64 {
  if value.is_nan() { 0.0 } else { value.clamp(-limit, limit) }
}
