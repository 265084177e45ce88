// One tick's move through the air, and why rounding can't stretch it.
import ./air { Glider, is_fair_move, is_in_range, tick_seconds }
import ./energy { spent_speed }
import ./space { within }

// Shares out a distance between x, y and z.
pub fn stride(distance: F64, slope: F64, heading: F64) -> (F64, F64, F64) {
  proved require 0.0 <= distance <= 1e16
  claim result.2 >= 0.0
  claim if distance <= 1.0 { has_length(result.0, result.1, result.2, distance) }

  (up, level) = sine_and_cosine(slope)
  (right, ahead) = sine_and_cosine(heading)
  (distance * level * right, distance * up, distance * level * ahead)
}

// This is for an angle that's less than a right angle. The cosine comes from the sine, so that the
// two make a step of length 1 whatever `sin` answers, which the prover can't follow.
fn sine_and_cosine(angle: F64) -> (F64, F64) {
  claim result.0.abs() <= 1.0 and 0.0 <= result.1 <= 1.0
  claim (result.0 * result.0 + result.1 * result.1 - 1.0).abs() <= 1e-14

  sine = within(angle.sin(), 1.0)
  (sine, (1.0 - sine * sine).sqrt())
}

pub spec fn has_length(x: F64, y: F64, z: F64, length: F64) -> Bool {
  x.abs() <= length + 1e-12
    and y.abs() <= length + 1e-12
    and z.abs() <= length + 1e-12
    and (x * x + y * y + z * z - length * length).abs() <= 1e-12
}

pub fn millimeters(meters: F64) -> Int {
  claim if meters.abs() <= 1.0 {
    -1001 <= result <= 1001 and (F64(result) / 1000.0 - meters).abs() <= 0.00051
  }

  (meters * 1000.0).round().to_int_clamped()
}

// A glider that has moved by a stride, and climbed by as much of it as it could, has moved fairly.
pub proof fn stride_is_fair(
  before: Glider,
  after: Glider,
  length: F64,
  across: F64,
  up: F64,
  along: F64,
  climb: Int,
) {
  spec rise = after.energy.height - before.energy.height

  require is_in_range(before), length == before.speed() * tick_seconds
  require has_length(across, up, along, length)
  require after.x == before.x + across, after.z == before.z + along
  require -1001 <= climb <= 1001, (F64(climb) / 1000.0 - up).abs() <= 0.00051
  require rise == climb or (rise < climb and after.energy.speed < spent_speed)

  claim is_fair_move(before, after) and after.z <= before.z + 1.0

  (x, z) = (after.x - before.x, after.z - before.z)
  prove (length - F64(before.energy.speed) / 60_000.0).abs() <= 1e-12
  prove 0.0 <= length <= 0.51
  prove (x - across).abs() <= 1e-9 and (z - along).abs() <= 1e-9
  level_part_is_kept(length, across, up, along, x, z)
  prove (x * x + z * z).sqrt() <= F64(before.energy.speed) / 60_000.0 + 0.002
  if rise > 0 {
    prove F64(rise) <= F64(climb)
    prove F64(rise) / 1000.0 <= F64(before.energy.speed) / 60_000.0 + 0.002
  }

  if rise == climb { rise_is_kept(length, x * x + z * z, up, F64(rise) / 1000.0) }
}

// Adding a stride to a place rounds it, to `x` and `z`, but that hardly changes its length.
proof fn level_part_is_kept(length: F64, across: F64, up: F64, along: F64, x: F64, z: F64) {
  require 0.0 <= length <= 0.51, has_length(across, up, along, length)
  require x.abs() <= 1.0, z.abs() <= 1.0, (x - across).abs() <= 1e-9, (z - along).abs() <= 1e-9
  claim (x * x + z * z + up * up - length * length).abs() <= 1e-8
  claim x * x + z * z <= 1.0 and (x * x + z * z).sqrt() <= length + 0.001

  prove x * x + z * z <= length * length + 1e-8
}

// Nor does rounding its rise to a whole millimeter.
proof fn rise_is_kept(length: F64, level_square: F64, up: F64, risen: F64) {
  require 0.0 <= length <= 0.51, 0.0 <= level_square <= 1.0, up.abs() <= length + 1e-12
  require (level_square + up * up - length * length).abs() <= 1e-8
  require risen.abs() <= 1.0, (risen - up).abs() <= 0.00051
  claim ((level_square + risen * risen).sqrt() - length).abs() <= 0.0019

  prove (risen * risen - up * up).abs() <= 0.00103 * length + 3e-7
}
