// The air's rules. They know a squirrel's weight and what it's doing with its body, and nothing of
// who it is, so the player and the rivals all fly alike.
import json { Json }
import ./energy { Energy, spent_speed, total }
import ./space { Point, mix, point, within }
import ./stride { millimeters, stride, stride_is_fair }

pub const tick_seconds = 1.0 / 60.0

// Every flight starts with the same leap. These are in millimeters, and millimeters a second.
pub const perch_height = 28_000
pub const leap_speed = 6000

// Angles are in radians. A squirrel never turns back, so it meets each tree once.
pub const widest_aim = 0.5
pub const widest_heading = 1.15
pub const steepest_bank = 0.75

const gravity = F64(energy.gravity) / 1000.0
const steepest_slope = 1.2
const easy_slope = -0.235

// Each of these runs from -1 to 1. Bank is positive to the right, and pitch runs from a dive to a
// flare.
pub data Controls { bank: F64 = 0.0, pitch: F64 = 0.0 }
pub Controls is Json

// Steering comes in hundredths, so that a whole flight fits in a link.
pub type Notch = Int where -100 <= it <= 100

pub fn Controls.notches(self) -> (Notch, Notch) { (nearest_notch(@bank), nearest_notch(@pitch)) }

pub fn Controls.at(bank: Notch, pitch: Notch) -> Controls {
  Controls { bank: F64(bank) / 100.0, pitch: F64(pitch) / 100.0 }
}

pub fn Controls.rounded(self) -> Controls {
  (bank, pitch) = @notches()
  Controls.at(bank, pitch)
}

fn nearest_notch(control: F64) -> Notch {
  (within(control, 1.0) * 100.0).round().to_int_clamped(-100, 100)
}

pub type Glider {
  pub readonly energy: Energy,
  pub readonly x: F64 = 0.0,
  pub readonly z: F64 = 0.0,
  pub readonly heading: F64,
  // This is the angle of the path above the level.
  pub readonly slope: F64 = 0.1,
  // A body takes a moment to follow its controls.
  pub readonly pose: Controls = Controls {},
}
  claim @z >= 0.0

pub fn Glider.leap(aim: F64) -> Glider {
  claim result.energy.height == perch_height and result.energy.speed == leap_speed
  claim result.x == 0.0 and result.z == 0.0

  Glider { energy: Energy(perch_height, leap_speed), heading: within(aim, widest_aim) }
}

pub fn Glider.height(self) -> F64 { F64(@energy.height) / 1000.0 }

pub fn Glider.speed(self) -> F64 { F64(@energy.speed) / 1000.0 }

pub fn Glider.position(self) -> Point { point(@x, @height(), @z) }

// The speed at which a squirrel's lift carries its weight. A heavy one has to fly faster, so it
// turns wider and takes longer to slow down.
pub fn cruising_speed(grams: Int) -> F64 { 9.5 * (F64(grams) / 140.0).sqrt().sqrt() }

// Whether one tick's move is as long as the speed allows, to within two millimeters. A glider that
// has spent its speed may end up lower than its path led, but no higher and no farther on.
pub spec fn is_fair_move(before: Glider, after: Glider) -> Bool {
  opaque
  allowed = F64(before.energy.speed) / 60_000.0
  (across, along) = (after.x - before.x, after.z - before.z)
  level_square = across * across + along * along
  rise = after.energy.height - before.energy.height
  up = F64(rise) / 1000.0
  level_square.sqrt() <= allowed + 0.002
    and (rise <= 0 or up <= allowed + 0.002)
    and (after.energy.speed < spent_speed
      or ((level_square + up * up).sqrt() - allowed).abs() <= 0.002)
}

// Rounding only has a bound while the numbers do. The farthest tree is 90 meters from the perch.
pub spec fn is_in_range(glider: Glider) -> Bool {
  glider.x.abs() <= 1000.0 and glider.z <= 1000.0 and glider.energy.speed <= 30_000
}

// Flies for one tick.
pub fn Glider.glide(edit self, controls: Controls, grams: Int) {
  claim total(@energy) < old total(@energy)
  claim if @energy.height >= old @energy.height { @energy.speed < old @energy.speed }
  claim @z >= old @z
  claim if is_in_range(old self) { is_fair_move(old self, self) and @z <= old @z + 1.0 }

  @pose.bank = mix(@pose.bank, within(controls.bank, 1.0), 0.1)
  @pose.pitch = mix(@pose.pitch, within(controls.pitch, 1.0), 0.14)

  pace = @speed() / cruising_speed(grams)
  pressure = gravity * pace * pace
  lift = lift_factor(@pose, @slope)
  @turn(pressure * lift)
  @travel(pressure * drag_factor(@pose, lift, pace))
}

// Lift bends the path, upward when the squirrel is level and sideways when it's banked.
fn Glider.turn(edit self, lift: F64) {
  bank = @pose.bank * steepest_bank
  bend = tick_seconds / max(@speed(), 3.0)
  @slope = within(@slope + (lift * bank.cos() - gravity * @slope.cos()) * bend, steepest_slope)
  @heading = within(@heading + lift * bank.sin() * bend, widest_heading)
}

fn Glider.travel(edit self, drag: F64) {
  claim total(@energy) < old total(@energy)
  claim if @energy.height >= old @energy.height { @energy.speed < old @energy.speed }
  claim @z >= old @z
  claim if is_in_range(old self) { is_fair_move(old self, self) and @z <= old @z + 1.0 }

  spec before = self
  distance = @speed() * tick_seconds
  (across, up, along) = stride(distance, @slope, @heading)
  @x += across
  @z += along

  climb = millimeters(up)
  @energy.trade(climb, (2.0 * drag * distance * 1e6).to_int_clamped())
  proof {
    if is_in_range(before) {
      stride_is_fair(before, self, distance, across, up, along, climb)
    }
  }
}

// This is 1 in an easy glide. Left to itself a squirrel steadies its path, and pulls a little
// harder in a turn.
fn lift_factor(pose: Controls, slope: F64) -> F64 {
  spread = if pose.pitch > 0.0 { mix(1.0, 2.8, pose.pitch) } else { mix(1.0, 0.4, -pose.pitch) }
  steadying = (easy_slope - slope) * (1.0 - pose.pitch.abs())
  (spread + steadying) / (pose.bank * steepest_bank).cos()
}

// Lift has its price. A flare that's held after the speed has gone stalls into a parachute.
fn drag_factor(pose: Controls, lift: F64, pace: F64) -> F64 {
  stall = ((0.7 - pace) / 0.15).clamp(0.0, 1.0) * max(pose.pitch, 0.0)
  0.14 + 0.095 * min(lift * lift, 5.5) + 1.1 * stall
}
