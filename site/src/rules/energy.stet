// A glider's height and speed, and the one way to change them.
//
// These are whole numbers, so that the books balance exactly and no rounding can add up to a free
// climb. The rest of the air's rules only ask for a climb, and this file decides what is paid for.

// This is in millimeters a second, each second.
pub const gravity = 9810

// Below this speed, in millimeters a second, a glider can't pay for one more millimeter of height.
pub const spent_speed = 141

// The height is in millimeters above the ground, and the speed in millimeters a second.
pub type Energy { pub readonly height: Int, pub readonly speed: Int }
  claim @speed >= 0

pub fn Energy.new(height: Int, speed: Size) -> Energy { Energy { height, speed } }

// This is twice the energy of each unit of mass, from its height and its speed together.
pub spec fn total(energy: Energy) -> Int {
  2 * gravity * energy.height + energy.speed * energy.speed
}

// Climbs as much of `climb` as the speed can pay for, or sinks if it's negative. The air takes
// `drag` from the total, and always takes something.
pub fn Energy.trade(edit self, climb: Int, drag: Int) {
  claim total(self) < old total(self)
  claim total(self) <= old total(self) - drag

  // Height is only ever bought with speed, and speed with height.
  claim if @height >= old @height { @speed < old @speed }
  claim if @speed >= old @speed { @height < old @height }

  // A climb that can be afforded is given in full.
  claim if 2 * gravity * climb + max(drag, 1) <= old (@speed * @speed) {
    @height == old @height + climb
  }

  // It's never given more, and only gets less if it has spent its speed.
  claim @height <= old @height + climb
  claim @height == old @height + climb or @speed < spent_speed

  spare = @speed * @speed - max(drag, 1)
  rise = min(climb, spare.floor_div(2 * gravity))
  @height += rise
  @speed = (spare - 2 * gravity * rise).isqrt()
}
