// What the player's hands are doing: keys, a drag that works as a stick, and the Flare button.
import ../rules/air { Controls }

// These are in pixels. A sideways drag is never quite level, so a little height is ignored.
const full_drag = 70.0
const level_enough = 18.0

pub data Drag { pointer: Int, start_x: F64, start_y: F64, dx: F64 = 0.0, dy: F64 = 0.0 }

var held_keys = Set<Text>()

// These were down for a flight that has been left, and may still be repeating.
var spent_keys = Set<Text>()

pub var drag: Drag? = none
pub var is_flare_pressed = false

pub live controls = Controls {
  bank: (axis(:left, :right) + @dragged.bank).clamp(-1.0, 1.0),
  pitch: if @is_flare_pressed {
    1.0
  } else {
    (axis(:dive, :flare) + @dragged.pitch).clamp(-1.0, 1.0)
  },
}

live dragged = @drag.map(it => stick(it.dx, it.dy)) else Controls {}

fn stick(dx: F64, dy: F64) -> Controls {
  height = max(dy.abs() - level_enough, 0.0) / (full_drag - level_enough)
  Controls { bank: (dx / full_drag).clamp(-1.0, 1.0), pitch: min(height, 1.0).copysign(-dy) }
}

expect stick(35.0, 10.0) == Controls { bank: 0.5, pitch: 0.0 }
expect stick(-200.0, -200.0) == Controls { bank: -1.0, pitch: 1.0 }
expect stick(0.0, 44.0) == Controls { bank: 0.0, pitch: -0.5 }

pub type Steering = left | right | dive | flare

// These keys go by their places, whatever they type.
pub table steering_of(code: Str) -> Steering? {
  "ArrowLeft" or "KeyA"          => :left
  "ArrowRight" or "KeyD"         => :right
  "ArrowDown" or "KeyS"          => :dive
  "ArrowUp" or "KeyW" or "Space" => :flare
  else                           => none
}

fn axis(lower: Steering, higher: Steering) -> F64 { strength(higher) - strength(lower) }

fn strength(steering: Steering) -> F64 {
  if @held_keys.any(code => steering_of(code) == steering) { 1.0 } else { 0.0 }
}

pub fn hold_key(event: KeyEvent) {
  if not event.repeat { @spent_keys.swap_remove(event.code) }
  if not @spent_keys.has(event.code) { @held_keys.add(event.code) }
}

pub fn release_key(code: Str) { @held_keys.swap_remove(code) }

pub fn press_flare(is_pressed: Bool) { @is_flare_pressed = is_pressed }

// The first finger down keeps the stick.
pub fn start_drag(event: PointerEvent) {
  if @drag is none and event.button == 0 {
    @drag = Drag { pointer: event.id, start_x: event.x, start_y: event.y }
  }
}

pub fn move_drag(event: PointerEvent) {
  if @drag is some(drag) and drag.pointer == event.id {
    @drag = Drag { ..drag, dx: event.x - drag.start_x, dy: event.y - drag.start_y }
  }
}

pub fn end_drag(event: PointerEvent) {
  if @drag?.pointer == event.id { @drag = none }
}

// A bank that was being held would otherwise turn the aim on the perch.
pub fn let_go_until_pressed_again() {
  for code in @held_keys { @spent_keys.add(code) }
  let_go()
}

pub fn let_go() {
  @held_keys = Set<Text>()
  @drag = none
  @is_flare_pressed = false
}
