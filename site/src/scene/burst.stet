// The leaves that fly up at a landing, and the stars at a crash.
import browser
import math { tau }
import ../rules/flight { Flight }
import ../rules/space { point }
import ./camera { Lens }
import ./color { hex }
import ./theme { Theme, look_of }

const lifetime = 1.3

pub fn draw_burst(
  pen: CanvasRenderingContext2D,
  lens: Lens,
  theme: Theme,
  flight: Flight,
  seconds: F64,
) {
  if seconds >= lifetime { return }
  landing = flight.line()?.landing
  color = landing.map(tree => look_of(tree).leaves(theme).toward(theme.sun, 0.2)) else hex(0xffe27a)
  pen.fill_style = color.css(opacity: min((lifetime - seconds) * 2.0, 1.0))
  for i in 0..14 {
    turn = F64(i) * 2.4
    out = (0.9 + F64(i % 4) * 0.35) * (1.0 - (-5.0 * seconds).exp())
    offset = point(turn.cos() * out, turn.sin() * out + 0.4 - 0.7 * seconds * seconds, 0.0)
    spot = lens.spot(flight.glider.position() + offset) else continue
    (size, spin) = (0.11 * spot.scale, turn + seconds * 4.0)
    pen.begin_path()
    if landing is none {
      trace_star(pen, spot.x, spot.y, size, spin)
    } else {
      pen.ellipse(spot.x, spot.y, size, size * 0.42, spin, 0, tau)
    }

    pen.fill()
  }
}

fn trace_star(pen: CanvasRenderingContext2D, x: F64, y: F64, size: F64, spin: F64) {
  for corner in 0..10 {
    (angle, radius) =
      (spin + F64(corner) * tau / 10.0, if corner % 2 == 0 { size } else { size * 0.45 })
    pen.line_to(x + angle.cos() * radius, y + angle.sin() * radius)
  }
}
