// Draws a squirrel from above and behind, as a few flat shapes that are posed in three dimensions.
import browser
import math { tau }
import ../rules/space { Point, mix, point }
import ../rules/squirrel { Squirrel }
import ./camera { Lens }
import ./coat { coat_of }
import ./color { Color, hex }
import ./stance { Stance }

const cream = hex(0xfff1d6)
const eye_color = hex(0x241812)

// A part's place is given to the right of the spine, above it and ahead of the waist.
data Figure { pen: CanvasRenderingContext2D, lens: Lens, stance: Stance, size: F64, seconds: F64 }

pub fn draw_squirrel(
  pen: CanvasRenderingContext2D,
  lens: Lens,
  squirrel: Squirrel,
  stance: Stance,
  seconds: F64,
) {
  if lens.depth(stance.place) < 2.0 { return }
  figure = Figure { pen, lens, stance, size: (F64(squirrel.grams) / 140.0).cbrt(), seconds }
  coat = coat_of(squirrel)
  pen.line_cap = :round
  pen.line_join = :round
  figure.draw_membranes(coat.fur)
  figure.draw_head(coat.fur)
  figure.limb([point(-0.08, 0.04, 0.26), point(0.08, 0.04, 0.26)], 0.1, coat.scarf)
  figure.limb([point(0.0, 0.02, 0.09), point(0.0, 0.02, -0.17)], 0.29, coat.fur)
  figure.limb([point(0.0, 0.09, 0.13), point(0.0, 0.09, -0.17)], 0.11, coat.fur * 0.86)
  figure.draw_scarf_end(coat.scarf)
  figure.draw_tail(coat.fur)
}

fn Figure.draw_membranes(self, fur: Color) {
  spread = @stance.spread
  for side in [-1.0, 1.0] {
    flutter = (@seconds * 21.0 + side).sin() * 0.012 * spread
    hand = point(
      side * mix(0.17, 0.56, spread),
      mix(-0.1, 0.07, spread) + flutter,
      mix(0.16, 0.36, spread),
    )
    foot = point(
      side * mix(0.2, 0.46, spread),
      mix(-0.03, 0.04, spread) - flutter,
      mix(-0.24, -0.38, spread),
    )
    (shoulder, hip) = (point(0.0, 0.0, 0.2), point(0.0, 0.0, -0.22))

    @pen.begin_path()
    @line_to(shoulder)
    @line_to(hand)
    @curve_to(point(side * mix(0.17, 0.37, spread), 0.08 * spread + flutter, 0.0), foot)
    @curve_to(point(side * 0.15, 0.0, -0.27), hip)
    @pen.stroke_style = cream.css()
    @pen.line_width = @pixels(0.05)
    @pen.stroke()
    @pen.fill_style = (fur * (0.76 + side * 0.05 + side * @stance.roll.sin() * 0.1)).css()
    @pen.fill()

    for (joint, paw) in [(shoulder, hand), (hip, foot)] {
      @limb([joint, paw], 0.07, fur)
      @ball(paw, 0.04, cream.toward(hex(0xf09a8a), 0.5))
    }
  }
}

fn Figure.draw_head(self, fur: Color) {
  @ball(point(0.0, 0.04, 0.58), 0.065, fur.toward(cream, 0.5))
  for side in [-1.0, 1.0] { @ball(point(side * 0.105, 0.08, 0.48), 0.048, eye_color) }
  @ball(point(0.0, 0.06, 0.42), 0.145, fur)
  for side in [-1.0, 1.0] {
    @limb([point(side * 0.09, 0.17, 0.43), point(side * 0.13, 0.25, 0.45)], 0.08, fur * 0.7)
  }
}

fn Figure.draw_scarf_end(self, color: Color) {
  ribbon = List.filled_by(6, i => {
    along = F64(i) / 5.0
    wave = (@seconds * 15.0 - along * 5.0).sin() * 0.05 * along * (0.2 + @stance.spread)
    point(0.08 + along * 0.13 + wave, 0.12 + along * 0.08 * @stance.spread, 0.23 - along * 0.33)
  })

  @limb(ribbon, 0.055, color)
}

// The tail streams out flat in the air, and curls up at rest.
fn Figure.draw_tail(self, fur: Color) {
  for (girth, color) in [(1.0, fur * 0.7), (0.62, fur.toward(cream, 0.12))] {
    for i in 0..12 {
      along = F64(i) / 11.0
      swish =
        ((@seconds * 4.0 - along * 2.5).sin() * 0.06 + @stance.roll.sin() * 0.22) * along * along
      curl = (1.0 - @stance.spread) * along * along
      place =
        point(swish + curl * 0.3, curl * 0.5 + along * 0.06, -0.3 - along * 0.52 + curl * 0.25)
      @ball(place, girth * (0.055 + 0.075 * (along * 2.3).sin()), color)
    }
  }
}

fn Figure.ball(self, part: Point, radius: F64, color: Color) {
  (x, y) = @on_screen(part)
  @pen.fill_style = color.css()
  @pen.begin_path()
  @pen.arc(x, y, @pixels(radius), 0, tau)
  @pen.fill()
}

fn Figure.limb(self, parts: [Point], girth: F64, color: Color) {
  @pen.begin_path()
  for part in parts { @line_to(part) }
  @pen.stroke_style = color.css()
  @pen.line_width = @pixels(girth)
  @pen.stroke()
}

fn Figure.line_to(self, part: Point) {
  (x, y) = @on_screen(part)
  @pen.line_to(x, y)
}

fn Figure.curve_to(self, toward: Point, end: Point) {
  ((toward_x, toward_y), (x, y)) = (@on_screen(toward), @on_screen(end))
  @pen.quadratic_curve_to(toward_x, toward_y, x, y)
}

fn Figure.pixels(self, meters: F64) -> F64 {
  meters * @size * @lens.focal_length / @lens.depth(@stance.place)
}

fn Figure.on_screen(self, part: Point) -> (F64, F64) {
  (right, rolled_up) = rotate(part.x, part.y, -@stance.roll)
  (ahead, up) = rotate(part.z, rolled_up, @stance.tilt)
  (x, z) = rotate(right, ahead, -@stance.heading)
  spot = @lens.spot(@stance.place + point(x, up, z) * @size) else panic("a squirrel is too near")
  (spot.x, spot.y)
}

fn rotate(a: F64, b: F64, angle: F64) -> (F64, F64) {
  (a * angle.cos() - b * angle.sin(), a * angle.sin() + b * angle.cos())
}
