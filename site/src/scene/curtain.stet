// The curtain of light that shows where a challenge's pass has to be made.
import browser
import ../rules/challenge { Challenge, Mark, mark_pass }
import ../rules/flight { Flight }
import ../rules/line { Pass }
import ../rules/space { Point, point }
import ./camera { Lens, Spot }
import ./color { Color, hex }
import ./palette { bad, beacon, good }

// This is for the next curtain, since the beacon alone is lost against a pale sky.
const deep_blue = hex(0x0a55ff)

// A pass counts at any height, so its curtain has no top or bottom, and fades over this distance.
const fade_height = 7.0
const folds = 4

// A curtain runs from the trunk to the outer edge of a pass, at the height where it's brightest.
pub data Curtain {
  inner: Point,
  bark: Point,
  outer: Point,
  above: F64,
  below: F64,
  middle: Point,
  mark: Mark,
}

pub fn Curtain.of(pass: Pass, challenge: Challenge, attempt: Flight) -> Curtain {
  tree = attempt.wood.tree(pass.tree)
  flown = challenge.place_of(pass).y
  (height, above, below) = match (pass.way, tree.limb()) {
    (:over, some((_, bough))) => (bough, fade_height, 0.0)
    (:under, some((_, bough))) => (bough, 0.0, fade_height)
    else => (flown, fade_height, fade_height)
  }

  (inner, outer) = (tree.at_height(height), point(tree.outer_edge(pass.way), height, tree.z))
  middle = inner.mix(outer, 0.57) + point(0.0, (above - below) * 0.26, 0.0)
  bark = inner + point(tree.radius.copysign(outer.x - inner.x), 0.0, 0.0)
  Curtain { inner, bark, outer, above, below, middle, mark: mark_pass(pass, attempt) }
}

table color_of(mark: Mark) -> Color {
  :ahead  => beacon
  :made   => good
  :missed => bad
}

pub fn Curtain.draw(self, pen: CanvasRenderingContext2D, lens: Lens) {
  (inner, outer) = lens.span(@inner, @outer) else return
  glow = fading(pen, inner, outer, color_of(@mark))

  // A farther curtain is fainter, so that it doesn't muddle the edges of a nearer one.
  depth = lens.depth(@middle)
  presence = presence_at(depth) * (1.7 - depth / 26.0).clamp(0.35, 1.0)
  pen.save()
  pen.fill_style = glow
  pen.stroke_style = glow
  @trace_fold(pen, outer)
  pen.global_alpha = presence
  pen.line_width = max(0.1 * outer.scale, 2.0)
  pen.stroke()
  @trace_outline(pen, inner, outer)
  pen.global_alpha = 0.42 * presence
  pen.fill()
  pen.restore()
}

// The pass that has to be made next.
pub fn next_pass(challenge: Challenge, attempt: Flight) -> Pass? {
  challenge.line.passes.first_where(pass => mark_pass(pass, attempt) == :ahead)
}

// The next curtain is a deep blue with bright folds, so it stands out from light and dark alike. It
// hangs from beside its own trunk, and the other trees show through it.
pub fn Curtain.draw_as_next(self, pen: CanvasRenderingContext2D, lens: Lens) {
  (inner, outer) = lens.span(@bark, @outer) else return
  cloth = fading(pen, inner, outer, deep_blue, solid_share: 0.5)
  shine = fading(pen, inner, outer, beacon, solid_share: 0.5)
  depth = lens.depth(@middle)
  presence = presence_at(depth)
  pen.save()
  @trace_outline(pen, inner, outer)
  pen.fill_style = cloth

  // It thins as it comes to fill the view.
  pen.global_alpha = presence * (depth / 58.0).clamp(0.16, 0.42)
  pen.fill()

  // The first and last folds are the edges of the pass.
  for fold in 0..=folds {
    spot = lens.spot(@bark.mix(@outer, F64(fold) / F64(folds))) else continue
    (width, opacity) = if 0 < fold < folds {
      (1.2, 0.55)
    } else {
      (max(0.07 * spot.scale, 2.0), 1.0)
    }

    @trace_fold(pen, spot)
    pen.global_alpha = presence * opacity
    for (style, line_width) in [(cloth, 2.4 * width), (shine, width)] {
      pen.stroke_style = style
      pen.line_width = line_width
      pen.stroke()
    }
  }

  pen.restore()
}

// Any curtain fades away as the camera reaches it.
fn presence_at(depth: F64) -> F64 { (depth / 4.0 - 0.3).clamp(0.0, 1.0) }

// A curtain's color, which is solid for this share of its height and then fades.
fn fading(
  pen: CanvasRenderingContext2D,
  inner: Spot,
  outer: Spot,
  color: Color,
  solid_share: F64 = 0.0,
) -> CanvasGradient {
  (y, scale) = ((inner.y + outer.y) / 2.0, max(inner.scale, outer.scale))
  glow = pen.create_linear_gradient(0, y - fade_height * scale, 0, y + fade_height * scale)
  half = solid_share / 2.0
  for (stop, opacity) in [(0.0, 0.0), (0.5 - half, 1.0), (0.5 + half, 1.0), (1.0, 0.0)] {
    glow.add_color_stop(stop, color.css(opacity: opacity))
  }

  glow
}

fn Curtain.trace_fold(self, pen: CanvasRenderingContext2D, spot: Spot) {
  pen.begin_path()
  pen.move_to(spot.x, spot.y - @above * spot.scale)
  pen.line_to(spot.x, spot.y + @below * spot.scale)
}

fn Curtain.trace_outline(self, pen: CanvasRenderingContext2D, inner: Spot, outer: Spot) {
  @trace_fold(pen, outer)
  pen.line_to(inner.x, inner.y + @below * inner.scale)
  pen.line_to(inner.x, inner.y - @above * inner.scale)
}
