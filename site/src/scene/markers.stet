// Shows a challenge in the wood: a curtain of light for each pass, and a target for the landing.
import browser
import math { tau }
import ../rules/challenge { Challenge, Mark, mark_landing, mark_pass }
import ../rules/flight { Flight }
import ../rules/line { Pass }
import ../rules/space { Point, point }
import ./area { Area }
import ./camera { Lens, Spot }
import ./color { Color, hex }
import ./guide { bad, good }

// No wood has any of this color, even in autumn.
const beacon = hex(0x8df3ff)

// This is for the next curtain, since the beacon alone is lost against a pale sky.
const deep_blue = hex(0x0a55ff)
pub const ink = hex(0x16211c)

// A pass counts at any height, so its curtain has no top or bottom, and fades over this distance.
const fade_height = 7.0
const folds = 4

// A gate runs from the trunk to the outer edge of a pass, at the height where it's brightest.
pub data Gate {
  inner: Point,
  bark: Point,
  outer: Point,
  above: F64,
  below: F64,
  middle: Point,
  mark: Mark,
}

pub fn gate_for(pass: Pass, challenge: Challenge, attempt: Flight) -> Gate {
  tree = attempt.wood.tree(pass.tree)
  flown = challenge.place_of(pass).y
  (height, above, below) = match (pass.way, tree.limb()) {
    (:over, some((_, bough))) => (bough, fade_height, 0.0)
    (:under, some((_, bough))) => (bough, 0.0, fade_height)
    else => (flown, fade_height, fade_height)
  }

  (inner, outer) = (tree.at_height(height), point(tree.outer_edge(pass.way), height, tree.z))
  middle = inner.mix(outer, 0.57) + point(0.0, (above - below) * 0.26, 0.0)
  bark = inner + point(tree.radius.copysign(outer.x - inner.x), 0.0, 0.0)
  Gate { inner, bark, outer, above, below, middle, mark: mark_pass(pass, attempt) }
}

table color_of(mark: Mark) -> Color {
  :ahead  => beacon
  :made   => good
  :missed => bad
}

pub fn Gate.draw(self, pen: CanvasRenderingContext2D, lens: Lens) {
  (inner, outer) = lens.span(@inner, @outer) else return
  glow = fading(pen, inner, outer, color_of(@mark))

  // A farther curtain is fainter, so that it doesn't muddle the edges of a nearer one.
  depth = lens.depth(@middle)
  presence = (depth / 4.0 - 0.3).clamp(0.0, 1.0) * (1.7 - depth / 26.0).clamp(0.35, 1.0)
  pen.save()
  pen.fill_style = glow
  pen.stroke_style = glow
  pen.begin_path()
  @trace_fold(pen, outer)
  pen.global_alpha = presence
  pen.line_width = max(0.1 * outer.scale, 2.0)
  pen.stroke()
  pen.line_to(inner.x, inner.y + @below * inner.scale)
  pen.line_to(inner.x, inner.y - @above * inner.scale)
  pen.global_alpha = 0.42 * presence
  pen.fill()
  pen.restore()
}

// The pass that has to be made next.
pub fn next_pass(challenge: Challenge, attempt: Flight) -> Pass? {
  challenge.line.passes.first_where(pass => mark_pass(pass, attempt) == :ahead)
}

// The next curtain is a deep blue with bright folds, so it stands out from light and dark alike. It
// hangs from beside its own trunk, and the other trees show through it.
pub fn Gate.draw_as_next(self, pen: CanvasRenderingContext2D, lens: Lens) {
  (inner, outer) = lens.span(@bark, @outer) else return
  cloth = fading(pen, inner, outer, deep_blue, solid_share: 0.5)
  shine = fading(pen, inner, outer, beacon, solid_share: 0.5)

  // It thins as it comes to fill the view.
  depth = lens.depth(@middle)
  presence = (depth / 4.0 - 0.3).clamp(0.0, 1.0)
  pen.save()
  pen.begin_path()
  @trace_fold(pen, outer)
  pen.line_to(inner.x, inner.y + @below * inner.scale)
  pen.line_to(inner.x, inner.y - @above * inner.scale)
  pen.fill_style = cloth
  pen.global_alpha = presence * (depth / 58.0).clamp(0.16, 0.42)
  pen.fill()

  // The first and last folds are the edges of the pass.
  for fold in 0..=folds {
    spot = lens.spot(@bark.mix(@outer, F64(fold) / F64(folds))) else continue
    (width, opacity) = if 0 < fold < folds {
      (1.2, 0.55)
    } else {
      (max(0.07 * spot.scale, 2.0), 1.0)
    }

    pen.begin_path()
    @trace_fold(pen, spot)
    pen.global_alpha = presence * opacity
    for (style, line_width) in [(cloth, 2.4 * width), (shine, width)] {
      pen.stroke_style = style
      pen.line_width = line_width
      pen.stroke()
    }
  }

  pen.restore()
}

// A curtain's color, which is solid for this share of its height and then fades.
fn fading(
  pen: CanvasRenderingContext2D,
  inner: Spot,
  outer: Spot,
  color: Color,
  solid_share: F64 = 0.0,
) -> CanvasGradient {
  (y, scale) = ((inner.y + outer.y) / 2.0, max(inner.scale, outer.scale))
  glow = pen.create_linear_gradient(0, y - fade_height * scale, 0, y + fade_height * scale)
  half = solid_share / 2.0
  for (stop, opacity) in [(0.0, 0.0), (0.5 - half, 1.0), (0.5 + half, 1.0), (1.0, 0.0)] {
    glow.add_color_stop(stop, color.css(opacity: opacity))
  }

  glow
}

fn Gate.trace_fold(self, pen: CanvasRenderingContext2D, spot: Spot) {
  pen.move_to(spot.x, spot.y - @above * spot.scale)
  pen.line_to(spot.x, spot.y + @below * spot.scale)
}

// The number of a step that's still ahead. The landing's has rings round it.
pub data Badge { spot: Spot, number: Int, is_landing: Bool = false }

// These run from the farthest to the nearest.
pub fn badges_for(lens: Lens, challenge: Challenge, attempt: Flight) -> List<Badge> {
  line = challenge.line
  var badges = List<Badge>()
  if mark_landing(line, attempt) == :ahead {
    target = attempt.wood.tree(line.landing).at_height(challenge.flight.glider.height())
    if lens.spot(target) is some(spot) {
      badges.push(Badge { spot, number: line.passes.size + 1, is_landing: true })
    }
  }

  for i, pass in reverse line.passes {
    gate = gate_for(pass, challenge, attempt)
    spot = lens.spot(gate.middle) else continue
    if gate.mark == :ahead { badges.push(Badge { spot, number: i + 1 }) }
  }

  badges
}

pub fn Badge.area(self) -> Area {
  radius = badge_radius(@spot)
  Area.at(@spot.x - radius, @spot.y - radius, 2.0 * radius, 2.0 * radius)
}

// The numbers go over the trees, so that no trunk can hide the way.
pub fn draw_numbers(
  pen: CanvasRenderingContext2D,
  lens: Lens,
  challenge: Challenge,
  attempt: Flight,
) {
  for badge in badges_for(lens, challenge, attempt) {
    if badge.is_landing { draw_rings(pen, badge.spot) }
    draw_number(pen, badge.spot, badge.number)
  }
}

fn draw_rings(pen: CanvasRenderingContext2D, spot: Spot) {
  pen.stroke_style = beacon.css()
  pen.line_width = 3
  for ring in [1.5, 2.1] {
    pen.begin_path()
    pen.arc(spot.x, spot.y, badge_radius(spot) * ring, 0, tau)
    pen.stroke()
  }
}

fn badge_radius(spot: Spot) -> F64 { (0.4 * spot.scale).clamp(9.0, 20.0) }

fn draw_number(pen: CanvasRenderingContext2D, spot: Spot, number: Int) {
  radius = badge_radius(spot)
  pen.fill_style = beacon.css()
  pen.begin_path()
  pen.arc(spot.x, spot.y, radius, 0, tau)
  pen.fill()
  write(pen, "{number}", spot.x, spot.y, radius * 1.3, ink)
}

// One short stretch of the path that the setter flew.
pub fn draw_thread(
  pen: CanvasRenderingContext2D,
  lens: Lens,
  from: Point,
  to: Point,
  color: Color,
) {
  (start, end) = lens.span(from, to) else return
  pen.stroke_style = color.css(opacity: ((start.depth - 4.0) / 5.0).clamp(0.0, 0.9))
  pen.line_width = max(0.06 * start.scale, 2.0)
  pen.line_cap = :round
  pen.begin_path()
  pen.move_to(start.x, start.y)
  pen.line_to(end.x, end.y)
  pen.stroke()
}

pub fn write(pen: CanvasRenderingContext2D, text: Str, x: F64, y: F64, size: F64, color: Color) {
  pen.font = "700 {size.round()}px system-ui, sans-serif"
  pen.text_align = :center
  pen.text_baseline = :middle
  pen.fill_style = color.css()
  pen.fill_text(text, x, y + size * 0.05)
}
