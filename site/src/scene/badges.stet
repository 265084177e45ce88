// The numbers that mark a challenge's steps in the wood.
import browser
import math { tau }
import ../rules/challenge { Challenge, mark_landing }
import ../rules/flight { Flight }
import ./area { Area }
import ./camera { Lens, Spot }
import ./curtain { Curtain }
import ./lettering { write }
import ./palette { beacon, ink }

// The number of a step that's still ahead. The landing's has rings round it.
pub data Badge { spot: Spot, number: Int, is_landing: Bool = false }

// These run from the farthest to the nearest.
pub fn badges_for(lens: Lens, challenge: Challenge, attempt: Flight) -> List<Badge> {
  line = challenge.line
  var badges = List<Badge>()
  if mark_landing(line, attempt) == :ahead {
    target = attempt.wood.tree(line.landing).at_height(challenge.flight.glider.height())
    if lens.spot(target) is some(spot) {
      badges.push(Badge { spot, number: line.passes.size + 1, is_landing: true })
    }
  }

  for i, pass in reverse line.passes {
    curtain = Curtain.of(pass, challenge, attempt)
    spot = lens.spot(curtain.middle) else continue
    if curtain.mark == :ahead { badges.push(Badge { spot, number: i + 1 }) }
  }

  badges
}

pub fn Badge.area(self) -> Area {
  radius = badge_radius(@spot)
  Area.at(@spot.x - radius, @spot.y - radius, 2.0 * radius, 2.0 * radius)
}

// The numbers go over the trees, so that no trunk can hide the way.
pub fn draw_numbers(
  pen: CanvasRenderingContext2D,
  lens: Lens,
  challenge: Challenge,
  attempt: Flight,
) {
  for badge in badges_for(lens, challenge, attempt) {
    if badge.is_landing { draw_rings(pen, badge.spot) }
    draw_number(pen, badge.spot, badge.number)
  }
}

fn draw_rings(pen: CanvasRenderingContext2D, spot: Spot) {
  pen.stroke_style = beacon.css()
  pen.line_width = 3
  for ring in [1.5, 2.1] {
    pen.begin_path()
    pen.arc(spot.x, spot.y, badge_radius(spot) * ring, 0, tau)
    pen.stroke()
  }
}

fn badge_radius(spot: Spot) -> F64 { (0.4 * spot.scale).clamp(9.0, 20.0) }

fn draw_number(pen: CanvasRenderingContext2D, spot: Spot, number: Int) {
  radius = badge_radius(spot)
  pen.fill_style = beacon.css()
  pen.begin_path()
  pen.arc(spot.x, spot.y, radius, 0, tau)
  pen.fill()
  write(pen, "{number}", spot.x, spot.y, radius * 1.3, ink)
}
