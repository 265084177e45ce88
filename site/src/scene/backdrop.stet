// The sky, the ground, and the light that hangs between them.
import browser
import math { tau }
import ../rules/space { point }
import ./camera { Lens }
import ./scenery { Scenery }
import ./theme { Theme }

pub fn draw_sky(pen: CanvasRenderingContext2D, lens: Lens, theme: Theme) {
  sky = pen.create_linear_gradient(0, 0, 0, lens.horizon)
  sky.add_color_stop(0, theme.sky.css())
  sky.add_color_stop(1, theme.haze.css())
  pen.fill_style = sky
  pen.fill_rect(0, 0, lens.width, lens.horizon + 1.0)

  sun = lens.spot(lens.camera.eye + point(190.0, 210.0, 1000.0)) else return
  radius = lens.focal_length * 0.2
  glow = pen.create_radial_gradient(sun.x, sun.y, 0, sun.x, sun.y, radius)
  for (stop, opacity) in [(0.17, 1.0), (0.19, 0.45), (0.5, 0.14), (1.0, 0.0)] {
    glow.add_color_stop(stop, theme.sun.css(opacity: opacity))
  }

  pen.fill_style = glow
  pen.fill_rect(sun.x - radius, sun.y - radius, radius * 2.0, radius * 2.0)
}

pub fn draw_ground(pen: CanvasRenderingContext2D, lens: Lens, scenery: Scenery) {
  theme = scenery.theme
  drop = lens.height - lens.horizon
  ground = pen.create_linear_gradient(0, lens.horizon, 0, lens.height)
  for step in 0..=16 {
    share = (F64(step) / 16.0).powi(2)
    depth = lens.camera.eye.y * lens.focal_length / max(share * drop, 0.01)
    ground.add_color_stop(share, theme.at_depth(theme.ground, max(depth, 0.0)).css())
  }

  pen.fill_style = ground
  pen.fill_rect(0, lens.horizon, lens.width, drop)
  for patch in scenery.patches {
    spot = lens.spot(patch.middle) else continue
    if spot.depth < patch.radius or not lens.shows(spot, patch.radius) { continue }
    radius = patch.radius * spot.scale
    pen.fill_style = theme.at_depth(patch.color, spot.depth).css(opacity: 0.75)
    pen.begin_path()
    pen.ellipse(
      spot.x,
      spot.y,
      radius,
      radius * (lens.camera.eye.y / spot.depth).clamp(0.0, 1.0),
      0,
      0,
      tau,
    )
    pen.fill()
  }
}

pub fn draw_sunbeams(pen: CanvasRenderingContext2D, lens: Lens, theme: Theme) {
  beam = pen.create_linear_gradient(0, 0, 0, lens.height * 0.85)
  beam.add_color_stop(0, theme.sun.css(opacity: 0.15))
  beam.add_color_stop(1, theme.sun.css(opacity: 0.0))
  pen.fill_style = beam
  pen.begin_path()
  for (start, girth) in [(-0.1, 0.05), (0.08, 0.11), (0.3, 0.04), (0.46, 0.09)] {
    x = lens.width / 2.0 + (start - lens.camera.yaw * 0.8 + 0.15) * lens.focal_length
    foot = x + (start - 0.6) * lens.height * 0.8
    pen.move_to(x, 0)
    pen.line_to(x + girth * lens.focal_length * 0.6, 0)
    pen.line_to(foot + girth * lens.focal_length * 1.8, lens.height)
    pen.line_to(foot, lens.height)
  }

  pen.fill()
}

// Specks of pollen give a sense of speed. They fill a box that repeats all through the wood.
pub fn draw_motes(pen: CanvasRenderingContext2D, lens: Lens, theme: Theme, seconds: F64) {
  eye = lens.camera.eye
  pen.fill_style = theme.sun.toward(theme.flowers, 0.3).css(opacity: 0.6)
  pen.begin_path()
  for i in 0..70 {
    n = F64(i)
    home = point(n * 19.66 + (seconds * 0.5 + n).sin(), n * 16.1 - seconds * 0.25, n * 13.19)
    offset = (home - eye).map(part => part.floor_mod(24.0)) - point(12.0, 16.0, 0.0)
    spot = lens.spot(eye + offset) else continue
    radius = min(0.028 * spot.scale, 4.0)
    pen.move_to(spot.x + radius, spot.y)
    pen.arc(spot.x, spot.y, radius, 0, tau)
  }

  pen.fill()
}
