// The dots that show the player where they're heading, since depth is hard to judge on a screen.
import browser
import math { tau }
import ../play/forecast { Cue }
import ../rules/space { Point }
import ./camera { Lens }
import ./color { white }
import ./palette { bad, good }

// The dots take the color of the cue that the page is showing.
pub data Guide { path: List<Point>, cue: Cue? }

pub fn Guide.draw(self, pen: CanvasRenderingContext2D, lens: Lens) {
  color = match @cue {
    none => white
    some(:flare(_)) => good
    else => bad
  }

  pen.fill_style = color.css(opacity: 0.8)
  for tick in 12..@path.size by 8 {
    spot = lens.spot(@path[tick]) else continue
    pen.begin_path()
    pen.arc(spot.x, spot.y, 0.045 * spot.scale, 0, tau)
    pen.fill()
  }

  end = lens.spot(@path.last() else return) else return
  pen.stroke_style = color.css(opacity: 0.9)
  pen.line_width = 2.5
  pen.begin_path()
  pen.arc(end.x, end.y, 0.3 * end.scale, 0, tau)
  pen.stroke()
}
