// The path that a challenge's setter flew, as a dashed thread through the wood.
import browser
import ../rules/space { Point }
import ./camera { Lens }
import ./color { Color }

// This is one dash of it.
pub fn draw_thread(
  pen: CanvasRenderingContext2D,
  lens: Lens,
  from: Point,
  to: Point,
  color: Color,
) {
  (start, end) = lens.span(from, to) else return
  pen.stroke_style = color.css(opacity: ((start.depth - 4.0) / 5.0).clamp(0.0, 0.9))
  pen.line_width = max(0.06 * start.scale, 2.0)
  pen.line_cap = :round
  pen.begin_path()
  pen.move_to(start.x, start.y)
  pen.line_to(end.x, end.y)
  pen.stroke()
}
