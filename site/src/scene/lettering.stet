import browser
import ./color { Color }

// Writes bold text, centered on a point of the canvas.
pub fn write(pen: CanvasRenderingContext2D, text: Str, x: F64, y: F64, size: F64, color: Color) {
  pen.font = "700 {size.round()}px system-ui, sans-serif"
  pen.text_align = :center
  pen.text_baseline = :middle
  pen.fill_style = color.css()
  pen.fill_text(text, x, y + size * 0.05)
}
