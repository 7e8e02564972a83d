// Lines, shapes and digits, for everything that paints.
import browser
import ./camera { Point }

pub fn trace_line(pen: CanvasRenderingContext2D, points: [Point]) {
  pen.begin_path()
  for point in points { pen.line_to(point.x, point.y) }
}

pub fn trace_shape(pen: CanvasRenderingContext2D, points: [Point]) {
  trace_line(pen, points)
  pen.close_path()
}

pub fn stroke(pen: CanvasRenderingContext2D, color: Str, width: F64) {
  pen.stroke_style = color
  pen.line_width = width
  pen.stroke()
}

fn font(size: F64) -> Text { "600 {size.round()}px system-ui, sans-serif" }

pub fn width_of(pen: CanvasRenderingContext2D, text: Str, size: F64) -> F64 {
  pen.font = font(size)
  pen.measure_text(text).width
}

// Writes digits, centered on a point.
pub fn write(pen: CanvasRenderingContext2D, text: Str, at: Point, size: F64, color: Str) {
  pen.font = font(size)
  pen.text_align = :center
  pen.fill_style = color
  pen.fill_text(text, at.x, at.y + 0.36 * size)
}
