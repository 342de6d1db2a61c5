// Shorthand for drawing on a canvas.
import browser
import math { tau }
import ../shape/plane { Point }

pub type Pen = CanvasRenderingContext2D

// Adds a line through the points to the pen's path.
pub fn add_line(pen: Pen, points: [Point]) {
  for i, at in points {
    if i == 0 { pen.move_to(at.x, at.y) } else { pen.line_to(at.x, at.y) }
  }
}

pub fn add_circle(pen: Pen, center: Point, radius: F64) {
  pen.move_to(center.x + radius, center.y)
  pen.arc(center.x, center.y, radius, 0, tau)
}

// Strokes the pen's path, and begins a new one.
pub fn stroke(pen: Pen, color: Str, width: F64, dash: F64 = 0.0) {
  pen.stroke_style = color
  pen.line_width = width
  pen.line_cap = :round
  pen.line_join = :round
  pen.set_line_dash([dash, 1.4 * dash])
  pen.stroke()
  pen.begin_path()
}

// Fills the pen's path, and begins a new one.
pub fn fill(pen: Pen, color: Str) {
  pen.fill_style = color
  pen.fill()
  pen.begin_path()
}
