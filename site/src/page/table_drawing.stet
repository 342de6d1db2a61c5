// Draws the flat pattern on the cutting table. The pen's units are the table's millimeters.
import browser
import ../picture/diagram { Bead }
import ../picture/weave
import ../puppet/pattern { Part, Pattern }
import ../puppet/rhythm { Rhythm }
import ../shape/plane { Circle, Point, point, table_height, table_width }
import ../shape/reshaping
import ./drawing { Pen, add_circle, add_line, fill, stroke }

const chalk = "#fff8e8"
const ink = "#1f2433"
const gold = "#ffd166"

pub fn draw_pattern(pen: Pen, drawn: Pattern, stitches: [Point]) {
  draw_mat(pen)
  parts = drawn.parts.sorted_by(part => -part.area())
  for part in parts { draw_part(pen, part) }
  for part in parts { draw_middle_line(pen, part) }
  draw_stitches(pen, stitches)
  if drawn.chest() is some(chest) { draw_chest(pen, drawn.parts[chest].pillow.middle.largest) }
}

pub fn draw_beads(pen: Pen, beads: [Bead], breathing: Rhythm, seconds: F64) {
  for bead in beads {
    add_circle(
      pen,
      bead.at,
      (3.0 + bead.room / 22.0) * breathing.level_at(seconds, delay: bead.delay),
    )
  }

  fill(pen, gold)
}

pub fn draw_selection(pen: Pen, corners: [Point]) {
  for (color, width) in [(ink, 7.0), (chalk, 4.0)] {
    add_line(pen, corners)
    pen.close_path()
    stroke(pen, color, width)
  }
}

// The band shows where the line has to start and end.
pub fn draw_reshaping(pen: Pen, corners: [Point], path: [Point]) {
  add_line(pen, corners)
  pen.close_path()
  stroke(pen, "{chalk}30", 2.0 * reshaping.edge_reach)
  add_line(pen, path)
  stroke(pen, chalk, 3.5)
}

// The dashes show how the loop would be closed if it were let go now.
pub fn draw_stroke(pen: Pen, path: [Point]) {
  last = path.last() else return
  add_line(pen, path)
  fill(pen, "{chalk}38")
  add_line(pen, path)
  stroke(pen, chalk, 3.5)
  add_line(pen, [last, path[0]])
  stroke(pen, chalk, 1.5, dash: 5.0)
}

fn draw_mat(pen: Pen) {
  pen.rect(0, 0, table_width, table_height)
  fill(pen, "#24493f")
  for line in 1..40 {
    at = 20.0 * F64(line)
    add_line(pen, [point(at, 0.0), point(at, table_height)])
    add_line(pen, [point(0.0, at), point(table_width, at)])
    stroke(pen, if line % 5 == 0 { "#ffffff24" } else { "#ffffff0d" }, 1.0)
  }
}

fn draw_part(pen: Pen, part: Part) {
  corners = part.pillow.outline.corners
  add_line(pen, corners)
  fill(pen, "#{weave.ground_of(part.cloth).hex(6)}e0")
  for cut in part.pillow.cuts {
    for (from, to) in cut.edges() {
      if from < to { add_line(pen, [corners[from], corners[to]]) }
    }
  }

  stroke(pen, "{ink}40", 0.8)
  add_line(pen, corners)
  pen.close_path()
  stroke(pen, chalk, 1.6)
}

fn draw_middle_line(pen: Pen, part: Part) {
  middle = part.pillow.middle
  for (from, to) in middle.links {
    add_line(pen, [middle.circles[from].center, middle.circles[to].center])
  }

  stroke(pen, ink, 2.2)
}

fn draw_stitches(pen: Pen, stitches: [Point]) {
  for at in stitches {
    for arm in [point(2.4, 2.4), point(2.4, -2.4)] { add_line(pen, [at - arm, at + arm]) }
  }

  stroke(pen, "#a3202b", 1.5)
}

fn draw_chest(pen: Pen, circle: Circle) {
  add_circle(pen, circle.center, circle.radius)
  stroke(pen, "{ink}70", 5.0)
  add_circle(pen, circle.center, circle.radius)
  stroke(pen, gold, 2.6, dash: 6.0)
}
