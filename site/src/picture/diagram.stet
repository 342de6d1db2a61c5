// The marks that the cutting table shows on top of the flat parts.
import ../puppet/sewing { Panel, Puppet }
import ../shape/plane { Point }

const stitch_spacing = 11.0
const bead_spacing = 17.0

// Where the seams fall on the table.
pub fn stitch_marks(puppet: Puppet) -> List<Point> {
  var marks = List<Point>()
  for knot in puppet.knots {
    at = knot.rest.xy()
    if knot.stitch is none { continue }
    if marks.all(mark => plane.distance(mark, at) > stitch_spacing) { marks.push(at) }
  }

  marks
}

// A point of a middle line, which swells as the breath passes it, `delay` seconds after the chest.
pub data Bead { at: Point, room: F64, delay: F64 }

// A part that gets no breath has no beads.
pub fn beads_in(puppet: Puppet) -> List<Bead> {
  var beads = List<Bead>()
  for part in puppet.breathing {
    panel = puppet.panels.first_where(it => it.part == part) else continue
    beads.append(beads_along(panel, puppet))
  }

  beads
}

fn beads_along(panel: Panel, puppet: Puppet) -> List<Bead> {
  middle = panel.pillow.middle
  knots = puppet.knots[panel.start..panel.end()]
  var circles = middle.links.map(((from, _)) => middle.circles[from])
  circles.push(middle.largest)
  circles.sort_by(circle => plane.distance(circle.center, middle.largest.center))

  var beads = List<Bead>()
  for circle in circles {
    if beads.any(bead => plane.distance(bead.at, circle.center) < bead_spacing) { continue }
    over = knots.min_by(knot => plane.distance(knot.rest.xy(), circle.center)) else continue
    beads.push(Bead { at: circle.center, room: circle.radius, delay: over.delay })
  }

  beads
}
