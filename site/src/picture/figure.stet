// A figure has all that's needed to paint a puppet, and that stays the same from frame to frame.
import ../puppet/pattern { Cloth }
import ../puppet/rig { Knot, Place }
import ../puppet/sewing { Puppet }
import ../shape/pillow { Spot }
import ../shape/plane { Point }
import ../shape/surface { Triangle }
import ./creases
import ./threads { Thread }

// `cloths` has one for each part. `grain` says where on its cloth each knot is.
pub data Figure {
  knots: List<Knot>,
  breathing: Set<Int>,
  triangles: List<Triangle>,
  cloths: List<Cloth>,
  grain: List<Point>,
  openness: List<F32>,
  threads: List<Thread>,
}

pub fn Figure.of(puppet: Puppet, take cloths: List<Cloth>) -> Figure {
  // What's painted is the puppet that was sewn, stitches and all.
  claim identical(result.knots, puppet.knots)

  triangles = puppet.panels.flat_map(panel => {
    panel.pillow.surface.triangles.map(triangle => triangle.shifted(panel.start))
  })

  places = puppet.knots.map(knot => knot.rest)
  normals = rig.normals(places, triangles)
  outward = rig.outward(places, triangles)
  spots = puppet.panels.flat_map(panel => panel.pillow.spots)
  Figure {
    knots: puppet.knots,
    breathing: puppet.breathing,
    grain: List.filled_by(spots.size, i => unwrapped(spots[i], outward[i])),
    openness: creases.openness(puppet, places, normals),
    threads: threads.threads_in(puppet, normals),
    triangles,
    cloths,
  }
}

pub fn Figure.cloth_at(self, knot: Int) -> Cloth { @cloths[@knots[knot].part] }

// Cloth has further to go round a pillow's edge than the flat outline says. Without this, the print
// would be smeared there.
fn unwrapped(spot: Spot, normal: Place) -> Point {
  slope = 1.0 - normal.z.abs()
  spot.at + normal.xy() * (0.4 * spot.room * slope * slope)
}
