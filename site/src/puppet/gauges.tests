// Measurements of a breathing puppet, for other tests. Those named `whole_` take in all of a piece,
// from its nearest point to its furthest. Those named `_at` go between its two sheets at one point.
import ../shape/plane { Point }
import ./pattern { Part, Pattern }
import ./rhythm { Rhythm }
import ./rig { Place }
import ./sewing { Panel, Puppet }

pub fn all_cloth(drawn: Pattern) -> Pattern {
  Pattern { ..drawn, parts: drawn.parts.map(part => Part { ..part, is_stiff: false }) }
}

pub fn held_at(puppet: Puppet, level: F64) -> List<Place> {
  rig.pose(puppet.knots, Rhythm { levels: [level] }, 0.0, :whole(1.0))
}

// The far half of a pair is its half 1.
pub fn panel_of(puppet: Puppet, part: Int, half: Int = 0) -> Panel {
  puppet.panels.filter(it => it.part == part)[half]
}

// How far a part reaches from front to back, while the breath is held at this level.
pub fn whole_depth(puppet: Puppet, part: Int, level: F64, half: Int = 0) -> F64 {
  panel = panel_of(puppet, part, half: half)
  heights = held_at(puppet, level)[panel.start..panel.end()].map(at => at.z)
  (heights.max() else 0.0) - (heights.min() else 0.0)
}

// How much a full breath adds to that.
pub fn whole_gain(puppet: Puppet, part: Int, half: Int = 0) -> F64 {
  whole_depth(puppet, part, 1.0, half: half) - whole_depth(puppet, part, 0.0, half: half)
}

// How thick a piece is in this pose, at its spot that's nearest to a point of the table.
pub fn thickness_at(places: [Place], panel: Panel, near: Point) -> F64 {
  spots = panel.pillow.spots
  fronts = List.filled_by(spots.size, i => Int(i)).filter(i => spots[i].height > 0.0)
  front = fronts.min_by(i => plane.distance(spots[i].at, near)) else panic("it has a front")
  back = spots.find_last_where(spot => spot.at == spots[front].at) else panic("it has a twin")
  places[panel.start + front].z - places[panel.start + back].z
}

// How much a full breath adds to that.
pub fn gain_at(puppet: Puppet, panel: Panel, near: Point) -> F64 {
  rests = puppet.knots.map(knot => knot.rest)
  thickness_at(held_at(puppet, 1.0), panel, near) - thickness_at(rests, panel, near)
}

// No distance between two points of one of the part's pieces changes by more than this, at twenty
// moments of the rhythm. It's twice the furthest that any strays from the way that the first moves.
pub fn most_give(puppet: Puppet, part: Int, breathing: Rhythm) -> F64 {
  empty = held_at(puppet, 0.0)
  var most = 0.0
  for moment in 0..20 {
    places =
      rig.pose(puppet.knots, breathing, breathing.seconds() * F64(moment) / 20.0, :whole(1.0))
    for panel in puppet.panels.filter(it => it.part == part) {
      carried = places[panel.start] - empty[panel.start]
      for i in panel.start..panel.end() {
        expect places[i].is_finite()
        most = max(most, 2.0 * (places[i] - empty[i] - carried).length())
      }
    }
  }

  most
}

// Each edge of cloth, in both directions, and the way from each stitch to its triangle's corners.
pub fn edges_in(puppet: Puppet) -> List<(Int, Int)> {
  var edges = List<(Int, Int)>()
  for panel in puppet.panels {
    for triangle in panel.pillow.surface.triangles {
      edges.extend(triangle.shifted(panel.start).edges())
    }
  }

  for i, knot in puppet.knots {
    triangle = knot.stitch?.triangle else continue
    edges.extend([(i, triangle.a), (i, triangle.b), (i, triangle.c)])
  }

  edges
}
