// Works out when a breath reaches each knot of a puppet, and how far it would move it if no part
// were stiff.
import ../shape/plane
import ./easing { Motion }
import ./heavy
import ./rig { Knot, Place }
import ./sewing { Panel, Puppet }
import ./tugging { Tug }

// In millimeters a second.
const breath_speed = 400.0

// A full breath makes the widest place this much wider.
const deepest_swell = 0.14

// Gives a swell and a delay to each knot that's joined to the chest.
pub fn send_through(edit puppet: Puppet, chest: Int, neighbors: [List<Int>]) {
  distances = distances_from(puppet, chest, neighbors)
  reached = puppet.panels.filter(panel => distances[panel.start].is_finite())
  widest = reached.map(panel => panel.pillow.room()).max() else panic("the chest is reached")
  var swells = List.filled(puppet.knots.size, Place.zero())
  for panel in reached {
    for i, swell in swells_of(panel, puppet.knots, swells, widest) {
      swells[panel.start + i] = swell
    }
  }

  motions = List.filled_by(swells.size, i => Motion {
    rest: puppet.knots[i].rest,
    stitch: puppet.knots[i].stitch,
    delay: if distances[i].is_finite() { distances[i] / breath_speed } else { 0.0 },
    swell: swells[i],
  })

  // Only swells stretch an edge here, so one that's too long always has some sway.
  for i, swell in heavy.eased(motions, neighbors, 0.0) {
    if distances[i].is_finite() { puppet.give_breath(i, swell, motions[i].delay) }
  }
}

// How long a breath takes to get to a part. It never reaches one that isn't sewn to the chest.
pub fn arrival(puppet: Puppet, part: Int) -> F64? {
  if not puppet.breathing.has(part) { return none }
  puppet.knots.filter_map(knot => if knot.part == part { knot.delay } else { none }).min()
}

// How far a full breath pushes the cloth out, where the body has this much room. A thin place gains
// less than a wide one even for its size.
pub fn depth(room: F64, widest: F64) -> F64 { deepest_swell * room * (0.4 + 0.6 * (room / widest)) }

// `widest` has been rounded down, so a place can have a little more room than that.
pub proof fn wider_is_deeper(narrow: F64, wide: F64, widest: F64) {
  require 0.0 <= narrow, narrow + 0.01 <= wide, wide <= widest + 1.0, 1.0 <= widest <= 1000.0
  claim 0.0 <= depth(narrow, widest) < depth(wide, widest)
}

// How far each knot is from the heart of the chest, by the shortest way through cloth and stitches.
// It's measured flat on the table, so that a front and a back breathe together.
fn distances_from(puppet: Puppet, chest: Int, neighbors: [List<Int>]) -> List<F64> {
  points = puppet.knots.map(knot => knot.rest.xy())
  var distances = List.filled(points.size, F64.infinity())
  var frontier = Heap.of(heart_of(puppet, chest), is_nearer)
  while frontier.pop(is_nearer) is some((so_far, i)) {
    if distances[i].is_finite() { continue }
    distances[i] = so_far
    for next in neighbors[i] {
      if distances[next].is_finite() { continue }
      frontier.push((so_far + plane.distance(points[i], points[next]), next), is_nearer)
    }
  }

  distances
}

// A breath begins at the knots around the center of the chest's largest circle. This gives each
// one's distance from that center, and its number.
fn heart_of(puppet: Puppet, chest: Int) -> List<(F64, Int)> {
  var heart = List<(F64, Int)>()
  for panel in puppet.panels.filter(it => it.part == chest) {
    circle = panel.pillow.middle.largest
    knots = puppet.knots[panel.start..panel.end()]
    gaps = knots.map(knot => plane.distance(knot.rest.xy(), circle.center))
    reach = max(circle.radius, gaps.min() else panic("a pillow has spots"))
    for i, gap in gaps {
      if gap <= reach { heart.push((gap, panel.start + i)) }
    }
  }

  heart
}

fn is_nearer(a: (F64, Int), b: (F64, Int)) -> Bool { a.0 < b.0 }

// A piece swells by itself, and is also carried along by its hosts, so that its seams don't pucker.
fn swells_of(panel: Panel, knots: [Knot], host_swells: [Place], widest: F64) -> List<Place> {
  own = knots[panel.start..panel.end()]
  outward = rig.outward(own.map(knot => knot.rest), panel.pillow.surface.triangles)
  swells = List.filled_by(own.size, i => outward[i] * depth(panel.pillow.spots[i].room, widest))

  var tugs = List<Tug>()
  for i, knot in own {
    anchor = knot.stitch else continue
    tugs.push(Tug { at: knot.rest, by: anchor.among(host_swells) - swells[i] })
  }

  List.filled_by(own.size, i => swells[i] + tugging.carried(tugs, own[i].rest))
}
