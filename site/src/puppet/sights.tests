// What's seen of a puppet from straight ahead, or from straight behind, for other tests.
import ../shape/plane { Bounds, Point, point, turn }
import ./gauges { held_at }
import ./rhythm { Rhythm }
import ./rig { Place }
import ./sewing { Panel, Puppet }

// The ways that z runs toward the viewer.
pub const ahead = 1.0
pub const behind = -1.0

// Areas are in square millimeters. `flaws` counts a piece's holes, and the scraps torn off it.
pub data Sight { whole: F64, seen: F64, flaws: Int }

// Squares of `step` millimeters, in rows.
data Grid { low: Point, step: F64, columns: Int, rows: Int }

// With the breath out, with it held full, and at five moments of the fastest ready-made rhythm.
pub fn poses_of(puppet: Puppet) -> List<List<Place>> {
  panting = [0.15, 0.3, 0.5, 0.7, 0.9].map(seconds => {
    rig.pose(puppet.knots, Rhythm.of(:winded), seconds, :whole(1.0))
  })

  [held_at(puppet, 0.0), held_at(puppet, 1.0)] + panting
}

// Throughout a breath, three quarters of the part shows over these others, whole and with no holes.
pub fn expect_shown(
  puppet: Puppet,
  part: Int,
  over: [Int],
  way: F64,
  may_have_holes: Bool = false,
) {
  panel = panel_seen(puppet, part, way)
  others = puppet.panels.filter(it => over.has(it.part))
  for i, places in poses_of(puppet) {
    sight = sight_of(panel, others, places, way)
    expect sight.seen >= 0.75 * sight.whole and (sight.flaws == 0 or may_have_holes)

    // Sewing could make it all show by drawing its edges in.
    if i == 0 {
      expect sight.seen >= 0.75 * plane.area(panel.pillow.outline.corners)
    }
  }
}

// Of a pair, this gives the half that's on the viewer's side.
pub fn panel_seen(puppet: Puppet, part: Int, way: F64) -> Panel {
  own = puppet.panels.filter(it => it.part == part)
  own[if way == ahead { 0 } else { own.size - 1 }]
}

// What shows of a piece over these others.
pub fn sight_of(panel: Panel, others: [Panel], places: [Place], way: F64) -> Sight {
  bounds = Bounds.of(places[panel.start..panel.end()].map(at => at.xy()))
  step = (panel.pillow.room() / 10.0).clamp(0.4, 2.0)
  size = bounds.size() / step
  grid = Grid {
    low: bounds.low - point(1.3, 1.3) * step,
    step,
    columns: size.x.to_int_clamped() + 4,
    rows: size.y.to_int_clamped() + 4,
  }

  (own, rest) = (grid.heights([panel], places, way), grid.heights(others, places, way))
  whole = own.map(height => height.is_finite())
  seen = List.filled_by(own.size, i => own[i] > rest[i])
  Sight {
    whole: F64(whole.count(it => it)) * step * step,
    seen: F64(seen.count(it => it)) * step * step,
    flaws: max(grid.patches(seen) - grid.patches(whole), 0),
  }
}

// How near the nearest cloth is, at each corner of a square.
fn Grid.heights(self, panels: [Panel], places: [Place], way: F64) -> List<F64> {
  var heights = List.filled(@columns * @rows, -F64.infinity())
  for panel in panels {
    for triangle in panel.pillow.surface.triangles {
      it = triangle.shifted(panel.start)
      (a, b, c) = (@square_at(places[it.a]), @square_at(places[it.b]), @square_at(places[it.c]))
      area = turn(a, b, c)
      if area * way <= 0.0 { continue }
      low = a.min(b).min(c).max(Point.zero()).map(edge => edge.ceil())
      high = a.max(b).max(c) + point(1.0, 1.0)
      for row in low.y.to_int_clamped()..high.y.to_int_clamped(0, @rows) {
        for column in low.x.to_int_clamped()..high.x.to_int_clamped(0, @columns) {
          at = point(F64(column), F64(row))
          (u, v, w) = (turn(b, c, at) / area, turn(c, a, at) / area, turn(a, b, at) / area)
          if min(u, min(v, w)) < -1e-9 { continue }
          edit height = heights[row * @columns + column]
          height = max(height, way * (u * places[it.a].z + v * places[it.b].z + w * places[it.c].z))
        }
      }
    }
  }

  heights
}

fn Grid.square_at(self, at: Place) -> Point { (at.xy() - @low) / @step }

// Counts the patches of either kind, but for specks of under 2 square millimeters.
fn Grid.patches(self, marks: [Bool]) -> Int {
  var is_counted = List.filled(marks.size, false), count = 0
  for first, mark in marks {
    if is_counted[first] { continue }
    is_counted[first] = true
    var frontier: List<Int> = [first], area = 0.0
    while frontier.pop() is some(at) {
      area += @step * @step
      for row in max(at / @columns - 1, 0)..min(at / @columns + 2, @rows) {
        for column in max(at % @columns - 1, 0)..min(at % @columns + 2, @columns) {
          next = row * @columns + column
          if is_counted[next] or marks[next] != mark { continue }
          is_counted[next] = true
          frontier.push(next)
        }
      }
    }

    if area >= 2.0 { count += 1 }
  }

  count
}
