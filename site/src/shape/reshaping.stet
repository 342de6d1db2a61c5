// Splices a line into a ring, in place of the stretch of edge between its ends.
import ./plane { Point, after }

// A line has to start and end this close to the edge.
pub const edge_reach = 15.0

// If it crosses the edge this close to an end, it has only overshot.
const overshoot_reach = 20.0

// A corner this close to where the line joins would only make a sliver.
const least_gap = 0.5

// `at` is on the edge that leaves this corner.
data Landing { corner: Int, at: Point }

pub fn joins_edge(ring: [Point], line: [Point]) -> Bool {
  not line.is_empty()
    and [line[0], line[line.size - 1]].all(end => plane.clearance(ring, end).abs() <= edge_reach)
}

// Draws the line out or cuts it back, so that both its ends are on the edge.
pub fn landed(ring: [Point], line: [Point]) -> List<Point> {
  with_start_landed(ring, with_start_landed(ring, line).reversed()).reversed()
}

fn with_start_landed(ring: [Point], line: [Point]) -> List<Point> {
  (start, nearest) = (line[0], landing_near(ring, line[0]).at)
  for i in 1..line.size {
    if plane.distance(start, line[i - 1]) > overshoot_reach { break }
    crossings =
      List.filled_by(ring.size, j => plane.crossing(line[i - 1], line[i], ring[j], after(ring, j)))
    first =
      crossings.filter_map(it => it).min_by(at => plane.distance(line[i - 1], at)) else continue

    // A line that heads away from the nearest edge is crossing a narrow limb, to its other side.
    is_toward_edge = (first - start).dot(nearest - start) > 0.0
    if is_toward_edge and plane.distance(start, first) <= overshoot_reach {
      return [first] + line[i..]
    }

    break
  }

  [nearest] + line
}

fn landing_near(ring: [Point], at: Point) -> Landing {
  landings = List.filled_by(ring.size, i => Landing {
    corner: i,
    at: plane.nearest_on(ring[i], after(ring, i), at),
  })

  landings.min_by(it => plane.distance(it.at, at)) else panic("a ring has edges")
}

// The two rings that a landed line can make, one with each way round from end to end. Either may
// cross itself.
pub fn spliced(ring: [Point], line: [Point]) -> List<List<Point>> {
  (start, end) = (landing_near(ring, line[0]), landing_near(ring, line[line.size - 1]))
  [line + corners_between(ring, end, start), line.reversed() + corners_between(ring, start, end)]
}

fn corners_between(ring: [Point], from: Landing, to: Landing) -> List<Point> {
  base = ring[from.corner]
  is_all_round =
    from.corner == to.corner and plane.distance(base, to.at) <= plane.distance(base, from.at)
  count = if is_all_round { ring.size } else { (to.corner - from.corner).floor_mod(ring.size) }
  corners = List.filled_by(count, i => ring[(from.corner + 1 + i) % ring.size])
  corners.filter(at => min(plane.distance(at, from.at), plane.distance(at, to.at)) > least_gap)
}
