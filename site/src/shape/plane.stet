// Geometry on the cutting table. A ring is a list of points whose last is joined to its first.
import vectors

pub type Point = vectors.Vec2<F64>

// The table's size. All lengths are in millimeters, and y runs down.
pub const table_width = 800.0
pub const table_height = 560.0

pub fn point(x: F64, y: F64) -> Point { vectors.vec2(x, y) }

pub fn distance(a: Point, b: Point) -> F64 { (b - a).length_squared().sqrt() }

pub fn onto_table(at: Point) -> Point {
  point(at.x.clamp(0.0, table_width), at.y.clamp(0.0, table_height))
}

// Rounds to a sixteenth of a millimeter. On such points `turn` has no rounding error, so two
// questions about which side of a line something is on can never contradict each other.
pub fn snapped(at: Point) -> Point { at.map(it => (it * 16.0).round() / 16.0) }

// Twice the triangle's area. It's positive if the corners run clockwise on the screen.
pub fn turn(a: Point, b: Point, c: Point) -> F64 {
  (b.x - a.x) * (c.y - a.y) - (b.y - a.y) * (c.x - a.x)
}

// Turns it clockwise about the origin.
pub fn turned(at: Point, radians: F64) -> Point {
  at * radians.cos() + at.perpendicular() * radians.sin()
}

// In radians, from one direction to the other. It's positive if that's clockwise.
pub fn angle_between(from: Point, to: Point) -> F64 { from.cross(to).atan2(from.dot(to)) }

// The point of the segment from a to b that's nearest to `at`.
pub fn nearest_on(a: Point, b: Point, at: Point) -> Point {
  if a == b { return a }
  a.mix(b, ((at - a).dot(b - a) / (b - a).length_squared()).clamp(0.0, 1.0))
}

pub data Circle { center: Point, radius: F64 }

// The circle through three points that aren't in a line.
pub fn Circle.through(a: Point, b: Point, c: Point) -> Circle {
  (u, v) = (b - a, c - a)
  (uu, vv) = (u.length_squared(), v.length_squared())
  offset = point(v.y * uu - u.y * vv, u.x * vv - v.x * uu) / (2.0 * u.cross(v))
  Circle { center: a + offset, radius: offset.length() }
}

pub fn Circle.moved(self, offset: Point) -> Circle { Circle { ..self, center: @center + offset } }

pub data Bounds { low: Point, high: Point }

pub fn Bounds.of(points: [Point]) -> Bounds {
  var low = points[0], high = points[0]
  for at in points {
    low = low.min(at)
    high = high.max(at)
  }

  Bounds { low, high }
}

pub fn Bounds.size(self) -> Point { @high - @low }

pub fn Bounds.meets(self, other: Bounds) -> Bool {
  @low.x <= other.high.x
    and other.low.x <= @high.x
    and @low.y <= other.high.y
    and other.low.y <= @high.y
}

// Whether the segment from a to b has any point in common with the one from c to d.
pub fn segments_touch(a: Point, b: Point, c: Point, d: Point) -> Bool {
  turn(a, b, c) * turn(a, b, d) <= 0.0
    and turn(c, d, a) * turn(c, d, b) <= 0.0
    and Bounds.of([a, b]).meets(Bounds.of([c, d]))
}

// Where those two segments meet, unless they're parallel.
pub fn crossing(a: Point, b: Point, c: Point, d: Point) -> Point? {
  (before, beyond) = (turn(c, d, a), turn(c, d, b))
  if before == beyond or not segments_touch(a, b, c, d) { return none }
  a.mix(b, before / (before - beyond))
}

pub fn after(ring: [Point], index: Int) -> read Point {
  ring[if index + 1 == ring.size { 0 } else { index + 1 }]
}

// How far the ring turns at a corner, in radians. The index can go on round the ring, either way.
pub fn bend_at(ring: [Point], index: Int) -> F64 {
  at = index.floor_mod(ring.size)
  angle_between(ring[at] - ring[(at - 1).floor_mod(ring.size)], after(ring, at) - ring[at])
}

// It's positive if the ring runs clockwise on the screen.
pub fn area(ring: [Point]) -> F64 {
  var twice = 0.0
  for i, at in ring { twice += at.cross(after(ring, i)) }
  twice / 2.0
}

// The center of the ring's area, snapped. It's measured from the first corner, so that it's the
// very same point of a shape wherever that lies.
pub fn center(ring: [Point]) -> Point {
  var moment = Point.zero(), twice_area = 0.0
  for i, at in ring {
    (from, to) = (at - ring[0], after(ring, i) - ring[0])
    moment += (from + to) * from.cross(to)
    twice_area += from.cross(to)
  }

  ring[0] + snapped(moment / (3.0 * twice_area))
}

// The image across an upright line. It begins at the same corner, and runs the same way round.
pub fn mirrored(ring: [Point], axis: F64) -> List<Point> {
  (ring[..1] + ring[1..].reversed()).map(at => point(2.0 * axis - at.x, at.y))
}

pub fn perimeter(ring: [Point]) -> F64 {
  var length = 0.0
  for i, at in ring { length += distance(at, after(ring, i)) }
  length
}

pub fn is_inside(ring: [Point], at: Point) -> Bool {
  var is_in = false
  for i, from in ring {
    to = after(ring, i)
    if (from.y > at.y) != (to.y > at.y) and (turn(from, to, at) > 0.0) == (to.y > from.y) {
      is_in = not is_in
    }
  }

  is_in
}

// The distance to the nearest edge of the ring, which is negative for a point outside it.
pub fn clearance(ring: [Point], at: Point) -> F64 {
  var nearest = F64.infinity()
  for i, from in ring {
    (along, offset) = (after(ring, i) - from, at - from)
    share = (offset.dot(along) / along.length_squared()).clamp(0.0, 1.0)
    nearest = min(nearest, (offset - along * share).length_squared())
  }

  if is_inside(ring, at) { nearest.sqrt() } else { -nearest.sqrt() }
}
