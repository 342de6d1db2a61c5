// Puffs a flat outline into a pillow. Each circle along the middle line becomes a ball, and two
// sheets of cloth, joined at the outline, are laid over the balls' fronts and backs.
import ./mesh { Mesh }
import ./middle_line { MiddleLine }
import ./outline { Outline }
import ./plane { Bounds, Circle, Point }
import ./surface { Surface, Triangle }

// The cloth curves fastest near its edge, so it has rows of points at these distances from it.
const hem_depths = [1.2, 5.0]
const grid_depth = 11.0
const grid_spacing = 12.0

// A point of the cloth. Its height is negative on the back. Its `room` is the radius of the widest
// circle that reaches it, which says how wide the body is there.
pub data Spot { at: Point, height: F64, room: F64 }

// `cuts` are the outline's first, coarse triangles. The outline's corners are the first of `spots`.
// The first half of the surface's triangles are the front, and the back has the same order.
pub type Pillow {
  pub readonly outline: Outline,
  pub readonly cuts: List<Triangle>,
  pub readonly middle: MiddleLine,
  pub readonly spots: List<Spot>,
  pub readonly surface: Surface,
}
  // The surface is made of this pillow's own spots.
  claim every it in @surface.triangles {
    0 <= it.a < @spots.size and 0 <= it.b < @spots.size and 0 <= it.c < @spots.size
  }

pub fn Pillow.inflate(take outline: Outline) -> Pillow {
  corner_count = outline.corners.size
  var sheet = Mesh.cut(outline)
  cuts = sheet.triangles()
  middle = MiddleLine.find(outline, cuts)
  add_points(edit sheet, outline, middle)
  sheet.split_cuts(corner_count)
  front = sheet.triangles()

  var spots = sheet.points.map(at => spot_over(at, middle.circles, outline.corners))
  for i in 0..corner_count { spots[i].height = 0.0 }
  rooms = surface.evened_out(spots.map(it => it.room), front, (a, b, share) => a + (b - a) * share)
  for i, edit spot in spots { spot.room = rooms[i] }

  triangles = front + back_of(front, corner_count, spots.size)
  back_spots = spots[corner_count..].map(spot => Spot { ..spot, height: -spot.height })
  spots.append(back_spots)
  if triangles.any(
    it => min(it.a, min(it.b, it.c)) < 0 or max(it.a, max(it.b, it.c)) >= spots.size
  ) {
    panic("every corner should be a spot")
  }

  closed = Surface.of(triangles) else panic("a front and a back should close each other")
  Pillow { outline, cuts, middle, spots, surface: closed }
}

// The radius of the largest circle that the outline holds.
pub fn Pillow.room(self) -> F64 { @middle.largest.radius }

// The first triangles reach right across the outline, so the sheet needs more points to bend at.
fn add_points(edit sheet: Mesh, outline: Outline, middle: MiddleLine) {
  sheet.refine(grid_in(outline.corners), 1.0)
  for row, depth in hem_depths {
    sheet.refine(hem_in(outline.corners, depth, row), 0.6 * depth)
  }

  // A narrow part can slip between the grid's points, and would then be flat along its top.
  narrow = middle.circles.filter(circle => circle.radius < grid_depth + grid_spacing / 2.0)
  sheet.refine(narrow.map(circle => circle.center), 3.0)
}

fn grid_in(ring: [Point]) -> List<Point> {
  bounds = Bounds.of(ring)
  step = plane.point(grid_spacing, grid_spacing * 0.866)
  cells = (bounds.high - bounds.low).over(step)
  var grid = List<Point>()
  for row in 0..=cells.y.to_int_clamped() {
    for column in 0..=cells.x.to_int_clamped() {
      at = bounds.low + plane.point(F64(column) + F64(row % 2) / 2.0, F64(row)).times(step)
      if plane.clearance(ring, at) > grid_depth { grid.push(at) }
    }
  }

  grid
}

// Every other row is shifted by half an edge, like bricks, which makes better triangles.
fn hem_in(ring: [Point], depth: F64, row: Int) -> List<Point> {
  var hem = List<Point>()
  for i, corner in ring {
    next = plane.after(ring, i)
    before = if row % 2 == 0 { corner } else { ring[(i - 1).floor_mod(ring.size)] }
    start = if row % 2 == 0 { corner.mix(next, 0.5) } else { corner }
    at = start + (next - before).normalize_or_zero().perpendicular() * depth
    if plane.clearance(ring, at) > 0.8 * depth { hem.push(at) }
  }

  hem
}

// Every point also has a small ball of its own, so even the sharpest tip is never quite flat.
fn spot_over(at: Point, circles: [Circle], ring: [Point]) -> Spot {
  own = plane.clearance(ring, at)
  var height_squared = own * own, room = max(own, 0.0)
  for circle in circles {
    gap = plane.distance(circle.center, at)
    height_squared = max(height_squared, circle.radius * circle.radius - gap * gap)
    if gap < circle.radius + 3.0 { room = max(room, circle.radius) }
  }

  Spot { at, height: height_squared.sqrt(), room }
}

// The back has its own copy of every point but the outline's corners, and faces the other way.
fn back_of(front: [Triangle], corner_count: Int, point_count: Int) -> List<Triangle> {
  twins = List.filled_by(point_count, i => if i < corner_count {
    Int(i)
  } else {
    i + point_count - corner_count
  })

  front.map(it => Triangle { a: twins[it.a], b: twins[it.c], c: twins[it.b] })
}
