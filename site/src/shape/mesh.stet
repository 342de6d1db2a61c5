// Cuts an outline into triangles, and keeps them as well shaped as its edges allow. This is known
// as a constrained Delaunay triangulation.
import ./outline { Outline }
import ./plane { Point, turn }
import ./surface { Triangle }

// The outline's corners are the first of `points`. Every triangle runs clockwise, and `apexes`
// gives the third corner for each of its edges. Its neighbor has the same edge the other way round.
pub type Mesh { pub readonly points: List<Point>, apexes: Map<(Int, Int), Int> = Map() }

// Snips off one corner after another, and then evens out the slivers that this leaves.
pub fn Mesh.cut(outline: Outline) -> Mesh {
  var mesh = Mesh { points: outline.corners }
  var uncut = List.filled_by(outline.corners.size, i => Int(i))
  var cuts = List<(Int, Int)>()
  while uncut.size >= 3 {
    (at, ear) = mesh.find_ear(uncut) else panic("every simple polygon has an ear")
    mesh.add(ear.a, ear.b, ear.c)
    cuts.push((ear.a, ear.c))
    uncut.remove(at)
  }

  mesh.even_out(cuts)
  mesh
}

pub fn Mesh.triangles(self) -> List<Triangle> {
  var triangles = List<Triangle>()
  for (a, b), c in @apexes {
    if a < b and a < c { triangles.push(Triangle { a, b, c }) }
  }

  triangles
}

// Adds each point that's inside the outline, unless it would crowd a corner of its triangle.
pub fn Mesh.refine(edit self, candidates: [Point], least_gap: F64) {
  var start = (0, 1)
  for candidate in candidates {
    at = plane.snapped(candidate)
    around = @locate(at, start) else continue
    edges = around.edges()
    if edges.any(((a, _)) => plane.distance(@points[a], at) < least_gap) { continue }
    if edges.first_where(((a, b)) => turn(@points[a], @points[b], at) == 0.0) is some((a, b)) {
      @split_edge(a, b, at)
    } else {
      @fan_out(at, edges)
    }

    start = (around.a, @points.size - 1)
  }
}

// Puts a point in each inner edge that joins two of the outline's corners. A front and a back share
// those corners, so they'd be pinched together along such an edge, and four triangles would have
// it.
pub fn Mesh.split_cuts(edit self, corner_count: Int) {
  for (a, b) in @apexes.keys() {
    if a < b < corner_count { @split_edge(a, b, (@points[a] + @points[b]) / 2.0) }
  }
}

// This does nothing to an edge of the outline, or to one that has been swapped away.
fn Mesh.split_edge(edit self, a: Int, b: Int, at: Point) {
  c = @apexes.get((a, b)) else return
  d = @apexes.get((b, a)) else return
  @remove_edge(a, b)
  @fan_out(at, [(a, d), (d, b), (b, c), (c, a)])
}

fn Mesh.fan_out(edit self, hub: Point, edges: [(Int, Int)]) {
  @points.push(hub)
  for (a, b) in edges { @add(a, b, @points.size - 1) }
  @even_out(edges)
}

// Walks from an edge toward the point. If the outline is in the way, it tries every triangle.
fn Mesh.locate(self, at: Point, start: (Int, Int)) -> Triangle? {
  var edge = start
  for _ in 0..@points.size {
    c = @apexes.get(edge) else break
    here = Triangle { a: edge.0, b: edge.1, c }
    edges = here.edges()
    exit = edges.first_where(((a, b)) => turn(@points[a], @points[b], at) < 0.0) else return here
    edge = (exit.1, exit.0)
  }

  @triangles().first_where(triangle => @holds(triangle, at))
}

fn Mesh.add(edit self, a: Int, b: Int, c: Int) {
  @apexes[(a, b)] = c
  @apexes[(b, c)] = a
  @apexes[(c, a)] = b
}

fn Mesh.remove_edge(edit self, a: Int, b: Int) {
  @apexes.swap_remove((a, b))
  @apexes.swap_remove((b, a))
}

fn Mesh.holds(self, triangle: Triangle, at: Point) -> Bool {
  (a, b, c) = (@points[triangle.a], @points[triangle.b], @points[triangle.c])
  turn(a, b, at) >= 0.0 and turn(b, c, at) >= 0.0 and turn(c, a, at) >= 0.0
}

// An ear is a corner that sticks out, and has no other corner in its triangle.
fn Mesh.find_ear(self, ring: [Int]) -> (Int, Triangle)? {
  for at, b in ring {
    (a, c) = (ring[(at - 1).floor_mod(ring.size)], ring[(at + 1) % ring.size])
    ear = Triangle { a, b, c }
    if turn(@points[a], @points[b], @points[c]) <= 0.0 { continue }
    if ring.all(it => it == a or it == b or it == c or not @holds(ear, @points[it])) {
      return (at, ear)
    }
  }

  none
}

// Swaps each doubtful edge for the other diagonal of its two triangles, if that makes them fatter.
fn Mesh.even_out(edit self, take edges: List<(Int, Int)>) {
  var doubtful = edges
  while doubtful.pop() is some((a, b)) {
    c = @apexes.get((a, b)) else continue
    d = @apexes.get((b, a)) else continue
    if not is_in_circle(@points[a], @points[b], @points[c], @points[d]) { continue }
    @remove_edge(a, b)
    @add(a, d, c)
    @add(d, b, c)
    doubtful.extend([(a, d), (d, b), (b, c), (c, a)])
  }
}

// Whether d is inside the circle through a, b and c. The margin is more than any rounding error,
// or four points on one circle could be swapped back and forth for ever.
fn is_in_circle(a: Point, b: Point, c: Point, d: Point) -> Bool {
  depth = (a - d).length_squared() * turn(d, b, c)
    + (b - d).length_squared() * turn(d, c, a)
    + (c - d).length_squared() * turn(d, a, b)
  depth > 0.01
}
