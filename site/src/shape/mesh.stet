// Cuts an outline into triangles, and keeps them as well shaped as its edges allow. This is known
// as a constrained Delaunay triangulation.
import ./outline { Outline }
import ./plane { Point, turn }
import ./surface { Triangle }

// The outline's corners are the first of `points`. Every triangle runs clockwise, and `apexes`
// gives the third corner for each of its edges. Its neighbor has the same edge the other way round.
pub type Mesh { pub readonly points: List<Point>, apexes: Map<(Int, Int), Int> = Map() }

// Snips off one corner after another, and then evens out the slivers that this leaves.
pub fn Mesh.cut(outline: Outline) -> Mesh {
  var mesh = Mesh { points: outline.corners }
  var uncut = List.filled_by(outline.corners.size, i => Int(i))
  var cuts = List<(Int, Int)>()
  while uncut.size >= 3 {
    (at, ear) = mesh.find_ear(uncut) else panic("every simple polygon has an ear")
    mesh.add(ear.a, ear.b, ear.c)
    cuts.push((ear.a, ear.c))
    uncut.remove(at)
  }

  mesh.even_out(cuts)
  mesh
}

pub fn Mesh.triangles(self) -> List<Triangle> {
  var triangles = List<Triangle>()
  for (a, b), c in @apexes {
    if a < b and a < c { triangles.push(Triangle { a, b, c }) }
  }

  triangles
}

fn Mesh.add(edit self, a: Int, b: Int, c: Int) {
  @apexes[(a, b)] = c
  @apexes[(b, c)] = a
  @apexes[(c, a)] = b
}

fn Mesh.remove_edge(edit self, a: Int, b: Int) {
  @apexes.swap_remove((a, b))
  @apexes.swap_remove((b, a))
}

fn Mesh.holds(self, triangle: Triangle, at: Point) -> Bool {
  (a, b, c) = (@points[triangle.a], @points[triangle.b], @points[triangle.c])
  turn(a, b, at) >= 0.0 and turn(b, c, at) >= 0.0 and turn(c, a, at) >= 0.0
}

// An ear is a corner that sticks out, and has no other corner in its triangle.
fn Mesh.find_ear(self, ring: [Int]) -> (Int, Triangle)? {
  for at, b in ring {
    (a, c) = (ring[(at - 1).floor_mod(ring.size)], ring[(at + 1) % ring.size])
    ear = Triangle { a, b, c }
    if turn(@points[a], @points[b], @points[c]) <= 0.0 { continue }
    if ring.all(it => it == a or it == b or it == c or not @holds(ear, @points[it])) {
      return (at, ear)
    }
  }

  none
}

// Swaps each doubtful edge for the other diagonal of its two triangles, if that makes them fatter.
fn Mesh.even_out(edit self, take edges: List<(Int, Int)>) {
  var doubtful = edges
  while doubtful.pop() is some((a, b)) {
    c = @apexes.get((a, b)) else continue
    d = @apexes.get((b, a)) else continue
    if not is_in_circle(@points[a], @points[b], @points[c], @points[d]) { continue }
    @remove_edge(a, b)
    @add(a, d, c)
    @add(d, b, c)
    doubtful.extend([(a, d), (d, b), (b, c), (c, a)])
  }
}

// Whether d is inside the circle through a, b and c. The margin is more than any rounding error,
// or four points on one circle could be swapped back and forth for ever.
fn is_in_circle(a: Point, b: Point, c: Point, d: Point) -> Bool {
  depth = (a - d).length_squared() * turn(d, b, c)
    + (b - d).length_squared() * turn(d, c, a)
    + (c - d).length_squared() * turn(d, a, b)
  depth > 0.01
}
