// Closed surfaces. This is only about how triangles join, and not about where their corners are.

// Each corner is the number of a point.
pub data Triangle { a: Int, b: Int, c: Int }

pub fn Triangle.edges(self) -> [(Int, Int); 3] { [(@a, @b), (@b, @c), (@c, @a)] }

// The same triangle, in a list that has `count` more points at its start.
pub fn Triangle.shifted(self, count: Int) -> Triangle {
  Triangle { a: @a + count, b: @b + count, c: @c + count }
}

pub fn Triangle.has(self, corner: Int) -> Bool { @a == corner or @b == corner or @c == corner }

// How many of the triangles have an edge between these two points.
spec fn sharing(triangles: [Triangle], from: Int, to: Int) -> Int {
  triangles.count(triangle => triangle.has(from) and triangle.has(to))
}

// Every triangle has three different corners, and each edge is shared by exactly two triangles.
pub spec fn is_closed(triangles: [Triangle]) -> Bool {
  every triangle in triangles {
    (a, b, c) = (triangle.a, triangle.b, triangle.c)
    a != b
      and b != c
      and c != a
      and sharing(triangles, a, b) == 2
      and sharing(triangles, b, c) == 2
      and sharing(triangles, c, a) == 2
  }
}

pub type Surface { pub readonly triangles: List<Triangle> }
  claim not @triangles.is_empty() and is_closed(@triangles)

// This is the only way to make a Surface, so the code that proposes the triangles needs no proof.
pub fn Surface.of(take triangles: List<Triangle>) -> Surface? {
  claim (result is not none) == (not triangles.is_empty() and is_closed(triangles))
  claim if result is some(surface) { surface.triangles == triangles }

  if triangles.is_empty() { return none }
  counts = count_edges(triangles)
  for triangle in triangles {
    (a, b, c) = (triangle.a, triangle.b, triangle.c)
    if a == b or b == c or c == a { return none }
    if counts.get(edge(a, b)) != 2 or counts.get(edge(b, c)) != 2 or counts.get(edge(c, a)) != 2 {
      return none
    }
  }

  Surface { triangles }
}

// An edge has the same key from either end.
fn edge(from: Int, to: Int) -> (Int, Int) { (min(from, to), max(from, to)) }

fn count_edges(triangles: [Triangle]) -> Map<(Int, Int), Int> {
  claim every from: Int {
    every to: Int {
      from == to or (result.get(edge(from, to)) else 0) == sharing(triangles, from, to)
    }
  }

  var counts = Map<(Int, Int), Int>()
  for at, triangle in triangles {
    invariant every from: Int {
      every to: Int {
        from == to or (counts.get(edge(from, to)) else 0) == sharing(triangles[..at], from, to)
      }
    }

    // A triangle that repeats a corner still counts just once for its edge.
    (a, b, c) = (triangle.a, triangle.b, triangle.c)
    counts.get_or_insert(edge(a, b), 0) += 1
    if c != a { counts.get_or_insert(edge(b, c), 0) += 1 }
    if b != a and b != c { counts.get_or_insert(edge(c, a), 0) += 1 }
  }

  counts
}

// Given a value for each point, averages it with its neighbors' a few times, to take out any steps.
pub fn evened_out<T: Copy + Owned>(
  take values: List<T>,
  triangles: [Triangle],
  mix: fn(T, T, F64) -> T,
) -> List<T> {
  var current = values
  for _ in 0..8 {
    var means = copy current, counts = List.filled(current.size, 1.0)
    for triangle in triangles {
      for (from, to) in triangle.edges() {
        counts[from] += 1.0
        means[from] = mix(means[from], current[to], 1.0 / counts[from])
      }
    }

    current = means
  }

  current
}
