fn tetrahedron(a: Int, b: Int, c: Int, d: Int) -> List<Triangle> {
  [(a, b, c), (a, d, b), (b, d, c), (c, d, a)].map(it => Triangle { a: it.0, b: it.1, c: it.2 })
}

test "a tetrahedron is closed" { expect Surface.of(tetrahedron(0, 1, 2, 3)) is not none }

test "a surface with a hole is refused" { expect Surface.of(tetrahedron(0, 1, 2, 3)[1..]) is none }

test "an edge that four triangles share is refused" {
  expect Surface.of(tetrahedron(0, 1, 2, 3) + tetrahedron(0, 1, 4, 5)) is none
}

test "no triangles, or collapsed ones, aren't a surface" {
  collapsed = Triangle { a: 0, b: 0, c: 1 }
  expect Surface.of([]) is none
  expect Surface.of([collapsed, collapsed]) is none
}
