import ./plane { Circle }
import ./strokes { box, scribble, traced }

fn expect_exact_cover(outline: Outline) {
  mesh = Mesh.cut(outline)
  areas =
    mesh.triangles().map(it => turn(mesh.points[it.a], mesh.points[it.b], mesh.points[it.c]) / 2.0)
  expect areas.size == outline.corners.size - 2
  expect areas.all(area => area > 0.0)
  expect areas.sum() == plane.area(outline.corners)
}

test "a box is covered exactly, though most of its corners are in a line" {
  expect_exact_cover(traced(box(0.0, 0.0, 800.0, 560.0)))
}

test "any outline is covered exactly" (seed: u32) {
  expect_exact_cover(Outline.trace(scribble(seed)) catch _ { return })
}

test "no triangle's circle holds its neighbor's far corner" (seed: u32) {
  mesh = Mesh.cut(Outline.trace(scribble(seed)) catch _ { return })
  for (a, b), c in mesh.apexes {
    d = mesh.apexes.get((b, a)) else continue
    circle = Circle.through(mesh.points[a], mesh.points[b], mesh.points[c])
    expect plane.distance(circle.center, mesh.points[d]) > circle.radius - 0.01
  }
}
