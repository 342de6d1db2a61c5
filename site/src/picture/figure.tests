import ../puppet/specimens { pattern_of }
import ../shape/strokes { circle }

// Two balls, which meet in a seam where x is 380.
fn two_balls() -> Figure {
  drawn = pattern_of([circle(300.0, 300.0, 100.0), circle(460.0, 300.0, 100.0)])
  Figure.of(sewing.sew(drawn.parts), [:slate, :rose])
}

test "the crease between two balls is dark, and their far ends are open" {
  balls = two_balls()
  for i, knot in balls.knots {
    if knot.stitch is not none { expect balls.openness[i] < 0.6 }
    if not (260.0 < knot.rest.x < 500.0) { expect balls.openness[i] > 0.99 }
  }
}

test "thread shows along the edges and the seam, and nowhere else" {
  balls = two_balls()
  sewn = balls.threads.map(thread => balls.knots[thread.knot])
  off_edge = sewn.filter(knot => knot.rest.z != 0.0)
  expect off_edge.size > 20 and off_edge.all(knot => knot.rest.x.is_near(380.0, 1.0))

  // The first ball's outline is 628 mm long, and has a stitch every 9 mm.
  expect sewn.count(knot => knot.part == 0) == 69
}
