// This fills in a twentieth of a second, and empties in the next.
const gasp = Rhythm { levels: [0.0, 1.0] }

fn knot_at(x: F64, y: F64) -> Knot {
  Knot { part: 0, rest: place(x, y, 10.0), loft: 4.0, all_cloth_swell: place(0.0, 0.0, 8.0) }
}

test "a knot swells with the breath, after its delay" {
  knots = [knot_at(0.0, 0.0), Knot { ..knot_at(0.0, 0.0), delay: 0.0125 }]
  expect pose(knots, gasp, 0.025, :whole(1.0)).map(at => at.z) == [14.0, 12.0]
}

test "a sewn knot rides on its triangle, whatever its own swell is" {
  anchor = Anchor { triangle: Triangle { a: 0, b: 1, c: 2 }, along: 0.5, across: 0.25 }
  sewn = Knot { ..knot_at(99.0, 99.0), all_cloth_swell: place(50.0, 0.0, 0.0), stitch: anchor }
  knots = [knot_at(0.0, 0.0), knot_at(8.0, 0.0), knot_at(0.0, 8.0), sewn]
  expect pose(knots, gasp, 0.0, :whole(1.0))[3] == place(3.0, 1.0, 10.0)
  expect pose(knots, gasp, 0.05, :whole(1.0))[3] == place(3.0, 1.0, 18.0)
}

test "a new part swells by itself, and a new puppet all together" {
  knots = [knot_at(0.0, 0.0), Knot { ..knot_at(0.0, 0.0), part: 1 }]
  expect pose(knots, gasp, 0.0, :part(1, 0.5)).map(at => at.z) == [10.0, 8.0]
  expect pose(knots, gasp, 0.0, :whole(0.5)).map(at => at.z) == [5.0, 5.0]
}

test "a clockwise triangle faces up from the table" {
  corners = [place(0.0, 0.0, 0.0), place(2.0, 0.0, 0.0), place(0.0, 2.0, 0.0)]
  expect normals(corners, [Triangle { a: 0, b: 1, c: 2 }])[1] == place(0.0, 0.0, 1.0)
}
