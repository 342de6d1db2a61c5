import ./rhythm { Rhythm }
import ./rig { place }

// A stitch that stays put, and a knot 5 mm above it. That one has a stop on a knot that's just
// under it, which a full breath lifts by `lift`.
fn keeps_stop(lift: F64) -> Bool {
  var knots = [
    (-6.0, 0.0, 0.0), (6.0, 6.0, 0.0), (6.0, -6.0, 0.0), (0.0, 0.0, 4.0), (0.0, 0.0, 0.0),
    (0.0, 0.0, 5.0),
  ].map(((x, y, z)) => Knot { part: 0, rest: place(x, y, z), loft: 0.0 })
  knots[3].all_cloth_swell.z = lift
  knots[4].stitch = Anchor { triangle: Triangle { a: 0, b: 1, c: 2 }, along: 0.5, across: 0.5 }
  under = Anchor { triangle: Triangle { a: 3, b: 3, c: 3 }, along: 0.0, across: 0.0 }
  knots[5].stop = Stop { anchor: under, away: place(0.0, 0.0, 1.0), gap: 0.5 }
  expect rig.pose(knots, Rhythm { levels: [1.0] }, 0.0, :whole(1.0))[5].z == max(4.5 + lift, 5.0)
  harmless_stops(knots, [[], [], [], [], [5], [4]])[5] is not none
}

test "a stop pushes a knot just as far as it has to, and is dropped if that strains a seam" {
  expect keeps_stop(0.25) and keeps_stop(2.5) and not keeps_stop(4.0)
}
