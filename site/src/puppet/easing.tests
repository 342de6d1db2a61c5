import ../shape/surface { Triangle }
import ./rhythm { Rhythm }
import ./rig { Knot, place }

// A triangle that doesn't swell, a stitch in its middle, and two more knots in a row above that,
// 10 mm apart. A full breath lifts those two by `lifts`. This gives all six knots' heights then.
fn heights_when_eased(lifts: [F64; 2]) -> List<F64> {
  var knots = [
    (-6.0, 0.0, 0.0), (6.0, 6.0, 0.0), (6.0, -6.0, 0.0), (0.0, 0.0, 0.0), (0.0, 0.0, 10.0),
    (0.0, 0.0, 20.0),
  ].map(((x, y, z)) => Knot { part: 0, rest: place(x, y, z), loft: 0.0 })
  knots[3].stitch = Anchor { triangle: Triangle { a: 0, b: 1, c: 2 }, along: 0.5, across: 0.5 }
  var motions = knots.map(knot => Motion { rest: knot.rest, stitch: knot.stitch })
  for i, lift in lifts { motions[4 + i].swell.z = lift }
  neighbors: List<List<Int>> = [[1, 2, 3], [0, 2, 3], [0, 1, 3], [0, 1, 2, 4], [3, 5], [4]]
  for i, swell in eased(motions, neighbors, 0.0) { knots[i].all_cloth_swell = swell }
  rig.pose(knots, Rhythm { levels: [1.0] }, 0.0, :whole(1.0)).map(at => at.z)
}

test "cloth that hardly stretches is left alone" {
  expect heights_when_eased([3.0, 3.0]) == [0.0, 0.0, 0.0, 0.0, 13.0, 23.0]
}

test "both sides of a stretched seam give, and the next edge doesn't take on its stretch" {
  [_, _, _, stitch, next, last] = heights_when_eased([30.0, 30.0]) else panic("there are six knots")
  expect 10.0 < next - stitch < 14.0 and 10.0 < last - next < 14.0
  expect stitch > 5.0 and last < 45.0
}

test "cloth away from a stitch keeps the stretch that it came with, as at a thin part's rim" {
  [_, _, _, stitch, next, last] = heights_when_eased([6.0, 16.0]) else panic("there are six knots")
  expect next - stitch < 14.0 and 18.0 < last - next < 20.1
}

// A rigid knot that stays put, one that a breath slides up by `lift`, and a soft one between them.
fn eased_between_rigid(lift: F64) -> List<F64> {
  motions = [
    Motion { rest: place(0.0, 0.0, 0.0), is_rigid: true },
    Motion { rest: place(0.0, 0.0, 10.0) },
    Motion {
      rest: place(0.0, 0.0, 20.0),
      slide: Slide { by: place(0.0, 0.0, lift) },
      is_rigid: true,
    },
  ]
  eased(motions, [[1], [0, 2], [1]], 0.5).map(swell => swell.z)
}

test "cloth gives to a rigid knot's slide, and a rigid knot gives to nothing" {
  [low, middle, high] = eased_between_rigid(6.0) else panic("there are three knots")
  expect low == 0.0 and high == 0.0 and 2.6 < middle < 3.4
  torn = eased_between_rigid(30.0)
  expect torn[0] == 0.0 and torn[2] == 0.0
}
