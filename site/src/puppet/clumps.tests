import ../shape/strokes { circle }
import ./specimens { pattern_of }

// The clumps that each part has knots in, when these parts of a ball and three buttons are stiff.
// The last two buttons overlap.
fn clumps_by_part(stiff: [Int]) -> List<Set<Int>> {
  var drawn = pattern_of([
    circle(300.0, 300.0, 100.0), circle(250.0, 300.0, 15.0), circle(340.0, 290.0, 15.0),
    circle(340.0, 310.0, 15.0),
  ])
  for part in stiff { drawn.parts[part].is_stiff = true }
  puppet = sewing.sew(drawn.parts)
  var found = List.filled(4, Set<Int>())
  for i, clump in clumps_in(puppet, drawn.parts) {
    found[puppet.knots[i].part].add(clump else continue)
  }

  found
}

test "a stiff button holds the cloth that it's sewn to, and a stiff ball holds no button" {
  expect clumps_by_part([1]).map(it => Int(it.size)) == [1, 1, 0, 0]
  expect clumps_by_part([0]).map(it => Int(it.size)) == [1, 0, 0, 0]
}

test "stiff parts are one clump if they're sewn together, and not just for sharing a host" {
  [ball, lone, upper, lower] = clumps_by_part([1, 2, 3]) else panic("there are four parts")
  expect upper == lower and lone != upper and ball.size == 2
  together = clumps_by_part([0, 1, 2, 3])
  expect together.all(it => it.size == 1 and it == together[0])
}
