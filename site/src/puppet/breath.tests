import ../shape/strokes { box, circle }
import ./patterns { huddle, jumble, pattern_of }
import ./rhythm { Mood, Rhythm }
import ./samples { Sample }

// A body, a long neck, a head, and a ball that touches none of them.
fn creature() -> Pattern {
  pattern_of([
    circle(200.0, 300.0, 100.0),
    box(270.0, 280.0, 530.0, 320.0),
    circle(550.0, 300.0, 50.0),
    circle(700.0, 100.0, 40.0),
  ])
}

fn posed(puppet: Puppet, level: F64) -> List<Place> {
  rig.pose(puppet.knots, Rhythm { levels: [level] }, 0.0, :whole(1.0))
}

// How much a full breath adds to the distance from the front to the back, near a point.
fn gain(puppet: Puppet, x: F64, y: F64) -> F64 {
  numbers = List.filled_by(puppet.knots.size, i => Int(i))
  rests = puppet.knots.map(knot => knot.rest)
  front =
    numbers.min_by(i => plane.distance(rests[i].xy(), plane.point(x, y))) else panic("no knots")
  back = rests.find(Place { ..rests[front], z: -rests[front].z }) else panic("it has a twin")
  (empty, full) = (posed(puppet, 0.0), posed(puppet, 1.0))
  (full[front] - full[back]).length() - (empty[front] - empty[back]).length()
}

test "breath travels out from the roomiest part, and doesn't reach a loose one" {
  puppet = bring_to_life(creature())
  for (part, seconds) in [(0, 0.0), (1, 0.25), (2, 0.75)] {
    expect arrival(puppet, part) is some(delay) and delay.is_near(seconds, 0.05)
  }

  expect arrival(puppet, 3) is none and gain(puppet, 700.0, 100.0) == 0.0
}

test "breath starts from a picked chest" {
  puppet = bring_to_life(Pattern { ..creature(), picked: 3 })
  for (part, seconds) in [(2, 0.0), (1, 0.12), (0, 0.63)] {
    expect arrival(puppet, part) is some(delay) and delay.is_near(seconds, 0.05)
  }
}

test "the breath is deepest where the body is widest, whichever part is the chest" {
  puppet = bring_to_life(Pattern { ..creature(), picked: each(1, 2, 3) })
  (body, head, neck) =
    (gain(puppet, 200.0, 300.0), gain(puppet, 550.0, 300.0), gain(puppet, 420.0, 300.0))
  expect body.is_near(2.0 * 14.0, 0.5)
  expect head.is_near(2.0 * 4.9, 0.5)
  expect neck.is_near(2.0 * 1.46, 0.5)
}

// Each edge of cloth that ends at a stitch, and the way from each stitch to its triangle's corners.
fn edges_at_stitches(puppet: Puppet) -> List<(Int, Int)> {
  var edges = List<(Int, Int)>()
  for panel in puppet.panels {
    for triangle in panel.pillow.surface.triangles {
      edges.extend(triangle.shifted(panel.start).edges())
    }
  }

  edges.retain(((from, _)) => puppet.knots[from].stitch is not none)
  for i, knot in puppet.knots {
    triangle = knot.stitch?.triangle else continue
    edges.extend([(i, triangle.a), (i, triangle.b), (i, triangle.c)])
  }

  edges
}

// Looks at a full breath, and at these shares of the way through one of the mood's breaths.
fn expect_no_stretch(puppet: Puppet, mood: Mood, shares: [F64]) {
  breathing = Rhythm.of(mood)
  poses = shares.map(it => rig.pose(puppet.knots, breathing, it * breathing.seconds(), :whole(1.0)))
  edges = edges_at_stitches(puppet)
  for places in poses + [posed(puppet, 1.0)] {
    for (from, to) in edges {
      at_rest = (puppet.knots[from].rest - puppet.knots[to].rest).length()
      expect (places[from] - places[to]).length() < 1.2 * at_rest + 2.0
    }
  }
}

const twentieths = List.filled_by(20, i => F64(i) / 20.0)

test "seams don't open, and the cloth beside them doesn't stretch" {
  var drawn = creature()
  drawn.parts[1].side = :both
  expect_no_stretch(bring_to_life(drawn), :winded, twentieths)
}

// A plump ball, which is sewn to both faces of a thin one. Breath pushes those faces far apart.
fn gripped() -> Pattern {
  var drawn = pattern_of([circle(300.0, 300.0, 100.0), circle(440.0, 300.0, 90.0)])
  drawn.parts[0].stuffing = :thin
  drawn.parts[1].side = :front
  drawn
}

test "a thin part doesn't stretch a plump one that grips it, and still takes a full breath" {
  puppet = bring_to_life(gripped())
  for mood in Mood.all { expect_no_stretch(puppet, mood, twentieths) }
  expect gain(puppet, 300.0, 300.0).is_near(2.0 * 14.0, 0.5)
}

test "no sample stretches at its stitches" {
  expect_no_stretch(bring_to_life(Sample.all[each(0..3)].pattern()), :winded, twentieths)
}

test "no puppet stretches at its stitches" (seed: u32, mood: Mood, moment: u8) {
  for drawn in [jumble(seed), huddle(seed)] {
    expect_no_stretch(bring_to_life(drawn), mood, [0.25, 0.65, F64(moment) / 256.0])
  }
}

test "any puppet breathes from its chest, and stays near its pattern" (seed: u32, tenths: u8) {
  drawn = jumble(seed)
  puppet = bring_to_life(drawn)
  expect arrival(puppet, drawn.chest() else return) is some(delay) and delay < 0.05
  for i, at in rig.pose(puppet.knots, Rhythm.of(:winded), F64(tenths) / 10.0, :whole(1.0)) {
    expect (at - puppet.knots[i].rest).length() <= 0.14 * 2.0 * drawn.parts.sum(it => it.room())
  }
}
