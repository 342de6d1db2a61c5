import ../shape/strokes { box, circle }
import ./patterns { jumble, pattern_of }
import ./rhythm { Rhythm }

// A body, a long neck, a head, and a ball that touches none of them.
fn creature() -> Pattern {
  pattern_of([
    circle(200.0, 300.0, 100.0),
    box(270.0, 280.0, 530.0, 320.0),
    circle(550.0, 300.0, 50.0),
    circle(700.0, 100.0, 40.0),
  ])
}

fn posed(puppet: Puppet, level: F64) -> List<Place> {
  rig.pose(puppet.knots, Rhythm { levels: [level] }, 0.0, :whole(1.0))
}

// How much a full breath adds to the distance from the front to the back, near a point.
fn gain(puppet: Puppet, x: F64, y: F64) -> F64 {
  numbers = List.filled_by(puppet.knots.size, i => Int(i))
  rests = puppet.knots.map(knot => knot.rest)
  front =
    numbers.min_by(i => plane.distance(rests[i].xy(), plane.point(x, y))) else panic("no knots")
  back = rests.find(Place { ..rests[front], z: -rests[front].z }) else panic("it has a twin")
  (empty, full) = (posed(puppet, 0.0), posed(puppet, 1.0))
  (full[front] - full[back]).length() - (empty[front] - empty[back]).length()
}

test "breath travels out from the roomiest part, and doesn't reach a loose one" {
  puppet = bring_to_life(creature())
  for (part, seconds) in [(0, 0.0), (1, 0.25), (2, 0.75)] {
    expect arrival(puppet, part) is some(delay) and delay.is_near(seconds, 0.05)
  }

  expect arrival(puppet, 3) is none and gain(puppet, 700.0, 100.0) == 0.0
}

test "breath starts from a picked chest" {
  puppet = bring_to_life(Pattern { ..creature(), picked: 3 })
  for (part, seconds) in [(2, 0.0), (1, 0.12), (0, 0.63)] {
    expect arrival(puppet, part) is some(delay) and delay.is_near(seconds, 0.05)
  }
}

test "the breath is deepest where the body is widest, whichever part is the chest" {
  puppet = bring_to_life(Pattern { ..creature(), picked: each(1, 2, 3) })
  (body, head, neck) =
    (gain(puppet, 200.0, 300.0), gain(puppet, 550.0, 300.0), gain(puppet, 420.0, 300.0))
  expect body.is_near(2.0 * 14.0, 0.5)
  expect head.is_near(2.0 * 4.9, 0.5)
  expect neck.is_near(2.0 * 1.46, 0.5)
}

test "seams don't open, and the cloth beside them doesn't stretch" {
  var drawn = creature()
  drawn.parts[1].side = :both
  puppet = bring_to_life(drawn)
  for tenth in 0..10 {
    places = rig.pose(puppet.knots, Rhythm.of(:winded), F64(tenth) / 10.0, :whole(1.0))
    for i, others in neighbors_in(puppet) {
      if puppet.knots[i].stitch is none { continue }
      for other in others {
        at_rest = (puppet.knots[i].rest - puppet.knots[other].rest).length()
        expect (places[i] - places[other]).length() < 1.2 * at_rest + 2.0
      }
    }
  }
}

test "any puppet breathes from its chest, and stays near its pattern" (seed: u32, tenths: u8) {
  drawn = jumble(seed)
  puppet = bring_to_life(drawn)
  expect arrival(puppet, drawn.chest() else return) is some(delay) and delay < 0.05
  for i, at in rig.pose(puppet.knots, Rhythm.of(:winded), F64(tenths) / 10.0, :whole(1.0)) {
    expect (at - puppet.knots[i].rest).length() <= 0.14 * 2.0 * drawn.parts.sum(it => it.room())
  }
}
