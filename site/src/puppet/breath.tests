import ../shape/plane { point }
import ../shape/strokes { circle }
import ./gauges { edges_in, gain_at, held_at, panel_of }
import ./life { bring_to_life }
import ./pattern { Pattern, Side, Stuffing }
import ./specimens { creature, huddle, jumble, pattern_of }
import ./rhythm { Rhythm }
import ./samples { Sample }

// The creature, with these sides and stuffings for its body, neck and head.
fn creature_with(choices: [(Side, Stuffing); 3]) -> Pattern {
  var drawn = creature()
  for i, (side, stuffing) in choices {
    drawn.parts[i].side = side
    drawn.parts[i].stuffing = stuffing
  }

  drawn
}

test "breath travels out from the roomiest part, and doesn't reach a loose one" {
  puppet = bring_to_life(creature())
  for (part, seconds) in [(0, 0.0), (1, 0.25), (2, 0.75)] {
    expect arrival(puppet, part) is some(delay) and delay.is_near(seconds, 0.05)
  }

  expect arrival(puppet, 3) is none
  expect gain_at(puppet, panel_of(puppet, 3), point(700.0, 100.0)) == 0.0
}

test "breath starts from a picked chest" {
  puppet = bring_to_life(Pattern { ..creature(), picked: 3 })
  for (part, seconds) in [(2, 0.0), (1, 0.12), (0, 0.63)] {
    expect arrival(puppet, part) is some(delay) and delay.is_near(seconds, 0.05)
  }
}

test "on any side, breath enters a part where it overlaps" (choices: [(Side, Stuffing); 3]) {
  // A pair isn't sewn at its host's rim, so breath has a little further to go to its seam.
  furthest = if choices.any(((side, _)) => side == :both) { 36.0 } else { 33.0 }

  // The millimeters from the chest's center to where each part begins. Overlaps are 30 mm long.
  for (picked, distances) in [(1, [0.0, 70.0, 300.0]), (3, [250.0, 20.0, 0.0])] {
    puppet = bring_to_life(Pattern { ..creature_with(choices), picked })
    for part, distance in distances {
      expect arrival(puppet, part) is some(delay) and distance < 400.0 * delay < distance + furthest
    }
  }
}

// The parts that a chain of overlaps joins to the chest.
fn joined_to(chest: Int, drawn: Pattern) -> Set<Int> {
  outlines = drawn.parts.map(part => part.pillow.outline)
  var joined = Set.of([chest])
  for _ in outlines {
    for i, outline in outlines {
      if joined.any(other => outline.overlaps(outlines[other])) { joined.add(i) }
    }
  }

  joined
}

test "a part breathes if it's joined to the chest, and otherwise keeps still" (seed: u32) {
  for drawn in [jumble(seed), huddle(seed)] {
    joined = joined_to(drawn.chest() else continue, drawn)
    puppet = bring_to_life(drawn)
    (empty, full) = (held_at(puppet, 0.0), held_at(puppet, 1.0))
    expect empty == puppet.knots.map(knot => knot.rest)
    for panel in puppet.panels {
      is_still = empty[panel.start..panel.end()] == full[panel.start..panel.end()]
      expect is_still == not joined.has(panel.part)
      expect is_still == (arrival(puppet, panel.part) is none)
    }
  }
}

// A slow model. Breath goes straight out across the chest's circle at 400 mm a second, and is then
// passed along every edge, again and again, until no knot can get it any sooner.
fn modeled_delays(puppet: Puppet, chest: Int, heart: plane.Circle) -> List<F64> {
  var delays = puppet.knots.map(knot => {
    gap = plane.distance(knot.rest.xy(), heart.center)
    if knot.part == chest and gap <= heart.radius { gap / 400.0 } else { F64.infinity() }
  })

  edges = edges_in(puppet)
  loop {
    before = copy delays
    for (a, b) in edges {
      seconds = plane.distance(puppet.knots[a].rest.xy(), puppet.knots[b].rest.xy()) / 400.0
      delays[a] = min(delays[a], delays[b] + seconds)
      delays[b] = min(delays[b], delays[a] + seconds)
    }

    if delays == before { return delays }
  }
}

fn expect_breath_on_time(drawn: Pattern) {
  chest = drawn.chest() else return
  heart = drawn.parts[chest].pillow.middle.largest
  puppet = bring_to_life(drawn)
  var earliest = Map<Int, F64>()
  for i, delay in modeled_delays(puppet, chest, heart) {
    if not delay.is_finite() { continue }
    knot = puppet.knots[i]
    expect knot.delay.is_near(delay, 1e-9)
    expect knot.delay > plane.distance(knot.rest.xy(), heart.center) / 400.0 - 1e-9
    earliest[knot.part] = min(knot.delay, earliest.get(knot.part) else knot.delay)
  }

  for part in 0..drawn.parts.size { expect arrival(puppet, part) == earliest.get(part) }
}

test "breath takes the shortest way through any puppet, and never jumps ahead" (seed: u32) {
  set_time_limit(2m)
  expect_breath_on_time(jumble(seed))
  expect_breath_on_time(huddle(seed))
}

test "breath isn't early at a knot of the chest that a stitch has moved" {
  var drawn = pattern_of([circle(300.0, 300.0, 150.0), circle(370.0, 300.0, 20.0)])
  drawn.parts[1].side = :middle
  drawn.picked = 2
  expect_breath_on_time(drawn)
}

test "the breath is deepest where the body is widest, whichever part is the chest" {
  puppet = bring_to_life(Pattern { ..creature(), picked: each(1, 2, 3) })
  body = gain_at(puppet, panel_of(puppet, 0), point(200.0, 300.0))
  neck = gain_at(puppet, panel_of(puppet, 1), point(420.0, 300.0))
  head = gain_at(puppet, panel_of(puppet, 2), point(550.0, 300.0))
  expect body.is_near(2.0 * 14.0, 0.5)
  expect head.is_near(2.0 * 4.9, 0.5)
  expect neck.is_near(2.0 * 1.46, 0.5)
}

test "sides and stuffing hardly change how deep the breath is" (choices: [(Side, Stuffing); 3]) {
  puppet = bring_to_life(creature_with(choices))
  middles = [point(200.0, 300.0), point(420.0, 300.0), point(550.0, 300.0), point(700.0, 100.0)]
  for panel in puppet.panels {
    // The neck can be sewn on within 20 mm of the head's middle, and then holds it back a little.
    (least, most) = [(27.5, 28.5), (2.8, 3.0), (8.4, 10.0), (0.0, 0.0)][panel.part]

    // A neck that climbs onto a body that isn't in line swells aslant, so it gains less in depth.
    share = if panel.part == 1 and choices[0].0 != :middle { 0.75 } else { 1.0 }
    expect share * least <= gain_at(puppet, panel, middles[panel.part]) <= most
  }
}

test "a pair of necks doesn't pull a pair of heads open" {
  puppet = bring_to_life(creature_with([(:both, :thin), (:both, :soft), (:both, :plump)]))
  for head in puppet.panels.filter(panel => panel.part == 2) {
    expect 8.4 <= gain_at(puppet, head, point(550.0, 300.0)) <= 10.0
  }
}

// Measures each breathing piece over the center of its largest circle.
fn expect_deepest_where_widest(drawn: Pattern) {
  puppet = bring_to_life(drawn)
  panels = puppet.panels.filter(panel => puppet.breathing.has(panel.part))
  widest = panels.max_by(panel => panel.pillow.room()) else return
  halves = panels.filter(panel => panel.part == widest.part)
  deepest = halves.map(it => gain_at(puppet, it, it.pillow.middle.largest.center)).max() else return
  stitches = puppet.knots.filter(knot => knot.stitch is not none)
  for panel in panels {
    (center, radius) = (panel.pillow.middle.largest.center, panel.pillow.room())
    (gained, share) = (gain_at(puppet, panel, center), radius / widest.pillow.room())

    // Near a seam a piece goes along with the cloth that it's sewn to.
    if stitches.all(knot => plane.distance(knot.rest.xy(), center) > 45.0) {
      expected = 2.0 * radius * (0.056 + 0.084 * share)
      expect gained.is_near(expected, expected / 4.0 + 2.0)
    }

    // Where a roomier part lies over or under it, the body isn't narrow.
    roomier = drawn.parts.filter(part => part.pillow.room() > radius)
    is_covered = roomier.any(part => plane.is_inside(part.pillow.outline.corners, center))
    if share < (if is_covered { 0.5 } else { 0.75 }) { expect gained < deepest }
  }
}

test "any puppet swells as far as its widths say, and furthest where it's widest" (seed: u32) {
  expect_deepest_where_widest(jumble(seed))
  expect_deepest_where_widest(huddle(seed))
}

test "each sample swells furthest in its body" {
  for sample in Sample.all { expect_deepest_where_widest(sample.pattern()) }
}

test "within one part, the wide end breathes more deeply than the narrow one" {
  // A paddle, whose blade is 200 mm wide and whose handle is 40.
  corners = [
    (100.0, 200.0), (300.0, 200.0), (300.0, 280.0), (600.0, 280.0),
    (600.0, 320.0), (300.0, 320.0), (300.0, 400.0), (100.0, 400.0),
  ]
  var drawn = pattern_of([corners.map(((x, y)) => point(x, y))])
  drawn.parts[0].stuffing = each(Stuffing.thin, :soft, :plump)
  puppet = bring_to_life(drawn)
  expect gain_at(puppet, panel_of(puppet, 0), point(200.0, 300.0)).is_near(2.0 * 14.0, 0.5)
  expect gain_at(puppet, panel_of(puppet, 0), point(450.0, 300.0)).is_near(2.0 * 1.46, 0.5)
}

test "a loose part doesn't count as the widest" {
  drawn = pattern_of([circle(200.0, 300.0, 150.0), circle(600.0, 300.0, 50.0)])
  puppet = bring_to_life(Pattern { ..drawn, picked: 2 })
  expect gain_at(puppet, panel_of(puppet, 1), point(600.0, 300.0)).is_near(2.0 * 7.0, 0.5)
  expect gain_at(puppet, panel_of(puppet, 0), point(200.0, 300.0)) == 0.0
}

test "any puppet breathes from its chest, and stays near its pattern" (seed: u32, tenths: u8) {
  drawn = jumble(seed)
  puppet = bring_to_life(drawn)
  expect arrival(puppet, drawn.chest() else return) is some(delay) and delay < 0.05
  for i, at in rig.pose(puppet.knots, Rhythm.of(:winded), F64(tenths) / 10.0, :whole(1.0)) {
    expect (at - puppet.knots[i].rest).length()
      <= 0.14 * 2.0 * drawn.parts.sum(it => it.pillow.room())
  }
}
