import random
import ../shape/plane { Point, point }
import ../shape/strokes { box, circle, oval, traced }
import ./gauges {
  all_cloth, gain_at, held_at, most_give, panel_of, thickness_at, whole_depth, whole_gain,
}
import ./pattern { Pattern, Stuffing }
import ./specimens { decorated, huddle, jumble, partly_stiff, pattern_of, reworked }
import ./piece { Piece }
import ./rhythm { Mood, Rhythm }
import ./samples { Sample }
import ./life { bring_to_life }

// README.md allows 1 mm, but nothing should be left except rounding.
const rounding = 1e-6

// This goes from empty to full and back ten times a second.
const shudder = Rhythm { levels: [0.0, 1.0] }

fn with_stiff(take drawn: Pattern, parts: [Int]) -> Pattern {
  for part in parts { drawn.parts[part].is_stiff = true }
  drawn
}

test "any stiff part keeps its shape, in any rhythm" (seed: u32) {
  set_time_limit(3m)
  var rng = random.new(seed)
  breathing = Rhythm { levels: List.filled_by(rng.between(1, 40), _ => rng.float()) }
  for pattern in [jumble(seed), huddle(seed), reworked(seed)] {
    drawn = partly_stiff(pattern, seed)
    puppet = bring_to_life(drawn)
    for index, part in drawn.parts {
      if part.is_stiff { expect most_give(puppet, index, breathing) < rounding }
    }
  }
}

test "each part of the elephant keeps its shape when it's stiff, and the rest go on breathing" {
  set_time_limit(2m)
  stiff = each(0..10)
  puppet = bring_to_life(with_stiff(Sample.elephant.pattern(), [stiff]))
  expect most_give(puppet, stiff, shudder) < rounding
  for part in 0..10 {
    if part != stiff { expect most_give(puppet, part, Rhythm.of(:resting)) > 1.0 }
  }
}

test "stiff tusks and eyes ride on the head, which breathes as deeply as before" {
  soft = bring_to_life(Sample.elephant.pattern())
  puppet = bring_to_life(with_stiff(Sample.elephant.pattern(), [8, 9]))
  for part in [8, 9] {
    expect most_give(soft, part, Rhythm.of(:winded)) > 3.0
    for mood in Mood.all { expect most_give(puppet, part, Rhythm.of(mood)) < rounding }
  }

  // Of the 24 mm that the head gains, the tusks' seams hold back a little.
  for part in [0, 1] {
    expect whole_depth(puppet, part, 1.0).is_near(whole_depth(soft, part, 1.0), 1.0)
  }

  // Each eye goes out with its own cheek, and doesn't sink into it.
  (full, before) = (held_at(puppet, 1.0), held_at(soft, 1.0))
  for i, knot in puppet.knots {
    if knot.part == 9 { expect (full[i] - before[i]).length() < 3.0 }
  }
}

test "stiff parts change no knot's place with the breath out, nor when breath gets to it" (
  seed: u32,
) {
  set_time_limit(2m)
  for pattern in [jumble(seed), huddle(seed)] {
    drawn = partly_stiff(pattern, seed)
    (puppet, soft) = (bring_to_life(drawn), bring_to_life(pattern))
    expect held_at(puppet, 0.0) == held_at(soft, 0.0)
    expect puppet.knots.map(knot => Knot { ..knot, ride: none, stop: none })
      == soft.knots.map(knot => Knot { ..knot, stop: none })
    expect soft.knots.all(knot => knot.ride is none)
    expect drawn.chest() == pattern.chest() and puppet.breathing == soft.breathing
  }
}

test "stiff parts that are loose keep still, and change nothing about the breath" (seed: u32) {
  set_time_limit(2m)
  var drawn = jumble(seed)
  drawn.add(traced(circle(785.0, 15.0, 10.0)), :slate)
  soft = bring_to_life(drawn)
  for index, edit part in drawn.parts { part.is_stiff = not soft.breathing.has(index) }
  puppet = bring_to_life(drawn)
  for seconds in [0.2, 0.45, 0.8] {
    expect rig.pose(puppet.knots, Rhythm.of(:winded), seconds, :whole(1.0))
      == rig.pose(soft.knots, Rhythm.of(:winded), seconds, :whole(1.0))
  }
}

test "a stiff chest stays put, and a limb on it swells as far as it did" {
  drawn =
    with_stiff(pattern_of([box(100.0, 200.0, 300.0, 400.0), box(280.0, 250.0, 480.0, 350.0)]), [0])
  (puppet, soft) = (bring_to_life(drawn), bring_to_life(all_cloth(drawn)))
  expect whole_gain(puppet, 1) > 9.0
  expect whole_depth(puppet, 1, 1.0).is_near(whole_depth(soft, 1, 1.0), 1.0)
  full = held_at(puppet, 1.0)
  for i, knot in puppet.knots {
    if knot.part == 0 { expect full[i] == knot.rest }
  }
}

test "stiff parts don't stop the others swelling as far as their widths say" (seed: u32) {
  set_time_limit(2m)
  for pattern in [jumble(seed), huddle(seed)] {
    drawn = partly_stiff(pattern, seed)
    (puppet, soft) = (bring_to_life(drawn), bring_to_life(pattern))
    seams = puppet.knots.filter(knot => knot.stitch is not none)
    for panel in puppet.panels.filter(it => not drawn.parts[it.part].is_stiff) {
      center = panel.pillow.middle.largest.center
      if seams.any(knot => plane.distance(knot.rest.xy(), center) <= 45.0) { continue }
      expected = gain_at(soft, panel, center)
      expect gain_at(puppet, panel, center).is_near(expected, expected / 4.0 + 2.0)
    }
  }
}

test "a head beyond a stiff neck is carried along, and swells just when it did" {
  chain = [circle(150.0, 300.0, 100.0), box(220.0, 270.0, 430.0, 330.0), circle(480.0, 300.0, 80.0)]
  drawn = with_stiff(pattern_of(chain), [1])
  (puppet, soft) = (bring_to_life(drawn), bring_to_life(all_cloth(drawn)))
  neck = puppet.knots.find_where(knot => knot.part == 1) else panic("it has knots")
  expect held_at(puppet, 1.0)[neck].x - puppet.knots[neck].rest.x > 10.0
  for tenths in 0..10 {
    [now, before] = [puppet, soft].map(it => {
      places = rig.pose(it.knots, Rhythm.of(:winded), F64(tenths) / 10.0, :whole(1.0))
      thickness_at(places, panel_of(it, 2), point(480.0, 300.0))
    }) else panic("there are two")

    expect now.is_near(before, 0.5)
  }
}

test "a body doesn't swell out through a stiff strap or shell, even in a shudder" {
  set_time_limit(2m)
  cover =
    each(box(170.0, 275.0, 430.0, 325.0), circle(300.0, 300.0, 60.0), circle(370.0, 300.0, 60.0))
  var drawn = with_stiff(pattern_of([circle(300.0, 300.0, 140.0), cover]), [1])
  drawn.parts[1] = Part { ..drawn.parts[1], side: :both, stuffing: :thin }
  puppet = bring_to_life(drawn)
  body = puppet.panels[0]
  for moment in 0..10 {
    places = rig.pose(puppet.knots, shudder, F64(moment) / 100.0, :whole(1.0))
    for panel in puppet.panels[1..] {
      shell = Piece(1, :near, panel.pillow, held_at(puppet, 0.0)[panel.start..panel.end()])
      carried = places[panel.start] - puppet.knots[panel.start].rest
      for i in body.start..body.end() {
        if shell.cloth_around(puppet.knots[i].rest) is none { continue }
        at = places[i] - carried
        span = shell.span_at(at.xy()) else continue
        expect span.bottom - rounding < at.z < span.top + rounding
      }
    }
  }
}

test "a body goes on breathing under a stiff shell, however much of it that covers" {
  var drawn =
    pattern_of([circle(300.0, 300.0, 100.0), circle(300.0, 300.0, each(60.0, 98.0, 140.0))])
  drawn.parts[0] = Part { ..drawn.parts[0], side: :middle, stuffing: :plump }
  drawn.parts[1] = Part { ..drawn.parts[1], side: :both, stuffing: :thin, is_stiff: true }
  puppet = bring_to_life(drawn)
  expect whole_gain(puppet, 0) > 15.0
}

fn under_stiff_pair(
  body: [Point],
  stuffing: Stuffing,
  pair: [Point],
  pair_stuffing: Stuffing,
) -> Pattern {
  var drawn = pattern_of([body, pair])
  drawn.parts[0] = Part { ..drawn.parts[0], side: :middle, stuffing }
  drawn.parts[1] = Part { ..drawn.parts[1], side: :both, stuffing: pair_stuffing, is_stiff: true }
  drawn
}

// What the first part gains with the switch on, and with it off.
fn kept_and_full(drawn: Pattern) -> (F64, F64) {
  (whole_gain(bring_to_life(drawn), 0), whole_gain(bring_to_life(all_cloth(drawn)), 0))
}

test "a body keeps half of its breath under a close-fitting stiff shell" {
  inset = each(1.0, 5.0)
  shell = box(200.0 + inset, 200.0 + inset, 500.0 - inset, 250.0 - inset)
  (kept, full) =
    kept_and_full(under_stiff_pair(box(200.0, 200.0, 500.0, 250.0), :soft, shell, :thin))
  expect full.is_near(6.5, 0.3) and kept > full / 2.0
}

test "a body keeps half of its breath between stiff arms, even if they stick out past its side" {
  left = each(380.0, 280.0)
  arms = box(left, 280.0, left + 240.0, 320.0)
  (kept, full) =
    kept_and_full(under_stiff_pair(oval(400.0, 300.0, 300.0, 360.0), :plump, arms, :thin))
  expect full.is_near(41.9, 0.3) and kept > full / 2.0
}

// A round or square body, with a shell of nearly its own size, or with arms that lie anywhere.
fn any_stiff_pair(seed: Int) -> Pattern {
  var rng = random.new(seed)
  (across, down) = (40.0 + 120.0 * rng.float(), 35.0 + 90.0 * rng.float())
  shape = rng.below(2)
  [body, shell] = [0.0, 12.0 * rng.float() - 4.0].map(inset => {
    (x, y) = (across - inset, down - inset)
    [oval(400.0, 300.0, 2.0 * x, 2.0 * y), box(400.0 - x, 300.0 - y, 400.0 + x, 300.0 + y)][shape]
  }) else panic("there are two")

  (x, y) = (400.0 + across * (1.6 * rng.float() - 0.8), 300.0 + down * (rng.float() - 0.5))
  (length, width) = (10.0 + 150.0 * rng.float(), 5.0 + 40.0 * rng.float())
  pair = if rng.below(2) == 0 { shell } else { box(x - length, y - width, x + length, y + width) }
  under_stiff_pair(body, Stuffing.all[rng.below(3)], pair, Stuffing.all[rng.below(3)])
}

test "a body keeps half of its breath under any stiff pair" (seed: u32) {
  set_time_limit(3m)
  drawn = any_stiff_pair(seed)
  (kept, full) = kept_and_full(drawn)

  // README.md gives this limit, and the last test here has such a pair.
  is_only_tacked = sewing.sew(drawn.parts).knots.count(knot => knot.stitch is not none) == 2
  expect full > 4.0 and (kept >= full / 2.0 or is_only_tacked)
}

test "a cloth part is said to be held back just when it loses over half of 4 mm or more" (
  seed: u32,
) {
  set_time_limit(3m)
  for cloth in [huddle(seed), decorated(seed, 2)] {
    drawn = partly_stiff(cloth, seed)
    (puppet, soft) = (bring_to_life(drawn), bring_to_life(cloth))
    for index, part in drawn.parts {
      halves = List.filled_by(puppet.panels.count(panel => panel.part == index), i => Int(i))
      has_lost = halves.any(half => {
        (kept, full) = (whole_gain(puppet, index, half: half), whole_gain(soft, index, half: half))
        full >= 4.0 and kept < full / 2.0
      })

      expect is_held_back(puppet, drawn.parts, index) == (has_lost and not part.is_stiff)
    }
  }
}

test "a shell that's only tacked to a body's rim pinches it, and is said to hold it back" {
  (body, shell) = (oval(400.0, 300.0, 80.3307, 129.501), oval(400.0, 300.0, 87.1415, 136.3118))
  drawn = under_stiff_pair(body, :plump, shell, :thin)
  puppet = bring_to_life(drawn)
  expect puppet.knots.count(knot => knot.stitch is not none) == 2
  expect is_held_back(puppet, drawn.parts, 0) and not is_held_back(puppet, drawn.parts, 1)
}
