import ../shape/plane { point }
import ../shape/strokes { box, circle }
import ./gauges { edges_in, gain_at, held_at, panel_of }
import ./life { bring_to_life }
import ./pattern { Pattern, Side, Stuffing }
import ./rhythm { Mood, Rhythm }
import ./samples { Sample }
import ./specimens { creature, huddle, jumble, partly_stiff, pattern_of, reworked }

// Two balls that are sewn together, and a loose one. A breath lifts just the second, by `lift`.
fn lifted(lift: F64) -> Puppet {
  balls = [circle(300.0, 300.0, 50.0), circle(370.0, 300.0, 40.0), circle(600.0, 300.0, 20.0)]
  var puppet = sewing.sew(pattern_of(balls).parts)
  for i, knot in copy puppet.knots {
    if knot.part == 1 { puppet.give_breath(i, rig.place(0.0, 0.0, lift), 0.25) }
  }

  puppet
}

test "a breath that stretches nothing is left alone" {
  var puppet = lifted(1.9)
  limit_breath(edit puppet)
  expect puppet == lifted(1.9)
}

test "if it's the rides that would stretch a seam, they're made shallower, and nothing else is" {
  var puppet = lifted(1.9)
  puppet.give_rides(lifted(50.0).knots
    .map(knot => :rigid(rig.Slide { by: knot.all_cloth_swell, delay: 0.25 })))
  limit_breath(edit puppet)
  knot = puppet.knots[puppet.panels[1].start]
  expect knot.ride is some(:rigid(slide))
    and 1.8 < slide.by.z < 6.0
    and knot.all_cloth_swell.z == 1.9
}

test "a breath that would stretch a seam is made shallower, and no more than that" {
  var puppet = lifted(50.0)
  limit_breath(edit puppet)
  lift = puppet.knots[puppet.panels[1].start].all_cloth_swell.z
  expect 1.8 < lift < 6.0 and not has_slack(lifted(lift * 1.12))
  expect puppet == lifted(lift)
}

// Looks at a full breath, and at these shares of the way through one of the mood's breaths.
fn expect_no_stretch(puppet: Puppet, mood: Mood, shares: [F64]) {
  breathing = Rhythm.of(mood)
  poses = shares.map(it => rig.pose(puppet.knots, breathing, it * breathing.seconds(), :whole(1.0)))
  edges = edges_in(puppet).filter(((from, _)) => puppet.knots[from].stitch is not none)
  for places in poses + [held_at(puppet, 1.0)] {
    for (from, to) in edges {
      at_rest = (puppet.knots[from].rest - puppet.knots[to].rest).length()
      expect (places[from] - places[to]).length() < 1.2 * at_rest + 2.0
    }
  }
}

const twentieths = List.filled_by(20, i => F64(i) / 20.0)

test "seams don't open, and the cloth beside them doesn't stretch" {
  var drawn = creature()
  drawn.parts[1].side = :both
  expect_no_stretch(bring_to_life(drawn), :winded, twentieths)
}

// A plump ball, which is sewn to both faces of a thin one. Breath pushes those faces far apart.
fn gripped() -> Pattern {
  var drawn = pattern_of([circle(300.0, 300.0, 100.0), circle(440.0, 300.0, 90.0)])
  drawn.parts[0].stuffing = :thin
  drawn.parts[1].side = :front
  drawn
}

test "a thin part doesn't stretch a plump one that grips it, and still takes a full breath" {
  puppet = bring_to_life(gripped())
  for mood in Mood.all { expect_no_stretch(puppet, mood, twentieths) }
  expect gain_at(puppet, panel_of(puppet, 0), point(300.0, 300.0)).is_near(2.0 * 14.0, 0.5)
}

// These swell so far that it matters which end of an edge gets the breath first.
test "the largest parts don't stretch at their stitches as they pant" {
  set_time_limit(2m)
  var drawn = pattern_of([box(0.0, 0.0, 800.0, 560.0), circle(600.0, 280.0, 190.0)])
  drawn.parts[0].stuffing = each(Stuffing.thin, :plump)
  drawn.parts[1].side = :both
  expect_no_stretch(bring_to_life(drawn), :winded, twentieths)
}

test "a heap of 24 parts doesn't stretch at its stitches" {
  set_time_limit(2m)
  var drawn = pattern_of(List.filled_by(24, i => {
    circle(300.0 + 40.0 * F64(i % 5), 200.0 + 40.0 * F64(i / 5), 100.0 - 3.0 * F64(i))
  }))

  for i, edit part in drawn.parts {
    part.side = Side.all[i % 4]
    part.stuffing = Stuffing.all[i % 3]
  }

  expect_no_stretch(bring_to_life(drawn), :winded, twentieths)
  for i, edit part in drawn.parts { part.is_stiff = i % 5 == 4 }
  expect_no_stretch(bring_to_life(drawn), :winded, twentieths)
}

test "no sample stretches at its stitches" {
  expect_no_stretch(bring_to_life(Sample.all[each(0..3)].pattern()), :winded, twentieths)
}

test "no puppet stretches at its stitches" (seed: u32, mood: Mood, moment: u8) {
  for drawn in [jumble(seed), huddle(seed)] {
    expect_no_stretch(bring_to_life(drawn), mood, [0.25, 0.65, F64(moment) / 256.0])
  }
}

test "no altered puppet stretches at its stitches" (seed: u32, mood: Mood, moment: u8) {
  expect_no_stretch(bring_to_life(reworked(seed)), mood, [0.25, 0.65, F64(moment) / 256.0])
}

test "no puppet with stiff parts stretches at its stitches" (seed: u32, mood: Mood, moment: u8) {
  set_time_limit(2m)
  for drawn in [jumble(seed), huddle(seed)] {
    puppet = bring_to_life(partly_stiff(drawn, seed))
    expect_no_stretch(puppet, mood, [0.25, 0.65, F64(moment) / 256.0])
  }
}

test "cloth that's caught between large stiff parts doesn't stretch as it pants" {
  set_time_limit(2m)
  var drawn = pattern_of([
    box(66.72, 219.47, 446.9, 260.01), box(429.35, 48.66, 858.69, 391.44),
    box(445.1, -31.09, 815.76, 261.33),
  ])
  drawn.parts[0] = Part { ..drawn.parts[0], side: :front, stuffing: :plump, is_stiff: true }
  drawn.parts[1] = Part { ..drawn.parts[1], side: :both, stuffing: :thin }
  drawn.parts[2] = Part { ..drawn.parts[2], side: :both, stuffing: :soft, is_stiff: true }
  puppet = bring_to_life(drawn)
  for mood in Mood.all { expect_no_stretch(puppet, mood, twentieths) }

  // It's the stiff parts that slide less far. The cloth still takes a deep breath.
  expect gain_at(puppet, panel_of(puppet, 1), point(620.0, 335.0)) > 20.0
}
