import ../shape/strokes { circle }
import ./specimens { pattern_of }

// Two balls that are sewn together, and a loose one. A breath lifts just the second, by `lift`.
fn lifted(lift: F64) -> Puppet {
  balls = [circle(300.0, 300.0, 50.0), circle(370.0, 300.0, 40.0), circle(600.0, 300.0, 20.0)]
  var puppet = sewing.sew(pattern_of(balls).parts)
  for i, knot in copy puppet.knots {
    if knot.part == 1 { puppet.give_breath(i, rig.place(0.0, 0.0, lift), 0.25) }
  }

  puppet
}

test "a breath that stretches nothing is left alone" {
  var puppet = lifted(1.9)
  limit_breath(edit puppet)
  expect puppet == lifted(1.9)
}

test "if it's the rides that would stretch a seam, they're made shallower, and nothing else is" {
  var puppet = lifted(1.9)
  puppet.give_rides(lifted(50.0).knots
    .map(knot => :rigid(rig.Slide { by: knot.all_cloth_swell, delay: 0.25 })))
  limit_breath(edit puppet)
  knot = puppet.knots[puppet.panels[1].start]
  expect knot.ride is some(:rigid(slide))
    and 1.8 < slide.by.z < 6.0
    and knot.all_cloth_swell.z == 1.9
}

test "a breath that would stretch a seam is made shallower, and no more than that" {
  var puppet = lifted(50.0)
  limit_breath(edit puppet)
  lift = puppet.knots[puppet.panels[1].start].all_cloth_swell.z
  expect 1.8 < lift < 6.0 and not has_slack(lifted(lift * 1.12))
  expect puppet == lifted(lift)
}
