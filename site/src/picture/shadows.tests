import random
import ../puppet/specimens { pattern_of }
import ../shape/plane { Point, point }
import ../shape/strokes { box }
import ./camera { Framing }

fn shadow_of(stroke: [Point]) -> Shadow {
  puppet = sewing.sew(pattern_of([stroke]).parts)
  shadows_of(puppet, Framing.of(puppet).floor)[0]
}

test "a wide box has its shadow under its middle, even if one corner is a little lower" {
  var stroke = box(100.0, 200.0, 700.0, 400.0)
  stroke[2].y += each(0.0, 3.0)
  expect shadow_of(stroke).center.x.is_near(400.0, 20.0)
}

test "any hand-drawn bottom has its shadow under its middle" (seed: u32) {
  var rng = random.new(seed)
  (half, height) = (20.0 + 360.0 * rng.float(), 15.0 + 100.0 * rng.float())

  // It slopes by up to 1 in 25 either way, and wobbles by 3 mm.
  slope = (rng.float() - 0.5) * 0.08
  bottom = List.filled_by(7, i => {
    across = half * F64(3 - i) / 3.0
    point(400.0 + across, 400.0 + slope * across + 3.0 * rng.float())
  })

  top = bottom.reversed().map(at => at - point(0.0, height))
  expect shadow_of(bottom + top).center.x.is_near(400.0, 10.0)
}
