import ../puppet/patterns { pattern_of }
import ../shape/plane { Point }
import ../shape/strokes { box }
import ./camera { Framing }

fn shadow_of(stroke: [Point]) -> Shadow {
  puppet = sewing.sew(pattern_of([stroke]).parts)
  shadows_of(puppet, Framing.of(puppet).floor)[0]
}

test "a wide box has its shadow under its middle, even if one corner is a little lower" {
  var stroke = box(100.0, 200.0, 700.0, 400.0)
  stroke[2].y += each(0.0, 3.0)
  expect shadow_of(stroke).center.x.is_near(400.0, 20.0)
}
