import math { pi }
import ../puppet/breath
import ../puppet/pattern { Pattern }
import ../puppet/patterns { huddle, jumble, pattern_of }
import ../shape/plane { point }
import ../shape/strokes { circle, traced }
import ./camera { Framing }

fn picture_of(drawn: Pattern, level: F64 = 0.0, turn: F64 = 0.0) -> Patch {
  puppet = breath.bring_to_life(drawn)
  var painter = Portrait()
  painter.show(Figure.of(puppet, drawn.parts.map(part => part.cloth)))
  view = Camera(Framing.of(puppet), turn)
  painter.paint(Shot {
    view,
    breathing: Rhythm { levels: [level] },
    seconds: 0.0,
    puff: :whole(1.0),
  })
}

fn Patch.green_at(self, x: Int, y: Int) -> Int {
  @pixels[4 * ((y - @top) * @width + x - @left) + 1]
}

// The radius of a circle that covers as many pixels.
fn Patch.radius(self) -> F64 {
  var covered = 0.0
  for i in 3..@pixels.size by 4 { covered += F64(@pixels[i]) / 255.0 }
  (covered / pi).sqrt()
}

test "a ball is painted at its size, and a seventh larger when it's full" {
  ball = pattern_of([circle(200.0, 200.0, 100.0)])
  expect picture_of(ball).radius().is_near(170.0, 2.0)
  expect picture_of(ball, level: 1.0).radius().is_near(170.0 * 1.14, 2.0)
}

test "a ball is lit from the upper left" {
  picture = picture_of(pattern_of([circle(200.0, 200.0, 100.0)]))
  expect picture.green_at(430, 310) > picture.green_at(590, 500) + 60
}

test "an eye in front is hidden when the puppet turns its back" {
  var head = pattern_of([circle(200.0, 200.0, 100.0), circle(200.0, 200.0, 25.0)])
  head.parts[1].cloth = :jet
  expect picture_of(head).green_at(510, 420) < 50
  expect picture_of(head, turn: pi).green_at(510, 420) > 90
}

test "any puppet can be painted from any side, and is never cut off" (seed: u32, tenths: i8) {
  drawn = jumble(seed)
  picture = picture_of(drawn, level: 1.0, turn: F64(tenths) / 10.0)
  expect (picture.radius() == 0.0) == drawn.parts.is_empty()
  expect picture.top > 0 and picture.left > 0 and picture.left + picture.width < 1000
}

// The pixels that the puppet covers, from this column to the right.
fn Patch.covered_from(self, left: Int) -> List<(Int, Int)> {
  var covered = List<(Int, Int)>()
  for i in 0..@pixels.size / 4 {
    (x, y) = (@left + i % @width, @top + i / @width)
    if x >= left and @pixels[4 * i + 3] > 0 { covered.push((x, y)) }
  }

  covered
}

// The loose parts have to be all that's in the right third of the picture.
fn expect_loose_parts_still(drawn: Pattern, level: F64) {
  at_rest = picture_of(drawn).covered_from(667)
  breathing = picture_of(drawn, level: level).covered_from(667)
  expect at_rest.first() is not none and breathing.first() == at_rest.first()
  expect breathing == at_rest
}

test "a loose ball keeps still while the body beside it breathes" {
  drawn = pattern_of([circle(200.0, 300.0, 150.0), circle(600.0, 300.0, 50.0)])
  expect_loose_parts_still(drawn, 1.0)
}

test "a loose part is painted in one place, whatever breathes beside it" (seed: u32, down: u8) {
  var drawn = huddle(seed)
  drawn.add(traced(circle(785.0, 20.0 + 2.0 * F64(down), 7.0)), :slate)
  for edit part in drawn.parts[..drawn.parts.size - 1] { part = part.moved(point(-300.0, 0.0)) }
  expect_loose_parts_still(drawn, 0.7)
}
