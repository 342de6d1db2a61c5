import ../shape/plane { point }
import ../shape/strokes { box, circle, scribble, spans, traced }
import ./specimens { pattern_of }

test "the chest holds the largest circle, even if another part has more cloth" {
  expect pattern_of([box(0.0, 0.0, 700.0, 80.0), circle(300.0, 300.0, 50.0)]).chest() == 1
  expect Pattern {}.chest() is none
}

test "of two parts that are just as roomy, the first is the chest" {
  expect pattern_of([circle(300.0, 300.0, 50.0), circle(300.0, 300.0, 50.0)]).chest() == 0
  expect pattern_of([box(50.0, 50.0, 129.0, 133.0), box(450.0, 150.0, 529.0, 233.0)]).chest() == 0
}

fn expect_a_tie(a: [Point], b: [Point]) {
  expect pattern_of([a, b]).chest() == 0 and pattern_of([b, a]).chest() == 0
}

test "a shape is just as roomy wherever it's drawn or moved" (seed: u32, across: u8, down: u8) {
  // At half its size, it has room on the table for any of these offsets.
  stroke = scribble(seed).map(at => plane.onto_table(at) / 2.0)
  _ = Outline.trace(stroke) catch _ { return }
  offset = point(F64(across), F64(down)) * 1.07
  expect_a_tie(stroke, stroke.map(at => at + offset))
  part = pattern_of([stroke]).parts[0]
  expect part.moved(offset).pillow.room() == part.pillow.room()
}

test "boxes of one width are just as roomy, whether long, tall or square" (size: u8, extra: u8) {
  width = 20.0 + 0.7 * F64(size)
  square = box(0.0, 0.0, width, width)
  expect_a_tie(square, box(0.0, 0.0, width + F64(extra), width))
  expect_a_tie(square, box(0.0, 0.0, width, width + F64(extra)))
}

test "a part that's barely roomier is the chest, though it comes second" {
  expect pattern_of([box(50.0, 50.0, 129.0, 333.0), box(450.0, 150.0, 529.2, 233.0)]).chest() == 1
}

test "a picked part is the chest until it's removed" {
  var drawn = pattern_of([circle(300.0, 300.0, 50.0), circle(100.0, 100.0, 20.0)])
  drawn.picked = 2
  expect drawn.chest() == 1
  drawn.remove(2)
  expect drawn.add(traced(circle(100.0, 100.0, 20.0)), :slate) == 2
  expect drawn.chest() == 0
}

test "an eye goes in front, and a limb goes in line" {
  drawn = pattern_of([
    circle(300.0, 300.0, 80.0), circle(320.0, 280.0, 10.0), box(350.0, 290.0, 500.0, 320.0),
  ])
  expect drawn.parts.map(part => part.side) == [:middle, :front, :middle]
}

test "a point finds the smallest part that's on it" {
  drawn = pattern_of([circle(320.0, 280.0, 10.0), circle(300.0, 300.0, 80.0)])
  expect drawn.part_at(point(320.0, 280.0))?.id == 1
  expect drawn.part_at(point(280.0, 300.0))?.id == 2
  expect drawn.part_at(point(10.0, 10.0)) is none
}

test "an eye comes to the front when a head is drawn round it, and stays wherever it's then put" {
  var drawn = pattern_of([circle(320.0, 280.0, 10.0), circle(300.0, 300.0, 80.0)])
  expect drawn.parts.map(part => part.side) == [:front, :middle]
  drawn.parts[0].side = :middle
  drawn.add(traced(circle(600.0, 300.0, 20.0)), :slate)
  expect drawn.parts[0].side == :middle
}

test "there's cloth for 24 parts, or to cover the table twice" {
  (speck, whole) = (circle(50.0, 50.0, 8.0), box(0.0, 0.0, 800.0, 560.0))
  (stroke, count) = each((speck, 24), (whole, 2))
  full = pattern_of(List.filled(count, stroke))
  expect not is_too_large(full.parts) and is_too_large(full.parts + full.parts[..1])
  var drawn = copy full
  expect drawn.add(traced(stroke), :slate) fails NoCloth {}
  expect drawn == full
}

test "a part that was made thin stays thin when a roomier one is drawn round it" {
  var drawn = pattern_of([circle(320.0, 280.0, 30.0)])
  drawn.parts[0].stuffing = :thin
  drawn.add(traced(circle(300.0, 300.0, 80.0)), :slate)
  expect drawn.parts[0].side == :front and drawn.parts[0].stuffing == :thin
}

test "a move onto a head changes only an eye that's in line, and a move off it changes none" {
  (side, stuffing) = (each(Side.all), each(Stuffing.all))
  var drawn = pattern_of([circle(300.0, 300.0, 80.0), circle(600.0, 300.0, 10.0)])
  drawn.parts[1] = Part { ..drawn.parts[1], side, stuffing }
  var expected = copy drawn
  if side == :middle {
    expected.parts[1].side = :front
    expected.parts[1].stuffing = if stuffing == :thin { :thin } else { :soft }
  }

  drawn.move(1, point(-300.0, 0.0))
  expect drawn.part_at(point(300.0, 300.0))?.id == 2
  drawn.move(1, point(300.0, 0.0))
  expect drawn == expected
}

test "a moved head brings forward both eyes that it covers, and not a limb that it only meets" {
  var drawn = pattern_of([
    circle(270.0, 280.0, 10.0), circle(600.0, 100.0, 80.0), circle(330.0, 280.0, 10.0),
    box(350.0, 290.0, 500.0, 320.0),
  ])
  drawn.move(1, point(-300.0, 200.0))
  expect drawn.parts.map(part => part.side) == [:front, :middle, :front, :middle]
}

test "an outline that needs more cloth than is left is refused, and a smaller one isn't" {
  whole = box(0.0, 0.0, 800.0, 560.0)
  var drawn = pattern_of([whole, whole, circle(50.0, 50.0, 8.0)])
  before = copy drawn
  expect drawn.recut(2, traced(whole)) fails NoCloth {}
  expect drawn == before
  expect drawn.recut(2, traced(circle(50.0, 50.0, 16.0))) succeeds
}

test "a copy is mirrored across the roomiest part that it overlaps, or the first of two equals" {
  (left, right) = (box(200.0, 100.0, 300.0, 400.0), box(400.0, 100.0, 500.0, 400.0))
  (bar, far) = (box(280.0, 200.0, 420.0, 230.0), box(550.0, 0.0, 800.0, 250.0))
  wider = box(400.0, 100.0, 520.0, 400.0)
  (first, second, axis) = each((left, right, 250.0), (right, left, 450.0), (left, wider, 460.0))
  var drawn = pattern_of([far, first, bar, second])
  drawn.picked = 3
  expect drawn.add_mirror_copy(2) == 5 and drawn.picked == 3
  expect drawn.parts[4].pillow.outline.center().x.is_near(2.0 * axis - 350.0, 0.5)
}

test "a copy is mirrored across a smaller part too, and slides back onto the table" {
  var drawn = pattern_of([box(20.0, 100.0, 300.0, 400.0), box(10.0, 200.0, 50.0, 240.0)])
  _ = drawn.add_mirror_copy(0)
  expect spans(drawn.parts[2].pillow.outline.corners, 0.0, 100.0, 280.0, 400.0)
}

test "a copy comes forward if it would be buried, and so does a part that it would bury" {
  var eyes = pattern_of([circle(300.0, 300.0, 80.0), circle(270.0, 280.0, 10.0)])
  eyes.parts[1] = Part { ..eyes.parts[1], side: :middle, stuffing: :plump }
  _ = eyes.add_mirror_copy(1)
  expect eyes.parts.map(part => part.side) == [:middle, :middle, :front]
  expect eyes.parts.map(part => part.stuffing) == [:plump, :plump, :soft]

  var heads = pattern_of([circle(200.0, 300.0, 80.0), circle(600.0, 280.0, 10.0)])
  _ = heads.add_mirror_copy(0)
  expect heads.parts.map(part => part.side) == [:middle, :front, :middle]
}

test "a part stays stiff when it's moved, recut or copied, and a newly drawn one isn't" {
  var drawn = pattern_of([circle(100.0, 300.0, 50.0), circle(400.0, 100.0, 50.0)])
  drawn.parts[0].is_stiff = true
  drawn.move(0, point(30.0, 0.0))
  drawn.recut(0, traced(circle(130.0, 300.0, 60.0)))
  _ = drawn.add_mirror_copy(0)
  drawn.add(traced(circle(130.0, 300.0, 90.0)), :slate)
  expect drawn.parts.map(part => part.is_stiff) == [true, false, true, false]
}
