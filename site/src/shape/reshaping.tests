import random
import ./outline { OffEdge, Outline, Unfit }
import ./plane { Bounds, point }
import ./strokes { any_line, box, by_hand, circle, scribble, spans, traced }

fn through(pairs: [(F64, F64)]) -> List<Point> { pairs.map(((x, y)) => point(x, y)) }

// Draws the line on a box, from either end, and with a hand or with the keyboard's pen.
fn reshaped(part: [Point], pairs: [(F64, F64)], way: Int) -> List<Point> {
  line = if way % 2 == 0 { through(pairs) } else { through(pairs).reversed() }
  traced(part).reshaped(if way < 2 { line } else { by_hand(line) }).corners
}

const square = box(200.0, 200.0, 400.0, 400.0)

test "a line outside adds a bulge, whether it starts on the edge, short of it or past it" {
  x = each(400.0, 414.0, 386.0)
  ring = reshaped(square, [(x, 260.0), (500.0, 260.0), (500.0, 340.0), (x, 340.0)], each(0..4))
  expect spans(ring, 200.0, 200.0, 500.0, 400.0) and plane.area(ring).is_near(48_000.0, 200.0)
}

test "a line across trims the smaller piece off, and leaves no spur where it overshoots" {
  (over, slant) = each((0.0, 0.0), (-14.0, 0.0), (14.0, 0.0), (12.0, 12.0), (12.0, -12.0))
  line = [(250.0 + slant, 200.0 - over), (250.0, 200.0 + max(-over, 0.0)), (250.0, 400.0 + over)]
  ring = reshaped(square, line, each(0..4))
  expect spans(ring, 250.0, 200.0, 400.0, 400.0) and plane.area(ring).is_near(30_000.0, 100.0)
}

test "a narrow limb is trimmed by a line that starts just inside it" {
  ring = reshaped(box(100.0, 200.0, 400.0, 212.0), [(350.0, 202.0), (350.0, 225.0)], each(0..4))
  expect Bounds.of(ring).high.x == 350.0 and Bounds.of(ring).low.x < 105.0
}

test "a line whose ends land on one edge, or on one point, keeps the rest of the part" {
  (top, bottom) = (each(299.0, 300.0), each(300.0, 301.0))
  ring =
    reshaped(square, [(400.0, top), (500.0, 250.0), (500.0, 350.0), (400.0, bottom)], each(0..4))
  expect plane.is_inside(ring, point(210.0, 210.0)) and plane.is_inside(ring, point(390.0, 390.0))
  if bottom - top > 1.0 { expect plane.is_inside(ring, point(480.0, 300.0)) }
}

test "a result that crosses itself keeps its largest loop" {
  twisted = [(400.0, 260.0), (500.0, 340.0), (500.0, 260.0), (400.0, 340.0)]
  ring = reshaped(square, twisted, each(0..4))
  expect spans(ring, 200.0, 200.0, 450.0, 400.0)
}

test "a line that runs off the table follows its edge, as a drawn one does" {
  ring = reshaped(square, [(260.0, 200.0), (260.0, -50.0), (340.0, -50.0), (340.0, 200.0)], 2)
  expect spans(ring, 200.0, 0.0, 400.0, 400.0)
}

test "a line is refused if either end is over 15 mm from the edge, or if it leaves too little" {
  part = traced(square)
  for far in [point(415.1, 300.0), point(384.9, 300.0)] {
    expect part.reshaped([far, point(300.0, 200.0)]) fails OffEdge {}
    expect part.reshaped([point(300.0, 200.0), far]) fails OffEdge {}
  }

  expect part.reshaped([point(415.0, 300.0), point(300.0, 215.0)]) succeeds
  expect part.reshaped([]) fails OffEdge {}
  expect traced(circle(50.0, 50.0, 5.0))
    .reshaped(through([(50.0, 40.0), (50.0, 60.0)])) fails Unfit.too_thin
}

test "a straight cut across a circle keeps the larger piece" (first: u8, second: u8) {
  rim = circle(400.0, 280.0, 150.0)
  (from, to) = (rim[Int(first) % 90], rim[Int(second) % 90])
  angle = plane.angle_between(from - point(400.0, 280.0), to - point(400.0, 280.0)).abs()
  part = traced(rim)
  left = plane.area(part.corners) - 150.0 * 150.0 * (angle - angle.sin()) / 2.0
  expect plane.area(part.reshaped([from, to]).corners).is_near(left, 250.0)
}

fn distance_to(line: [Point], at: Point) -> F64 {
  by_hand(line).map(it => plane.distance(it, at)).min() else panic("a line has points")
}

test "whatever the line, the result is sound, and is made of the line and the edge as it lay" (
  seed: u32,
) {
  var rng = random.new(seed), outline = Outline.trace(scribble(seed)) catch _ { return }
  for _ in 0..3 {
    (before, line) = (outline.corners, any_line(outline.corners, edit rng))
    outline = outline.reshaped(line) catch _ { continue }
    expect Outline.of(outline.corners) == outline
    on_table = line.map(plane.onto_table)
    for at in by_hand(outline.corners + outline.corners[..1]) {
      if plane.clearance(before, at).abs() <= 1.0 { continue }
      is_near_end = [line[0], line[line.size - 1]].any(end => plane.distance(end, at) <= 20.0)

      // Smoothing rounds a line's sharp turns by up to half of its 9 mm steps.
      expect is_near_end or distance_to(on_table, at) <= 6.0
    }
  }
}

test "where a line crosses the edge that's kept, that edge stays in place right up to it" {
  y = 280.0 + F64(each(0..9))
  line = [
    (400.0, 240.0),
    (450.0, 240.0),
    (450.0, y),
    (150.0, y),
    (150.0, 450.0),
    (300.0, 450.0),
    (300.0, 400.0),
  ]
  expect plane.clearance(reshaped(square, line, each(0..4)), point(200.0, y)).abs() < 0.1
}
