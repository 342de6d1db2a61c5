// Strokes for other tests to draw.
import math { tau }
import random
import ./outline { Outline }
import ./plane { Bounds, Point, point }
import ./pose { Alteration, one_degree, one_size }

pub fn circle(x: F64, y: F64, radius: F64) -> List<Point> {
  List.filled_by(90, i => {
    angle = tau * F64(i) / 90.0
    point(x + radius * angle.cos(), y + radius * angle.sin())
  })
}

pub fn oval(x: F64, y: F64, width: F64, height: F64) -> List<Point> {
  circle(0.0, 0.0, 0.5).map(at => point(x + width * at.x, y + height * at.y))
}

pub fn box(left: F64, top: F64, right: F64, bottom: F64) -> List<Point> {
  [point(left, top), point(right, top), point(right, bottom), point(left, bottom)]
}

// A jagged stroke of any size, which usually crosses itself and may run off the table.
pub fn scribble(seed: Int) -> List<Point> {
  var rng = random.new(seed)
  reach = 20.0 + 900.0 * rng.float() * rng.float()
  middle = point(300.0 + 200.0 * rng.float(), 200.0 + 160.0 * rng.float())
  count = rng.between(3, 12)
  List.filled_by(count, _ => middle + point(rng.float() - 0.5, rng.float() - 0.5) * reach)
}

// A strip about this point, at any angle. It's often as narrow as can be stuffed, and may be bent.
pub fn any_strip(middle: Point, edit rng: random.Rng) -> List<Point> {
  width = 4.5 + 40.0 * rng.float() * rng.float() * rng.float()
  length = 20.0 + 300.0 * rng.float() * rng.float()
  bend = F64(rng.below(2)) * (rng.float() - 0.5) * 2.0 / length
  angle = tau * rng.float()
  edge = List.filled_by(21, i => length * (F64(i) / 20.0 - 0.5)).map(x => point(x, bend * x * x))
  ring = edge + edge.reversed().map(at => at + point(0.0, width))
  ring.map(at => middle + plane.turned(at, angle))
}

pub fn traced(stroke: [Point]) -> Outline {
  Outline.trace(stroke) catch _ { panic("the stroke should make an outline") }
}

// The same line as a hand gives it, with a point at least every 2 mm.
pub fn by_hand(corners: [Point]) -> List<Point> {
  var stroke: List<Point> = [corners[0]]
  for i in 1..corners.size {
    count = (plane.distance(corners[i - 1], corners[i]) / 2.0).ceil().to_int_clamped()
    for step in 1..=count {
      stroke.push(corners[i - 1].mix(corners[i], F64(step) / F64(count)))
    }
  }

  stroke
}

// Whether the ring reaches just to these edges, to the 2 mm that README.md allows a shape.
pub fn spans(ring: [Point], left: F64, top: F64, right: F64, bottom: F64) -> Bool {
  bounds = Bounds.of(ring)
  misses = [bounds.low - point(left, top), bounds.high - point(right, bottom)]
  misses.all(miss => miss.max_abs_component() <= 2.0)
}

// The furthest that either ring's edge gets from the other's.
pub fn gap_between(a: [Point], b: [Point]) -> F64 { max(straying(a, b), straying(b, a)) }

fn straying(ring: [Point], other: [Point]) -> F64 {
  by_hand(ring + ring[..1]).map(at => plane.clearance(other, at).abs()).max()
    else panic("it's a ring")
}

// What a button or a handle might ask for.
pub fn any_alteration(edit rng: random.Rng) -> Alteration {
  way = if rng.below(2) == 0 { 1 } else { -1 }
  match rng.below(5) {
    0 => :grow(way * one_size)
    1 => :grow(way * rng.below(12 * one_size))
    2 => :turn(way * 15 * one_degree)
    3 => :turn(way * rng.below(180 * one_degree))
    else => :flip
  }
}

// A jagged line from near one corner of the ring to near another, which may cross either of them.
pub fn any_line(ring: [Point], edit rng: random.Rng) -> List<Point> {
  (from, to) = (ring[rng.below(ring.size)], ring[rng.below(ring.size)])
  (count, reach, miss) = (rng.between(2, 6), 400.0 * rng.float(), F64(10 * rng.below(3)))
  List.filled_by(count, i => {
    spread = if i == 0 or i == count - 1 { miss } else { reach }
    from.mix(to, F64(i) / F64(count - 1)) + point(rng.float() - 0.5, rng.float() - 0.5) * spread
  })
}
