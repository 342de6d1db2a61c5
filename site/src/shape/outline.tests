import math { tau }
import random
import ./plane { point }
import ./strokes { box, by_hand, circle, scribble, traced }

test "a circle keeps its area, whichever way it's drawn, and even if it's drawn twice" {
  ring = circle(400.0, 280.0, 100.0)
  for stroke in [ring, ring.reversed(), ring + ring] {
    expect plane.area(traced(stroke).corners).is_near(31_416.0, 400.0)
  }
}

test "an open stroke is closed by a straight line" {
  outline = traced([point(100.0, 100.0), point(300.0, 100.0), point(300.0, 300.0)])
  expect plane.area(outline.corners).is_near(20_000.0, 400.0)
}

test "a figure of eight keeps its larger loop" {
  outline =
    traced([point(100.0, 250.0), point(500.0, 450.0), point(500.0, 150.0), point(100.0, 350.0)])
  expect plane.is_inside(outline.corners, point(400.0, 300.0))
  expect not plane.is_inside(outline.corners, point(120.0, 300.0))
}

test "a small curl doesn't win over two large loops that turn opposite ways" {
  corners = [
    (80.0, 280.0), (200.0, 400.0), (400.0, 200.0), (500.0, 300.0), (400.0, 400.0), (200.0, 200.0),
    (80.0, 320.0),
  ]
  expect plane.area(traced(corners.map(((x, y)) => point(x, y))).corners).is_near(20_000.0, 400.0)
}

test "a chain of loops keeps its largest, wherever it's begun" (seed: u32) {
  // Each loop is a diamond that's 120 mm wide, and the line crosses itself between them.
  var rng = random.new(seed), heights = [30.0, 70.0, 110.0, 150.0, 190.0]
  rng.shuffle(edit heights)
  var there = List<Point>()
  for i, height in heights {
    (left, rise) = (100.0 + 120.0 * F64(i), if i % 2 == 0 { height } else { -height })
    there.extend([point(left, 280.0), point(left + 60.0, 280.0 + rise)])
  }

  ring =
    by_hand(there + [point(700.0, 280.0)] + there.reversed().map(at => point(at.x, 560.0 - at.y)))
  start = rng.below(ring.size)
  expect plane.area(traced(ring[start..] + ring[..start]).corners).is_near(120.0 * 190.0, 600.0)
}

test "dots and lines are refused" {
  expect Outline.trace([]) fails Unfit.too_small
  expect Outline.trace(circle(50.0, 50.0, 3.0)) fails Unfit.too_small
  expect Outline.trace([point(10.0, 10.0), point(500.0, 300.0)]) fails Unfit.too_thin
  expect Outline.trace(box(10.0, 10.0, 500.0, 13.0)) fails Unfit.too_thin
}

test "any stroke that's accepted gives a sound outline" (seed: u32) {
  outline = Outline.trace(scribble(seed)) catch _ { return }
  expect Outline.of(outline.corners) == outline
}

test "saved corners that cross, run backward or leave the table are refused" {
  square = box(0.0, 0.0, 100.0, 100.0)
  expect Outline.of(square) is not none
  expect Outline.of(square + [point(50.0, 120.0), point(20.0, 50.0)]) is none
  expect Outline.of(square.reversed()) is none
  expect Outline.of(box(700.0, 0.0, 801.0, 100.0)) is none
  expect Outline.of([]) is none
}

test "a moved outline stops at the table's edge" {
  moved = traced(box(100.0, 100.0, 200.0, 200.0)).moved(point(900.0, -900.0))
  expect Bounds.of(moved.corners) == Bounds { low: point(700.0, 0.0), high: point(800.0, 100.0) }
}

test "outlines overlap if they cross or one holds the other" {
  big = traced(circle(300.0, 300.0, 100.0))
  held = traced(circle(300.0, 300.0, 20.0))
  expect big.overlaps(held) and held.overlaps(big)
  expect big.overlaps(traced(circle(440.0, 300.0, 50.0)))
  expect not big.overlaps(traced(circle(420.0, 420.0, 50.0)))
}

test "a loop that runs on past its start, inside or outside it, has no slit" {
  drift = each(0.1, -0.1)
  spiral = List.filled_by(72, i => {
    angle = F64(i) / 10.0
    point(400.0, 280.0) + point(angle.cos(), angle.sin()) * (100.0 + drift * F64(i - 36))
  })

  expect plane.perimeter(traced(spiral).corners).is_near(628.0, 8.0)
}

test "outlines overlap just when some point of one's edge is in the other" (a: u32, b: u32) {
  first = Outline.trace(scribble(a)) catch _ { return }
  second = Outline.trace(scribble(b)) catch _ { return }
  var deepest = -F64.infinity()
  for (ring, other) in [(first.corners, second.corners), (second.corners, first.corners)] {
    for i, from in ring {
      // These points are at most 2 mm apart, so one of them is within 1 mm of any crossing.
      count = (plane.distance(from, after(ring, i)) / 2.0).ceil().to_int_clamped()
      for step in 0..count {
        at = from.mix(after(ring, i), F64(step) / F64(count))
        deepest = max(deepest, plane.clearance(other, at))
      }
    }
  }

  expect if first.overlaps(second) { deepest >= -1.0 } else { deepest < 0.0 }
  expect second.overlaps(first) == first.overlaps(second)
}

test "a rabbit's head that's begun between the ears keeps them both" {
  corners = [
    (300.0, 300.0), (280.0, 150.0), (262.0, 150.0), (282.0, 300.0), (220.0, 360.0), (300.0, 440.0),
    (380.0, 360.0), (318.0, 300.0), (338.0, 150.0), (320.0, 150.0), (300.0, 301.0),
  ]
  head = traced(by_hand(corners.map(((x, y)) => point(x, y)))).corners
  expect plane.is_inside(head, point(325.0, 180.0)) and plane.is_inside(head, point(275.0, 180.0))
}

// A ring with narrow limbs all round it, which never crosses itself.
fn starfish(seed: Int) -> List<Point> {
  var rng = random.new(seed), corners = List<Point>(), angle = 0.0
  body = 40.0 + 50.0 * rng.float()
  while angle < tau - 1.0 {
    (notch, tip) = (body + 10.0 * rng.float(), body + 40.0 + 100.0 * rng.float())
    spread = (16.0 + 20.0 * rng.float()) / body
    for (share, reach) in [(0.0, notch), (0.3, tip), (0.7, tip)] {
      toward = angle + share * spread
      corners.push(point(400.0, 280.0) + point(toward.cos(), toward.sin()) * reach)
    }

    angle += spread
  }

  corners
}

// Goes round from one of the corners, and then on for this many more points.
fn expect_shape_kept(corners: [Point], start: Int, run_on: Int) {
  ring = by_hand(corners[start..] + corners[..start + 1])
  outline = traced(ring + ring[..run_on])

  // Corners are 9 mm apart, and smoothing can take nearly two of those steps off a sharp notch.
  expect ring.count(at => plane.clearance(outline.corners, at).abs() > 18.0) == 0
}

test "a loop keeps its shape, wherever it's begun and however far it runs on" (seed: u32, on: u8) {
  for start in 0..8 {
    expect_shape_kept(starfish(seed), start, if start < 4 { 0 } else { on })
  }
}

test "a long run past the start doesn't take the next limb with it" {
  expect_shape_kept(starfish(18), 7, 137)
}
