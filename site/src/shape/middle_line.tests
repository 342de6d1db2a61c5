import math { tau }
import random
import ./plane { Bounds, point }
import ./strokes { any_alteration, box, scribble, traced }

fn middle_of(outline: Outline) -> MiddleLine {
  MiddleLine.find(outline, Mesh.cut(outline).triangles())
}

test "the middle line of a strip runs all along its middle" {
  middle = middle_of(traced(box(100.0, 200.0, 500.0, 260.0)))
  var length = 0.0
  for (a, b) in middle.links {
    (from, to) = (middle.circles[a].center, middle.circles[b].center)
    if 135.0 < from.x < 465.0 { expect from.y.is_near(230.0, 0.5) }
    length += plane.distance(from, to)
  }

  expect length.is_near(340.0, 10.0)
  expect middle.largest.radius.is_near(30.0, 0.2)
}

test "the largest circle in a 3-4-5 triangle has a radius of 1" {
  corners = [point(100.0, 100.0), point(500.0, 100.0), point(100.0, 400.0)]
  largest = middle_of(traced(corners)).largest
  expect largest.radius.is_near(100.0, 0.2)
  expect plane.distance(largest.center, point(200.0, 200.0)) < 0.5
}

test "the largest circle fits, and a search of a grid finds none larger" (seed: u32) {
  outline = Outline.trace(scribble(seed)) catch _ { return }
  largest = middle_of(outline).largest
  expect plane.is_inside(outline.corners, largest.center)
  expect outline.corners.all(at => plane.distance(at, largest.center) > largest.radius - 0.001)
  bounds = Bounds.of(outline.corners)
  for cell in 0..900 {
    share = point(F64(cell % 30), F64(cell / 30)) / 30.0
    at = bounds.low + (bounds.high - bounds.low).times(share)
    expect plane.clearance(outline.corners, at) < largest.radius + 0.5
  }
}

// Whether a circle of more than this radius fits, with its center in the given square. Moving a
// center can't gain more room than the length of the move, which rules out most squares at once.
fn fits_somewhere(ring: [Point], radius: F64, middle: Point, half: F64) -> Bool {
  room = plane.clearance(ring, middle)
  if room + 1.42 * half <= radius { return false }
  if room > radius or half < 0.01 { return true }
  quarters = [point(-0.5, -0.5), point(0.5, -0.5), point(-0.5, 0.5), point(0.5, 0.5)]
  quarters.any(toward => fits_somewhere(ring, radius, middle + toward * half, half / 2.0))
}

test "nowhere on the table has room for a circle half a millimeter larger" (seed: u32) {
  outline = Outline.trace(scribble(seed)) catch _ { return }
  radius = middle_of(outline).largest.radius
  expect fits_somewhere(outline.corners, radius - 0.1, point(400.0, 280.0), 400.0)
  expect not fits_somewhere(outline.corners, radius + 0.5, point(400.0, 280.0), 400.0)
}

// A hedgehog, whose corners are evenly spaced round it, at these distances from its middle.
fn spiny(reaches: [F64]) -> Outline {
  traced(List.filled_by(reaches.size, i => {
    angle = tau * F64(i) / F64(reaches.size)
    point(400.0, 280.0) + point(angle.cos(), angle.sin()) * reaches[i]
  }))
}

// The table draws the outline 1.6 mm wide, so a line that strays by less than a millimeter is on
// it.
fn expect_line_inside(outline: Outline) {
  middle = middle_of(outline)
  for (a, b) in middle.links {
    halfway = middle.circles[a].center.mix(middle.circles[b].center, 0.5)
    expect plane.clearance(outline.corners, halfway) > -1.0
  }
}

test "a hedgehog's middle line doesn't jump from one spine to the next" {
  expect_line_inside(spiny(List.filled_by(100, i => if i % 2 == 0 { 40.0 } else { 270.0 })))
}

test "any middle line stays inside its outline" (seed: u32) {
  var rng = random.new(seed)
  count = rng.between(20, 150)
  expect_line_inside(spiny(List.filled_by(count, _ => 30.0 + 240.0 * rng.float())))
  expect_line_inside(Outline.trace(scribble(seed)) catch _ { return })
}

test "a mirror image holds exactly as large a circle, however the shape was altered" (seed: u32) {
  var rng = random.new(seed), outline = Outline.trace(scribble(seed)) catch _ { return }
  for _ in 0..3 {
    image = outline.mirrored(F64(rng.below(800)))
    largest = middle_of(image).largest
    expect largest.radius == middle_of(outline).largest.radius
    expect plane.clearance(image.corners, largest.center).is_near(largest.radius, 0.04)
    outline = outline.altered(any_alteration(edit rng)) catch _ { continue }
  }
}
