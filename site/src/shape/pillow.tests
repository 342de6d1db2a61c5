import math { pi }
import random
import ./plane { point }
import ./strokes { any_alteration, any_line, box, circle, scribble, traced }

fn volume(pillow: Pillow) -> F64 {
  pillow.surface.triangles.sum(triangle => {
    (a, b, c) = (pillow.spots[triangle.a], pillow.spots[triangle.b], pillow.spots[triangle.c])
    plane.turn(a.at, b.at, c.at) * (a.height + b.height + c.height) / 6.0
  })
}

// A Surface is closed already. This asks for more: one bag, right side out, that's nowhere flat.
fn expect_a_bag(pillow: Pillow) {
  triangles = pillow.surface.triangles
  edges = Set.of(triangles.flat_map(it => [(it.a, it.b), (it.b, it.c), (it.c, it.a)]))
  expect edges.size == 3 * triangles.size
  expect pillow.spots.size - edges.size / 2 + triangles.size == 2
  for i, spot in pillow.spots {
    expect (spot.height == 0.0) == (i < pillow.outline.corners.size)
  }

  expect volume(pillow) > 0.0
}

test "a circle swells into a ball" {
  ball = Pillow.inflate(traced(circle(400.0, 280.0, 100.0)))
  expect_a_bag(ball)

  // Smoothing the stroke takes 0.4 mm off its radius.
  expect ball.room().is_near(99.6, 0.1)

  // The triangles are flat, so they lie just inside the ball, and hold a little less.
  expect 0.985 < volume(ball) / (4.0 / 3.0 * pi * 99.6 * 99.6 * 99.6) < 1.0
  for spot in ball.spots {
    expect plane.distance(spot.at, point(400.0, 280.0)).hypot(spot.height).is_near(100.0, 1.0)
    expect spot.room.is_near(100.0, 1.0)
  }
}

test "a strip swells into a sausage that's as thick as it's wide" {
  sausage = Pillow.inflate(traced(box(100.0, 200.0, 500.0, 260.0)))
  for spot in sausage.spots.filter(it => 140.0 < it.at.x < 460.0) {
    expect (spot.at.y - 230.0).hypot(spot.height).is_near(30.0, 0.5)
  }
}

test "the smallest, the thinnest and the largest outlines all close" {
  for stroke in [circle(50.0, 50.0, 4.8), box(0.0, 0.0, 800.0, 4.5), box(0.0, 0.0, 800.0, 560.0)] {
    expect_a_bag(Pillow.inflate(traced(stroke)))
  }
}

test "any outline closes" (seed: u32) {
  expect_a_bag(Pillow.inflate(Outline.trace(scribble(seed)) catch _ { return }))
}

test "any outline closes, however it's reshaped and altered" (seed: u32) {
  var rng = random.new(seed), outline = Outline.trace(scribble(seed)) catch _ { return }
  for _ in 0..2 {
    outline = outline.reshaped(any_line(outline.corners, edit rng)) catch _ { continue }
    expect_a_bag(Pillow.inflate(outline))
    outline = outline.altered(any_alteration(edit rng)) catch _ { continue }
    expect_a_bag(Pillow.inflate(outline))
  }
}
