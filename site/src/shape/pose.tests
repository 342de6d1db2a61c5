import random
import ./outline { Outline, TooLarge, Unfit }
import ./plane { Bounds, point }
import ./strokes { any_alteration, box, circle, gap_between, scribble, spans, traced }

fn pressed(outline: Outline, alteration: Alteration, count: Int) -> Outline {
  var altered = outline
  for _ in 0..count { altered = altered.altered(alteration) }
  altered
}

test "a triangle's center is that of its area, and not of its bounds or its corners" {
  ring = [point(50.0, 200.0), point(230.0, 300.0), point(50.0, 400.0), point(50.0, 390.0)]
  expect plane.center(ring) == point(110.0, 300.0)
}

test "a box grows and shrinks about its center" {
  drawn = traced(box(280.0, 210.0, 470.0, 390.0))
  expect spans(pressed(drawn, :grow(one_size), 2).corners, 260.0, 191.0, 490.0, 409.0)
  expect spans(pressed(drawn, :grow(-one_size), 2).corners, 296.5, 225.6, 453.5, 374.4)
}

test "a turn to the right lowers the right end, whether or not the part has been flipped" {
  drawn = pressed(traced(box(300.0, 250.0, 500.0, 310.0)), :flip, each(0, 1))
  turned = drawn.altered(:turn(15 * one_degree)).corners
  expect plane.is_inside(turned, point(480.0, 325.0))
    and plane.is_inside(turned, point(320.0, 235.0))
  expect spans(pressed(drawn, :turn(15 * one_degree), 6).corners, 370.0, 180.0, 430.0, 380.0)
}

test "a result slides back onto the table, unless it's too large, small or thin" {
  larger = traced(box(10.0, 10.0, 410.0, 490.0)).altered(:grow(one_size))
  expect spans(larger.corners, 0.0, 0.0, 440.0, 528.0)
  expect larger.altered(:grow(one_size)) fails TooLarge {}
  expect traced(box(0.0, 0.0, 700.0, 50.0)).altered(:turn(90 * one_degree)) fails TooLarge {}
  expect traced(circle(50.0, 50.0, 4.7)).altered(:grow(-one_size)) fails Unfit.too_small
  expect traced(box(0.0, 0.0, 400.0, 4.3)).altered(:grow(-one_size)) fails Unfit.too_thin
  expect larger.altered(:grow(10_000 * one_size)) fails TooLarge {}
  expect larger.altered(:grow(-10_000 * one_size)) fails Unfit.too_thin
}

// A slow model of each alteration, done to the corners as they lie.
fn model(ring: [Point], alteration: Alteration) -> List<Point> {
  var total = Point.zero(), area = 0.0
  for i, at in ring {
    next = ring[(i + 1) % ring.size]
    area += at.cross(next) / 2.0
    total += (at + next) * (at.cross(next) / 6.0)
  }

  middle = total / area
  altered = ring.map(at => {
    (angle, reach) = ((at.y - middle.y).atan2(at.x - middle.x), plane.distance(at, middle))
    match alteration {
      :grow(amount) => middle + (at - middle) * F64.pow(1.1, F64(amount) / 1000.0)
      :turn(amount) => {
        toward = angle + (F64(amount) / 100.0).to_radians()
        middle + point(toward.cos(), toward.sin()) * reach
      }
      :flip => point(2.0 * middle.x - at.x, at.y)
    }
  })

  bounds = Bounds.of(altered)
  back = (-bounds.low).max(Point.zero()) - (bounds.high - point(800.0, 560.0)).max(Point.zero())
  altered.map(at => at + back)
}

test "each alteration gives a sound outline where the model puts it, or has cause not to" (
  seed: u32,
) {
  var rng = random.new(seed), outline = Outline.trace(scribble(seed)) catch _ { return }
  for _ in 0..8 {
    alteration = any_alteration(edit rng)
    expected = model(outline.corners, alteration)
    outline = outline.altered(alteration) catch _ {
      (size, area) = (Bounds.of(expected).size(), plane.area(expected))
      expect size.x > 798.0
        or size.y > 558.0
        or area < 66.0
        or area < 2.2 * plane.perimeter(expected)
      continue
    }

    // What the last outline was out by is enlarged with it.
    expect gap_between(outline.corners, expected)
      <= 2.0 * max(1.0, Pose {}.altered(alteration).scale())
    expect Outline.of(outline.corners)?.corners == outline.corners
  }
}

test "the opposite alterations bring back the very same shape" (seed: u32) {
  drawn = Outline.trace(scribble(seed)) catch _ { return }
  var rng = random.new(seed), outline = drawn, opposites = List<Alteration>()
  for _ in 0..30 {
    alteration = any_alteration(edit rng)
    outline = outline.altered(alteration) catch _ { continue }
    opposites.push(match alteration {
      :grow(amount) => :grow(-amount)
      :turn(amount) => :turn(-amount)
      :flip => :flip
    })
  }

  for opposite in opposites.reversed() { outline = outline.altered(opposite) }
  expect outline.moved(drawn.corners[0] - outline.corners[0]) == drawn
}

test "a part that stays clear of the table's edges doesn't creep, however often it's altered" {
  drawn = traced([point(330.0, 200.0), point(200.0, 120.0), point(220.0, 280.0)])
  tiny = pressed(drawn, :grow(-one_size), 22)
  spun = pressed(pressed(tiny, :turn(15 * one_degree), 240), :flip, 100)
  expect pressed(spun, :grow(one_size), 22) == drawn
}

test "a part whose edges come within a hair of each other can still be turned" {
  drawn = traced(scribble(each(130, 238, 2446, 2549)))
  turn = Alteration.turn(15 * one_degree)
  expect gap_between(drawn.altered(turn).corners, model(drawn.corners, turn)) < 0.2
}
