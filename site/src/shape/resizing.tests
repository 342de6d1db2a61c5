import ./outline { Outline }
import ./plane { Bounds, point }
import ./pose { one_size }
import ./strokes { box, circle, gap_between, spans, traced }

fn sharpest_bend(outline: Outline) -> F64 {
  ring = outline.corners
  List.filled_by(ring.size, i => plane.bend_at(ring, i).abs()).max() else panic("it has corners")
}

fn longest_edge(outline: Outline) -> F64 {
  ring = outline.corners
  List.filled_by(ring.size, i => plane.distance(ring[i], after(ring, i))).max()
    else panic("it has edges")
}

test "an enlarged circle or oval is as smooth as one that's drawn at that size" {
  (radius, presses) = each((6.0, 38), (10.0, 30), (20.0, 12), (30.0, 4), (40.0, 1), (100.0, 8))
  squash = point(1.0, each(1.0, 0.7))
  small = traced(circle(0.0, 0.0, radius).map(at => point(400.0, 280.0) + at.times(squash)))
  enlarged = small.altered(:grow(presses * one_size))
  half = Bounds.of(enlarged.corners).size() / 2.0
  oval = circle(0.0, 0.0, 1.0).map(at => point(400.0, 280.0) + at.times(half))
  drawn = traced(oval)

  // With its 20 corners, each of the small ones bends by 18° at a time.
  expect sharpest_bend(enlarged) < sharpest_bend(drawn) + F64.to_radians(3.0)
  expect longest_edge(enlarged) < longest_edge(drawn) + 1.5
  expect gap_between(enlarged.corners, oval) < 0.02 * half.x
}

test "an enlarged box keeps its sides straight" {
  enlarged = traced(box(392.0, 272.0, 408.0, 288.0)).altered(:grow(35 * one_size))
  expect spans(enlarged.corners, 175.2, 55.2, 624.8, 504.8)
}

test "a resized triangle keeps its tips" {
  drawn = traced([point(250.0, 260.0), point(450.0, 280.0), point(250.0, 300.0)])
  presses = each(-8..9)
  width = Bounds.of(drawn.altered(:grow(presses * one_size)).corners).size().x
  expect width.is_near(Bounds.of(drawn.corners).size().x * F64.powi(1.1, presses), 1.0)
}

test "a shrunken part has no more corners than one that's drawn at that size" {
  shrunken = traced(circle(400.0, 280.0, 250.0)).altered(:grow(-25 * one_size))
  expect shrunken.corners.size == traced(circle(400.0, 280.0, 23.0)).corners.size
}
