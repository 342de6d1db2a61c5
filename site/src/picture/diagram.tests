import ../puppet/specimens { pattern_of }
import ../shape/strokes { box, circle }
import ../puppet/life

// A body with a long tail, and a loose ball.
fn tadpole() -> Puppet {
  parts = [circle(200.0, 300.0, 100.0), box(270.0, 280.0, 700.0, 320.0), circle(600.0, 100.0, 40.0)]
  life.bring_to_life(pattern_of(parts))
}

test "stitches are marked where the tail leaves the body" {
  marks = stitch_marks(tadpole())
  expect marks.size >= 3
  expect marks.all(at => at.x.is_near(297.0, 3.0) and at.y.is_near(300.0, 20.5))
}

test "beads run along the middle, and each waits for the breath to get there" {
  beads = beads_in(tadpole())
  expect beads.any(bead => bead.at.x < 205.0) and beads.any(bead => bead.at.x > 660.0)
  for bead in beads {
    expect bead.at.y.is_near(300.0, 2.0)
    expect bead.delay.is_near((bead.at.x - 200.0) / 400.0, 0.05)
  }
}
