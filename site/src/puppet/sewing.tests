import ../shape/strokes { circle }
import ./patterns { jumble, pattern_of }

test "two balls are sewn all round the circle where they meet" {
  puppet = sew(pattern_of([circle(300.0, 300.0, 100.0), circle(460.0, 300.0, 100.0)]).parts)
  seam = puppet.knots.filter(knot => knot.stitch is not none).map(knot => knot.rest)
  for at in seam {
    expect at.x.is_near(380.0, 1.0) and (at.y - 300.0).hypot(at.z / 0.9).is_near(59.0, 2.0)
  }

  expect seam.any(at => at.z > 50.0) and seam.any(at => at.z < -50.0)
  expect seam.any(at => at.y > 355.0) and seam.any(at => at.y < 245.0)
}

test "parts that don't overlap aren't sewn" {
  puppet = sew(pattern_of([circle(300.0, 300.0, 50.0), circle(402.0, 300.0, 50.0)]).parts)
  expect not puppet.are_sewn(0, 1) and puppet.knots.all(knot => knot.stitch is none)
}

test "a part is sewn if it barely touches, is buried, or is drawn twice" {
  for other in [
    circle(398.5, 300.0, 50.0), circle(300.0, 300.0, 10.0), circle(300.0, 300.0, 50.0),
  ] {
    var drawn = pattern_of([circle(300.0, 300.0, 50.0), other])
    drawn.parts[1].side = :middle
    expect sew(drawn.parts).are_sewn(0, 1)
  }
}

// Gives the same number to any panels that stitches join, directly or not.
fn groups_of(puppet: Puppet) -> List<Int> {
  var groups = List.filled_by(puppet.panels.size, i => Int(i))
  for index, panel in puppet.panels {
    for knot in puppet.knots[panel.start..panel.end()] {
      anchor = knot.stitch else continue
      host = puppet.panels.partition_point(it => it.end() <= anchor.triangle.a)
      (from, to) = (groups[index], groups[host])
      groups = groups.map(group => if group == from { to } else { group })
    }
  }

  groups
}

test "any parts that overlap are held together, and only those have seams" (seed: u32) {
  parts = jumble(seed).parts
  puppet = sew(parts)
  groups = groups_of(puppet)
  for index in 0..parts.size { expect puppet.panels.any(panel => panel.part == index) }
  for i, a in puppet.panels {
    for j, b in puppet.panels[..i] {
      if a.pillow.outline.overlaps(b.pillow.outline) {
        expect groups[i] == groups[j]
      } else {
        expect not puppet.are_sewn(a.part, b.part)
      }
    }
  }
}
