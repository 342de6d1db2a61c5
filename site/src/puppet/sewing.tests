import ../shape/plane { point }
import ../shape/strokes { box, circle }
import ./pattern { Pattern, Side }
import ./specimens { huddle, jumble, pattern_of, reworked }

test "two balls are sewn all round the circle where they meet" {
  puppet = sew(pattern_of([circle(300.0, 300.0, 100.0), circle(460.0, 300.0, 100.0)]).parts)
  seam = puppet.knots.filter(knot => knot.stitch is not none).map(knot => knot.rest)
  for at in seam {
    expect at.x.is_near(380.0, 1.0) and (at.y - 300.0).hypot(at.z / 0.9).is_near(59.0, 2.0)
  }

  expect seam.any(at => at.z > 50.0) and seam.any(at => at.z < -50.0)
  expect seam.any(at => at.y > 355.0) and seam.any(at => at.y < 245.0)
}

test "parts that don't overlap aren't sewn" {
  puppet = sew(pattern_of([circle(300.0, 300.0, 50.0), circle(402.0, 300.0, 50.0)]).parts)
  expect not puppet.are_sewn(0, 1) and puppet.knots.all(knot => knot.stitch is none)
}

test "a part is sewn if it barely touches, is buried, or is drawn twice" {
  for other in [
    circle(398.5, 300.0, 50.0), circle(300.0, 300.0, 10.0), circle(300.0, 300.0, 50.0),
  ] {
    var drawn = pattern_of([circle(300.0, 300.0, 50.0), other])
    drawn.parts[1].side = :middle
    expect sew(drawn.parts).are_sewn(0, 1)
  }
}

// Gives the same number to any panels that stitches join, directly or not.
fn groups_of(puppet: Puppet) -> List<Int> {
  var groups = List.filled_by(puppet.panels.size, i => Int(i))
  for index, panel in puppet.panels {
    for knot in puppet.knots[panel.start..panel.end()] {
      anchor = knot.stitch else continue
      host = puppet.panels.partition_point(it => it.end() <= anchor.triangle.a)
      (from, to) = (groups[index], groups[host])
      groups = groups.map(group => if group == from { to } else { group })
    }
  }

  groups
}

fn expect_overlaps_held(parts: [Part]) {
  puppet = sew(parts)
  groups = groups_of(puppet)
  for index in 0..parts.size { expect puppet.panels.any(panel => panel.part == index) }
  for i, a in puppet.panels {
    for j, b in puppet.panels[..i] {
      if a.pillow.outline.overlaps(b.pillow.outline) {
        expect groups[i] == groups[j]
      } else {
        expect not puppet.are_sewn(a.part, b.part)
      }
    }
  }
}

test "any parts that overlap are held together, and only those have seams" (seed: u32) {
  expect_overlaps_held(jumble(seed).parts)
}

test "altered parts are held together too, by stitches where their cloths cross" (seed: u32) {
  parts = reworked(seed).parts
  expect_overlaps_held(parts)
  expect_stitches_at_crossings(parts)
}

test "a buried part gets one stitch, at the nearest spot of the cloth around it" {
  var drawn = pattern_of([circle(300.0, 300.0, 100.0), circle(385.0, 300.0, 10.0)])
  drawn.parts[1].side = :middle
  [knot] = sew(drawn.parts).knots.filter(it => it.stitch is not none) else panic("there's one")
  rightmost = drawn.parts[0].pillow.outline.corners.max_by(corner => corner.x)
  expect knot.rest.xy() == rightmost and knot.rest.z == 0.0
}

test "a stitch can be anchored right at any spot" (seed: u32) {
  cloth = layering.lay_out(jumble(seed).parts).first()?.piece else return
  for spot, at in cloth.places {
    expect (cloth.anchor_at(spot).among(cloth.places) - at).length() < 1e-9
  }
}

// Whether the knot is sewn right at a knot of its host, and is the panel's only stitch on that
// host.
fn is_tack(knot: Int, panel: Panel, puppet: Puppet) -> Bool {
  anchor = puppet.knots[knot].stitch else return false
  host = puppet.panels[puppet.panels.partition_point(it => it.end() <= anchor.triangle.a)]
  anchors = puppet.knots[panel.start..panel.end()].filter_map(it => it.stitch)
  anchor.shares().any(((_, share)) => share == 1.0)
    and anchors.count(it => host.start <= it.triangle.a < host.end()) == 1
}

// This goes by the pieces as they were laid out, since a host's own stitches move its cloth later.
fn expect_stitches_at_crossings(parts: [Part]) {
  puppet = sew(parts)
  laid = layering.lay_out(parts).flat_map(layer => layer.piece.places)
  for panel in puppet.panels {
    // A single stitch may be holding a piece that crosses nothing.
    if puppet.knots[panel.start..panel.end()].count(it => it.stitch is not none) == 1 { continue }
    var gaps = Map<Int, F64>()
    for triangle in panel.pillow.surface.triangles {
      for (from, to) in triangle.shifted(panel.start).edges() {
        anchor = puppet.knots[from].stitch else continue
        (edge, pull) = (laid[to] - laid[from], anchor.among(laid) - laid[from])

        // It's the nearer end that's sewn, unless that's on the outline of a narrow piece that's
        // off center.
        end = panel.pillow.spots[to - panel.start]
        is_spared = panel.flank != :center and end.height == 0.0 and end.room < 8.0
        furthest = if is_spared { 1.0 } else { 0.5 }
        gap = (pull - edge * (pull.dot(edge) / edge.length_squared()).clamp(0.0, furthest)).length()
        gaps[from] = min(gap, gaps.get(from) else gap)
      }
    }

    for knot, gap in gaps {
      expect gap < if is_tack(knot, panel, puppet) { 9.0 } else { 0.5 }
    }
  }
}

test "each stitch is where one of its knot's own edges crosses the other cloth" (seed: u32) {
  expect_stitches_at_crossings(jumble(seed).parts)
  expect_stitches_at_crossings(huddle(seed).parts)
}

test "two parts are said to be sewn just when a stitch joins them" (seed: u32) {
  parts = huddle(seed).parts
  puppet = sew(parts)
  joined =
    Set.of(puppet.knots.filter_map(it => (it.part, puppet.knots[(try it.stitch).triangle.a].part)))
  for a in 0..parts.size {
    for b in 0..parts.size {
      expect puppet.are_sewn(a, b) == (joined.has((a, b)) or joined.has((b, a)))
    }
  }
}

// A body, a pair of pointed legs whose tips are at about (300, 374), and a foot.
fn on_tiptoe(left: F64, top: F64) -> Pattern {
  leg = [point(260.0, 200.0), point(340.0, 200.0), point(300.0, 380.0)]
  var drawn = pattern_of([circle(300.0, 200.0, 150.0), leg, box(left, top, 350.0, 430.0)])
  drawn.parts[1].side = :both
  drawn
}

// The furthest that sewing moves any knot from where it was laid.
fn longest_pull(parts: [Part]) -> F64 {
  laid = layering.lay_out(parts).flat_map(layer => layer.piece.places)
  var longest = 0.0
  for i, knot in sew(parts).knots { longest = max(longest, (knot.rest - laid[i]).length()) }
  longest
}

// Knots are 9 mm apart along an outline, so a longer pull makes a spike.
test "a foot that only the tip of a leg reaches is right at that tip" {
  expect longest_pull(on_tiptoe(250.0, 371.0).parts) < 9.0
}

test "a part lies against what it overlaps, however slightly" (side: Side, across: u8, down: u8) {
  var drawn = on_tiptoe(250.0 + F64(across) / 8.0, 373.5 - F64(down) / 32.0)
  drawn.parts[2].side = side
  expect longest_pull(drawn.parts) < 9.0
}

// A body, an arm, a pointed arm whose tip is a little short of (x, y), and a staff that both hold.
fn with_staff(x: F64, y: F64) -> Pattern {
  pattern_of([
    circle(200.0, 300.0, 120.0),
    box(250.0, 200.0, 540.0, 260.0),
    [point(260.0, 320.0), point(260.0, 400.0), point(x, y)],
    box(500.0, 200.0, 530.0, 420.0),
  ])
}

test "a staff is sewn to both arms, though one only pokes into it" {
  parts = with_staff(520.0, 360.0).parts
  expect pattern.overlap(parts, 2, 3)
  expect sew(parts).are_sewn(1, 3) and sew(parts).are_sewn(2, 3)
}

test "a wing in front is sewn to one behind, where they meet beyond the body" {
  var drawn = pattern_of([
    circle(200.0, 300.0, 100.0), circle(340.0, 270.0, 50.0), circle(340.0, 330.0, 50.0),
  ])
  drawn.parts[1].side = :front
  drawn.parts[2].side = :back
  expect sew(drawn.parts).are_sewn(1, 2)
}

test "parts are sewn directly if one is partly inside the other" (seed: u32, across: u8, down: u8) {
  staff = with_staff(505.0 + F64(across) / 12.0, 355.0 + F64(down) / 16.0)
  for drawn in [staff, jumble(seed), huddle(seed)] {
    puppet = sew(drawn.parts)
    pieces = layering.lay_out(drawn.parts).map(layer => layer.piece)
    for a in pieces {
      for b in pieces.filter(it => it.part != a.part and not puppet.are_sewn(a.part, it.part)) {
        inside = a.places.count(at => b.cloth_around(at) is not none)
        expect inside == 0 or inside == a.places.size
      }
    }
  }
}
