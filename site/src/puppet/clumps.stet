// Finds the knots that have to move as one, so that stiff pieces keep their shape. A stitch goes
// wherever its triangle does, so a stiff piece takes along the cloth that it's sewn to.
import ../shape/surface { Triangle }
import ./pattern { Part }
import ./rig { Knot }
import ./sewing { Panel, Puppet }

// Gives the same number to each knot of a clump, and none to a knot that's free.
pub fn clumps_in(puppet: Puppet, parts: [Part]) -> List<Int?> {
  claim result.size == puppet.knots.size
  claim every panel in puppet.panels {
    if panel.is_stiff(parts) { is_one_clump(panel, result) }
  }

  claim every i, knot in puppet.knots { takes_triangle_along(knot, result[i], result) }

  var clumps: List<Int?> = List.filled(puppet.knots.size, none)
  for panel in puppet.panels {
    if not parts[panel.part].is_stiff { continue }
    for i in covered_by(panel, puppet) {
      if clumps[i] is none { clumps[i] = panel.start }
    }

    for i in panel.start..panel.end() { clumps[i] = panel.start }
  }

  // A triangle's corners may be stitches too. They come earlier, so their turn is still to come.
  for i, knot in reverse puppet.knots {
    // Joining never splits a clump, so the stitches that have had their turn keep their triangles.
    invariant every later in i + 1..clumps.size {
      takes_triangle_along(puppet.knots[later], clumps[later], clumps)
    }

    anchor = knot.stitch else continue
    clump = clumps[i] else continue
    join_triangle(edit clumps, anchor.triangle, clump)
  }

  clumps
}

spec fn is_one_clump(panel: Panel, clumps: [Int?]) -> Bool {
  every i in panel.start..panel.start + panel.pillow.spots.size {
    clumps[i] is not none and clumps[i] == clumps[panel.start]
  }
}

spec fn takes_triangle_along(knot: Knot, clump: Int?, clumps: [Int?]) -> Bool {
  anchor = knot.stitch else return true
  (a, b, c) = (anchor.triangle.a, anchor.triangle.b, anchor.triangle.c)
  clump is none or (clumps[a] == clump and clumps[b] == clump and clumps[c] == clump)
}

// The earlier knots that are inside a stiff piece, and so near its face that they could swell out
// through it. Those that have room are left to breathe, and so are those that face another flank.
fn covered_by(panel: Panel, puppet: Puppet) -> List<Int> {
  cover = puppet.piece_of(panel)
  var covered = List<Int>()
  for i, knot in puppet.knots[..panel.start] {
    if panel.flank != :center and knot.loft * panel.flank.way() <= 0.0 { continue }
    span = cover.span_at(knot.rest.xy()) else continue
    room = min(span.top - knot.rest.z, knot.rest.z - span.bottom)
    if 0.0 <= room < knot.all_cloth_swell.length() { covered.push(i) }
  }

  covered
}

// If a corner is in another clump already, the two become one.
fn join_triangle(edit clumps: List<Int?>, triangle: Triangle, clump: Int) {
  spec before = old clumps
  claim clumps.size == before.size
  claim every i, was in before {
    (a, b, c) = (triangle.a, triangle.b, triangle.c)
    is_met = if was is none {
      i == a or i == b or i == c
    } else {
      was == before[a] or was == before[b] or was == before[c]
    }

    clumps[i] == if is_met { some(clump) } else { was }
  }

  corners = [triangle.a, triangle.b, triangle.c]
  met = corners.map(corner => clumps[corner])
  for corner in corners { clumps[corner] = clump }
  if met.any(other => other is not none and other != clump) {
    clumps = clumps.map(it => if it is not none and met.has(it) { clump } else { it })
  }
}
