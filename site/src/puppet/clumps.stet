// Finds the knots that have to move as one, so that stiff pieces keep their shape. A stitch goes
// wherever its triangle does, so a stiff piece takes along the cloth that it's sewn to.
import ./pattern { Part }
import ./piece { Piece }
import ./rig { Knot }
import ./sewing { Panel, Puppet }

// Gives the same number to each knot of a clump, and none to a knot that's free.
pub fn clumps_in(puppet: Puppet, parts: [Part]) -> List<Int?> {
  var clumps: List<Int?> = List.filled(puppet.knots.size, none)
  for panel in puppet.panels {
    if not parts[panel.part].is_stiff { continue }
    for i in covered_by(panel, puppet.knots) {
      if clumps[i] is none { clumps[i] = panel.start }
    }

    for i in panel.start..panel.end() { clumps[i] = panel.start }
  }

  // A triangle's corners may be stitches too. They come earlier, so their turn is still to come.
  for i, knot in reverse puppet.knots {
    anchor = knot.stitch else continue
    clump = clumps[i] else continue
    join(edit clumps, anchor.triangle.a, clump)
    join(edit clumps, anchor.triangle.b, clump)
    join(edit clumps, anchor.triangle.c, clump)
  }

  clumps
}

// The earlier knots that are inside a stiff piece, and so near its face that they could swell out
// through it. Those that have room are left to breathe.
fn covered_by(panel: Panel, knots: [Knot]) -> List<Int> {
  places = knots[panel.start..panel.end()].map(knot => knot.rest)
  cover = Piece(panel.part, :center, panel.pillow, places)
  var covered = List<Int>()
  for i, knot in knots[..panel.start] {
    span = cover.span_at(knot.rest.xy()) else continue
    room = min(span.top - knot.rest.z, knot.rest.z - span.bottom)
    if 0.0 <= room < knot.swell.length() { covered.push(i) }
  }

  covered
}

// If the knot is in another clump already, the two become one.
fn join(edit clumps: List<Int?>, knot: Int, clump: Int) {
  if clumps[knot] is some(other) and other != clump {
    clumps = clumps.map(it => if it == other { clump } else { it })
  } else {
    clumps[knot] = clump
  }
}
