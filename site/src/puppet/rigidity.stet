// What it comes to that a part is stiff, for any puppet at all. Nothing here runs.
import ./pattern { Part }
import ./rhythm { Rhythm }
import ./rig { Knot, Place, Puff }
import ./sewing { Puppet }

// All the knots of a stiff piece have one rigid ride, and a rigid stitch's triangle has its ride.
pub spec fn is_braced(puppet: Puppet, parts: [Part]) -> Bool {
  knots = puppet.knots
  pieces_are_whole = every panel in puppet.panels {
    if panel.is_stiff(parts) {
      every i in panel.start..panel.start + panel.pillow.spots.size {
        knots[i].is_rigid() and identical(knots[i].ride, knots[panel.start].ride)
      }
    }
  }

  pieces_are_whole and every knot in knots {
    if knot.is_rigid() and knot.stitch is some(anchor) {
      identical(knots[anchor.triangle.a].ride, knot.ride)
        and identical(knots[anchor.triangle.b].ride, knot.ride)
        and identical(knots[anchor.triangle.c].ride, knot.ride)
    }
  }
}

// Where a knot would be if the whole puppet, with its breath out, were picked up and moved.
spec fn carried_whole(puppet: Puppet, i: Int, offset: Place, puff: Puff) -> Place {
  require 0 <= i < puppet.knots.size
  decreases i

  anchor = puppet.knots[i].stitch else return puppet.knots[i].moved(offset, puff)
  (a, b, c) = (anchor.triangle.a, anchor.triangle.b, anchor.triangle.c)
  far = carried_whole(puppet, b, offset, puff)
    .mix(carried_whole(puppet, c, offset, puff), anchor.across)
  carried_whole(puppet, a, offset, puff).mix(far, anchor.along)
}

// A stiff piece neither swells nor bends. At every moment of any rhythm, all of it is just where it
// would be if the whole puppet had been moved by one offset, with its breath out.
pub proof fn stiff_pieces_keep_their_shape(
  puppet: Puppet,
  parts: [Part],
  breathing: Rhythm,
  seconds: F64,
  puff: Puff,
) {
  require is_braced(puppet, parts)
  claim if rig.pose(puppet.knots, breathing, seconds, puff) returns places {
    every panel in puppet.panels {
      if panel.is_stiff(parts) {
        every i in panel.start..panel.start + panel.pillow.spots.size {
          puppet.knots[panel.start].ride is some(:rigid(slide))
            and identical(
              places[i],
              carried_whole(puppet, i, slide.offset(breathing, seconds), puff),
            )
        }
      }
    }
  }

  if rig.pose(puppet.knots, breathing, seconds, puff) returns places {
    prove every i, knot in puppet.knots {
      if knot.ride is some(:rigid(slide)) {
        identical(places[i], carried_whole(puppet, i, slide.offset(breathing, seconds), puff))
      }
    } by {
      is_carried_whole(puppet, parts, places, i, breathing, seconds, puff)
    }
  }
}

// A stitch is carried whole because its triangle's corners are.
proof fn is_carried_whole(
  puppet: Puppet,
  parts: [Part],
  places: [Place],
  i: Int,
  breathing: Rhythm,
  seconds: F64,
  puff: Puff,
) {
  require is_braced(puppet, parts), places.size == puppet.knots.size, 0 <= i < places.size
  require every j, knot in puppet.knots {
    rig.is_held(knot, places[j], places) and rig.has_slid(knot, places[j], breathing, seconds, puff)
  }

  claim if puppet.knots[i].ride is some(:rigid(slide)) {
    identical(places[i], carried_whole(puppet, i, slide.offset(breathing, seconds), puff))
  }

  decreases i

  if puppet.knots[i].stitch is some(anchor) {
    is_carried_whole(puppet, parts, places, anchor.triangle.a, breathing, seconds, puff)
    is_carried_whole(puppet, parts, places, anchor.triangle.b, breathing, seconds, puff)
    is_carried_whole(puppet, parts, places, anchor.triangle.c, breathing, seconds, puff)
  }
}
