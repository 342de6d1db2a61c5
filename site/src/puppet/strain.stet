// Has the last word on how far a breath stretches the cloth at a stitch, so that the code that
// works out the swells needs no proof.
import ./panting
import ./pattern { Part }
import ./rhythm { full_breath }
import ./rig { Knot, Place }
import ./rigidity
import ./sewing { Puppet }

// At a full breath, each edge that ends at a stitch is under 1.2 times its length at rest, plus 2
// mm.
pub spec fn hardly_stretches(puppet: Puppet) -> Bool {
  keeps_bound_at(rig.pose(puppet.knots, full_breath, 0.0, :whole(1.0)), puppet)
}

spec fn keeps_bound_at(full: [Place], puppet: Puppet) -> Bool {
  require full.size == puppet.knots.size

  every panel in puppet.panels {
    every it in panel.pillow.surface.triangles {
      (a, b, c) = (panel.start + it.a, panel.start + it.b, panel.start + it.c)
      is_within_bound(a, b, puppet.knots, full)
        and is_within_bound(b, c, puppet.knots, full)
        and is_within_bound(c, a, puppet.knots, full)
    }
  }
}

spec fn is_within_bound(a: Int, b: Int, knots: [Knot], full: [Place]) -> Bool {
  if knots[a].stitch is none and knots[b].stitch is none { return true }
  (full[a] - full[b]).length() < 1.2 * (knots[a].rest - knots[b].rest).length() + 2.0
}

// If easing has left a seam too tight, the whole puppet takes a shallower breath.
pub fn limit_breath(edit puppet: Puppet) {
  claim hardly_stretches(puppet)
  claim identical(puppet.panels, old puppet.panels)
  claim if hardly_stretches(old puppet) { identical(puppet, old puppet) }

  // Knots that rode alike still do, and none gains a ride.
  claim every parts: List<Part> {
    if rigidity.is_braced(old puppet, parts) { rigidity.is_braced(puppet, parts) }
  }

  claim every i, before in old puppet.knots {
    if before.ride is none { puppet.knots[i].ride is none }
  }

  for _ in 0..100 {
    if has_slack(puppet) { return }
    puppet.breathe_less()
  }

  panic("cloth that doesn't move can't stretch")
}

// Whether the bound holds at a full breath, and all through the fastest ready-made rhythm too.
pub fn can_pant(puppet: Puppet) -> Bool {
  panting.fine_trials.all(trial => has_slack_at(trial.pose(puppet.knots), puppet))
}

fn has_slack(puppet: Puppet) -> Bool {
  claim result == hardly_stretches(puppet)

  has_slack_at(rig.pose(puppet.knots, full_breath, 0.0, :whole(1.0)), puppet)
}

fn has_slack_at(places: [Place], puppet: Puppet) -> Bool {
  require places.size == puppet.knots.size
  claim result == keeps_bound_at(places, puppet)

  knots = puppet.knots
  for panel in puppet.panels {
    for triangle in panel.pillow.surface.triangles {
      it = triangle.shifted(panel.start)
      if is_tight(it.a, it.b, knots, places)
          or is_tight(it.b, it.c, knots, places)
          or is_tight(it.c, it.a, knots, places) {
        return false
      }
    }
  }

  true
}

fn is_tight(a: Int, b: Int, knots: [Knot], places: [Place]) -> Bool {
  (knots[a].stitch is not none or knots[b].stitch is not none)
    and not ((places[a] - places[b]).length()
      < 1.2 * (knots[a].rest - knots[b].rest).length() + 2.0)
}
