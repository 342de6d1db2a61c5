// What a puppet's seams come to, for any puppet at all. Nothing here runs.
import ./rhythm { Rhythm }
import ./rig { Puff }
import ./sewing { Puppet }

// Sewn parts never drift apart. At every moment of any rhythm, each stitch is at the same point of
// a triangle of another part's cloth, which overlaps its own.
pub proof fn stitches_hold(puppet: Puppet, breathing: Rhythm, seconds: F64, puff: Puff) {
  claim if rig.pose(puppet.knots, breathing, seconds, puff) returns places {
    every panel in puppet.panels {
      every i in panel.start..panel.start + panel.pillow.spots.size {
        if puppet.knots[i].stitch is some(anchor) {
          rig.is_held(puppet.knots[i], places[i], places)
            and any host in puppet.panels { panel.may_be_sewn_to(host, anchor) }
        }
      }
    }
  }
}

// A stitch of one panel is on a triangle of the other.
spec fn has_seam(puppet: Puppet, sewn: Int, host: Int) -> Bool {
  panel = puppet.panels[sewn]
  any i in panel.start..panel.start + panel.pillow.spots.size {
    puppet.knots[i].stitch is some(anchor) and panel.may_be_sewn_to(puppet.panels[host], anchor)
  }
}

// `heaps` has a number for each panel. Pulling the puppet apart into those heaps breaks no stitch.
spec fn comes_apart(puppet: Puppet, heaps: [Int]) -> Bool {
  heaps.size == puppet.panels.size and every sewn in 0..heaps.size {
    every host in 0..heaps.size {
      if has_seam(puppet, sewn, host) { heaps[sewn] == heaps[host] }
    }
  }
}

// Overlapping parts are sewn together, directly or through others: they can't be pulled apart.
pub proof fn overlapping_parts_are_joined(puppet: Puppet, heaps: [Int]) {
  require comes_apart(puppet, heaps)
  claim every later, panel in puppet.panels {
    every earlier in 0..later {
      if puppet.panels[earlier].overlaps(panel) { heaps[earlier] == heaps[later] }
    }
  }

  prove every later in 0..heaps.size {
    every earlier in 0..later {
      if puppet.panels[earlier].overlaps(puppet.panels[later]) { heaps[earlier] == heaps[later] }
    }
  } by {
    stay_together(puppet, heaps, earlier, later)
  }
}

// The later panel is sewn to one before it, which takes its place, until the two are the same.
proof fn stay_together(puppet: Puppet, heaps: [Int], earlier: Int, later: Int) {
  require comes_apart(puppet, heaps), 0 <= earlier <= later < heaps.size
  require every between in earlier + 1..=later { puppet.panels[between].has_stitch(puppet.knots) }
  claim heaps[earlier] == heaps[later]
  decreases later

  if earlier < later {
    // It has a stitch, and every stitch is on an earlier panel.
    prove any host in 0..later { has_seam(puppet, later, host) }
    prove every host in 0..later {
      if has_seam(puppet, later, host) { heaps[host] == heaps[earlier] }
    } by {
      stay_together(puppet, heaps, min(host, earlier), max(host, earlier))
    }
  }
}
