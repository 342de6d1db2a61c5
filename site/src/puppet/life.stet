// Turns a pattern into a puppet that breathes, a step at a time.
import ./breath
import ./heavy
import ./pattern { Pattern }
import ./rigidity
import ./sewing { Puppet }
import ./stiffening
import ./stopping
import ./strain

pub fn bring_to_life(drawn: Pattern) -> Puppet {
  claim sewing.are_cut_from(result.panels, drawn.parts)
  claim strain.hardly_stretches(result)
  claim rigidity.is_braced(result, drawn.parts)
  claim if not any part in drawn.parts { part.is_stiff } {
    every knot in result.knots { knot.ride is none }
  }

  var puppet = sewing.sew(drawn.parts)
  chest = drawn.chest() else return puppet
  neighbors = puppet.neighbors()

  // First it breathes as if it were all cloth. That breath is limited now, since stiffening starts
  // from it, and the camera goes by it whatever is stiff.
  breath.send_through(edit puppet, chest, neighbors)
  strain.limit_breath(edit puppet)

  if drawn.parts.any(part => part.is_stiff) {
    stiffening.stiffen(edit puppet, drawn.parts, neighbors)
  }

  // The bound on stretch comes first, so a stop that strains a seam is taken out again.
  puppet.give_stops(stopping.stops_in(puppet, drawn.parts))
  puppet.give_stops(heavy.harmless_stops(puppet.knots, neighbors))

  // Rides and stops have changed how the knots move, so the bound has to be made sure of afresh.
  strain.limit_breath(edit puppet)
  puppet
}
