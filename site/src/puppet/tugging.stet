// Carries a piece along with those of its knots that have to go a certain way, such as its
// stitches.
import ./rig { Place }

// At this distance from a seam, cloth feels half of its pull.
const seam_reach = 30.0

// A knot at `at` has to move by `by` more than its own piece's breath would move it.
pub data Tug { at: Place, by: Place }

// Beside a seam, the nearest tugs count most. Further off they all count alike, which moves the
// piece without squeezing its own breath out of it.
pub fn carried(tugs: [Tug], at: Place) -> Place {
  if tugs.is_empty() { return Place.zero() }
  var total = Place.zero(), weighted = Place.zero(), total_weight = 0.0, nearest = F64.infinity()
  for tug in tugs {
    spread = (tug.at - at).length_squared() + 1.0
    weight = 1.0 / (spread * spread)
    total += tug.by
    weighted += tug.by * weight
    total_weight += weight
    nearest = min(nearest, spread)
  }

  closeness = 1.0 / (1.0 + nearest / (seam_reach * seam_reach))
  (total / F64(tugs.size)).mix(weighted / total_weight, closeness)
}
