// A clump slides all at once, while the breath passes along it. Its seams would jerk in a quick
// rhythm, so the cloth around it is dragged in its time.
import ./rig { Place, Slide }

// Cloth follows a grip wholly up to the first of these distances, and not at all past the second.
const firm_reach = 20.0
const furthest_reach = 120.0

// A knot at the edge of a clump.
pub data Grip { at: Place, slide: Slide }

pub fn drags_at(places: [Place], grips: [Grip]) -> List<Slide> {
  places.map(at => drag_at(at, grips))
}

// The nearest grips count most.
fn drag_at(at: Place, grips: [Grip]) -> Slide {
  var by = Place.zero(), delay = 0.0, total_weight = 0.0, nearest = F64.infinity()
  for grip in grips {
    spread = (grip.at - at).length_squared() + 1.0
    weight = 1.0 / (spread * spread)
    by += grip.slide.by * weight
    delay += grip.slide.delay * weight
    total_weight += weight
    nearest = min(nearest, spread)
  }

  share = min((furthest_reach - nearest.sqrt()) / (furthest_reach - firm_reach), 1.0)
  if share <= 0.0 { return Slide {} }
  Slide { by: by * (share / total_weight), delay: delay / total_weight }
}
