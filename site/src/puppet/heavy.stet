// The steps of bringing a puppet to life that are too slow as JavaScript. They run as Wasm when
// they're called through here. They share one module, since each adds about 10 KB to the download.
import ./dragging { Grip }
import ./easing { Motion }
import ./rig { Knot, Place, Slide, Stop }
import ./stopping

export fn eased(motions: [Motion], neighbors: [List<Int>], least_sway: F64) -> List<Place> {
  easing.eased(motions, neighbors, least_sway)
}

export fn drags_at(places: [Place], grips: [Grip]) -> List<Slide> {
  dragging.drags_at(places, grips)
}

export fn harmless_stops(take knots: List<Knot>, neighbors: [List<Int>]) -> List<Stop?> {
  stopping.harmless_stops(knots, neighbors)
}
