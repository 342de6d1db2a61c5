// Gives a resized ring new corners, about as many as if it had been drawn at that size.
import ./plane { Point, after }

// The new edges stray at most this far from the curve, so a tip keeps its length.
const tolerance = 0.5

// The curve is followed in this many steps for each new edge.
const steps_an_edge = 8.0

// The ring has already been made `scale` times as large. It gets `count` evenly spaced corners, and
// more where it bends sharply.
pub fn respaced(ring: [Point], scale: F64, count: Int) -> List<Point> {
  // The more it's enlarged, the more its straight edges would show.
  rounding = if scale > 1.0 { 1.0 - scale.powi(-4) } else { 0.0 }
  curve = curve_through(ring, rounding, plane.perimeter(ring) / F64(count) / steps_an_edge)
  spacing = plane.perimeter(curve) / F64(count)
  var corners = List<Point>(), stretch = List<Point>(), ahead = spacing
  for i, at in curve {
    stretch.push(at)
    ahead -= plane.distance(at, after(curve, i))
    if ahead < spacing / steps_an_edge / 2.0 or i + 1 == curve.size {
      stretch.push(after(curve, i))
      corners.append(corners_along(stretch))
      stretch.clear()
      ahead += spacing
    }
  }

  corners
}

// The stretch's first point, and any others but its last that are needed to follow it.
fn corners_along(stretch: [Point]) -> List<Point> {
  strays = stretch.map(
    at => plane.distance(at, plane.nearest_on(stretch[0], stretch[stretch.size - 1], at))
  )
  furthest = strays.find_max_by(stray => stray) else panic("a stretch has ends")
  if not (strays[furthest] > tolerance) { return [stretch[0]] }
  corners_along(stretch[..furthest + 1]) + corners_along(stretch[furthest..])
}

// Bows each edge, so that the bend at a corner is spread along the edges that meet there. A
// `rounding` of 0 leaves them straight.
fn curve_through(ring: [Point], rounding: F64, step: F64) -> List<Point> {
  var curve = List<Point>()
  for i, from in ring {
    to = after(ring, i)
    (before, first) = (plane.bend_at(ring, i - 1), plane.bend_at(ring, i))
    (second, beyond) = (plane.bend_at(ring, i + 1), plane.bend_at(ring, i + 2))
    third = (to - from) / 3.0
    leaving = from + plane.turned(third, -rounding * share_of(first, second, before))
    arriving = to - plane.turned(third, rounding * share_of(second, first, beyond))
    count = (plane.distance(from, to) / step).ceil().to_int_clamped(low: 1)
    for at in 0..count {
      t = F64(at) / F64(count)
      between = leaving.mix(arriving, t)
      curve.push(from.mix(leaving, t).mix(between, t).mix(between.mix(arriving.mix(to, t), t), t))
    }
  }

  curve
}

// How much of a corner's bend one of its edges takes up. As in Akima's spline, that goes by the
// bend at each edge's far end, so a straight side stays straight. But an edge never takes more than
// twice that bend, so a sharp tip stays sharp.
fn share_of(bend: F64, far_bend: F64, other_far_bend: F64) -> F64 {
  whole = max(far_bend.abs() + other_far_bend.abs(), bend.abs() / 2.0)
  if whole > 0.0 { bend * far_bend.abs() / whole } else { 0.0 }
}
