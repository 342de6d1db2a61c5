// A piece swells by another amount than what it lies on, and at another time, so its face could
// sink in. Wherever that face is over other cloth, one of the two gets a stop.
import ../shape/surface { Triangle }
import ./easing
import ./ordering
import ./panting
import ./pattern { Part, overlap }
import ./rig { Anchor, Knot, Place, Stop }
import ./sewing { Puppet }

// A face may sink until it's this far above other cloth, plus half of its own loft.
const least_gap = 1.0

// One that starts lower than that may still sink a hair, so no stop is met with the breath out.
const least_play = 0.02

// A knot that a stop is pushing has an overrun of 0, which rounding can leave this far under.
const rounding = 1e-6

// Each knot keeps the stop that's nearest to it, and `nearest` says how far off that is.
type Stopping { places: List<Place>, stops: List<Stop?>, nearest: List<F64> }

pub fn stops_in(puppet: Puppet, parts: [Part]) -> List<Stop?> {
  var stopping = Stopping {
    places: puppet.knots.map(knot => knot.rest),
    stops: List.filled(puppet.knots.size, none),
    nearest: List.filled(puppet.knots.size, F64.infinity()),
  }

  lying = puppet.panels.filter(it => ordering.is_overlay(it.flank, parts[it.part].side))
  for lower in puppet.panels {
    uppers = lying.filter(it => overlap(parts, it.part, lower.part))
    if uppers.is_empty() { continue }
    bed = puppet.piece_of(lower)
    for upper in uppers {
      for i in upper.start..upper.end() {
        loft = puppet.knots[i].loft * upper.flank.way()
        if loft < 0.0 { continue }
        span = bed.span_at(stopping.places[i].xy()) else continue
        if (stopping.places[i].z - span.height_on(upper.flank)) * upper.flank.way() <= 0.0 {
          continue
        }

        stopping.keep_apart(i, loft, span.anchor_on(upper.flank).shifted(lower.start))
      }
    }
  }

  stopping.stops
}

// A knot can only give way to cloth that's posed before it. So if what's under the face comes
// later, that gives way instead.
fn Stopping.keep_apart(edit self, face: Int, loft: F64, under: Anchor) {
  away = under.facing(@places)
  gap = (@places[face] - under.among(@places)).dot(away)
  play = max(gap - least_gap - loft / 2.0, least_play)
  if under.triangle.a < face {
    @offer(face, under, away, play)
  } else {
    at_face = Anchor { triangle: Triangle { a: face, b: face, c: face }, along: 0.0, across: 0.0 }
    for (corner, _) in under.shares() { @offer(corner, at_face, -away, play) }
  }
}

fn Stopping.offer(edit self, knot: Int, anchor: Anchor, away: Place, play: F64) {
  offset = @places[knot] - anchor.among(@places)
  if offset.length() >= @nearest[knot] { return }
  @nearest[knot] = offset.length()
  @stops[knot] = Stop { anchor, away, gap: offset.dot(away) - play }
}

// Gives each knot's stop, but none for one that strains a seam at a full breath or as it pants.
pub fn harmless_stops(take knots: List<Knot>, neighbors: [List<Int>]) -> List<Stop?> {
  loop {
    var has_dropped = false
    for trial in panting.fine_trials {
      if drop_stops(edit knots, neighbors, trial.pose(knots)) { has_dropped = true }
    }

    if not has_dropped { return knots.map(knot => knot.stop) }
  }
}

// Drops the stops that push on an edge that's strained in this pose, and says if there were any.
fn drop_stops(edit knots: [Knot], neighbors: [List<Int>], places: [Place]) -> Bool {
  var suspects = strained_ends(knots, neighbors, places), has_dropped = false
  while suspects.pop() is some(i) {
    if knots[i].stitch is some(anchor) {
      for (corner, _) in anchor.shares() { suspects.push(corner) }
    } else if knots[i].stop is some(stop) and stop.overrun(places[i], places) > -rounding {
      knots[i].stop = none
      has_dropped = true
    }
  }

  has_dropped
}

// Both ends of each edge at a stitch that's clearly longer than easing would have left it.
fn strained_ends(knots: [Knot], neighbors: [List<Int>], places: [Place]) -> List<Int> {
  var ends = List<Int>()
  for i, knot in knots {
    if knot.stitch is none { continue }
    for other in neighbors[i] {
      limit = easing.longest_eased((knots[other].rest - knot.rest).length())
      if knots[other].part == knot.part and (places[other] - places[i]).length() > limit {
        ends.extend([i, other])
      }
    }
  }

  ends
}
