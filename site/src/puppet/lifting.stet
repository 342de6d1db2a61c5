// A piece bends gently over what it lies on, so it cuts through whatever bulges there. This lifts
// it until its face is clear all over. Its underside stays pressed in, so that it can be sewn.
import ../shape/plane { Point }
import ../shape/surface
import ./piece { Flank, Piece, Span }

// At least this share of the face's loft stands clear of other cloth.
const least_share = 0.5

// A face that's lower than this has so little to spare that it's probed between its spots.
const low_height = 12.0

const smoothing_rounds = 3

pub fn lift_clear(edit lying: Piece, others: [read Piece]) {
  var needs = List.filled(lying.places.size, 0.0)
  for other in others { probe(edit needs, lying, other, points_of(lying)) }
  lifts = smoothed(needs, lying)
  for i, edit at in lying.places { at.z += lying.flank.way() * lifts[i] }

  // The others can still poke up between its spots.
  needs.fill(0.0)
  between = points_between(lying)
  for other in others {
    probe(edit needs, lying, other, between)
    probe(edit needs, lying, other, points_of(other))
  }

  for i, edit at in lying.places { at.z += lying.flank.way() * needs[i] }
}

// Raises the need of the spots around each point to what the piece lacks there.
fn probe(edit needs: [F64], lying: Piece, other: Piece, points: [Point]) {
  for at in points {
    own = lying.span_at(at) else continue
    under = other.span_at(at) else continue
    room = lying.pillow.spots[own.front.triangle.a].room
    need = edge_height(room) + shortfall(own, lying.flank, under, other.flank)
    for anchor in [own.front, own.back] {
      for (corner, share) in anchor.shares() {
        if share > 0.0 { needs[corner] = max(needs[corner], need) }
      }
    }
  }
}

fn shortfall(own: Span, flank: Flank, other: Span, other_flank: Flank) -> F64 {
  wanted = least_share * (own.top - own.bottom) / 2.0
  on_top = wanted - (own.height_on(flank) - other.height_on(flank)) * flank.way()
  if other_flank.has_face_on(flank) { return on_top }

  // Nor may its underside come out through the face of a piece on the other flank.
  max(on_top, (other.middle() - own.height_on(other_flank)) * flank.way())
}

// How far an edge has to lie above other cloth, where the piece has this much room. A narrow piece
// can spare none of its width, though much more would lift it right off. A wide one's sides are so
// steep that only an edge that's sunk a little is sure to be caught by the seam.
fn edge_height(room: F64) -> F64 { (0.55 - 0.05 * room).clamp(-1.0, 0.15) }

// Spreads each need to the spots nearby, without lessening it.
fn smoothed(needs: [F64], lying: Piece) -> List<F64> {
  triangles = lying.pillow.surface.triangles
  var lifts: List<F64> = needs
  for _ in 0..smoothing_rounds {
    evened = surface.evened_out(lifts, triangles, (a, b, share) => a + (b - a) * share)
    lifts = List.filled_by(needs.size, i => max(needs[i], evened[i]))
  }

  lifts
}

fn points_of(cloth: Piece) -> List<Point> {
  cloth.pillow.spots.filter_map(spot => if spot.height >= 0.0 { spot.at } else { none })
}

// The middles of the edges that have a low end.
fn points_between(cloth: Piece) -> List<Point> {
  (spots, triangles) = (cloth.pillow.spots, cloth.pillow.surface.triangles)
  var middles = Set<(Int, Int)>()
  for triangle in triangles[..triangles.size / 2] {
    for (a, b) in triangle.edges() {
      if min(spots[a].height, spots[b].height) < low_height { middles.add((min(a, b), max(a, b))) }
    }
  }

  middles.map(((a, b)) => spots[a].at.mix(spots[b].at, 0.5))
}
