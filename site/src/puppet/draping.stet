// Puts flat pieces in their places, in depth. Each is draped over those that are there already.
import ../shape/plane { Point }
import ./lifting
import ./ordering { Stacks }
import ./pattern { Part, Side, overlap }
import ./piece { Flank, Piece, Span }
import ./rig { Place }

// The shape of what's under a piece is judged from about this many points.
const most_soundings = 150

// A piece that lies on another is pressed in this far, until lifting brings its face clear.
const sinking = 1.0

// The pieces come in the order that they're sewn. This gives the places of each.
pub fn draped(take pieces: List<Piece>, parts: [Part], stacks: Stacks) -> List<List<Place>> {
  order = ordering.draping_order(pieces, stacks)
  for turn, at in order {
    own = copy pieces[at]
    met: List<read Piece> = order[..turn]
      .filter(i => own.flank != :center and overlap(parts, own.part, pieces[i].part))
      .map(i => pieces[i])
    pieces[at] = laid_on(met, own, parts[own.part], stacks)
  }

  pieces.map(it => it.places)
}

// `met` has the pieces that it overlaps, of those that are in place.
fn laid_on(met: [read Piece], take own: Piece, part: Part, stacks: Stacks) -> Piece {
  flank = own.flank
  var bed = met.filter(it => it.flank.has_face_on(flank))
  if bed.is_empty() {
    bed = met.filter(it => not stacks.lies_on(it.part, own.part, it.flank))
  }

  soundings = sound(part, flank, bed)
  plumpness = part.stuffing.plumpness

  // With nothing to lie on, the halves of a pair lie against each other.
  apart = if part.side == :both { flank.way() * plumpness * part.pillow.room() / 2.0 } else { 0.0 }
  for i, spot in part.pillow.spots {
    base = if bed.is_empty() {
      apart
    } else {
      drape(soundings, spot.at, (0.2 + plumpness) * part.pillow.room() + 8.0)
    }

    own.places[i].z = base + spot.height * plumpness
  }

  if ordering.is_overlay(flank, part.side) { lifting.lift_clear(edit own, met) }
  own
}

// The height that a piece's middle would have at one point, if it followed its bed exactly.
data Sounding { at: Point, height: F64 }

fn sound(part: Part, flank: Flank, bed: [read Piece]) -> List<Sounding> {
  soundings = part.pillow.spots.filter_map(spot => {
    spans = bed.filter_map(it => it.span_at(spot.at))
    heights = spans.map(span => resting_height(span, part.side, flank))
    Sounding { at: spot.at, height: try if flank == :near { heights.max() } else { heights.min() } }
  })

  if soundings.is_empty() { return bed.map(it => sound_rim(part, it)) }
  stride = soundings.size / most_soundings + 1
  List.filled_by(soundings.size / stride, i => soundings[i * stride])
}

// A host's tip can reach in between a part's spots. The part then lies level with that tip.
fn sound_rim(part: Part, host: Piece) -> Sounding {
  rim = host.places[..host.pillow.outline.corners.size]
  ring = part.pillow.outline.corners
  tip = rim.max_by(at => plane.clearance(ring, at.xy())) else panic("an outline has corners")
  Sounding { at: tip.xy(), height: tip.z }
}

fn resting_height(span: Span, side: Side, flank: Flank) -> F64 {
  if side == :middle { span.middle() } else { span.height_on(flank) - sinking * flank.way() }
}

// Blends the soundings, with the nearest counting most, so that a piece bends gently over its hosts
// and carries on past their edges. A greater `stiffness` bridges wider dips.
fn drape(soundings: [Sounding], at: Point, stiffness: F64) -> F64 {
  var total = 0.0, total_weight = 0.0
  for sounding in soundings {
    spread = (sounding.at - at).length_squared() + stiffness * stiffness
    weight = 1.0 / (spread * spread * spread)
    total += sounding.height * weight
    total_weight += weight
  }

  total / total_weight
}
