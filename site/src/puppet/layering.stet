// Lays the parts of a pattern against each other, in depth. A piece rests on its hosts, which are
// the pieces before it that it overlaps.
import ../shape/plane { Point }
import ./lifting
import ./pattern { Part, Side }
import ./piece { Flank, Piece, Span }
import ./rig

// The shape of what's under a piece is judged from about this many points.
const most_soundings = 150

// A piece that lies on another is pressed in this far, until lifting brings its face clear.
const sinking = 1.0

pub data Layer { piece: Piece, hosts: List<Int> }

// Each piece is its own part's pillow, with a place for each spot.
pub spec fn is_cut_from(cut: Piece, parts: [Part]) -> Bool {
  0 <= cut.part < parts.size
    and identical(cut.pillow, parts[cut.part].pillow)
    and cut.places.size == cut.pillow.spots.size
}

// Whether these are two different parts, whose outlines overlap.
pub fn overlap(parts: [Part], a: Int, b: Int) -> Bool {
  a != b and parts[a].pillow.outline.overlaps(parts[b].pillow.outline)
}

// Each of `hosts` is one of the first `count` layers, and overlaps the part.
pub spec fn are_under(hosts: [Int], part: Int, count: Int, layers: [Layer], parts: [Part]) -> Bool {
  every host in hosts {
    0 <= host < count and overlap(parts, layers[host].piece.part, part)
  }
}

// A layer with no host begins a new cluster. Of the first `count` layers, the part overlaps only
// some of the last cluster.
pub spec fn is_in_last_cluster(part: Int, count: Int, layers: [Layer], parts: [Part]) -> Bool {
  every first in 0..count {
    every earlier in 0..first {
      not (layers[first].hosts.is_empty() and overlap(parts, layers[earlier].piece.part, part))
    }
  }
}

pub spec fn is_stacked(layers: [Layer], parts: [Part]) -> Bool {
  every at, layer in layers {
    is_cut_from(layer.piece, parts)
      and are_under(layer.hosts, layer.piece.part, at, layers, parts)
      and is_in_last_cluster(layer.piece.part, at + 1, layers, parts)
  }
}

pub fn lay_out(parts: [Part]) -> List<Layer> {
  claim every index in 0..parts.size {
    any layer in result { layer.piece.part == index }
  }

  claim is_stacked(result, parts)

  var waiting = List.filled_by(parts.size, i => Int(i))
  turns = waiting.map(i => turn_of(i, parts))
  waiting.sort_by(i => (turns[i], -parts[i].room()))

  var layers = List<Layer>(), under = List.filled(parts.size, List<Int>())
  while not waiting.is_empty() {
    invariant is_stacked(layers, parts)
    invariant under.size == parts.size and every i in waiting { 0 <= i < parts.size }
    invariant every i in 0..parts.size {
      waiting.has(i) or any layer in layers { layer.piece.part == i }
    }

    invariant every i in waiting { are_under(under[i], i, layers.size, layers, parts) }
    invariant every i in waiting { is_in_last_cluster(i, layers.size, layers, parts) }
    invariant every i in waiting {
      every layer in layers {
        if overlap(parts, layer.piece.part, i) { not under[i].is_empty() }
      }
    }

    index = waiting.remove(waiting.find_where(i => not under[i].is_empty()) else 0)
    added = layers_for(index, parts[index], under[index], layers)
    positions = List.filled_by(added.size, i => layers.size + i)
    layers.append(added)
    under = List.filled_by(parts.size, i => {
      if waiting.has(i) and overlap(parts, index, i) { under[i] + positions } else { under[i] }
    })
  }

  layers
}

// Parts that are in line go first, and then the rest as they were drawn. But one that's within a
// later part waits for that one's turn, or it would be buried under it.
fn turn_of(index: Int, parts: [Part]) -> Int {
  if parts[index].side == :middle { return -1 }
  around = parts.find_last_where(other => other.side != :middle and parts[index].is_within([other]))
  max(index, around else index)
}

fn layers_for(index: Int, part: Part, under: [Int], layers: [Layer]) -> List<Layer> {
  claim if under.is_empty() { result.size == 1 } else { result.size > 0 }
  claim every layer in result {
    layer.piece.part == index
      and identical(layer.piece.pillow, part.pillow)
      and layer.piece.places.size == part.pillow.spots.size
  }

  claim every layer in result { layer.hosts.is_empty() == under.is_empty() }
  claim every layer in result {
    every host in layer.hosts { under.has(host) }
  }

  flanks_of(part.side, under.map(i => layers[i].piece.flank)).map(flank => {
    alongside =
      under.filter(i => layers[i].piece.flank == flank or layers[i].piece.flank == :center)
    bed: List<Int> = if alongside.is_empty() or flank == :center { under } else { alongside }
    soundings = if flank == :center { [] } else { sound(part, flank, bed, layers) }
    places = part.pillow.spots.map(spot => {
      base = drape(soundings, spot.at, (0.2 + part.stuffing.plumpness) * part.room() + 8.0)
      rig.place(spot.at.x, spot.at.y, base + spot.height * part.stuffing.plumpness)
    })

    var laid = Piece(index, flank, part.pillow, places)
    if flank != :center and part.side != :middle {
      met: List<read Piece> = under.map(i => layers[i].piece)
      lifting.lift_clear(edit laid, met)
    }

    // It's sewn to the other flank's pieces too, if it runs into them. But it isn't sewn to both
    // halves of a pair, since they'd pull it open as the breath parts them.
    hosts = bed + under.filter(i => bed.all(j => layers[j].piece.part != layers[i].piece.part))
    Layer { piece: laid, hosts }
  })
}

// A part that's in line follows what it's on, so a foot on a pair of legs makes a pair of feet.
fn flanks_of(side: Side, under: [Flank]) -> List<Flank> {
  if under.is_empty() { return [:center] }
  match side {
    :middle => if under.has(:center) { [:center] } else { Flank.all.filter(it => under.has(it)) }
    :front => [:near]
    :back => [:far]
    :both => [:near, :far]
  }
}

// The height that a piece's middle would have at one point, if it followed its hosts exactly.
data Sounding { at: Point, height: F64 }

fn sound(part: Part, flank: Flank, hosts: [Int], layers: [Layer]) -> List<Sounding> {
  soundings = part.pillow.spots.filter_map(spot => {
    spans = hosts.filter_map(i => layers[i].piece.span_at(spot.at))
    heights = spans.map(span => resting_height(span, part.side, flank))
    Sounding { at: spot.at, height: try if flank == :near { heights.max() } else { heights.min() } }
  })

  if soundings.is_empty() { return hosts.map(i => sound_rim(part, layers[i].piece)) }
  stride = soundings.size / most_soundings + 1
  List.filled_by(soundings.size / stride, i => soundings[i * stride])
}

// A host's tip can reach in between a part's spots. The part then lies level with that tip.
fn sound_rim(part: Part, host: Piece) -> Sounding {
  rim = host.places[..host.pillow.outline.corners.size]
  ring = part.pillow.outline.corners
  tip = rim.max_by(at => plane.clearance(ring, at.xy())) else panic("an outline has corners")
  Sounding { at: tip.xy(), height: tip.z }
}

fn resting_height(span: Span, side: Side, flank: Flank) -> F64 {
  if side == :middle { span.middle() } else { span.height_on(flank) - sinking * flank.way() }
}

// Blends the soundings, with the nearest counting most, so that a piece bends gently over its hosts
// and carries on past their edges. A greater `stiffness` bridges wider dips.
fn drape(soundings: [Sounding], at: Point, stiffness: F64) -> F64 {
  if soundings.is_empty() { return 0.0 }
  var total = 0.0, total_weight = 0.0
  for sounding in soundings {
    spread = (sounding.at - at).length_squared() + stiffness * stiffness
    weight = 1.0 / (spread * spread * spread)
    total += sounding.height * weight
    total_weight += weight
  }

  total / total_weight
}
