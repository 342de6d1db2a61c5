// Sews a pattern's pieces into one puppet. A seam runs wherever one piece's cloth goes into
// another.
import ../shape/pillow { Pillow }
import ../shape/surface { Triangle }
import ./layering { Layer }
import ./pattern { Part }
import ./piece { Piece }
import ./rig { Anchor, Knot, Place }

// One piece's share of a puppet. Its knots begin at `start`, in the order of its pillow's spots.
pub data Panel { part: Int, pillow: Frozen<Pillow>, start: Int }

pub fn Panel.end(self) -> Int { @start + @pillow.spots.size }

// A part is known here by its position in the pattern. `seams` has the pairs of parts that are sewn
// together, and `breathing` has the parts that breath reaches.
pub data Puppet {
  knots: List<Knot> = [],
  panels: List<Panel> = [],
  seams: Set<(Int, Int)> = Set(),
  breathing: Set<Int> = Set(),
}

pub fn Puppet.are_sewn(self, a: Int, b: Int) -> Bool { @seams.has((a, b)) or @seams.has((b, a)) }

// The anchor is on the layer `host`. The knot has to move by `pull` to reach it.
data Stitch { host: Int, anchor: Anchor, pull: F64 }

pub fn sew(parts: [Part]) -> Puppet {
  layers = layering.lay_out(parts)
  var puppet = Puppet {}
  for layer in layers {
    puppet.add(layer.piece, parts[layer.piece.part], stitches_for(layer, layers))
  }

  puppet
}

fn Puppet.add(edit self, added: Piece, part: Part, stitches: Map<Int, Stitch>) {
  start = @knots.size
  @panels.push(Panel { part: added.part, pillow: added.pillow, start })
  for i, spot in added.pillow.spots {
    loft = spot.height * part.stuffing.plumpness
    @knots.push(Knot { part: added.part, rest: added.places[i], loft })
  }

  places = @knots.map(knot => knot.rest)
  for i, stitch in stitches {
    host = @panels[stitch.host]
    anchor = Anchor { ..stitch.anchor, triangle: stitch.anchor.triangle.shifted(host.start) }
    @knots[start + i].rest = anchor.among(places)
    @knots[start + i].stitch = anchor
    @seams.add((added.part, host.part))
  }
}

// The stitches that hold a piece to its hosts, by the number of the spot that each goes through.
fn stitches_for(layer: Layer, layers: [Layer]) -> Map<Int, Stitch> {
  // A piece that rests on others is never left unsewn.
  claim layer.hosts.is_empty() or result.size > 0

  var stitches = Map<Int, Stitch>()
  for host in layer.hosts {
    sew_seam(edit stitches, layer.piece, host, layers[host].piece)
  }

  if stitches.size == 0 and layer.hosts.first() is some(host) {
    (spot, stitch) = tack(layer.piece, host, layers[host].piece)
    stitches[spot] = stitch
  }

  stitches
}

// Wherever an edge of the piece goes into the host, its nearer end is sewn to that point.
fn sew_seam(edit stitches: Map<Int, Stitch>, sewn: Piece, host: Int, onto: Piece) {
  around = sewn.places.map(at => onto.cloth_around(at))
  for triangle in sewn.pillow.surface.triangles {
    for (inner, outer) in triangle.edges() {
      if around[outer] is not none { continue }
      nearest = around[inner] else continue
      (inside, outside) = (sewn.places[inner], sewn.places[outer])
      anchor = crossing(onto, inside, outside) else nearest
      at = anchor.among(onto.places)
      spot = if (at - inside).length() < (at - outside).length() { inner } else { outer }
      pull = (at - sewn.places[spot]).length()
      if stitches.get(spot) is some(earlier) and earlier.pull <= pull { continue }
      stitches[spot] = Stitch { host, anchor, pull }
    }
  }
}

// Halves the edge again and again. Returns none if the crossing is right by its inner end.
fn crossing(onto: Piece, inside: Place, outside: Place) -> Anchor? {
  var inner = inside, outer = outside
  var found: Anchor? = none
  for _ in 0..10 {
    middle = inner.mix(outer, 0.5)
    if onto.cloth_around(middle) is some(anchor) {
      inner = middle
      found = anchor
    } else {
      outer = middle
    }
  }

  found
}

// Two pieces may barely touch, or one may be buried in the other. They then get a single stitch,
// where they're closest.
fn tack(sewn: Piece, host: Int, onto: Piece) -> (Int, Stitch) {
  var closest = (0, 0), least_squared = F64.infinity()
  for i, at in sewn.places {
    for j, other in onto.places {
      squared = (other - at).length_squared()
      if squared < least_squared {
        least_squared = squared
        closest = (i, j)
      }
    }
  }

  (spot, a) = closest
  anchor = Anchor { triangle: Triangle { a, b: a, c: a }, along: 0.0, across: 0.0 }
  (spot, Stitch { host, anchor, pull: least_squared.sqrt() })
}
