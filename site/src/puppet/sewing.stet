// Sews a pattern's pieces into one puppet. A seam runs wherever one piece's cloth goes into
// another.
import ../shape/pillow { Pillow }
import ./layering { Layer }
import ./pattern { Part }
import ./piece { Flank, Piece }
import ./rig { Anchor, Knot, Place, Ride, Stop }

const narrow_room = 8.0

// One piece's share of a puppet. Its knots begin at `start`, in the order of its pillow's spots.
pub data Panel { part: Int, flank: Flank, pillow: Frozen<Pillow>, start: Int }

pub fn Panel.end(self) -> Int { @start + @pillow.spots.size }

// The anchor is on one of the triangles of `host`, which is of another part that overlaps this one.
pub spec fn Panel.may_be_sewn_to(self, host: Panel, anchor: Anchor) -> Bool {
  host.overlaps(self) and host.bears(anchor)
}

pub spec fn Panel.overlaps(self, other: Panel) -> Bool {
  @part != other.part and @pillow.outline.overlaps(other.pillow.outline)
}

pub spec fn Panel.is_stiff(self, parts: [Part]) -> Bool {
  0 <= @part < parts.size and parts[@part].is_stiff
}

pub spec fn Panel.has_stitch(self, knots: [Knot]) -> Bool {
  any i in @start..@start + @pillow.spots.size { knots[i].stitch is not none }
}

pub spec fn Panel.bears(self, anchor: Anchor) -> Bool {
  any it in @pillow.surface.triangles {
    anchor.triangle.a == @start + it.a
      and anchor.triangle.b == @start + it.b
      and anchor.triangle.c == @start + it.c
  }
}

// A part is known here by its position in the pattern. `seams` has the pairs of parts that are sewn
// together, and `breathing` has the parts that breath reaches.
pub type Puppet {
  pub readonly knots: List<Knot> = [],
  pub readonly panels: List<Panel> = [],
  seams: Set<(Int, Int)> = Set(),
  pub readonly breathing: Set<Int> = Set(),
}
  // The panels share out the knots, in order.
  claim every at, panel in @panels { panel.start == knots_before(at, @panels) }
  claim @knots.size == knots_before(@panels.size, @panels)
  claim every panel in @panels {
    0 <= panel.start and panel.start + panel.pillow.spots.size <= @knots.size
  }
  claim every later, panel in @panels {
    every earlier in @panels[..later] { earlier.start + earlier.pillow.spots.size <= panel.start }
  }
  // Every stitch is on a real triangle of another part, which overlaps its own.
  claim every at, panel in @panels {
    every i in panel.start..panel.start + panel.pillow.spots.size {
      if @knots[i].stitch is some(anchor) {
        any host in 0..at { panel.may_be_sewn_to(@panels[host], anchor) }
      }
    }
  }
  // A stitch comes after the knots that it's sewn to.
  claim every i, knot in @knots {
    if knot.stitch is some(anchor) { anchor.is_before(i) }
  }
  // A panel is left unsewn only if nothing from there on overlaps anything before it.
  claim every later, panel in @panels {
    every earlier in 0..later {
      if @panels[earlier].overlaps(panel) {
        every between in earlier + 1..=later { @panels[between].has_stitch(@knots) }
      }
    }
  }

spec fn knots_before(at: Int, panels: [Panel]) -> Int {
  if at == 0 { 0 } else { panels[at - 1].start + panels[at - 1].pillow.spots.size }
}

pub fn Puppet.new() -> Puppet { Puppet {} }

// Lets the breath reach a knot. Other modules can only change how knots move, so the stitches stay.
pub fn Puppet.give_breath(edit self, knot: Int, all_cloth_swell: Place, delay: F64) {
  claim identical(@panels, old @panels)
  claim every i, before in old @knots {
    identical(@knots[i], if i == knot { Knot { ..before, all_cloth_swell, delay } } else { before })
  }

  @knots[knot].all_cloth_swell = all_cloth_swell
  @knots[knot].delay = delay
  @breathing.add(@knots[knot].part)
}

pub fn Puppet.give_rides(edit self, rides: [Ride]) {
  claim identical(@panels, old @panels) and identical(@breathing, old @breathing)
  claim every i, before in old @knots { identical(@knots[i], Knot { ..before, ride: rides[i] }) }

  for i, edit knot in @knots { knot.ride = rides[i] }
}

pub fn Puppet.give_stops(edit self, stops: [Stop?]) {
  claim identical(@panels, old @panels)
  claim every i, before in old @knots { identical(@knots[i], Knot { ..before, stop: stops[i] }) }

  for i, edit knot in @knots { knot.stop = stops[i] }
}

pub fn Puppet.breathe_less(edit self) {
  claim identical(@panels, old @panels)
  claim every i, before in old @knots { identical(@knots[i], before.shallower()) }

  for edit knot in @knots { knot = knot.shallower() }
}

// The panel as it lies with the breath out.
pub fn Puppet.piece_of(self, panel: Panel) -> Piece {
  places = @knots[panel.start..panel.end()].map(knot => knot.rest)
  Piece(panel.part, panel.flank, panel.pillow, places)
}

// For each knot, those that cloth or thread joins to it.
pub fn Puppet.neighbors(self) -> List<List<Int>> {
  var neighbors = List.filled(@knots.size, List<Int>())
  for panel in @panels {
    for triangle in panel.pillow.surface.triangles {
      for (from, to) in triangle.shifted(panel.start).edges() { neighbors[from].push(to) }
    }
  }

  for i, knot in @knots {
    anchor = knot.stitch else continue
    for (corner, _) in anchor.triangle.edges() {
      neighbors[i].push(corner)
      neighbors[corner].push(i)
    }
  }

  neighbors
}

pub fn Puppet.are_sewn(self, a: Int, b: Int) -> Bool { @seams.has((a, b)) or @seams.has((b, a)) }

// The anchor is on the layer `host`. The knot has to move by `pull` to reach it.
data Stitch { host: Int, anchor: Anchor, pull: F64 }

// Every part has a panel, and every panel is its part's pillow.
pub spec fn are_cut_from(panels: [Panel], parts: [Part]) -> Bool {
  has_every_part = every part in 0..parts.size {
    any panel in panels { panel.part == part }
  }

  has_every_part and every panel in panels {
    0 <= panel.part < parts.size and identical(panel.pillow, parts[panel.part].pillow)
  }
}

pub fn sew(parts: [Part]) -> Puppet {
  claim are_cut_from(result.panels, parts)
  claim every knot in result.knots { knot.ride is none }

  layers = layering.lay_out(parts)
  var puppet = Puppet()
  for at, layer in layers {
    invariant puppet.panels.size == at
    invariant every i, panel in puppet.panels {
      panel.part == layers[i].piece.part and identical(panel.pillow, layers[i].piece.pillow)
    }

    invariant every i, panel in puppet.panels {
      layers[i].hosts.is_empty() or panel.has_stitch(puppet.knots)
    }

    puppet.add(layer.piece, parts[layer.piece.part], stitches_for(layer, layers))
  }

  puppet
}

fn Puppet.add(edit self, added: Piece, part: Part, stitches: Map<Int, Stitch>) {
  proved require every spot, stitch in stitches {
    0 <= spot < added.pillow.spots.size
      and 0 <= stitch.host < @panels.size
      and @panels[stitch.host].part != added.part
      and @panels[stitch.host].pillow.outline.overlaps(added.pillow.outline)
      and @panels[stitch.host].pillow.surface.triangles.has(stitch.anchor.triangle)
  }

  proved require every earlier, panel in @panels {
    if panel.part != added.part and panel.pillow.outline.overlaps(added.pillow.outline) {
      stitches.size > 0
        and every between in earlier + 1..@panels.size { @panels[between].has_stitch(@knots) }
    }
  }

  claim identical(
    @panels,
    old @panels + [
      Panel { part: added.part, flank: added.flank, pillow: added.pillow, start: old @knots.size },
    ],
  )
  claim every panel in old @panels {
    if panel.has_stitch(old @knots) { panel.has_stitch(@knots) }
  }

  claim every i, knot in @knots {
    knot.ride is none or (i < old @knots.size and (old @knots)[i].ride is not none)
  }

  claim stitches.size == 0 or @panels[@panels.size - 1].has_stitch(@knots)

  start = @knots.size
  @panels.push(Panel { part: added.part, flank: added.flank, pillow: added.pillow, start })
  for i, spot in added.pillow.spots {
    loft = spot.height * part.stuffing.plumpness
    @knots.push(Knot { part: added.part, rest: added.places[i], loft })
  }

  places = @knots.map(knot => knot.rest)
  for i, stitch in stitches {
    host = @panels[stitch.host]
    anchor = stitch.anchor.shifted(host.start)
    @knots[start + i].rest = anchor.among(places)
    @knots[start + i].stitch = anchor
    @seams.add((added.part, host.part))
  }
}

// The stitches that hold a piece to its hosts, by the number of the spot that each goes through.
fn stitches_for(layer: Layer, layers: [Layer]) -> Map<Int, Stitch> {
  // A piece that rests on others is never left unsewn.
  claim layer.hosts.is_empty() or result.size > 0
  claim every spot, stitch in result {
    0 <= spot < layer.piece.places.size
      and layer.hosts.has(stitch.host)
      and layers[stitch.host].piece.bears(stitch.anchor)
  }

  var stitches = Map<Int, Stitch>()
  for host in layer.hosts {
    is_shared = layers.count(it => it.piece.part == layer.piece.part and it.hosts.has(host)) > 1
    sew_seam(edit stitches, layer.piece, host, layers[host].piece, is_shared)
  }

  // A host's tip can poke in between the piece's spots, so that no edge is found going into it.
  for host in layer.hosts {
    onto = layers[host].piece
    if stitches.any((_, it) => it.host == host) or not layer.piece.crosses(onto) { continue }
    (spot, stitch) = tack(layer.piece, host, onto, stitches)
    stitches[spot] = stitch
  }

  if stitches.size == 0 and layer.hosts.first() is some(host) {
    (spot, stitch) = tack(layer.piece, host, layers[host].piece, stitches)
    stitches[spot] = stitch
  }

  stitches
}

// Wherever an edge of the piece goes into the host, its nearer end is sewn to that point. If the
// host `is_shared` by the halves of a pair, each keeps to its own face and off the rim. Otherwise
// stiff halves would hold the same scrap of cloth, and couldn't part.
fn sew_seam(edit stitches: Map<Int, Stitch>, sewn: Piece, host: Int, onto: Piece, is_shared: Bool) {
  claim every spot, stitch in stitches {
    identical((old stitches).get(spot), some(stitch))
      or (0 <= spot < sewn.places.size and stitch.host == host and onto.bears(stitch.anchor))
  }

  around = sewn.places.map(at => onto.cloth_around(at))
  for triangle in sewn.pillow.surface.triangles {
    for (inner, outer) in triangle.edges() {
      if around[outer] is not none { continue }
      nearest = around[inner] else continue
      (inside, outside) = (sewn.places[inner], sewn.places[outer])
      anchor = crossing(onto, inside, outside) else nearest
      if is_shared and not onto.is_on_face(anchor, sewn.flank) { continue }
      at = anchor.among(onto.places)
      is_nearer = (at - inside).length() < (at - outside).length()
      spot = if is_nearer or is_narrow_edge(sewn, outer) { inner } else { outer }
      pull = (at - sewn.places[spot]).length()
      if stitches.get(spot) is some(earlier) and earlier.pull <= pull { continue }
      stitches[spot] = Stitch { host, anchor, pull }
    }
  }
}

// A narrow piece that lies on another has no width to lose, so its outline isn't drawn in.
fn is_narrow_edge(sewn: Piece, spot: Int) -> Bool {
  sewn.flank != :center
    and spot < sewn.pillow.outline.corners.size
    and sewn.pillow.spots[spot].room < narrow_room
}

// Halves the edge again and again. Returns none if the crossing is right by its inner end.
fn crossing(onto: Piece, inside: Place, outside: Place) -> Anchor? {
  claim if result is some(anchor) { onto.bears(anchor) }

  var inner = inside, outer = outside
  var found: Anchor? = none
  for _ in 0..10 {
    middle = inner.mix(outer, 0.5)
    if onto.cloth_around(middle) is some(anchor) {
      inner = middle
      found = anchor
    } else {
      outer = middle
    }
  }

  found
}

// Two pieces may barely touch, or one may be buried in the other. They then get a single stitch,
// where they're closest. It goes through a spot that has no stitch yet, if there is one.
fn tack(sewn: Piece, host: Int, onto: Piece, stitches: Map<Int, Stitch>) -> (Int, Stitch) {
  claim 0 <= result.0 < sewn.places.size and result.1.host == host and onto.bears(result.1.anchor)

  var closest: (Int, Int)? = none, least_squared = F64.infinity()
  for i, at in sewn.places {
    if stitches.has(i) and stitches.size < sewn.places.size { continue }
    for j, other in onto.places {
      squared = (other - at).length_squared()
      if squared < least_squared {
        least_squared = squared
        closest = (i, j)
      }
    }
  }

  (spot, corner) = closest else panic("a piece has places")
  (spot, Stitch { host, anchor: onto.anchor_at(corner), pull: least_squared.sqrt() })
}
