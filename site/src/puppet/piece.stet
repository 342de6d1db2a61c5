// A piece is one pillow in its place in the puppet. A part makes one piece, or two for a pair.
import ../shape/pillow { Pillow }
import ../shape/plane { Bounds, Point, turn }
import ../shape/surface { Triangle }
import ./rig { Anchor, Place }

const cell_size = 16.0

// Which flank of the puppet a piece is on.
pub type Flank = center | near | far

// The way that z runs, going out from the puppet on this flank.
pub table Flank.way(self) -> F64 {
  :center => 0.0
  :near   => 1.0
  :far    => -1.0
}

// Whether a piece that's here has a face on that flank. One in the center has a face on both.
pub fn Flank.has_face_on(self, flank: Flank) -> Bool { self == flank or self == :center }

// There's a place for each of the pillow's spots. `cells` divides the table into squares, and lists
// the triangles of the front that may be in each.
pub data Piece {
  part: Int,
  flank: Flank,
  pillow: Frozen<Pillow>,
  places: List<Place>,
  cells: Map<Int, List<Int>>,
}

// The two sheets of a piece over one point of the table, and how high each of them is there.
pub data Span { front: Anchor, back: Anchor, top: F64, bottom: F64 }

// The height of the sheet that faces this flank.
pub fn Span.height_on(self, flank: Flank) -> F64 {
  if flank == :far { @bottom } else { @top }
}

pub fn Span.anchor_on(self, flank: Flank) -> Anchor {
  if flank == :far { @back } else { @front }
}

pub fn Span.middle(self) -> F64 { (@top + @bottom) / 2.0 }

pub fn Piece.new(
  part: Int,
  flank: Flank,
  take shape: Frozen<Pillow>,
  take places: List<Place>,
) -> Piece {
  var cells = Map<Int, List<Int>>()
  triangles = shape.surface.triangles
  for index, it in triangles[..triangles.size / 2] {
    bounds = Bounds.of([shape.spots[it.a].at, shape.spots[it.b].at, shape.spots[it.c].at])
    for row in band(bounds.low.y)..=band(bounds.high.y) {
      for column in band(bounds.low.x)..=band(bounds.high.x) {
        cells.get_or_insert(cell(column, row), []).push(index)
      }
    }
  }

  Piece { part, flank, pillow: shape, places, cells }
}

pub spec fn Piece.bears(self, anchor: Anchor) -> Bool {
  @pillow.surface.triangles.has(anchor.triangle)
}

// The point of the cloth that's right at one of its spots.
pub fn Piece.anchor_at(self, spot: Int) -> Anchor {
  claim @bears(result)

  triangle =
    @pillow.surface.triangles.first_where(it => it.has(spot)) else panic("every spot is a corner")
  Anchor {
    triangle,
    along: if spot == triangle.a { 0.0 } else { 1.0 },
    across: if spot == triangle.c { 1.0 } else { 0.0 },
  }
}

pub fn Piece.span_at(self, at: Point) -> Span? {
  claim if result is some(span) { @bears(span.front) and @bears(span.back) }

  triangles = @pillow.surface.triangles
  for index in try @cells.get(cell(band(at.x), band(at.y))) {
    front = @anchor_in(triangles[index], at) else continue

    // The back's triangles run the other way round.
    twin = triangles[index + triangles.size / 2]
    back = Anchor { triangle: twin, along: front.along, across: 1.0 - front.across }
    return Span { top: front.among(@places).z, bottom: back.among(@places).z, front, back }
  }

  none
}

// If the place is inside this piece, returns the point of its cloth that's just over or under it.
pub fn Piece.cloth_around(self, at: Place) -> Anchor? {
  claim if result is some(anchor) { @bears(anchor) }

  span = try @span_at(at.xy())
  if at.z < span.bottom or at.z > span.top { return none }
  if span.top - at.z <= at.z - span.bottom { span.front } else { span.back }
}

// Whether the anchor's whole triangle is on the sheet that faces this flank, and off the rim.
pub fn Piece.is_on_face(self, anchor: Anchor, flank: Flank) -> Bool {
  anchor.shares().all(((corner, _)) => @pillow.spots[corner].height * flank.way() > 0.0)
}

// Whether either piece is partly inside the other.
pub fn Piece.crosses(self, other: Piece) -> Bool { @holds_some(other) or other.holds_some(self) }

fn Piece.holds_some(self, other: Piece) -> Bool {
  0 < other.places.count(at => @cloth_around(at) is not none) < other.places.size
}

fn Piece.anchor_in(self, triangle: Triangle, at: Point) -> Anchor? {
  spots = @pillow.spots
  (a, b, c) = (spots[triangle.a].at, spots[triangle.b].at, spots[triangle.c].at)
  (near_a, near_b, near_c) = (turn(b, c, at), turn(c, a, at), turn(a, b, at))
  if near_a < 0.0 or near_b < 0.0 or near_c < 0.0 { return none }
  far = near_b + near_c
  Anchor {
    triangle,
    along: far / (near_a + far),
    across: if far > 0.0 { near_c / far } else { 0.0 },
  }
}

fn band(coordinate: F64) -> Int { (coordinate / cell_size).to_int_clamped(0, 999) }

fn cell(column: Int, row: Int) -> Int { row * 1000 + column }
