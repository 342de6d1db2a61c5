// The pattern is what the maker has drawn and chosen: the parts, and which of them is the chest.
import json { Json }
import ../shape/outline { Outline }
import ../shape/pillow { Pillow }
import ../shape/plane { Point }

// A larger puppet than this would be slow to sew, and its breathing would stutter. There are enough
// spots to cover the whole table twice.
const most_parts = 24
const most_spots = 18_000

pub table Cloth | label: Str {
  slate         | "Slate felt"
  rose          | "Rose dots"
  mustard       | "Mustard cord"
  teal          | "Teal ticking"
  gingham       | "Red gingham"
  moss          | "Moss felt"
  linen         | "Linen"
  jet           | "Black satin"
}

pub Cloth is Json

// Where a part lies against the ones that it overlaps.
pub table Side | label: Str {
  middle       | "In line"
  front        | "In front"
  back         | "Behind"
  both         | "A pair"
}

pub Side is Json

// A part with a plumpness of 1 is as thick as it's wide.
pub table Stuffing | label: Str | plumpness: F64 {
  thin             | "Thin"     | 0.3
  soft             | "Soft"     | 0.6
  plump            | "Plump"    | 0.9
}

pub Stuffing is Json

pub data NoCloth {}

pub data Part {
  key id: Int,
  name: Text,
  pillow: Frozen<Pillow>,
  cloth: Cloth = :slate,
  side: Side = :middle,
  stuffing: Stuffing = :plump,
  is_stiff: Bool = false,
}

pub fn Part.title(self) -> Text {
  if @name.is_blank() { "Part {@id}" } else { @name.trim() }
}

// `picked` is the id of the part that the maker chose as the chest, if they've chosen one.
pub data Pattern { parts: List<Part> = [], picked: Int? = none }

// The chest's position among the parts.
pub fn Pattern.chest(self) -> Int? {
  spec has_pick = any part in @parts { @picked == part.id }
  claim (result is none) == @parts.is_empty()
  claim if result is some(at) { 0 <= at < @parts.size }
  claim if result is some(at) and has_pick { @picked == @parts[at].id }
  claim if result is some(at) and not has_pick {
    chest_radius = @parts[at].pillow.middle.largest.radius
    not any part in @parts { part.pillow.middle.largest.radius > chest_radius }
  }

  // Of two parts that are just as roomy, the first is the chest.
  claim if result is some(at) and not has_pick {
    chest_radius = @parts[at].pillow.middle.largest.radius
    not any part in @parts[..at] { part.pillow.middle.largest.radius >= chest_radius }
  }

  if @parts.is_empty() { return none }
  if @parts.find_where(part => @picked == part.id) is some(at) { return at }
  var roomiest = 0
  for at, part in @parts {
    if part.pillow.room() > @parts[roomiest].pillow.room() { roomiest = at }
  }

  roomiest
}

// Adds a part, unburies any part that needs it, and returns the new one's id.
pub fn Pattern.add(edit self, take outline: Outline, cloth: Cloth) -> ignorable Int fails NoCloth {
  spec pillow = Frozen.of(Pillow.inflate(old outline))
  spec placed = old @parts + [Part { id: old @next_id(), name: "", pillow, cloth }]
  claim fails == needs_too_much(placed)
  claim if fails { identical(self, old self) } else { is_unburied(@parts, placed, old @parts) }
  claim @picked == old @picked

  id = @next_id()
  @change_to(@parts + [Part { id, name: "", pillow: Frozen.of(Pillow.inflate(outline)), cloth }])
  id
}

fn Pattern.next_id(self) -> Int { (@parts.map(part => part.id).max() else 0) + 1 }

// Moves the part at this position, and unburies any part that needs it. It's never refused.
pub fn Pattern.move(edit self, index: Int, offset: Point) {
  // Nothing changes but where that part lies, and the side and stuffing of those it would bury.
  spec placed = (old @parts).with_item_at(index, (old @parts)[index].moved(offset))
  claim is_unburied(@parts, placed, old @parts)
  claim @parts.size == old @parts.size and @picked == old @picked

  var next = copy @parts
  next[index] = next[index].moved(offset)
  @parts = unburied(next, @parts)
}

// Gives the part at this position another outline, and unburies any part that needs it.
pub fn Pattern.recut(edit self, index: Int, take outline: Outline) fails NoCloth {
  spec recut = Part { ..(old @parts)[index], pillow: Frozen.of(Pillow.inflate(old outline)) }
  spec placed = (old @parts).with_item_at(index, recut)
  claim fails == needs_too_much(placed)
  claim if fails { identical(self, old self) } else { is_unburied(@parts, placed, old @parts) }
  claim if succeeds { identical(@parts[index].pillow.outline, old outline) }

  // Whatever happens, no other part's outline changes, and the maker loses no name, cloth or pick.
  claim @parts.size == old @parts.size and @picked == old @picked
  claim every at, before in old @parts {
    part = @parts[at]
    (part.id, part.name, part.cloth) == (before.id, before.name, before.cloth)
      and (at == index or identical(part.pillow.outline, before.pillow.outline))
  }

  var next = copy @parts
  next[index].pillow = Frozen.of(Pillow.inflate(outline))
  @change_to(next)
}

// Adds the mirror image of the part at this position, unburies any part that needs it, and returns
// the new one's id.
pub fn Pattern.add_mirror_copy(edit self, index: Int) -> Int fails NoCloth {
  spec original = (old @parts)[index]
  spec mirrored = original.pillow.outline.mirrored(old @mirror_line(index))
  spec added = Part {
    ..original,
    id: old @next_id(),
    name: "",
    pillow: Frozen.of(Pillow.inflate(mirrored)),
  }

  spec placed = old @parts + [added]
  claim fails == needs_too_much(placed)
  claim if fails { identical(self, old self) } else { is_unburied(@parts, placed, old @parts) }

  // Whatever happens, the pick and the earlier parts' outlines stay, and the copy has its own id.
  claim @picked == old @picked
  claim every at, before in old @parts {
    identical(@parts[at].pillow.outline, before.pillow.outline)
  }

  claim if succeeds {
    @parts[@parts.size - 1].id == result and every part in old @parts { part.id != result }
  }

  image = @parts[index].pillow.outline.mirrored(@mirror_line(index))
  id = @next_id()
  copied = Part { ..@parts[index], id, name: "", pillow: Frozen.of(Pillow.inflate(image)) }
  @change_to(@parts + [copied])
  id
}

// It's through the center of the roomiest part that this one overlaps, and the first of any equals.
fn Pattern.mirror_line(self, index: Int) -> F64 {
  own = @parts[index]
  met = @parts.filter(
    other => other.id != own.id and other.pillow.outline.overlaps(own.pillow.outline)
  )
  host = met.max_by(other => other.pillow.room()) else return plane.table_width / 2.0
  host.pillow.outline.center().x
}

// `parts` are just as they were `placed`, but for those in line that are newly within roomier ones.
spec fn is_unburied(parts: [Part], placed: [Part], before: [Part]) -> Bool {
  parts.size == placed.size and every at, part in placed {
    was_within = at < before.size and before[at].is_within(before)
    if part.side == :middle and part.is_within(placed) and not was_within {
      softened: Stuffing = if part.stuffing == :thin { :thin } else { :soft }
      identical(parts[at], Part { ..part, side: :front, stuffing: softened })
    } else {
      identical(parts[at], part)
    }
  }
}

spec fn needs_too_much(parts: [Part]) -> Bool {
  parts.size > 24 or parts.sum(part => Int(part.pillow.spots.size)) > 18_000
}

// Every change that can take more cloth goes through here.
fn Pattern.change_to(edit self, placed: [Part]) fails NoCloth {
  claim fails == needs_too_much(placed)
  claim if fails { identical(self, old self) } else { is_unburied(@parts, placed, old @parts) }
  claim @picked == old @picked

  if is_too_large(placed) { fail NoCloth {} }
  @parts = unburied(placed, @parts)
}

// A part that has just come to be mostly within roomier ones, as an eye is within a head, goes in
// front of them, since it would be buried if it were in line. `before` lacks any part that's new.
fn unburied(placed: [Part], before: [Part]) -> List<Part> {
  List.filled_by(placed.size, at => {
    part = placed[at]
    if part.side != :middle or not part.is_within(placed) { return part }
    if before.get(at) is some(earlier) and earlier.is_within(before) { return part }
    Part {
      ..part,
      side: :front,
      stuffing: if part.stuffing == :plump { :soft } else { part.stuffing },
    }
  })
}

// Whether most of its outline is inside those of `others` that are roomier.
pub fn Part.is_within(self, others: [Part]) -> Bool {
  roomier = others.filter(other => other.pillow.room() > @pillow.room())
  corners = @pillow.outline.corners
  corners.count(at => roomier.any(other => other.covers(at))) * 3 > corners.size * 2
}

// Whether these are two different parts, whose outlines overlap.
pub fn overlap(parts: [Part], a: Int, b: Int) -> Bool {
  a != b and parts[a].pillow.outline.overlaps(parts[b].pillow.outline)
}

pub fn is_too_large(parts: [Part]) -> Bool {
  parts.size > most_parts or parts.sum(part => Int(part.pillow.spots.size)) > most_spots
}

// A pick goes with its part, so that a later part with the same id doesn't inherit it.
pub fn Pattern.remove(edit self, id: Int) {
  claim @picked == if old @picked == id { none } else { old @picked }
  claim every part in @parts { part.id != id }
  claim identical(@parts, (old @parts).filter(part => part.id != id))

  @parts.retain(part => part.id != id)
  if @picked == id { @picked = none }
}

// Where several parts lie on a point, this gives the smallest, so that each can be reached.
pub fn Pattern.part_at(self, at: Point) -> Part? {
  @parts.filter(part => part.covers(at)).min_by(part => part.area())
}

pub fn Part.moved(self, offset: Point) -> Part {
  claim identical(result, Part { ..self, pillow: result.pillow })
  claim identical(result.pillow.outline, @pillow.outline.moved(offset))

  Part { ..self, pillow: Frozen.of(Pillow.inflate(@pillow.outline.moved(offset))) }
}

pub fn Part.area(self) -> F64 { plane.area(@pillow.outline.corners) }

fn Part.covers(self, at: Point) -> Bool { plane.is_inside(@pillow.outline.corners, at) }
