// A design is all that a maker has made. It's what is saved, and what Undo brings back.
import json { Json }
import ../shape/outline { Form, Outline }
import ../shape/pillow { Pillow }
import ../shape/plane { Point }
import ../shape/pose { Pose }
import ./pattern { Cloth, Part, Pattern, Side, Stuffing }
import ./rhythm { Levels, Rhythm }

pub data Design { drawn: Pattern, breathing: Rhythm }

// Only the outlines are saved, and the pillows are made again from them.
pub type Saved { parts: List<SavedPart>, picked: Int?, levels: Levels }
pub Saved is Json

// `form` is none unless the part is resized, turned or flipped.
type SavedPart {
  id: Int,
  name: Text,
  corners: List<Point>,
  cloth: Cloth,
  side: Side,
  stuffing: Stuffing,
  form: Form? = none,
  is_stiff: Bool = false,
}

pub SavedPart is Json

pub fn Design.saved(self) -> Saved {
  parts = @drawn.parts.map(part => SavedPart {
    id: part.id,
    name: part.name,
    corners: part.pillow.outline.corners,
    cloth: part.cloth,
    side: part.side,
    stuffing: part.stuffing,
    form: if part.pillow.outline.form.pose == Pose {} { none } else { part.pillow.outline.form },
    is_stiff: part.is_stiff,
  })

  Saved { parts, picked: @drawn.picked, levels: @breathing.levels }
}

pub fn Saved.has_pattern_of(self, other: Saved) -> Bool {
  @parts == other.parts and @picked == other.picked
}

pub fn Saved.part_count(self) -> Int { @parts.size }

// Reads only a save that can be restored, so that the page's slot keeps a copy of any other.
pub fn read_save(text: Str) -> Saved?? {
  saved = try json.try_decode<Saved?>(text)
  if saved is some(it) and it.restored() is none { none } else { some(saved) }
}

// Returns none if what was saved has been damaged.
pub fn Saved.restored(self) -> Design? {
  ids = Set.of(@parts.map(part => part.id))
  if ids.size < @parts.size { return none }
  var parts = List<Part>()
  for part in @parts { parts.push(try part.restored()) }
  if pattern.is_too_large(parts) { return none }
  Design { drawn: Pattern { parts, picked: @picked }, breathing: Rhythm { levels: @levels } }
}

fn SavedPart.restored(self) -> Part? {
  var edge = try Outline.of(@corners)
  if @form is some(form) { edge = try edge.with_form(form) }
  shape = Frozen.of(Pillow.inflate(edge))
  Part {
    id: @id,
    name: @name,
    pillow: shape,
    cloth: @cloth,
    side: @side,
    stuffing: @stuffing,
    is_stiff: @is_stiff,
  }
}
