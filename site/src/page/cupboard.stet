// Keeps each puppet of the maker's own that another has replaced, since Undo doesn't last.
import page
import storage
import widgets/dialog
import ../puppet/design { Design, Saved }
import ../puppet/samples { Sample }

// An id is a rank, which gives the order, and a random part, so that it's never used again.
pub data Kept { key id: Text, saved: Saved }

live records = storage.records<Saved>("cupboard")

// The oldest comes first.
pub live puppets =
  @records.all.map((id, saved) => Kept { id, saved }).sorted_by(kept => (kept.rank(), kept.id[..]))

fn Kept.rank(self) -> Int { @id.cut(' ').0.to_int() else 0 }

// Returns true once it's safe to replace the puppet, and false if the device wouldn't take it.
pub fn keep(made: Design) -> Bool {
  if made.drawn.parts.is_empty() or Sample.all.any(sample => sample.matches(made.drawn)) {
    return true
  }

  saved = made.saved()
  if @puppets.any(kept => kept.saved.has_pattern_of(saved)) { return true }

  // The time puts it after any that this tab hasn't read yet, but a clock can be set back.
  rank = max(Clock.now().ms(), (@puppets.last()?.rank() else 0) + 1)
  id = "{rank} {page.uuid()}"
  @records.set(id, saved)
  await until @records.is_saved or @records.has_failed
  if @records.is_saved { return true }

  // A record is listed from the moment that it's set, even if it never reaches the disk.
  @records.remove(id)
  false
}

// It goes by the id, since another tab can renumber the puppets while the question is open.
pub action ask_to_delete(id: Text, name: Text) {
  skip if running

  detail = "This can't be undone. The puppet on the table stays as it is."
  if await dialog.confirm(
    "Delete {name}?",
    detail: detail,
    accept: "Delete",
    is_destructive: true,
  ) {
    @records.remove(id)
  }
}
