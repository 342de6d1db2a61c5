// Keeps each puppet of the maker's own that another has replaced, since Undo doesn't last.
import page
import storage
import ../puppet/design { Design, Saved }
import ../puppet/samples { Sample }

live records = storage.records<Saved>("cupboard")

// The oldest comes first.
pub live puppets = @records.all.keys().sorted().map(key => @records.all[key])

pub fn keep(made: Design) {
  if made.drawn.parts.is_empty() or Sample.all.any(sample => sample.matches(made.drawn)) { return }
  saved = made.saved()
  if @puppets.any(kept => kept.has_pattern_of(saved)) { return }

  // Two tabs may count the same number of records, so the key has a random part too.
  @records.set("{@records.all.size.zero_pad(6)} {page.uuid()}", saved)
}
