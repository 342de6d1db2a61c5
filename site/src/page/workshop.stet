// The puppet that's being made, and everything that changes it.
import json
import storage
import extra/undo { History }
import widgets/dialog
import widgets/toasts
import ../puppet/design { Design, Saved }
import ../puppet/pattern { Cloth, NoCloth, Part, Pattern, Side, Stuffing }
import ../puppet/rhythm { Rhythm }
import ../puppet/samples { Sample }
import ../shape/outline { OffEdge, Outline, TooLarge, Unfit }
import ../shape/plane { Point }
import ../shape/pose { Alteration }
import ./cupboard
import ./swelling
import ../puppet/life

const no_cloth_left = "There's no cloth left for that. Remove a part to get some back."

// Only the area :unsent outlasts a browser that's killed.
live shelf = storage.slot<Saved?>(
  "puppet",
  none,
  from_text: design.read_save,
  area: :unsent,
  on.outside_change: follow_other_tab(),
)

var made = saved_design()
pub live drawn = @made.drawn
pub live breathing = @made.breathing

// This counts changes to the pattern, which is too large to compare at each frame.
pub var revision = 0

// This isn't a live value, since sewing takes too long to do for each letter of a part's name.
pub var puppet = life.bring_to_life(@drawn)

// New parts are cut from the cloth that was last chosen.
pub var cloth = Cloth.slate
pub var selected_id: Int? = none

var history = History<Design>.new(max_steps: 100)

// All the letters of a name are one step to undo.
var is_renaming = false

pub live can_undo = @history.can_undo()
pub live can_redo = @history.can_redo()
pub live selected = @drawn.parts.find_where(part => part.id == @selected_id)

pub fn select(id: Int?) {
  @selected_id = id
  @is_renaming = false
}

pub fn add_part(stroke: [Point]) {
  traced = Outline.trace(stroke) catch reason {
    toasts.show(advice_for(reason))
    return
  }

  var next = @drawn
  id = next.add(traced, @cloth) catch _ {
    toasts.show(no_cloth_left)
    return
  }

  show_added(id, next)
}

pub fn add_mirror_copy() {
  var next = @drawn
  id = next.add_mirror_copy(@selected else return) catch _ {
    toasts.show(no_cloth_left)
    return
  }

  show_added(id, next)
}

fn show_added(id: Int, take next: Pattern) {
  select(id)
  swelling.start(next.parts.size - 1)
  change_to(next)
}

table advice_for(reason: Unfit) -> Str {
  :too_small => "That's too small to stuff. Draw a bigger loop."
  :too_thin  => "That's too thin to stuff. Draw all the way round a shape."
}

pub fn rename(name: Str) {
  index = @selected else return
  if not @is_renaming { @history.record(@made) }
  @is_renaming = true
  @made.drawn.parts[index].name = name
  save()
}

pub fn set_cloth(chosen: Cloth) {
  @cloth = chosen
  change_selected(part => Part { ..part, cloth: chosen })
}

pub fn set_side(side: Side) { change_selected(part => Part { ..part, side }) }

pub fn set_stuffing(stuffing: Stuffing) { change_selected(part => Part { ..part, stuffing }) }

pub fn set_stiff(is_stiff: Bool) { change_selected(part => Part { ..part, is_stiff }) }

pub fn move_part(id: Int, offset: Point) {
  select(id)
  var next = @drawn
  next.move(@selected else return, offset)
  change_to(next)
}

pub fn alter_selected(alteration: Alteration) {
  recut(@selected else return, edge => edge.altered(alteration))
}

pub fn reshape_selected(line: [Point]) {
  match @selected {
    some(index) => recut(index, edge => edge.reshaped(line))
    none => toasts.show("No part is selected. Tap the one to reshape first.")
  }
}

fn recut(index: Int, changed: fn(Outline) -> Outline fails Unfit | TooLarge | OffEdge) {
  var next = @drawn
  next.recut(index, changed(next.parts[index].pillow.outline)) catch refusal {
    toasts.show(match refusal {
      Unfit(_) => "That would leave it too small or thin to stuff."
      TooLarge(_) => "That wouldn't fit on the table."
      OffEdge(_) => "Start and end the line at the edge of the selected part."
      NoCloth(_) => no_cloth_left
    })

    return
  }

  change_to(next)
}

pub fn pick_chest(id: Int?) { change_to(Pattern { ..@drawn, picked: id }) }

pub fn remove_selected() {
  var next = @drawn
  next.remove(@selected_id else return)
  @selected_id = none
  change_to(next)
}

pub fn trace_rhythm(stroke: [Point]) {
  match Rhythm.trace(stroke) {
    some(traced) => set_rhythm(traced)
    none => toasts.show("That's too short for a rhythm. Draw a wavy line along the strip.")
  }
}

pub fn set_rhythm(take next: Rhythm) { step_to(Design { ..@made, breathing: next }) }

// Returns false if the puppet on the table can't be kept, and the maker would rather not lose it.
pub fn replace_puppet(take next: Pattern) -> Bool {
  // It can change during either wait, here or in another tab, and then it has to be kept afresh.
  loop {
    outgoing = copy @made
    if not await cupboard.keep(outgoing) and not await agrees_to_lose() { return false }
    if outgoing.drawn == @drawn { break }
  }

  @selected_id = none
  swelling.start(none)
  change_to(next)
  true
}

fn agrees_to_lose() -> Bool {
  await dialog.confirm(
    "This puppet can't be kept. Replace it anyway?",
    detail: "The browser has no room for it, or won't store it. If you replace it, it'll be lost.",
    accept: "Replace",
    is_destructive: true,
  )
}

pub fn undo_step() {
  var earlier = @made
  if @history.undo(edit earlier) { put_up(earlier) }
  save()
}

pub fn redo_step() {
  var later = @made
  if @history.redo(edit later) { put_up(later) }
  save()
}

fn change_selected(changed: fn(Part) -> Part) {
  index = @selected else return
  var next = @drawn
  next.parts[index] = changed(next.parts[index])
  change_to(next)
}

fn change_to(take next: Pattern) { step_to(Design { ..@made, drawn: next }) }

fn step_to(take next: Design) {
  if next == @made { return }
  @history.record(@made)
  put_up(next)
  save()
}

fn put_up(take next: Design) {
  if next.drawn != @drawn {
    @puppet = life.bring_to_life(next.drawn)
    @revision += 1
  }

  @made = next
  @is_renaming = false
}

fn save() { @shelf.set(@made.saved()) }

fn saved_design() -> Design {
  (@shelf.value else earlier_save())?.restored()
    else Design { drawn: Sample.elephant.pattern(), breathing: Rhythm.of(:resting) }
}

// Earlier versions of the page saved in the area :local.
fn earlier_save() -> Saved? { json.try_decode<Saved>(try Storage.get(:local, "puppet")) }

task report_unreadable_save {
  run while @shelf.is_unreadable

  toasts.show("Your saved puppet couldn't be read, so it isn't shown.", kind: :error, duration: 0s)
}

// The history goes, or Undo here would erase what was done there.
fn follow_other_tab() {
  @history.clear()
  put_up(saved_design())
}
