import json
import test_tabs { BrowserTab, css, wait }
import ../puppet/specimens { pattern_of }
import ../puppet/rhythm { Rhythm }
import ../shape/plane { Point }
import ../shape/strokes { box }
import ./maker { draw, open_page, open_with, part_names, press_keys, selected_names }

with test_tabs

fn boxes(count: Int) -> List<List<Point>> {
  List.filled_by(count, i => box(100.0 * F64(i) + 20.0, 100.0, 100.0 * F64(i) + 50.0, 130.0))
}

// Draws a puppet on an empty table, and has it kept.
fn keep_puppet(tab: BrowserTab, part_count: Int) {
  for stroke in boxes(part_count) { draw(tab, stroke) }
  tab.click("New puppet")
  wait(400ms)
}

// Puts a puppet in the cupboard, as another tab or an earlier version would.
fn store_puppet(tab: BrowserTab, id: Str, part_count: Int) {
  made = Design { drawn: pattern_of(boxes(part_count)), breathing: Rhythm.of(:resting) }
  tab.store_file("cupboard/{id}", json.encode(made.saved()).bytes)
  wait(400ms)
}

// Expects the menu to list the examples, and then puppets with these numbers of parts.
fn expect_listed(tab: BrowserTab, part_counts: [Int]) {
  var names: List<Text> = ["Elephant", "Whale", "Hen"]
  for i, count in part_counts {
    names.push("Your puppet {i + 1} ({count.with_noun("part", "parts")})")
  }

  wait(400ms)
  tab.click("Examples")
  expect tab.texts(css("[role=menuitem]:not(.bin)")) == names
  expect tab.count(css(".bin")) == part_counts.size
  tab.press("escape")
}

test "a puppet is kept last, after an earlier version's and any from a clock that was fast" {
  set_time_limit(2m)
  tab = open_with([])
  store_puppet(tab, "000010 a", 3)
  store_puppet(tab, "000009 b", 4)
  keep_puppet(tab, 2)
  store_puppet(tab, "99999999999999 c", 5)
  keep_puppet(tab, 1)
  expect_listed(tab, [4, 3, 2, 5, 1])
}

// The table is empty, and puppets of one, two and three parts are kept.
fn open_with_three_kept() -> BrowserTab {
  tab = open_with([])
  for part_count in 1..=3 { keep_puppet(tab, part_count) }
  tab
}

fn begin_deleting(tab: BrowserTab, name: Str) {
  tab.click("Examples")
  tab.click("Delete {name}")
  expect tab.is_visible("Delete {name}?")
}

fn delete_in(tab: BrowserTab, name: Str) {
  begin_deleting(tab, name)
  tab.click("Delete")
  wait(400ms)
}

test "a no deletes nothing, a yes lasts, and a puppet that's kept later goes last" {
  set_time_limit(3m)
  tab = open_with_three_kept()
  begin_deleting(tab, "Your puppet 1 (1 part)")
  tab.click("Cancel")
  expect_listed(tab, [1, 2, 3])
  delete_in(tab, "Your puppet 1 (1 part)")
  delete_in(tab, "Your puppet 1 (2 parts)")
  keep_puppet(tab, 4)
  tab.reload()
  expect_listed(tab, [3, 4])
}

test "a yes takes the puppet that was named, though another tab has renumbered it" {
  set_time_limit(3m)
  (asking, other) = (open_with_three_kept(), open_page())
  begin_deleting(asking, "Your puppet 2 (2 parts)")
  delete_in(other, "Your puppet 1 (1 part)")
  asking.click("Delete")
  for tab in [asking, other] { expect_listed(tab, [3]) }
}

test "a yes takes nothing if another tab has deleted that puppet, and kept one of the same name" {
  set_time_limit(3m)
  (asking, other) = (open_with_three_kept(), open_page())
  begin_deleting(asking, "Your puppet 3 (3 parts)")
  delete_in(other, "Your puppet 3 (3 parts)")
  keep_puppet(other, 3)
  asking.click("Delete")
  for tab in [asking, other] { expect_listed(tab, [1, 2, 3]) }
}

test "the keyboard can delete a puppet, and the one on the table stays though it came from there" {
  set_time_limit(3m)
  tab = open_with_three_kept()
  tab.click("Examples")
  tab.click("Your puppet 2 (2 parts)")
  tab.press_in("Examples", "enter")
  press_keys(tab, [("down", 6), ("enter", 1)])
  expect tab.is_visible("Delete Your puppet 2 (2 parts)?") and tab.is_focused("Cancel")
  press_keys(tab, [("tab", 1), ("enter", 1)])
  expect tab.is_focused("Examples") and part_names(tab).size == 2
  expect_listed(tab, [1, 3])
  tab.reload()
  expect_listed(tab, [1, 3])
  expect part_names(tab).size == 2
  tab.click("New puppet")
  expect_listed(tab, [1, 3, 2])
}

test "no key removes a part from behind the question, even after a click outside it" {
  set_time_limit(2m)
  tab = open_page()
  store_puppet(tab, "000000 a", 1)
  tab.click("Tail")
  begin_deleting(tab, "Your puppet 1 (1 part)")
  press_keys(tab, [("backspace", 1), ("delete", 1)])
  tab.point_at(css("dialog"), -50.0, -50.0)
  tab.pointer_down()
  tab.pointer_up()
  press_keys(tab, [("backspace", 1), ("delete", 1), ("escape", 1)])
  expect part_names(tab).size == 10
  tab.press("delete")
  expect part_names(tab).size == 9
  expect_listed(tab, [1])
}

const question = "This puppet can't be kept. Replace it anyway?"

// A box is on the table and in the save, and then the device has no more room.
fn open_with_no_room() -> BrowserTab {
  tab = open_with([box(200.0, 150.0, 450.0, 400.0)])
  tab.reload()
  tab.set_storage_full(true)
  wait(400ms)
  tab
}

test "a puppet that can't be kept stays on the table and in its save, until the maker agrees" {
  set_time_limit(3m)
  tab = open_with_no_room()
  tab.click("New puppet")
  wait(400ms)
  expect tab.is_visible(question) and part_names(tab) == ["Part 1"]
  tab.click("Cancel")
  expect part_names(tab) == ["Part 1"]
  expect_listed(tab, [])
  tab.reload()
  expect part_names(tab) == ["Part 1"]

  tab.click("New puppet")
  wait(400ms)
  tab.click("Replace")
  expect part_names(tab) == []
  expect_listed(tab, [])
}

test "the tool becomes Draw only once the puppet is replaced, and Undo brings back one that's lost" {
  set_time_limit(3m)
  tab = open_with_no_room()
  tab.click("Move")
  for (answer, tool, part_count) in [("Cancel", "Move", 1), ("Replace", "Draw", 0)] {
    tab.click("New puppet")
    wait(400ms)
    tab.click(answer)
    expect tab.texts(css("[aria-label=Tool] [aria-pressed=true]")) == [tool]
    expect part_names(tab).size == part_count
  }

  tab.click("Undo")
  expect part_names(tab) == ["Part 1"]
}

test "a kept puppet doesn't bring its rhythm back, and isn't kept again for another rhythm" {
  set_time_limit(2m)
  tab = open_with([box(200.0, 150.0, 450.0, 400.0)])
  for button in ["Asleep", "New puppet"] { tab.click(button) }
  wait(400ms)
  for button in ["Trotting", "Examples", "Your puppet 1 (1 part)"] { tab.click(button) }
  expect part_names(tab) == ["Part 1"] and tab.is_visible("Trotting, at 30 breaths a minute.")
  tab.click("New puppet")
  expect_listed(tab, [1])
}

test "a kept puppet that's damaged can't be opened, and the one on the table is left alone" {
  set_time_limit(2m)
  tab = open_with([box(200.0, 150.0, 450.0, 400.0)])
  made = Design { drawn: pattern_of(boxes(1)), breathing: Rhythm.of(:resting) }
  damaged = json.encode(made.saved()).replace(`"corners":[`, `"corners":[{"x":900,"y":0},`)
  tab.store_file("cupboard/000000 a", damaged.bytes)
  wait(400ms)
  for button in ["Examples", "Your puppet 1 (1 part)"] { tab.click(button) }
  expect tab.is_visible("That puppet couldn't be read.")
  expect selected_names(tab) == ["Part 1"] and tab.is_visible("250 × 250 mm")
  expect_listed(tab, [1])
}

// Puppets are told apart by their numbers of parts. One of two is kept, and one of three is on the
// table. It's replaced twice over, and the room on the device may come and go in between.
test "whatever replaces a puppet, only a yes can lose it, and what's listed outlasts a reload" {
  set_time_limit(3m)
  (buttons, new_count) = each(
    (["New puppet"][..], 0),
    (["Examples", "Whale"][..], 6),
    (["Examples", "Your puppet 1 (2 parts)"][..], 2),
  )
  has_room = each([true][..], [false, false][..], [false, true][..])
  tab = open_with(boxes(3))
  store_puppet(tab, "000000 a", 2)
  var kept: List<Int> = [2]
  for is_roomy in has_room {
    tab.set_storage_full(not is_roomy)
    for button in buttons { tab.click(button) }
    wait(400ms)
    expect tab.is_visible(question) == not is_roomy
    if not is_roomy { tab.press("escape") }
    expect part_names(tab).size == if is_roomy { new_count } else { 3 }
    if is_roomy { kept.push(3) }
    expect_listed(tab, kept)
  }

  on_table = part_names(tab)
  tab.reload()
  expect part_names(tab) == on_table
  expect_listed(tab, kept)
}

test "a yes doesn't lose what another tab has made since the question was asked" {
  set_time_limit(3m)
  asking = open_with_no_room()
  asking.click("New puppet")
  wait(400ms)
  asking.set_storage_full(false)
  draw(open_page(), box(20.0, 20.0, 90.0, 90.0))
  wait(400ms)
  asking.click("Replace")
  expect_listed(asking, [2])
  expect part_names(asking) == []
}
