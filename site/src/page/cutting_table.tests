import test_tabs { BrowserTab, css, role, wait }
import ../shape/plane { point }
import ../shape/strokes { box, spans }
import ./maker {
  color_on, draw, edge_of, open_page, open_with, part_names, press_along, press_keys, saved_pattern,
  selected_names, settings, tap,
}

with test_tabs

test "a loop becomes a part, on the table and on the stage" {
  set_time_limit(2m)
  tab = open_page()
  expect color_on(tab, "#pattern", 560.0, 70.0).b < 100
  expect color_on(tab, "#stage", 535.0, 110.0).a == 0
  draw(tab, box(520.0, 50.0, 620.0, 180.0))
  wait(2s)
  expect part_names(tab).size == 11 and selected_names(tab) == ["Part 11"]
  expect color_on(tab, "#pattern", 560.0, 70.0).b > 130
  expect color_on(tab, "#stage", 535.0, 110.0).a == 255
}

test "a part that touches nothing is loose, and a roomier one becomes the chest" {
  set_time_limit(2m)
  tab = open_page()
  draw(tab, box(20.0, 20.0, 100.0, 100.0))
  expect selected_names(tab) == ["Part 11 loose"]
  expect tab.is_visible("The chest is Body, for holding the largest circle.")
  draw(tab, box(60.0, 60.0, 360.0, 360.0))
  expect part_names(tab)[10..] == ["Part 11", "Part 12"]
  expect tab.is_visible("The chest is Part 12, for holding the largest circle.")
}

test "a line or a speck is refused, with advice" {
  tab = open_page()
  draw(tab, [point(20.0, 20.0), point(300.0, 40.0)])
  expect tab.is_visible("That's too thin to stuff. Draw all the way round a shape.")
  draw(tab, box(20.0, 20.0, 26.0, 26.0))
  expect tab.is_visible("That's too small to stuff. Draw a bigger loop.")
  expect part_names(tab).size == 10
}

test "a tap selects the smallest part under it, or nothing" {
  tab = open_page()
  tap(tab, 230.0, 182.0)
  expect selected_names(tab) == ["Eyes"]
  tap(tab, 50.0, 50.0)
  expect selected_names(tab) == [] and part_names(tab).size == 10
}

test "a second finger is ignored, and an interrupted stroke is dropped" {
  set_time_limit(2m)
  tab = open_page()
  surface = css("#table")
  tab.finger_down(surface, 20.0, 20.0)
  tab.finger_move(surface, 90.0, 20.0)
  tab.finger_down(surface, 400.0, 200.0, finger: 2)
  tab.finger_move(surface, 400.0, 300.0, finger: 2)
  tab.finger_up(finger: 2)
  tab.finger_move(surface, 90.0, 90.0)
  tab.finger_up()
  expect part_names(tab)[10..] == ["Part 11 loose"]

  tab.finger_down(surface, 500.0, 20.0)
  tab.finger_move(surface, 590.0, 20.0)
  tab.finger_move(surface, 590.0, 90.0)
  tab.cancel_touch()
  wait(400ms)
  expect part_names(tab).size == 11 and tab.color_at(surface, 550.0, 20.0).a == 0
}

test "a part comes loose when it's dragged away, and is sewn on where it's put down" {
  set_time_limit(2m)
  tab = open_page()
  tab.click("Move")
  draw(tab, [point(230.0, 182.0), point(60.0, 60.0)])
  expect selected_names(tab) == ["Eyes loose"]
  draw(tab, [point(60.0, 60.0), point(490.0, 330.0)])
  expect tab.has_text(css(".facts"), "Sewn to Body.") and part_names(tab).size == 10
}

test "a drag of under 6 mm is a tap, and one that begins on no part does nothing" {
  set_time_limit(2m)
  tab = open_with([box(200.0, 150.0, 450.0, 400.0)])
  drawn = edge_of(tab, 0)
  tab.click("Move")
  tap(tab, 700.0, 50.0)
  expect selected_names(tab) == []
  draw(tab, [point(300.0, 300.0), point(305.0, 300.0)])
  expect selected_names(tab) == ["Part 1"] and edge_of(tab, 0) == drawn
  moved = drawn.map(at => at + point(7.0, 0.0))
  for (from, to) in [((300.0, 300.0), (307.0, 300.0)), ((700.0, 50.0), (300.0, 300.0))] {
    draw(tab, [point(from.0, from.1), point(to.0, to.1)])
    expect selected_names(tab) == ["Part 1"] and edge_of(tab, 0) == moved
  }
}

test "Escape calls off a stroke" {
  tab = open_page()
  press_along(tab, box(20.0, 20.0, 100.0, 100.0))
  tab.press("escape")
  tab.pointer_up()
  expect part_names(tab).size == 10 and tab.is_disabled("Undo")
}

test "Backspace removes the selected part, but not while its name is being typed" {
  set_time_limit(2m)
  tab = open_page()
  tab.click("Tail")
  tab.press_in("Name", "backspace")
  expect part_names(tab).size == 10
  tap(tab, 230.0, 182.0)
  tab.press("backspace")
  expect not part_names(tab).has("Eyes")
  tab.press("ctrl+z")
  expect part_names(tab).has("Eyes")
}

test "the cloth runs out before the page does" {
  set_time_limit(3m)
  tab = open_page()
  for _ in 0..2 { draw(tab, box(30.0, 30.0, 900.0, 660.0)) }
  expect tab.is_visible("There's no cloth left for that. Remove a part to get some back.")
  expect selected_names(tab) == ["Part 11"] and part_names(tab).size == 11
}

test "a 25th part is refused, and changes neither the selection nor what Undo takes back" {
  set_time_limit(3m)
  tab = open_with(
    List.filled_by(24, i => box(10.0 + 30.0 * F64(i), 50.0, 30.0 + 30.0 * F64(i), 70.0))
  )
  draw(tab, box(100.0, 200.0, 200.0, 300.0))
  expect tab.is_visible("There's no cloth left for that. Remove a part to get some back.")
  expect part_names(tab).size == 24 and selected_names(tab) == ["Part 24 loose"]
  tab.click("Undo")
  expect part_names(tab).size == 23
}

test "a part can be drawn with the keyboard alone" {
  set_time_limit(2m)
  tab = open_page()
  tab.press_in("New puppet", "enter")
  press_keys(tab, [("tab", 4), ("space", 1), ("right", 5), ("space", 1), ("down", 5), ("space", 1)])
  press_keys(tab, [("left", 5), ("enter", 1)])
  expect part_names(tab) == ["Part 1"]
    and tab.has_text(css(".facts"), "Holds a circle 5 cm across.")
}

// A large box and a small black one, which is selected, with the Move tool in hand.
fn open_on_two_boxes() -> BrowserTab {
  tab = open_with([box(200.0, 150.0, 450.0, 400.0), box(600.0, 100.0, 630.0, 130.0)])
  tab.click("Black satin")
  tab.click("Move")
  tab
}

test "an eye that's moved onto a head shows in front, and one Undo takes all of that back" {
  set_time_limit(2m)
  tab = open_on_two_boxes()
  draw(tab, [point(615.0, 115.0), point(325.0, 275.0)])
  wait(2s)
  expect settings(tab) == ["In front", "Soft"]
  eye = color_on(tab, "#stage", 466.0, 299.0)
  expect eye.a == 255 and eye.b < 60
  tab.click("Undo")
  tap(tab, 615.0, 115.0)
  expect selected_names(tab) == ["Part 2 loose"] and settings(tab) == ["In line", "Plump"]
}

test "a thin eye comes to the front, still thin, when the head is moved onto it" {
  set_time_limit(2m)
  tab = open_on_two_boxes()
  tab.click("Thin")
  draw(tab, [point(300.0, 300.0), point(550.0, 170.0)])
  expect selected_names(tab) == ["Part 1"] and settings(tab) == ["In line", "Plump"]
  tab.click("Part 2")
  expect settings(tab) == ["In front", "Thin"]
}

test "an eye that's put back in line stays so when it's moved about the head" {
  set_time_limit(2m)
  tab = open_on_two_boxes()
  draw(tab, [point(615.0, 115.0), point(325.0, 275.0)])
  tab.click("In line")
  draw(tab, [point(325.0, 275.0), point(345.0, 275.0)])
  tap(tab, 355.0, 275.0)
  expect selected_names(tab) == ["Part 2"] and settings(tab) == ["In line", "Soft"]
}

test "the legend is under the table, so it covers no part" {
  set_time_limit(2m)
  tab = open_page()
  for width in [1280, 360] {
    tab.resize(width, 800)
    (table, legend) = (tab.bounding_box(css("#table")), tab.bounding_box(css(".legend")))
    expect tab.is_visible("middle line") and legend.y >= table.y + table.height
  }
}

// Where the page shows a handle, in the table's millimeters.
fn place_of(tab: BrowserTab, label: Str) -> Point {
  (table, grip) = (tab.bounding_box(css("#table")), tab.bounding_box(role(:img, label)))
  point(grip.x + grip.width / 2.0 - table.x, grip.y + grip.height / 2.0 - table.y)
    * (800.0 / table.width)
}

fn open_on_a_bar() -> BrowserTab {
  tab = open_with([box(300.0, 250.0, 500.0, 310.0)])
  expect tab.count(css(".handle")) == 0
  tab.press("m")
  wait(400ms)
  tab
}

test "the outline follows the size handle, and Escape calls that off" {
  set_time_limit(3m)
  tab = open_on_a_bar()
  (center, grip, drawn) = (point(400.0, 280.0), place_of(tab, "Drag to resize"), edge_of(tab, 0))
  drag = [grip, center + (grip - center) * 1.5]
  press_along(tab, drag)
  wait(400ms)
  expect color_on(tab, "#table", 550.0, 280.0).a == 255
    and color_on(tab, "#table", 500.0, 262.0).a == 0
  tab.press("escape")
  tab.pointer_up()
  tap(tab, grip.x, grip.y)
  expect edge_of(tab, 0) == drawn and selected_names(tab) == ["Part 1"]

  draw(tab, drag)
  expect spans(edge_of(tab, 0), 250.0, 235.0, 550.0, 325.0) and tab.is_visible("300 × 90 mm")
  tab.click("Undo")
  expect edge_of(tab, 0) == drawn
  tab.click("Undo")
  expect part_names(tab) == []
}

test "only a handle that's pulled follows the pointer, and the outline follows a dragged part" {
  set_time_limit(2m)
  tab = open_on_a_bar()
  (grip, other) = (place_of(tab, "Drag to resize"), place_of(tab, "Drag to turn"))
  press_along(tab, [grip, grip + point(40.0, 20.0)])
  expect plane.distance(place_of(tab, "Drag to resize"), grip + point(40.0, 20.0)) < 1.0
  expect tab.count(css(".handle-turn.idle")) == 1 and tab.count(css(".handle-size.idle")) == 0
  tab.press("escape")
  tab.pointer_up()
  expect place_of(tab, "Drag to resize") == grip and place_of(tab, "Drag to turn") == other

  press_along(tab, [point(400.0, 280.0), point(400.0, 380.0)])
  wait(400ms)
  expect color_on(tab, "#table", 320.0, 410.0).a == 255
    and color_on(tab, "#table", 320.0, 250.0).a == 0
  tab.press("escape")
  tab.pointer_up()
  expect selected_names(tab) == [] and tab.count(css(".handle")) == 0
}

test "a finger on a phone turns a part by any angle, though it lands beside the handle" {
  set_time_limit(2m)
  tab = open_on_a_bar()
  tab.resize(360, 740)
  wait(400ms)
  (center, grip) = (point(400.0, 280.0), place_of(tab, "Drag to turn"))
  (beside, pixels) = (point(35.0, 0.0), tab.bounding_box(css("#table")).width / 800.0)
  from = (grip + beside) * pixels
  to = (center + plane.turned(grip - center, F64.to_radians(37.0)) + beside) * pixels
  tab.finger_down(css("#table"), from.x, from.y)
  tab.finger_move(css("#table"), to.x, to.y)
  tab.finger_up()

  // This is the middle of its right end, which has gone down by 3 for every 4 across.
  expect plane.clearance(edge_of(tab, 0), point(480.0, 340.0)).abs() < 1.0
  expect plane.clearance(edge_of(tab, 0), point(456.0, 322.0)).is_near(30.0, 1.5)
}

test "the keyboard's pen drags a handle" {
  set_time_limit(2m)
  tab = open_on_a_bar()
  tab.focus("Draw or move a part")
  expect plane.distance(place_of(tab, "Drag to turn"), point(400.0, 192.0)) < 1.0
  press_keys(tab, [("up", 9), ("shift+down", 1), ("space", 1), ("right", 9), ("down", 9)])
  press_keys(tab, [("shift+up", 1), ("enter", 1)])
  expect spans(edge_of(tab, 0), 370.0, 180.0, 430.0, 380.0)
}

test "a bulge sews a loose part on, a trim takes a side off, and both outlast a reload" {
  set_time_limit(3m)
  tab = open_with([box(200.0, 200.0, 400.0, 400.0), box(480.0, 280.0, 560.0, 320.0)])
  loose = edge_of(tab, 1)
  tab.press("r")
  tap(tab, 300.0, 300.0)
  expect part_names(tab) == ["Part 1", "Part 2 loose"] and selected_names(tab) == ["Part 1"]
  draw(tab, [point(400.0, 260.0), point(500.0, 260.0), point(500.0, 340.0), point(400.0, 340.0)])
  expect tab.is_visible("300 × 200 mm") and part_names(tab) == ["Part 1", "Part 2"]
  expect tab.has_text(css(".facts"), "Sewn to Part 2.")
  bulging = saved_pattern(tab)
  draw(tab, [point(250.0, 200.0), point(250.0, 400.0)])
  expect spans(edge_of(tab, 0), 250.0, 200.0, 500.0, 400.0) and edge_of(tab, 1) == loose
  trimmed = saved_pattern(tab)

  draw(tab, [point(600.0, 100.0), point(700.0, 100.0)])
  expect tab.is_visible("Start and end the line at the edge of the selected part.")
  expect saved_pattern(tab) == trimmed and selected_names(tab) == ["Part 1"]
  tab.click("Undo")
  expect saved_pattern(tab) == bulging
  tab.click("Redo")
  tab.reload()

  // A change of rhythm has the page save the parts as it read them.
  for button in ["Asleep", "Part 1"] { tab.click(button) }
  expect saved_pattern(tab) == trimmed and tab.is_visible("250 × 200 mm")
}

test "Escape calls off a reshaping line, and one with nothing selected is refused" {
  set_time_limit(2m)
  tab = open_page()
  for button in ["Body", "Reshape"] { tab.click(button) }
  across = [point(490.0, 125.0), point(490.0, 415.0)]
  press_along(tab, across)
  wait(400ms)
  expect color_on(tab, "#table", 490.0, 200.0).a == 255
  tab.press("escape")
  tab.pointer_up()
  expect selected_names(tab) == ["Body"]
  tab.press("escape")
  draw(tab, across)
  expect tab.is_visible("No part is selected. Tap the one to reshape first.")
  expect tab.is_disabled("Undo")
}

test "no tool's hint pushes the table down" {
  set_time_limit(2m)
  tab = open_page()
  tab.resize(each(360, 1200), 800)
  height = tab.bounding_box(css(".cutting > header")).height
  for button in ["Move", "Reshape"] {
    tab.click(button)
    expect tab.bounding_box(css(".cutting > header")).height == height
  }
}
