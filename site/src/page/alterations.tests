import json
import test_tabs { css, role }
import ../puppet/design { Design }
import ../puppet/specimens { pattern_of }
import ../puppet/rhythm { Rhythm }
import ../puppet/samples { Sample }
import ../shape/plane { Bounds, point }
import ../shape/strokes { box, circle, spans }
import ./maker {
  draw, edge_of, open_page, open_with, part_names, saved_pattern, selected_names, settings,
}

with test_tabs

test "a part that's made larger becomes the chest, unless another was picked" {
  set_time_limit(3m)
  tab = open_with([box(100.0, 200.0, 300.0, 400.0), box(280.0, 210.0, 470.0, 390.0)])
  expect tab.is_visible("190 × 180 mm")
  tab.click("Larger")
  expect tab.is_visible("209 × 198 mm")
  expect tab.is_visible("The chest is Part 1, for holding the largest circle.")
  tab.click("Larger")
  expect spans(edge_of(tab, 1), 260.0, 191.0, 490.0, 409.0)
  expect tab.is_visible("The chest is Part 2, for holding the largest circle.")
  tab.click("Undo")
  expect tab.is_visible("The chest is Part 1, for holding the largest circle.")

  for button in ["Undo", "Part 1", "Pick as chest", "Part 2"] { tab.click(button) }
  for size in ["209 × 198 mm", "230 × 218 mm"] {
    tab.click("Larger")
    expect tab.is_visible(size) and tab.is_visible("The chest is Part 1, as you picked.")
  }
}

test "a box turns right and left, by 15° a press" {
  set_time_limit(2m)
  tab = open_with([box(300.0, 250.0, 500.0, 310.0)])
  drawn = edge_of(tab, 0)
  tab.click("Turn right")
  turned = edge_of(tab, 0)
  expect plane.is_inside(turned, point(480.0, 325.0))
    and plane.is_inside(turned, point(320.0, 235.0))
  for _ in 0..5 { tab.press_in(role(:button, "Turn right"), "enter") }
  expect spans(edge_of(tab, 0), 370.0, 180.0, 430.0, 380.0) and tab.is_visible("60 × 200 mm")
  for _ in 0..5 { tab.click("Turn left") }
  expect edge_of(tab, 0) == turned
  for _ in 0..11 { tab.press("ctrl+z") }
  expect edge_of(tab, 0) == drawn
}

test "a part slides back onto the table, and a refusal gives its reason and no step to undo" {
  set_time_limit(3m)
  tab = open_with([box(10.0, 10.0, 410.0, 490.0)])
  drawn = saved_pattern(tab)
  tab.click("Larger")
  larger = saved_pattern(tab)
  expect spans(edge_of(tab, 0), 0.0, 0.0, 440.0, 528.0)
  tab.click("Larger")
  expect tab.is_visible("That wouldn't fit on the table.") and saved_pattern(tab) == larger
  tab.click("Undo")
  expect saved_pattern(tab) == drawn

  draw(tab, box(500.0, 100.0, 700.0, 104.3))
  tab.click("Smaller")
  expect tab.is_visible("That would leave it too small or thin to stuff.")
  tab.click("Undo")
  expect saved_pattern(tab) == drawn
}

test "a part that's grown over a small one is sewn to it, and then brings it to the front" {
  set_time_limit(2m)
  tab = open_with([box(200.0, 200.0, 400.0, 400.0), box(402.0, 292.0, 418.0, 308.0)])
  for (side, stuffing) in [("In line", "Plump"), ("In front", "Soft")] {
    for button in ["Part 1", "Larger", "Part 2"] { tab.click(button) }
    expect settings(tab) == [side, stuffing] and tab.has_text(css(".facts"), "Sewn to Part 1.")
  }

  tab.click("Undo")
  expect settings(tab) == ["In line", "Plump"]
}

test "the trunk isn't worn away by being tried this way and that, even across a reload" {
  set_time_limit(6m)
  tab = open_page()
  tab.click("Trunk")
  for (button, count) in [("Turn right", 24), ("Flip", 2), ("Smaller", 8)] {
    for _ in 0..count { tab.click(button) }
  }

  tab.reload()
  tab.click("Trunk loose")
  for _ in 0..8 { tab.click("Larger") }
  expect saved_pattern(tab) == Sample.elephant.pattern()
  expect tab.has_text(css(".facts"), "Sewn to Head")
  tab.click("Examples")
  tab.press("ctrl+z")
  expect tab.is_visible(role(:menu)) and saved_pattern(tab) == Sample.elephant.pattern()
}

test "an ear's mirror copy is on the other side of the head, with its settings but not its name" {
  set_time_limit(3m)
  ear = [point(330.0, 200.0), point(200.0, 120.0), point(220.0, 280.0)]
  tab = open_with([box(300.0, 150.0, 500.0, 350.0), ear])
  tab.type("Name", "Ear")
  for button in ["Rose dots", "Thin", "Mirror copy"] { tab.click(button) }
  expect part_names(tab) == ["Part 1", "Ear", "Part 3"] and selected_names(tab) == ["Part 3"]
  expect spans(edge_of(tab, 2), 474.0, 126.0, 598.0, 275.0)
  expect tab.attribute("Rose dots", "aria-pressed") == "true"
    and settings(tab) == ["In line", "Thin"]
  expect tab.has_text(css(".facts"), "Sewn to Part 1.")

  // The two aren't linked.
  original = edge_of(tab, 1)
  tab.click("Larger")
  expect edge_of(tab, 1) == original
  for _ in 0..2 { tab.click("Undo") }
  expect part_names(tab) == ["Part 1", "Ear"]
}

test "a puppet of 24 parts has no cloth for a mirror copy" {
  set_time_limit(2m)
  full = pattern_of(List.filled_by(24, i => circle(30.0 + 25.0 * F64(i), 50.0, 8.0)))
  tab = open_page()
  tab.store(
    :unsent,
    "puppet",
    json.encode(Design { drawn: full, breathing: Rhythm.of(:asleep) }.saved()),
  )
  tab.reload()
  for button in ["Part 1", "Mirror copy"] { tab.click(button) }
  expect tab.is_visible("There's no cloth left for that. Remove a part to get some back.")
  expect saved_pattern(tab) == full
    and selected_names(tab) == ["Part 1"]
    and tab.is_disabled("Undo")
}

test "a lone part is copied across the table's middle, and stays the chest when it's flipped" {
  set_time_limit(2m)
  tab = open_with([[point(50.0, 200.0), point(50.0, 400.0), point(230.0, 300.0)]])
  tab.click("Mirror copy")
  expect Bounds.of(edge_of(tab, 1)).high.x == 750.0 and selected_names(tab) == ["Part 2 loose"]
  expect tab.is_visible("The chest is Part 1, for holding the largest circle.")
  for button in ["Part 1", "Flip"] { tab.click(button) }
  tab.reload()
  flipped = edge_of(tab, 0)
  expect Bounds.of(flipped).low.x == 0.0 and Bounds.of(flipped).high.x.is_near(172.0, 2.0)
  expect plane.is_inside(flipped, point(165.0, 220.0))
    and not plane.is_inside(flipped, point(10.0, 220.0))
  expect tab.is_visible("The chest is Part 1, for holding the largest circle.")
}

test "on a phone, the buttons are one row just under the table, and each has room for a finger" {
  set_time_limit(2m)
  tab = open_page()
  tab.resize(360, 740)
  tab.click("Body")
  table = tab.bounding_box(css("#table"))
  for label in ["Smaller", "Larger", "Turn left", "Turn right", "Flip", "Mirror copy"] {
    button = tab.bounding_box(role(:button, label))
    expect button.width >= 44.0 and button.height >= 44.0
    expect 0.0 <= button.y - (table.y + table.height) < 10.0
  }

  expect not tab.overflows_horizontally(css("html, .panel, .alterations button"))
}
