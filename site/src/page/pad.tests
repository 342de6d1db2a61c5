import test_tabs { BrowserTab, css }
import ../shape/strokes { box }
import ./maker { draw, draw_line, open_page, open_with, part_names, press_keys }

with test_tabs

// The pen starts in the middle, and an arrow moves it by 10.
fn draw_with_keys(tab: BrowserTab, path: [Point], size: Point) {
  var pen = size / 2.0
  for i, at in path {
    steps = (at - pen) / 10.0
    (right, down) = (steps.x.to_int_clamped(), steps.y.to_int_clamped())
    press_keys(tab, [("right", right), ("left", -right), ("down", down), ("up", -down)])
    tab.press(if i + 1 < path.size { "space" } else { "enter" })
    pen = at
  }
}

test "a stroke does the same from the keyboard as from the mouse, on each pad and with each tool" {
  set_time_limit(3m)
  (table, strip) = (plane.point(800.0, 560.0), plane.point(600.0, 100.0))
  (tool, surface, size, corners) = each(
    ("Draw", "#table", table, [(400.0, 380.0), (460.0, 380.0), (460.0, 460.0)][..]),
    ("Draw", "#table", table, [(380.0, 250.0), (380.0, 250.0)][..]),
    ("Move", "#table", table, [(380.0, 250.0), (500.0, 290.0)][..]),
    ("Draw", "#strip", strip, [(250.0, 90.0), (280.0, 20.0), (350.0, 90.0)][..]),
  )
  path = corners.map(((x, y)) => plane.point(x, y))
  tab = open_page()
  tab.click(tool)
  before = tab.texts(css(".chips button, .facts"))
  tab.focus(css(".pad:has({surface})"))
  draw_with_keys(tab, path, size)
  by_keys = tab.texts(css(".chips button, .facts"))
  expect by_keys != before

  press_keys(tab, [("ctrl+z", 1), ("escape", 1)])
  expect tab.texts(css(".chips button, .facts")) == before
  if surface == "#table" { draw(tab, path) } else { draw_line(tab, corners) }
  expect tab.texts(css(".chips button, .facts")) == by_keys
}

test "the keyboard's stroke ignores a passing mouse, and is dropped by Escape or Tab" {
  set_time_limit(2m)
  tab = open_page()
  for (ending, part_count) in [("escape", 10), ("tab", 10), ("enter", 11)] {
    tab.focus("Draw or move a part")
    press_keys(tab, [("space", 1), ("right", 3), ("space", 1), ("down", 4)])
    tab.point_at(css("#table"), 5.0, 5.0)
    tab.press(ending)
    tab.press_in("Draw or move a part", "enter")
    expect part_names(tab).size == part_count
  }

  expect tab.has_text(css(".facts"), "Holds a circle 2 cm across.")
}

test "a part can be reshaped with the keyboard alone" {
  set_time_limit(2m)
  tab = open_with([box(350.0, 260.0, 450.0, 300.0)])
  tab.focus("Draw or move a part")
  press_keys(tab, [("r", 1), ("right", 2), ("up", 3), ("space", 1), ("down", 6), ("enter", 1)])
  expect tab.is_visible("70 × 40 mm")
}
