import test_tabs { BrowserTab, becomes_true, wait }
import ../shape/strokes { box }
import ./maker { color_on, open_with }

with test_tabs

// A square body, and a tail that's drawn last, so it's selected.
const tadpole = [box(100.0, 200.0, 300.0, 400.0), box(260.0, 270.0, 700.0, 330.0)]

// The circle is dashed, so this looks at several points of its lower right quarter.
fn has_circle_in_body(tab: BrowserTab) -> Bool {
  [0.7, 0.74, 0.78, 0.82].any(angle => {
    color = color_on(tab, "#pattern", 200.0 + 100.0 * angle.cos(), 300.0 + 100.0 * angle.sin())
    color.r > color.b + 50
  })
}

test "the gold circle is in the chest" {
  set_time_limit(2m)
  tab = open_with(tadpole)
  expect has_circle_in_body(tab)
  tab.click("Pick as chest")
  wait(200ms)
  expect not has_circle_in_body(tab)
}

test "the tail has a middle line, and the bead in the chest swells and shrinks" {
  set_time_limit(2m)
  tab = open_with(tadpole)
  expect color_on(tab, "#pattern", 500.0, 300.0).b < 70
  expect color_on(tab, "#pattern", 500.0, 285.0).b > 120
  expect becomes_true(4s, () => color_on(tab, "#table", 204.0, 300.0).a == 255)
  expect becomes_true(4s, () => color_on(tab, "#table", 204.0, 300.0).a == 0)
}
