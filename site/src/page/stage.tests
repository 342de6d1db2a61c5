import test_tabs { BrowserTab, css, open_blank_tab, wait }
import ../puppet/specimens { pattern_of }
import ../puppet/rig
import ../shape/plane { point }
import ../shape/strokes { box }
import ./maker { color_on, draw, is_back_raised, open_page, open_with, press_keys }
import ../puppet/life

with test_tabs

test "the elephant breathes in and out, unless it's paused" {
  tab = open_page()
  expect test_tabs.becomes_true(4s, () => is_back_raised(tab))
  tab.click("Pause")
  wait(3s)
  expect is_back_raised(tab)
  tab.click("Play")
  expect test_tabs.becomes_true(3s, () => not is_back_raised(tab))
}

test "it starts paused for someone who wants less motion" {
  tab = open_blank_tab()
  tab.set_reduced_motion(true)
  tab.visit("/")
  expect tab.is_visible("Play")
}

test "a drag turns the trunk from the left to the right" {
  tab = open_page()
  expect color_on(tab, "#stage", 125.0, 330.0).a == 255
  draw(tab, [point(100.0, 50.0), point(519.0, 50.0)], canvas: "#stage")
  tab.point_at(css("#stage"), 200.0, 200.0)
  wait(400ms)
  expect color_on(tab, "#stage", 670.0, 300.0).a == 255
  expect color_on(tab, "#stage", 160.0, 340.0).a == 0
}

test "the breath can be shown as a warm glow" {
  tab = open_page()
  wait(1s)
  cool = color_on(tab, "#stage", 500.0, 300.0)
  tab.click("Show breath")
  wait(200ms)
  warm = color_on(tab, "#stage", 500.0, 300.0)
  expect cool.r < cool.b and warm.r > warm.b
}

test "the picture is saved as a PNG" {
  tab = open_page()
  tab.click("Save a picture")
  expect test_tabs.becomes_true(5s, () => tab.downloads().size == 1)
  expect tab.downloads()[0].name == "puppet.png" and tab.downloads()[0].body[1..4] == "PNG".bytes
}

// How dark the floor is, from 0 to 255, where it first shows below this point of the table.
fn shade_under(tab: BrowserTab, view: Camera, x: F64) -> Int {
  var at = view.project(rig.place(x, view.framing.floor, 0.0)) * (800.0 / F64(picture_width))
  while color_on(tab, "#stage", at.x, at.y).a == 255 { at.y += 1.0 }
  color_on(tab, "#stage", at.x, at.y).a
}

test "the floor is shaded all along a box or a bar, level or askew, as it's turned" {
  set_time_limit(4m)
  (top, left_drop, right_drop) =
    each((200.0, 0.0, 0.0), (200.0, 0.0, 3.0), (370.0, 0.0, 0.0), (370.0, 15.0, 0.0))
  var stroke = box(100.0, top, 700.0, 400.0)
  stroke[2].y += right_drop
  stroke[3].y += left_drop
  framed = Framing.of(life.bring_to_life(pattern_of([stroke])))

  tab = open_with([stroke])
  tab.focus(css("#stage"))
  for angle in [0.4, 1.15, 1.9, 2.65] {
    wait(400ms)
    view = Camera(framed, angle)
    for x in [120.0, 200.0, 400.0, 600.0, 680.0] { expect shade_under(tab, view, x) > 25 }
    expect color_on(tab, "#stage", 400.0, 20.0).a == 0
    press_keys(tab, [("right", 3)])
  }
}
