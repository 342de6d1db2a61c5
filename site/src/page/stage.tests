import test_tabs { BrowserTab, css, open_blank_tab, wait }
import ../shape/plane { point }
import ./maker { color_on, draw, is_back_raised, open_page }

with test_tabs

test "the elephant breathes in and out, unless it's paused" {
  tab = open_page()
  expect test_tabs.becomes_true(4s, () => is_back_raised(tab))
  tab.click("Pause")
  wait(3s)
  expect is_back_raised(tab)
  tab.click("Play")
  expect test_tabs.becomes_true(3s, () => not is_back_raised(tab))
}

test "it starts paused for someone who wants less motion" {
  tab = open_blank_tab()
  tab.set_reduced_motion(true)
  tab.visit("/")
  expect tab.is_visible("Play")
}

test "a drag turns the trunk from the left to the right" {
  tab = open_page()
  expect color_on(tab, "#stage", 125.0, 330.0).a == 255
  draw(tab, [point(100.0, 50.0), point(519.0, 50.0)], canvas: "#stage")
  tab.point_at(css("#stage"), 200.0, 200.0)
  wait(400ms)
  expect color_on(tab, "#stage", 670.0, 300.0).a == 255
  expect color_on(tab, "#stage", 160.0, 340.0).a == 0
}

test "the breath can be shown as a warm glow" {
  tab = open_page()
  wait(1s)
  cool = color_on(tab, "#stage", 500.0, 300.0)
  tab.click("Show breath")
  wait(200ms)
  warm = color_on(tab, "#stage", 500.0, 300.0)
  expect cool.r < cool.b and warm.r > warm.b
}

test "the picture is saved as a PNG" {
  tab = open_page()
  tab.click("Save a picture")
  expect test_tabs.becomes_true(5s, () => tab.downloads().size == 1)
  expect tab.downloads()[0].name == "puppet.png" and tab.downloads()[0].body[1..4] == "PNG".bytes
}
