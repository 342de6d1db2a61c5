import test_tabs { BrowserTab, css, wait }
import ./maker { draw_line, is_back_raised, open_page }

with test_tabs

test "a wavy line sets the rate, and is drawn again from the strip's start" {
  tab = open_page()
  expect tab.is_visible("Resting, at 15 breaths a minute.")
  draw_line(tab, [(200.0, 95.0), (230.0, 5.0), (300.0, 95.0), (330.0, 50.0), (400.0, 95.0)])
  expect tab.is_visible("Trotting, at 30 breaths a minute.")
  expect tab.count(css(".rhythm [aria-pressed=true]")) == 0
  wave = tab.attribute(css(".wave"), "points") else ""
  expect wave.starts_with("0.0,90.0 ")
    and wave.contains(" 30.0,10.0 ")
    and wave.ends_with(" 200.0,90.0")
}

test "the ready-made rhythms go from asleep to out of breath" {
  tab = open_page()
  tab.click("Asleep")
  expect tab.is_visible("Asleep, at 10 breaths a minute.")
  tab.click("Out of breath")
  expect tab.is_visible("Out of breath, at 60 breaths a minute.")
}

test "a level line holds the breath in or out, and a dot changes nothing" {
  tab = open_page()
  draw_line(tab, [(100.0, 10.0), (400.0, 10.0)])
  wait(2s)
  expect tab.is_visible("Holding its breath.") and is_back_raised(tab)
  draw_line(tab, [(100.0, 90.0)])
  expect tab.has_text(css(".toast"), "too short for a rhythm") and is_back_raised(tab)
  draw_line(tab, [(100.0, 90.0), (400.0, 90.0)])
  wait(400ms)
  expect not is_back_raised(tab)
}

fn marker_x(tab: BrowserTab) -> F64 {
  tab.attribute(css(".marker"), "x1")?.to_float() else panic("the marker should have a place")
}

test "the marker crosses a twelfth of the strip in a second" {
  tab = open_page()
  start = marker_x(tab)
  wait(1s)
  expect marker_x(tab).is_near(start + 50.0, 1.0)
}
