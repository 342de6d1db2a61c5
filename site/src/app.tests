import test_tabs { css, wait }
import ./page/maker { color_on, draw, open_page, part_names }
import ./shape/strokes { box }

with test_tabs

test "the page opens on an elephant, with a pink ear on the table and on the stage" {
  tab = open_page()
  for ear in [color_on(tab, "#pattern", 390.0, 120.0), color_on(tab, "#stage", 400.0, 180.0)] {
    expect ear.r > 150 and ear.r > ear.b + 20
  }
}

test "the parts, the chest and the rhythm are still there after a reload" {
  set_time_limit(2m)
  tab = open_page()
  tab.click("New puppet")
  draw(tab, box(100.0, 100.0, 200.0, 200.0))
  tab.click("Pick as chest")
  tab.click("Trotting")
  tab.type("Name", "Bean")
  tab.reload()
  expect part_names(tab) == ["Bean"] and tab.is_visible("The chest is Bean, as you picked.")
  expect tab.is_visible("Trotting, at 30 breaths a minute.")
}

test "two tabs share one puppet, and neither can undo the other's work" {
  set_time_limit(3m)
  (first, second) = (open_page(), open_page())
  first.click("New puppet")
  wait(200ms)
  second.click("Asleep")
  wait(200ms)
  expect part_names(second) == [] and part_names(first) == []
  expect first.is_visible("Asleep, at 10 breaths a minute.") and first.is_disabled("Undo")
}

test "a damaged save gives way to the elephant" {
  set_time_limit(2m)
  tab = open_page()
  tab.store(:unsent, "puppet", `{"parts":[],"levels":[]}`)
  tab.reload()
  expect part_names(tab).size == 10
}

test "the page fits a phone" {
  tab = open_page()
  tab.resize(360, 740)
  tab.click("Front legs")
  expect not tab.overflows_horizontally(css("html, .panel"))
}

test "clicking about at random breaks nothing" {
  set_time_limit(4m)
  tab = open_page()
  tab.run_random_steps(30)
  expect tab.is_visible("Cutting table")
}

// Opens the page on the elephant's save with one change to its text, and then saves over that.
fn expect_damaged_save_kept(sound: Str, damaged: Str) {
  tab = open_page()
  tab.click("Asleep")
  text = (tab.stored(:unsent, "puppet") else panic("it's saved")).replace(sound, damaged)
  tab.store(:unsent, "puppet", text, is_heard: false)
  tab.reload()
  tab.click("Trotting")
  expect tab.stored(:unsent, "puppet.unread") is some(kept) and kept == text
  expect tab.has_text(css(".toast"), "Your saved puppet couldn't be read")
}

test "a save that has one id twice isn't erased without a word" {
  set_time_limit(2m)
  expect_damaged_save_kept(`"id":2,`, `"id":1,`)
}

test "whatever is wrong with a save, it's kept, and the maker is told" {
  set_time_limit(3m)
  (sound, damaged) = each(
    (`"parts":`, `"parts"`),
    (`"slate"`, `"velvet"`),
    (`"levels":[`, `"levels":[2,`),
    (`"corners":[`, `"corners":[{"x":900,"y":0},`),
  )
  expect_damaged_save_kept(sound, damaged)
}

// A test can't kill its browser, but only this area outlasts that.
test "a change is saved where a killed browser doesn't lose it" {
  tab = open_page()
  tab.click("Tail")
  tab.type("Name", "Rope")
  expect tab.stored(:unsent, "puppet") is some(text) and text.contains("Rope")
}

test "a puppet that an earlier version saved is taken up, until there's a newer one" {
  set_time_limit(2m)
  tab = open_page()
  tab.store(:local, "puppet", `{"parts":[],"levels":[0.5]}`)
  tab.reload()
  expect part_names(tab) == [] and tab.is_visible("Holding its breath.")
  tab.click("Asleep")
  tab.reload()
  expect part_names(tab) == [] and tab.is_visible("Asleep, at 10 breaths a minute.")
}
