import test_tabs { BoundingBox, BrowserTab, css, wait }
import ./page/maker {
  color_on, draw, open_on_touch_screen, open_page, open_with, part_names, saved_pattern,
}
import ./puppet/life
import ./shape/plane { Point, point }
import ./shape/strokes { box, circle }

with test_tabs

test "the page opens on an elephant, with a pink ear on the table and on the stage" {
  tab = open_page()
  for ear in [color_on(tab, "#pattern", 390.0, 120.0), color_on(tab, "#stage", 400.0, 180.0)] {
    expect ear.r > 150 and ear.r > ear.b + 20
  }
}

// Each point of a stroke is a step of the browser's, so this has few.
fn rough_loop(x: F64, y: F64, radius: F64) -> List<Point> {
  round = circle(x, y, radius)
  List.filled_by(round.size / 6, i => round[6 * i])
}

test "the first puppet in README.md comes out as it says" {
  set_time_limit(2m)
  tab = open_with([rough_loop(450.0, 320.0, 130.0)])
  expect tab.is_visible("The chest is Part 1, for holding the largest circle.")
  draw(tab, rough_loop(300.0, 210.0, 80.0))
  expect tab.has_text(css(".editor .facts"), "Sewn to Part 1.")
  draw(tab, rough_loop(275.0, 190.0, 12.0))
  for button in ["Black satin", "A pair", "Trotting"] { tab.click(button) }
  expect tab.is_visible("Trotting, at 30 breaths a minute.")
  drawn = saved_pattern(tab)
  expect drawn.parts.map(part => part.cloth) == [:slate, :slate, :jet]
  expect life.bring_to_life(drawn).panels.count(panel => panel.part == 2) == 2
}

test "the parts, the chest and the rhythm are still there after a reload" {
  set_time_limit(2m)
  tab = open_page()
  tab.click("New puppet")
  draw(tab, box(100.0, 100.0, 200.0, 200.0))
  tab.click("Pick as chest")
  tab.click("Trotting")
  tab.type("Name", "Bean")
  tab.reload()
  expect part_names(tab) == ["Bean"] and tab.is_visible("The chest is Bean, as you picked.")
  expect tab.is_visible("Trotting, at 30 breaths a minute.")
}

test "two tabs share one puppet, and neither can undo the other's work" {
  set_time_limit(3m)
  (first, second) = (open_page(), open_page())
  first.click("New puppet")
  wait(200ms)
  second.click("Asleep")
  wait(200ms)
  expect part_names(second) == [] and part_names(first) == []
  expect first.is_visible("Asleep, at 10 breaths a minute.") and first.is_disabled("Undo")
}

test "a damaged save gives way to the elephant" {
  set_time_limit(2m)
  tab = open_page()
  tab.store(:unsent, "puppet", `{"parts":[],"levels":[]}`)
  tab.reload()
  expect part_names(tab).size == 10
}

test "the page fits a phone" {
  tab = open_page()
  tab.resize(360, 740)
  tab.click("Front legs")
  expect not tab.overflows_horizontally(css("html, .panel"))
}

test "clicking about at random breaks nothing" {
  set_time_limit(4m)
  tab = open_page()
  tab.run_random_steps(30)
  expect tab.is_visible("Cutting table")
}

// Opens the page on the elephant's save with one change to its text, and then saves over that.
fn expect_damaged_save_kept(sound: Str, damaged: Str) {
  tab = open_page()
  tab.click("Asleep")
  text = (tab.stored(:unsent, "puppet") else panic("it's saved")).replace(sound, damaged)
  tab.store(:unsent, "puppet", text, is_heard: false)
  tab.reload()
  tab.click("Trotting")
  expect tab.stored(:unsent, "puppet.unread") is some(kept) and kept == text
  expect tab.has_text(css(".toast"), "Your saved puppet couldn't be read")
}

test "a save that has one id twice isn't erased without a word" {
  set_time_limit(2m)
  expect_damaged_save_kept(`"id":2,`, `"id":1,`)
}

test "whatever is wrong with a save, it's kept, and the maker is told" {
  set_time_limit(3m)
  (sound, damaged) = each(
    (`"parts":`, `"parts"`),
    (`"slate"`, `"velvet"`),
    (`"levels":[`, `"levels":[2,`),
    (`"corners":[`, `"corners":[{"x":900,"y":0},`),
  )
  expect_damaged_save_kept(sound, damaged)
}

// A test can't kill its browser, but only this area outlasts that.
test "a change is saved where a killed browser doesn't lose it" {
  tab = open_page()
  tab.click("Tail")
  tab.type("Name", "Rope")
  expect tab.stored(:unsent, "puppet") is some(text) and text.contains("Rope")
}

test "a puppet that an earlier version saved is taken up, until there's a newer one" {
  set_time_limit(2m)
  tab = open_page()
  tab.store(:local, "puppet", `{"parts":[],"levels":[0.5]}`)
  tab.reload()
  expect part_names(tab) == [] and tab.is_visible("Holding its breath.")
  tab.click("Asleep")
  tab.reload()
  expect part_names(tab) == [] and tab.is_visible("Asleep, at 10 breaths a minute.")
}

// Slides a finger along a path, which is in pixels from the screen's top left corner.
fn slide_finger(tab: BrowserTab, path: [Point]) {
  for i, at in path {
    y = at.y - tab.bounding_box(css("main")).y
    if i == 0 {
      tab.finger_down(css("main"), at.x, y)
    } else {
      tab.finger_move(css("main"), at.x, y)
    }
  }

  tab.finger_up()
}

// Whether a square of 40 pixels at this corner is clear of all that a finger would draw on.
fn is_clear(pads: [BoundingBox], x: F64, y: F64) -> Bool {
  not pads.any(pad => pad.overlaps(BoundingBox { x, y, width: 40.0, height: 40.0 }))
}

test "on a phone that's held sideways, swipes reach the whole page, and a finger still draws" {
  set_time_limit(3m)
  tab = open_on_touch_screen(844, 390)
  tab.scroll_by(css("h1"), 0.0, 260.0)
  expect tab.bounding_box(css("#table")).height <= 390.0
  for (target, way) in [("#stage", -100.0), ("#strip", -100.0), ("h1", 100.0)] {
    for _ in 0..20 {
      if 0.0 <= tab.bounding_box(css(target)).y < 300.0 { break }
      pads = tab.bounding_boxes(css(".pad"))
      y = [100.0, 150.0, 200.0, 280.0].first_where(it => is_clear(pads, 0.0, it - 20.0))
        else panic("there's somewhere to swipe")
      slide_finger(tab, [point(20.0, y), point(20.0, y + way)])
    }

    expect 0.0 <= tab.bounding_box(css(target)).y < 300.0
  }

  expect part_names(tab).size == 10 and not tab.is_visible(css(".toast"))
  table = tab.bounding_box(css("#table"))
  slide_finger(tab, box(10.0, 10.0, 50.0, 50.0).map(at => at + point(table.x, table.y)))
  expect part_names(tab).size == 11
}

test "on any screen the table fits, and there's somewhere to swipe, however far it's scrolled" {
  set_time_limit(3m)
  tab = open_on_touch_screen(360, 740)
  for width in [280, 360, 480, 568, 599, 667, 740, 844, 899, 932, 1180, 1366, 1920] {
    for height in [240, 320, 390, 430, 600, 820] {
      tab.resize(width, height)
      screen = point(F64(width), F64(height))
      (table, page) = (tab.bounding_box(css("#table")), tab.bounding_box(css("main")))
      expect table.width <= screen.x and table.height <= screen.y
      expect table.width.is_near(table.height * 800.0 / 560.0, 1.0)
      expect tab.bounding_box(css(".cutting .pad")) == table
      pads = tab.bounding_boxes(css(".pad"))
      for scrolled in 0..=(page.height - screen.y).to_int_clamped() {
        tops = List.filled_by(height - 39, top => page.y + F64(scrolled + top))
        expect tops.any(y => is_clear(pads, 0.0, y) or is_clear(pads, screen.x - 40.0, y))
      }
    }
  }
}
