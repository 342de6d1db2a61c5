// What a puppet maker does and sees, for the page's tests. Points are in the table's millimeters.
import json
import test_tabs { BrowserTab, TestColor, css, open_blank_tab, wait }
import ../puppet/design { Design, Saved }
import ../puppet/pattern { Pattern }
import ../shape/plane { Point, point }

pub fn open_page() -> BrowserTab { visited(open_blank_tab()) }

pub fn open_on_touch_screen(width: Int, height: Int) -> BrowserTab {
  tab = open_blank_tab()
  tab.add_touch_screen()
  tab.resize(width, height)
  visited(tab)
}

// Each frame paints the whole puppet, so the tests get few of them.
fn visited(take tab: BrowserTab) -> BrowserTab {
  tab.set_frame_rate(5)
  tab.visit("/")
  wait(400ms)
  tab
}

// Opens a new puppet, and draws a part for each stroke. The last is selected.
pub fn open_with(lines: [List<Point>]) -> BrowserTab {
  tab = open_page()
  tab.click("New puppet")
  for line in lines { draw(tab, line) }
  tab
}

// What the page would open on after a reload.
pub fn saved_design(tab: BrowserTab) -> Design {
  text = tab.stored(:unsent, "puppet") else panic("it's saved")
  json.try_decode<Saved>(text)?.restored() else panic("the save is sound")
}

pub fn saved_pattern(tab: BrowserTab) -> Pattern { saved_design(tab).drawn }

pub fn edge_of(tab: BrowserTab, index: Int) -> List<Point> {
  saved_pattern(tab).parts[index].pillow.outline.corners
}

// The selected part's side and stuffing.
pub fn settings(tab: BrowserTab) -> List<Text> {
  tab.texts(css(".editor .segmented [aria-pressed=true]"))
}

// The color of a canvas, as though it were the size of the table.
pub fn color_on(tab: BrowserTab, canvas: Str, x: F64, y: F64) -> TestColor {
  box = tab.bounding_box(css(canvas))
  tab.color_at(css(canvas), x / 800.0 * box.width, y / 560.0 * box.height)
}

// Presses at the first point, and drags through the others without letting go.
pub fn press_along(tab: BrowserTab, path: [Point], canvas: Str = "#table") {
  box = tab.bounding_box(css(canvas))
  for i, at in path {
    tab.point_at(css(canvas), at.x / 800.0 * box.width, at.y / 560.0 * box.height)
    if i == 0 { tab.pointer_down() }
  }
}

pub fn draw(tab: BrowserTab, path: [Point], canvas: Str = "#table") {
  press_along(tab, path, canvas: canvas)
  tab.pointer_up()
}

pub fn tap(tab: BrowserTab, x: F64, y: F64) { draw(tab, [point(x, y)]) }

pub fn part_names(tab: BrowserTab) -> List<Text> { tab.texts(css(".chips button")) }

pub fn selected_names(tab: BrowserTab) -> List<Text> {
  tab.texts(css(".chips [aria-pressed=true]"))
}

// The elephant's back only gets this high when it has breathed in.
pub fn is_back_raised(tab: BrowserTab) -> Bool { color_on(tab, "#stage", 505.0, 120.0).a > 0 }

// Presses each key so many times.
pub fn press_keys(tab: BrowserTab, keys: [(Str, Int)]) {
  for (name, count) in keys {
    for _ in 0..count { tab.press(name) }
  }
}

// The strip is 600 across, for 12 seconds. A y of 90 is empty, and 10 is full.
pub fn draw_line(tab: BrowserTab, line: [(F64, F64)]) {
  for i, (x, y) in line {
    tab.point_at(css("#strip"), x, y)
    if i == 0 { tab.pointer_down() }
  }

  tab.pointer_up()
}
