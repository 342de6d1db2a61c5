import json
import test_tabs { BrowserTab, css, wait }
import ../puppet/patterns { pattern_of }
import ../puppet/rhythm { Rhythm }
import ../shape/plane { Point }
import ../shape/strokes { box }
import ./maker { draw, open_page }

with test_tabs

fn boxes(count: Int) -> List<List<Point>> {
  List.filled_by(count, i => box(100.0 * F64(i) + 20.0, 100.0, 100.0 * F64(i) + 50.0, 130.0))
}

// Draws a puppet on an empty table, and has it kept.
fn keep_puppet(tab: BrowserTab, part_count: Int) {
  for stroke in boxes(part_count) { draw(tab, stroke) }
  tab.click("New puppet")
  wait(400ms)
}

// Puts a puppet in the cupboard, as another tab or an earlier version would.
fn store_puppet(tab: BrowserTab, id: Str, part_count: Int) {
  made = Design { drawn: pattern_of(boxes(part_count)), breathing: Rhythm.of(:resting) }
  tab.store_file("cupboard/{id}", json.encode(made.saved()).bytes)
  wait(400ms)
}

// Expects the menu to list the examples, and then puppets with these numbers of parts.
fn expect_listed(tab: BrowserTab, part_counts: [Int]) {
  var names: List<Text> = ["Elephant", "Whale", "Hen"]
  for i, count in part_counts {
    names.push("Your puppet {i + 1} ({count.with_noun("part", "parts")})")
  }

  wait(400ms)
  tab.click("Examples")
  expect tab.texts(css("[role=menuitem]")) == names
  tab.press("escape")
}

test "a puppet is kept last, after an earlier version's and any from a clock that was fast" {
  set_time_limit(2m)
  tab = open_page()
  tab.click("New puppet")
  store_puppet(tab, "000010 a", 3)
  store_puppet(tab, "000009 b", 4)
  keep_puppet(tab, 2)
  store_puppet(tab, "99999999999999 c", 5)
  keep_puppet(tab, 1)
  expect_listed(tab, [4, 3, 2, 5, 1])
}
