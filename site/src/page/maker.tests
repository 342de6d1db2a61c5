// What a puppet maker does and sees, for the page's tests. Points are in the table's millimeters.
import test_tabs { BrowserTab, TestColor, css, open_blank_tab, wait }

// Each frame paints the whole puppet, so the tests get few of them.
pub fn open_page() -> BrowserTab {
  tab = open_blank_tab()
  tab.set_frame_rate(5)
  tab.visit("/")
  wait(400ms)
  tab
}

// The color of a canvas, as though it were the size of the table.
pub fn color_on(tab: BrowserTab, canvas: Str, x: F64, y: F64) -> TestColor {
  box = tab.bounding_box(css(canvas))
  tab.color_at(css(canvas), x / 800.0 * box.width, y / 560.0 * box.height)
}
