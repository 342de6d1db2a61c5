import test_tabs
import ./page/maker { color_on, open_page }

with test_tabs

test "the page opens on an elephant, with a pink ear on the table and on the stage" {
  tab = open_page()
  for ear in [color_on(tab, "#pattern", 390.0, 120.0), color_on(tab, "#stage", 400.0, 180.0)] {
    expect ear.r > 150 and ear.r > ear.b + 20
  }
}
