import test_tabs { css, open_tab, wait }

test "the page opens on an elephant" with test_tabs {
  tab = open_tab("/")
  wait(200ms)
  expect tab.color_at(css("canvas"), 500.0, 350.0).a == 255
}
