import test_tabs
import ./maker { open_page, part_names }

with test_tabs

test "Backspace and Delete leave the tail alone until the menu is closed" {
  tab = open_page()
  tab.click("Tail")
  tab.click("Examples")
  tab.press("backspace")
  tab.press("delete")
  expect part_names(tab).size == 10
  tab.press("escape")
  tab.click("Tail")
  tab.press("backspace")
  expect part_names(tab).size == 9
}
