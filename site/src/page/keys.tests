import test_tabs { role }
import ./maker { open_page, part_names }

with test_tabs

test "Backspace and Delete leave the tail alone until the menu is closed" {
  tab = open_page()
  tab.click("Tail")
  tab.click("Examples")
  tab.press("backspace")
  tab.press("delete")
  expect part_names(tab).size == 10
  tab.press("escape")
  tab.click("Tail")
  tab.press("backspace")
  expect part_names(tab).size == 9
}

test "no key removes a part from behind a menu, however it was opened and wherever the focus is" {
  set_time_limit(3m)
  tab = open_page()
  tab.click("Ears")
  if each(true, false) { tab.click("Examples") } else { tab.press_in("Examples", "enter") }
  for target in ["Hen", "Examples", "Draw or move a part"] {
    for name in ["backspace", "delete"] {
      tab.press_in(target, name)
      expect tab.is_visible(role(:menu)) and part_names(tab).size == 10
    }
  }
}
