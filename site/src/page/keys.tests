import test_tabs { role }
import ./maker { open_page, part_names }

with test_tabs

test "Backspace and Delete leave the tail alone until the menu is closed" {
  set_time_limit(2m)
  tab = open_page()
  tab.click("Tail")
  tab.click("Examples")
  tab.press("backspace")
  tab.press("delete")
  expect part_names(tab).size == 10
  tab.press("escape")
  tab.click("Tail")
  tab.press("backspace")
  expect part_names(tab).size == 9
}

test "no key removes a part from behind a menu, however it was opened and wherever the focus is" {
  set_time_limit(3m)
  tab = open_page()
  tab.click("Ears")
  if each(true, false) { tab.click("Examples") } else { tab.press_in("Examples", "enter") }
  for target in ["Hen", "Examples", "Draw or move a part"] {
    for name in ["backspace", "delete"] {
      tab.press_in(target, name)
      expect tab.is_visible(role(:menu)) and part_names(tab).size == 10
    }
  }
}

test "nothing is undone or redone from behind a menu or a question, not even the last typing" {
  set_time_limit(3m)
  tab = open_page()
  tab.click("Tail")
  tab.click("Remove")
  for button in ["New puppet", "Undo", "Trunk"] { tab.click(button) }
  tab.focus("Name")
  tab.press("end")
  tab.press("s")
  for button in ["Hind legs", "Remove", "Undo", "Trunks"] { tab.click(button) }
  names = part_names(tab)
  for opener in ["Examples", "Delete Your puppet 1 (9 parts)"] {
    tab.click(opener)
    for keys in ["ctrl+z", "ctrl+shift+z"] {
      tab.press(keys)
      expect part_names(tab) == names
    }
  }

  tab.click("Cancel")
  tab.press("ctrl+shift+z")
  expect part_names(tab).size == names.size - 1
}
