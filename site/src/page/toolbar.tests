import test_tabs { css, role, wait }
import ../shape/strokes { box }
import ./maker { color_on, draw, open_page, part_names }

with test_tabs

test "a new puppet starts from nothing, and its first part is the chest" {
  set_time_limit(2m)
  tab = open_page()
  tab.click("New puppet")
  wait(400ms)
  expect tab.is_visible("Your puppet will stand here.") and tab.is_disabled("Save a picture")
  expect part_names(tab) == [] and color_on(tab, "#stage", 400.0, 280.0).a == 0
  tab.click("Mustard cord")
  draw(tab, box(100.0, 100.0, 300.0, 300.0))
  wait(400ms)
  expect tab.is_visible("The chest is Part 1, for holding the largest circle.")
  mustard = color_on(tab, "#stage", 400.0, 280.0)
  expect mustard.r > mustard.g > mustard.b + 50
}

test "each change is one step to undo, and a click that changes nothing is none" {
  set_time_limit(2m)
  tab = open_page()
  tab.click("Tail")
  tab.click("Plump")
  tab.click("Resting")
  expect tab.is_disabled("Undo")
  tab.type("Name", "Rope")
  tab.click("Asleep")
  tab.click("New puppet")
  tab.click("New puppet")
  tab.click("Undo")
  expect part_names(tab)[5] == "Rope" and tab.is_visible("Asleep, at 10 breaths a minute.")
  tab.click("Undo")
  expect tab.is_visible("Resting, at 15 breaths a minute.")
  tab.click("Undo")
  expect part_names(tab)[5] == "Tail" and tab.is_disabled("Undo")
  tab.click("Redo")
  expect part_names(tab)[5] == "Rope"
}

test "an example takes the puppet's place" {
  set_time_limit(2m)
  tab = open_page()
  tab.click("Examples")
  tab.click("Whale")
  expect part_names(tab) == ["Body", "Flukes", "Flippers", "Spout", "Cheeks", "Eyes"]
}

test "a puppet can be had back after a look at an example and a reload" {
  set_time_limit(2m)
  tab = open_page()
  tab.click("New puppet")
  draw(tab, box(100.0, 100.0, 200.0, 200.0))
  tab.type("Name", "Bean")
  tab.click("Examples")
  tab.click("Whale")
  wait(400ms)
  tab.reload()
  wait(400ms)
  tab.click("Examples")
  tab.click("Your puppet 1 (1 part)")
  expect part_names(tab) == ["Bean"]
}

test "each puppet of the maker's own is kept once, whatever replaces it and in whichever tab" {
  set_time_limit(4m)
  replacing = each(["New puppet"][..], ["Examples", "Hen"][..])
  tabs = [open_page(), open_page()]
  var made = List<List<Text>>()
  for i, tab in tabs {
    draw(tab, box(20.0, 20.0, 90.0, 90.0))
    tab.type("Name", "Bean {i}")
    wait(400ms)
    made.push(part_names(tab))
    for button in replacing + ["Undo"] + replacing + replacing { tabs[1 - i].click(button) }
    wait(400ms)
  }

  tab = tabs[0]
  tab.reload()
  wait(400ms)
  for i, names in made {
    tab.click("Examples")
    expect tab.count(role(:menuitem)) == 7 and tab.count(css(".bin")) == 2
    tab.click("Your puppet {i + 1} ({names.size.with_noun("part", "parts")})")
    expect part_names(tab) == names
  }
}
