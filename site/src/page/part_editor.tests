import test_tabs { css, wait }
import ../shape/strokes { box }
import ./maker { color_on, draw, open_page, part_names }

with test_tabs

test "a part says how roomy it is, what it's sewn to, and when breath gets there" {
  tab = open_page()
  tab.click("Body")
  expect tab.is_visible("Holds a circle 28 cm across. Sewn to 6 parts. Breath starts here.")

  // The tail leaves the body 170 mm from its middle, and breath goes 400 mm in a second.
  tab.click("Tail")
  expect tab.has_text(css(".facts"), "Sewn to Body. Breath arrives in 0.4 s.")
  draw(tab, box(20.0, 20.0, 120.0, 80.0))
  expect tab.is_visible(
    "Holds a circle 6 cm across. Not sewn to anything. No breath reaches it from the chest."
  )
}

test "a picked chest lasts until it's unpicked or removed" {
  set_time_limit(2m)
  tab = open_page()
  tab.click("Head")
  tab.click("Pick as chest")
  expect tab.is_visible("The chest is Head, as you picked.")
  expect tab.has_text(css(".facts"), "Breath starts here.")
  tab.click("Unpick chest")
  expect tab.is_visible("The chest is Body, for holding the largest circle.")
  tab.click("Body")
  tab.click("Pick as chest")
  tab.click("Remove")
  expect tab.is_visible("The chest is Head, for holding the largest circle.")
  expect part_names(tab).size == 9
}

test "a part can be renamed, and a blank name falls back to its number" {
  tab = open_page()
  tab.click("Trunk")
  tab.type("Name", "Nose")
  tab.click("Head")
  expect tab.value("Name") == "Head"
  tab.type("Name", " ")
  expect part_names(tab)[..3] == ["Body", "Part 2", "Nose"]
}

test "the stage shows a part's new cloth, and hides it when it's put behind" {
  set_time_limit(2m)
  tab = open_page()
  tab.click("Blanket")
  tab.click("Moss felt")
  tab.click("Plump")
  wait(2s)
  moss = color_on(tab, "#stage", 520.0, 210.0)
  expect moss.g > moss.r and moss.g > moss.b + 30
  tab.click("Behind")
  wait(400ms)
  slate = color_on(tab, "#stage", 520.0, 210.0)
  expect slate.b > slate.g
  expect tab.texts(css(".editor .segmented [aria-pressed=true]")) == ["Behind", "Plump"]
}
