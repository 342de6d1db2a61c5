import json
import test_tabs { BrowserTab, css, role, wait }
import ../puppet/gauges { held_at, most_give, whole_depth, whole_gain }
import ../puppet/rhythm { Mood, Rhythm }
import ../puppet/sewing { Puppet }
import ../shape/plane { point }
import ../shape/strokes { box, traced }
import ./maker {
  color_on, draw, draw_line, open_on_touch_screen, open_page, open_with, part_names, saved_design,
  saved_pattern, settings,
}
import ../puppet/life

with test_tabs

test "a part says how roomy it is, what it's sewn to, and when breath gets there" {
  tab = open_page()
  tab.click("Body")
  expect tab.is_visible("Holds a circle 28 cm across. Sewn to 6 parts. Breath starts here.")

  // The tail leaves the body 170 mm from its middle, and breath goes 400 mm in a second.
  tab.click("Tail")
  expect tab.has_text(css(".facts"), "Sewn to Body. Breath arrives in 0.4 s.")
  draw(tab, box(20.0, 20.0, 120.0, 80.0))
  expect tab.is_visible(
    "Holds a circle 6 cm across. Not sewn to anything. No breath reaches it from the chest."
  )
}

test "a picked chest lasts until it's unpicked or removed" {
  set_time_limit(2m)
  tab = open_page()
  tab.click("Head")
  tab.click("Pick as chest")
  expect tab.is_visible("The chest is Head, as you picked.")
  expect tab.has_text(css(".facts"), "Breath starts here.")
  tab.click("Unpick chest")
  expect tab.is_visible("The chest is Body, for holding the largest circle.")
  tab.click("Body")
  tab.click("Pick as chest")
  tab.click("Remove")
  expect tab.is_visible("The chest is Head, for holding the largest circle.")
  expect part_names(tab).size == 9
}

test "a part can be renamed, and a blank name falls back to its number" {
  tab = open_page()
  tab.click("Trunk")
  tab.type("Name", "Nose")
  tab.click("Head")
  expect tab.value("Name") == "Head"
  tab.type("Name", " ")
  expect part_names(tab)[..3] == ["Body", "Part 2", "Nose"]
}

test "the stage shows a part's new cloth, and hides it when it's put behind" {
  set_time_limit(2m)
  tab = open_page()
  tab.click("Blanket")
  tab.click("Moss felt")
  tab.click("Plump")
  wait(2s)
  moss = color_on(tab, "#stage", 520.0, 210.0)
  expect moss.g > moss.r and moss.g > moss.b + 30
  tab.click("Behind")
  wait(400ms)
  slate = color_on(tab, "#stage", 520.0, 210.0)
  expect slate.b > slate.g
  expect tab.texts(css(".editor .segmented [aria-pressed=true]")) == ["Behind", "Plump"]
}

const square = box(200.0, 150.0, 450.0, 400.0)

fn puppet_in(tab: BrowserTab) -> Puppet { life.bring_to_life(saved_pattern(tab)) }

fn facts(tab: BrowserTab) -> Text { tab.texts(css(".editor .facts")).join("") }

// What the switch shows for each part in turn.
fn switches(tab: BrowserTab) -> List<Bool> {
  var shown = List<Bool>()
  for name in part_names(tab) {
    tab.click(name)
    shown.push(tab.is_checked("Stiff"))
  }

  shown
}

// The square's top only gets this high on the stage as it swells.
fn is_seen_to_swell(tab: BrowserTab) -> Bool {
  test_tabs.becomes_true(4s, () => color_on(tab, "#stage", 400.0, 100.0).a > 0)
}

test "a box keeps its shape once it's stiff, and Undo and Redo take that back and forth" {
  set_time_limit(3m)
  tab = open_with([square])
  soft = puppet_in(tab)
  expect not tab.is_checked("Stiff") and facts(tab).ends_with("Breath starts here.")
  expect whole_gain(soft, 0) > 20.0
  wait(2s)
  expect is_seen_to_swell(tab)

  tab.click("Stiff")
  for mood in Mood.all { expect most_give(puppet_in(tab), 0, Rhythm.of(mood)) < 1.0 }
  expect tab.is_visible("The chest is Part 1, for holding the largest circle.")
  expect facts(tab).ends_with("Breath starts here. It keeps its shape.")
  wait(400ms)
  expect not is_seen_to_swell(tab)

  tab.click("Undo")
  expect not tab.is_checked("Stiff") and puppet_in(tab) == soft and is_seen_to_swell(tab)
  tab.click("Redo")
  expect tab.is_checked("Stiff") and most_give(puppet_in(tab), 0, Rhythm.of(:winded)) < 1.0
}

test "a loose part that's stiff is still loose and keeps still, and the chest breathes as before" {
  set_time_limit(2m)
  tab = open_with([square, box(600.0, 100.0, 660.0, 160.0)])
  before = puppet_in(tab)
  tab.click("Stiff")
  expect part_names(tab) == ["Part 1", "Part 2 loose"]
  expect facts(tab).ends_with("No breath reaches it from the chest. It keeps its shape.")
  puppet = puppet_in(tab)
  for level in [0.3, 1.0] { expect held_at(puppet, level) == held_at(before, level) }
  loose = puppet.panels[1]
  expect held_at(puppet, 1.0)[loose.start..] == held_at(puppet, 0.0)[loose.start..]
}

test "two stiff parts stay sewn, and keep their shapes at 100 breaths a minute" {
  set_time_limit(3m)
  tab = open_with([box(100.0, 200.0, 300.0, 400.0), box(280.0, 250.0, 480.0, 350.0)])
  before = facts(tab)
  expect before.ends_with("Sewn to Part 1. Breath arrives in 0.2 s.")
  for button in ["Stiff", "Part 1", "Stiff", "Part 2"] { tab.click(button) }
  expect facts(tab) == "{before} It keeps its shape."
  expect tab.is_visible("The chest is Part 1, for holding the largest circle.")

  draw_line(
    tab,
    List.filled_by(11, i => (100.0 + 15.0 * F64(i), if i % 2 == 0 { 90.0 } else { 40.0 })),
  )
  expect tab.is_visible("Out of breath, at 100 breaths a minute.")
  for part in [0, 1] {
    expect most_give(puppet_in(tab), part, saved_design(tab).breathing) < 1.0
  }
}

test "a part stays stiff as it's moved, altered and copied, and after a reload" {
  set_time_limit(3m)
  tab = open_with([[point(50.0, 200.0), point(50.0, 400.0), point(230.0, 300.0)]])
  for button in ["Stiff", "Move"] { tab.click(button) }
  draw(tab, [point(100.0, 300.0), point(130.0, 300.0)])
  expect saved_pattern(tab).parts[0].pillow.outline.center().x.is_near(140.0, 2.0)
  for button in ["Larger", "Flip", "Mirror copy", "Draw"] { tab.click(button) }
  expect switches(tab) == [true, true]
  draw(tab, box(370.0, 40.0, 430.0, 100.0))
  expect not tab.is_checked("Stiff")
  tab.reload()
  expect switches(tab) == [true, true, false]
}

test "the keyboard makes a part stiff, its stuffing can still be chosen, and it's kept so" {
  set_time_limit(3m)
  tab = open_with([square])
  tab.click("Thin")
  thin = whole_depth(puppet_in(tab), 0, 0.0)
  tab.focus("Plump")
  tab.press("tab")
  tab.press("space")
  expect tab.is_checked("Stiff") and tab.is_focused("Stiff")
  expect whole_depth(puppet_in(tab), 0, 0.0) == thin

  // The shortcuts work from the switch too.
  tab.press("ctrl+z")
  expect not tab.is_checked("Stiff") and settings(tab) == ["In line", "Thin"]
  tab.press("ctrl+shift+z")

  tab.click("Plump")
  expect whole_depth(puppet_in(tab), 0, 0.0) > 2.0 * thin and tab.is_checked("Stiff")
  tab.click("New puppet")
  wait(400ms)
  for button in ["Examples", "Your puppet 1 (1 part)", "Part 1"] { tab.click(button) }
  expect settings(tab) == ["In line", "Plump"] and tab.is_checked("Stiff")
}

test "no part of the elephant is stiff, nor of a puppet that was saved before there was a switch" {
  set_time_limit(3m)
  tab = open_page()
  expect switches(tab) == List.filled(10, false)
  corners = json.encode(traced(square).corners)
  part = `"id":1,"name":"Old","cloth":"rose","side":"middle","stuffing":"soft"`
  tab.store(:unsent, "puppet", "\{\"parts\":[\{{part},\"corners\":{corners}}],\"levels\":[0.5]}")
  tab.reload()
  expect part_names(tab) == ["Old"] and switches(tab) == [false]
}

test "on a phone, the switch is beside the stuffing, and a finger turns it on and off" {
  set_time_limit(2m)
  tab = open_on_touch_screen(360, 740)
  tab.tap("Eyes")
  (plump, switch) = (tab.bounding_box("Plump"), tab.bounding_box(role(:switch, "Stiff")))
  expect 0.0 < switch.x - (plump.x + plump.width) < 20.0
  expect (switch.y + switch.height / 2.0).is_near(plump.y + plump.height / 2.0, 2.0)
  for is_stiff in [true, false] {
    tab.tap("Stiff")
    expect tab.is_checked("Stiff") == is_stiff and saved_pattern(tab).parts[9].is_stiff == is_stiff
  }

  tab.tap("Undo")
  expect tab.is_checked("Stiff")
}

test "a body that breathes under a close stiff shell isn't said to be held back" {
  set_time_limit(3m)
  tab = open_with([box(200.0, 200.0, 500.0, 250.0), box(201.0, 201.0, 499.0, 249.0)])
  for button in ["A pair", "Thin", "Stiff", "Part 1", "Soft"] { tab.click(button) }
  expect facts(tab).ends_with("Breath starts here.") and whole_gain(puppet_in(tab), 0) > 3.3
}

test "a belt that can't swell with a stiff body says so, until the switch is off again" {
  set_time_limit(3m)
  tab = open_with([square, box(205.0, 260.0, 445.0, 280.0)])
  (before, full) = (facts(tab), whole_gain(puppet_in(tab), 1))
  for button in ["Part 1", "Stiff"] { tab.click(button) }
  expect facts(tab).ends_with("It keeps its shape.")
  tab.click("Part 2")
  expect facts(tab) == "{before} A stiff part holds it back."
  expect full > 4.0 and whole_gain(puppet_in(tab), 1) < full / 2.0
  tab.click("Undo")
  expect facts(tab) == before
}

test "a stiff head holds back the trunk and the tusks, and a stiff body the blanket and the ears" {
  set_time_limit(3m)
  (stiff, expected) = each(("Head", "Trunk, Tusks"), ("Body", "Blanket, Ears"))
  tab = open_page()
  for button in [stiff, "Stiff"] { tab.click(button) }
  var held_back = List<Text>()
  for name in part_names(tab) {
    tab.click(name)
    if facts(tab).ends_with("A stiff part holds it back.") { held_back.push(name) }
  }

  expect held_back.join(", ") == expected
}
