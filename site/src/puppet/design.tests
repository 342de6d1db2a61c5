import ../shape/strokes { box }
import ./specimens { jumble, partly_stiff, pattern_of, reworked }
import ./samples { Sample }

test "any design comes back from its JSON just as it was" (seed: u32, picked: u8?) {
  drawn = Pattern { ..jumble(seed), picked: picked.map(id => Int(id)) }
  made = Design { drawn, breathing: Rhythm.of(:asleep) }
  expect json.decode<Saved>(json.encode(made.saved())).restored() == made
}

test "a save with a repeated id or a crossed outline is refused" {
  hen = Design { drawn: Sample.hen.pattern(), breathing: Rhythm.of(:asleep) }
  var repeated = hen.saved(), crossed = hen.saved()
  repeated.parts[1].id = 1
  crossed.parts[0].corners.swap(0, 40)
  expect repeated.restored() is none and crossed.restored() is none
}

test "an altered part comes back from its JSON with all that it needs to be altered back" (
  seed: u32,
) {
  drawn = reworked(seed)
  made = Design { drawn, breathing: Rhythm.of(:asleep) }
  expect json.decode<Saved>(json.encode(made.saved())).restored() == made
}

test "a save with no forms opens, as old ones have none, and one with a damaged form is refused" {
  made = Design { drawn: pattern_of([box(0.0, 0.0, 50.0, 50.0)]), breathing: Rhythm.of(:asleep) }
  text = json.encode(made.saved())
  expect not text.contains("form") and json.decode<Saved>(text).restored() == made
  expect read_save(text.replace(`"id":1`, `"id":1,"form":{"original":[]}`)) is none
}

test "stiff parts come back from their JSON stiff, and the others don't" (seed: u32) {
  made = Design { drawn: partly_stiff(jumble(seed), seed), breathing: Rhythm.of(:asleep) }
  expect json.decode<Saved>(json.encode(made.saved())).restored() == made
}

test "no part of an older save is stiff" {
  made = Design { drawn: Sample.hen.pattern(), breathing: Rhythm.of(:asleep) }
  older = json.encode(made.saved()).replace(`,"is_stiff":false`, "")
  expect not older.contains("stiff")
  expect json.decode<Saved>(older).restored() is some(opened)
    and opened.drawn.parts.count(part => not part.is_stiff) == 8
}
