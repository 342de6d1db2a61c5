import ./patterns { jumble }
import ./samples { Sample }

test "any design comes back from its JSON just as it was" (seed: u32, picked: u8?) {
  drawn = Pattern { ..jumble(seed), picked: picked.map(id => Int(id)) }
  made = Design { drawn, breathing: Rhythm.of(:asleep) }
  expect json.decode<Saved>(json.encode(made.saved())).restored() == made
}

test "a save with a repeated id or a crossed outline is refused" {
  hen = Design { drawn: Sample.hen.pattern(), breathing: Rhythm.of(:asleep) }
  var repeated = hen.saved(), crossed = hen.saved()
  repeated.parts[1].id = 1
  crossed.parts[0].corners.swap(0, 40)
  expect repeated.restored() is none and crossed.restored() is none
}
