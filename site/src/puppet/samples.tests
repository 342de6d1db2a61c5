import ./rhythm { Rhythm }
import ./rig
import ./life

test "in every sample, the body is the chest, and its breath reaches all of the parts" {
  for sample in Sample.all {
    drawn = sample.pattern()
    expect drawn.chest() is some(chest) and drawn.parts[chest].name == "Body"
    expect life.bring_to_life(drawn).breathing.size == drawn.parts.size
  }
}

test "no part of a sample is stiff, and one with a stiff part is the maker's own" {
  for sample in Sample.all {
    var drawn = sample.pattern()
    expect drawn.parts.all(part => not part.is_stiff)
    drawn.parts[1].is_stiff = true
    expect not sample.matches(drawn)
  }
}

// Each figure is how far all the knots are from rest, added up over three moments.
test "the samples breathe exactly as they did" {
  for i, expected in [255716.684, 109950.401, 110065.581] {
    puppet = life.bring_to_life(Sample.all[i].pattern())
    var total = 0.0
    for seconds in [0.2, 0.45, 0.8] {
      for knot, at in rig.pose(puppet.knots, Rhythm.of(:winded), seconds, :whole(1.0)) {
        total += (at - puppet.knots[knot].rest).length()
      }
    }

    expect total.is_near(expected, 0.001)
  }
}
