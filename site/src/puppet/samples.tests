import ./breath

test "in every sample, the body is the chest, and its breath reaches all of the parts" {
  for sample in Sample.all {
    drawn = sample.pattern()
    expect drawn.chest() is some(chest) and drawn.parts[chest].name == "Body"
    expect breath.bring_to_life(drawn).breathing.size == drawn.parts.size
  }
}

test "no part of a sample is stiff, and one with a stiff part is the maker's own" {
  for sample in Sample.all {
    var drawn = sample.pattern()
    expect drawn.parts.all(part => not part.is_stiff)
    drawn.parts[1].is_stiff = true
    expect not sample.matches(drawn)
  }
}
