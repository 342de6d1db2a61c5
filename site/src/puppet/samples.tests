import ./breath

test "in every sample, the body is the chest, and its breath reaches all of the parts" {
  for sample in Sample.all {
    drawn = sample.pattern()
    expect drawn.chest() is some(chest) and drawn.parts[chest].name == "Body"
    expect breath.bring_to_life(drawn).breathing.size == drawn.parts.size
  }
}
