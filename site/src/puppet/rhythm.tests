import ../shape/plane { point }

// A zigzag that starts empty, and turns at each `step`.
fn zigzag(start: F64, step: F64, turns: Int, height: F64 = 1.0) -> List<Point> {
  List.filled_by(turns + 1, i => point(start + step * F64(i), height * F64(i % 2)))
}

test "each ready-made rhythm has its own rate and mood" {
  for mood in Mood.all {
    expect F64(Rhythm.of(mood).breaths_a_minute()) == mood.breaths_a_minute
    expect Rhythm.of(mood).mood() == mood
  }
}

test "the waves in a line set the mood" {
  expect Rhythm.trace(zigzag(0.0, 6.0, 2))?.breaths_a_minute() == 5
  expect Rhythm.trace(zigzag(0.0, 6.0, 2))?.mood() == :asleep
  expect Rhythm.trace(zigzag(2.0, 0.5, 6))?.breaths_a_minute() == 60
  expect Rhythm.trace(zigzag(2.0, 0.5, 6))?.mood() == :winded
}

test "a rhythm follows its line, and repeats in both directions" {
  wave = Rhythm.trace([point(3.0, 0.0), point(4.0, 1.0), point(7.0, 0.0)]) else panic("it's long")
  for start in [-4.0, 0.0, 4e6] {
    expect wave.level_at(start + 0.525).is_near(0.525, 0.002)
    expect wave.level_at(start + 1.75).is_near(0.75, 0.002)
  }
}

test "a line that's drawn from the right reads the same" {
  expect Rhythm.trace(zigzag(1.0, 2.0, 4).reversed()) == Rhythm.trace(zigzag(1.0, 2.0, 4))
}

test "a shaky, level line holds its breath" {
  expect Rhythm.trace(zigzag(0.0, 0.2, 40, height: 0.05))?.breaths_a_minute() == 0
}

test "a line that ends high eases back down" {
  ramp = Rhythm.trace(zigzag(0.0, 12.0, 1)) else panic("it's long")
  expect ramp.seconds() == 12.0
  for i, level in ramp.levels { expect level.is_near(ramp.levels[(i + 1) % 240], 0.1) }
}

test "a dot or an upright line is no rhythm" {
  expect Rhythm.trace([]) is none
  expect Rhythm.trace(zigzag(5.0, 0.1, 2)) is none
}

test "any line gives levels from empty to full" (marks: List<(i8, i8)>, tenths: i16) {
  line = marks.map(((x, y)) => point(F64(x) / 5.0, F64(y) / 20.0))
  drawn = Rhythm.trace(line) else return
  expect 0.0 <= drawn.level_at(F64(tenths) / 10.0) <= 1.0
  expect drawn.seconds() <= 12.0
}
