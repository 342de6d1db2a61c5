// A rhythm says how full the chest is over time, from 0 for empty to 1 for full. It repeats.
import math { pi, tau }
import ../shape/plane { Bounds, Point }

pub const longest_seconds = 12.0
const shortest_seconds = 0.5
const samples_a_second = 20.0
const most_samples = 240

// A smaller rise and fall than this is a wobble of the hand, and isn't counted as a breath.
const least_breath = 0.08

// Panting changes the level by this much from one sample to the next, so such a step isn't a jerk.
const smooth_step = 0.12

pub table Mood | label: Str      | breaths_a_minute: F64 | depth: F64 {
  asleep       | "Asleep"        | 10.0                  | 0.7
  resting      | "Resting"       | 15.0                  | 0.85
  trotting     | "Trotting"      | 30.0                  | 0.9
  winded       | "Out of breath" | 60.0                  | 1.0
}

// A puppet that's holding its breath has no mood.
table mood_at(breaths_a_minute: Int) -> Mood? {
  0       => none
  1..=12  => :asleep
  13..=22 => :resting
  23..=44 => :trotting
  else    => :winded
}

pub type Levels = List<F64>
  where 1 <= it.size <= most_samples and it.all(level => 0.0 <= level <= 1.0)

pub data Rhythm { levels: Levels }

pub const full_breath = Rhythm { levels: [1.0] }

// One smooth breath, which is quicker going in than going out.
pub fn Rhythm.of(mood: Mood) -> Rhythm {
  count = samples_in(60.0 / mood.breaths_a_minute)
  levels = List.filled_by(count, i => {
    angle = tau * (F64(i) / F64(count)).pow(0.85)
    rounded(mood.depth * (1.0 - angle.cos()) / 2.0)
  })

  Rhythm { levels }
}

// Reads a line whose x is in seconds and whose y is a level. Where it doubles back, the later part
// counts. Returns none if it's too short to be a rhythm.
pub fn Rhythm.trace(stroke: [Point]) -> Rhythm? {
  if stroke.is_empty() { return none }
  line = stroke.map(at => plane.point(at.x.clamp(0.0, longest_seconds), at.y.clamp(0.0, 1.0)))
  bounds = Bounds.of(line)
  if bounds.high.x - bounds.low.x < shortest_seconds { return none }
  drawn = List.filled_by(samples_in(bounds.high.x - bounds.low.x), i => {
    height_of(line, bounds.low.x + F64(i) / samples_a_second)
  })

  Rhythm { levels: looped(drawn).map(rounded) }
}

pub fn Rhythm.seconds(self) -> F64 { F64(@levels.size) / samples_a_second }

// With a `delay`, this is the level in a place that breath takes that long to reach.
pub fn Rhythm.level_at(self, seconds: F64, delay: F64 = 0.0) -> F64 {
  place = (seconds - delay) * samples_a_second
  before = place.floor().to_int_clamped().floor_mod(@levels.size)
  (from, to) = (@levels[before], @levels[(before + 1) % @levels.size])
  from + (to - from) * (place - place.floor())
}

pub fn Rhythm.breaths_a_minute(self) -> Int {
  (F64(@breath_count()) * 60.0 / @seconds()).round().to_int_clamped()
}

pub fn Rhythm.mood(self) -> Mood? { mood_at(@breaths_a_minute()) }

// Goes once round from the emptiest moment, and counts each time that a rise turns into a fall.
fn Rhythm.breath_count(self) -> Int {
  start = @levels.find_where(level => @levels.all(other => level <= other)) else return 0
  var count = 0, is_rising = false, extreme = @levels[start]
  for step in 1..=@levels.size {
    level = @levels[(start + step) % @levels.size]
    onward = if is_rising { level - extreme } else { extreme - level }
    if onward > 0.0 {
      extreme = level
    } else if onward < -least_breath {
      if is_rising { count += 1 }
      is_rising = not is_rising
      extreme = level
    }
  }

  count
}

fn samples_in(seconds: F64) -> Int { (seconds * samples_a_second).round().to_int_clamped() }

// Three decimals are plenty, and keep a saved rhythm short.
fn rounded(level: F64) -> F64 { level.round_to(3) }

fn height_of(line: [Point], x: F64) -> F64 {
  for i in reverse 1..line.size {
    (from, to) = (line[i - 1], line[i])
    if from.x != to.x and min(from.x, to.x) <= x <= max(from.x, to.x) {
      return from.mix(to, (x - from.x) / (to.x - from.x)).y
    }
  }

  panic("a line passes every x between its ends")
}

// Eases the end of the line back to its first level, so that the puppet doesn't jerk as it repeats.
fn looped(drawn: [F64]) -> List<F64> {
  gap = (drawn[0] - drawn[drawn.size - 1]).abs()
  easing = if gap < smooth_step { 0 } else { samples_in(0.8 * gap) }
  kept = drawn[..min(drawn.size, most_samples - easing)]
  (from, to) = (kept[kept.size - 1], kept[0])
  kept + List.filled_by(easing, i => {
    from + (to - from) * (1.0 - (pi * F64(i + 1) / F64(easing + 1)).cos()) / 2.0
  })
}
