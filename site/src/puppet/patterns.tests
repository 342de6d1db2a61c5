// Patterns for other tests to sew.
import random
import ../shape/outline { Outline }
import ../shape/plane { Point }
import ../shape/strokes { scribble, traced }
import ./pattern { Pattern, Side, Stuffing }

pub fn pattern_of(lines: [List<Point>]) -> Pattern {
  var drawn = Pattern {}
  for stroke in lines { drawn.add(traced(stroke), :slate) }
  drawn
}

// Up to five scribbles that often overlap, on any side and with any stuffing.
pub fn jumble(seed: Int) -> Pattern {
  var rng = random.new(seed), drawn = Pattern {}
  for _ in 0..5 {
    drawn.add(Outline.trace(scribble(rng.below(1_000_000))) catch _ { continue }, :slate)
  }

  for edit part in drawn.parts {
    part.side = Side.all[rng.below(Side.all.size)]
    part.stuffing = Stuffing.all[rng.below(Stuffing.all.size)]
  }

  drawn
}
