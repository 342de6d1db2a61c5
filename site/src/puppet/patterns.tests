// Patterns for other tests to sew.
import ../shape/plane { Point }
import ../shape/strokes { traced }
import ./pattern { Pattern }

pub fn pattern_of(lines: [List<Point>]) -> Pattern {
  var drawn = Pattern {}
  for stroke in lines { drawn.add(traced(stroke), :slate) }
  drawn
}
