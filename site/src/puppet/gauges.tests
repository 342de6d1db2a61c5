// Measurements of a breathing puppet, for other tests.
import ./pattern { Part, Pattern }
import ./rhythm { Rhythm }
import ./rig { Place }
import ./sewing { Puppet }

pub fn all_cloth(drawn: Pattern) -> Pattern {
  Pattern { ..drawn, parts: drawn.parts.map(part => Part { ..part, is_stiff: false }) }
}

pub fn held_at(puppet: Puppet, level: F64) -> List<Place> {
  rig.pose(puppet.knots, Rhythm { levels: [level] }, 0.0, :whole(1.0))
}

// How far a part reaches from front to back, while the breath is held at this level.
pub fn thickness(puppet: Puppet, part: Int, level: F64) -> F64 {
  panel = puppet.panels.first_where(it => it.part == part) else panic("it has a panel")
  heights = held_at(puppet, level)[panel.start..panel.end()].map(at => at.z)
  (heights.max() else 0.0) - (heights.min() else 0.0)
}

// How much thicker a full breath makes it.
pub fn gain_of(puppet: Puppet, part: Int) -> F64 {
  thickness(puppet, part, 1.0) - thickness(puppet, part, 0.0)
}

// No distance between two points of one of the part's pieces changes by more than this, at twenty
// moments of the rhythm. It's twice the furthest that any strays from the way that the first moves.
pub fn most_give(puppet: Puppet, part: Int, breathing: Rhythm) -> F64 {
  empty = held_at(puppet, 0.0)
  var most = 0.0
  for moment in 0..20 {
    places =
      rig.pose(puppet.knots, breathing, breathing.seconds() * F64(moment) / 20.0, :whole(1.0))
    for panel in puppet.panels.filter(it => it.part == part) {
      carried = places[panel.start] - empty[panel.start]
      for i in panel.start..panel.end() {
        expect places[i].is_finite()
        most = max(most, 2.0 * (places[i] - empty[i] - carried).length())
      }
    }
  }

  most
}
