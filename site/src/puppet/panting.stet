// The moments at which a puppet's seams are tried. One end of an edge gets the breath before the
// other, so a full breath isn't always the worst. They're also tried all through the fastest
// ready-made rhythm, where the two ends differ most.
import ./rhythm { Rhythm, full_breath }
import ./rig { Knot, Place }

pub data Trial { breathing: Rhythm, seconds: F64 }

pub const held_full = Trial { breathing: full_breath, seconds: 0.0 }

// Easing comes back to each edge again and again, so it makes do with these.
pub const rough_count = 11
pub const rough_trials = one_pant(rough_count - 1) + [held_full]

// What has been worked out is then checked twice as closely.
pub const fine_trials = [held_full] + one_pant(20)

fn one_pant(count: Int) -> List<Trial> {
  breathing = Rhythm.of(:winded)
  List.filled_by(count, i => {
    Trial { breathing, seconds: breathing.seconds() * F64(i) / F64(count) }
  })
}

pub fn Trial.pose(self, knots: [Knot]) -> List<Place> {
  rig.pose(knots, @breathing, @seconds, :whole(1.0))
}
