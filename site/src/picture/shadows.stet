// The soft shadows that a puppet casts on the floor.
import ../puppet/rig { Place }
import ../puppet/sewing { Puppet }

// A hand's level line wobbles by up to this many millimeters, and has up to this slope.
const hand_wobble = 4.0
const hand_slope = 0.06

// `darkness` is from 0 to 1, at the center. It fades out at `radius`, or at `reach` to either side
// if that's further.
pub data Shadow { center: Place, radius: F64, reach: Place, darkness: F64 }

// Each piece has one under the stretch that it would stand on. The higher that is, the wider and
// fainter it gets.
pub fn shadows_of(puppet: Puppet, floor: F64) -> List<Shadow> {
  puppet.panels.filter_map(panel => {
    corner_count = panel.pillow.outline.corners.size
    rim = puppet.knots[panel.start..panel.start + corner_count].map(knot => knot.rest)
    lowest = try rim.max_by(at => at.y)
    bottom = rim.filter(at => lowest.y - at.y <= hand_wobble + hand_slope * (at.x - lowest.x).abs())
    on_floor = bottom.map(at => Place { ..at, y: floor })
    (left, right) = (try on_floor.min_by(at => at.x), try on_floor.max_by(at => at.x))
    (room, gap) = (panel.pillow.room(), floor - lowest.y)
    Shadow {
      center: left.mix(right, 0.5),
      radius: 1.7 * room + 0.4 * gap + 10.0,
      // It goes on past the ends, so that they still have some of its shade.
      reach: (right - left) * 0.75,
      darkness: 0.5 * room / (room + gap),
    }
  })
}
