// The soft shadows that a puppet casts on the floor.
import ../puppet/rig { Place }
import ../puppet/sewing { Puppet }

// `darkness` is from 0 to 1, at the center.
pub data Shadow { center: Place, radius: F64, darkness: F64 }

// Each piece has one under its lowest point. The higher that is, the wider and fainter it gets.
pub fn shadows_of(puppet: Puppet, floor: F64) -> List<Shadow> {
  puppet.panels.filter_map(panel => {
    lowest = try puppet.knots[panel.start..panel.end()].max_by(knot => knot.rest.y)
    (room, gap) = (panel.pillow.room(), floor - lowest.rest.y)
    center = Place { ..lowest.rest, y: floor }
    Shadow { center, radius: 1.7 * room + 0.4 * gap + 10.0, darkness: 0.5 * room / (room + gap) }
  })
}
