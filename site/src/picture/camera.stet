// Where the puppet is seen from.
import ../puppet/rig { Knot, Place }
import ../puppet/sewing { Puppet }

// The picture's size, in pixels. It's shown smaller than this, which smooths its edges.
pub const picture_width = 1000
pub const picture_height = 700

// A small puppet isn't enlarged beyond this many pixels to the millimeter.
const closest_scale = 1.7

// `floor` is the y that the puppet stands at.
pub data Framing { center: Place, scale: F64, floor: F64 }

// Fits the puppet in the picture, whichever way it's turned and however full it is. It leaves
// room for every part to swell as cloth, so that making one stiff doesn't move the camera.
pub fn Framing.of(puppet: Puppet) -> Framing {
  knots = puppet.knots
  empty = knots.map(knot => knot.rest)
  var low = empty.first() else Place.zero(), high = empty.first() else Place.zero()
  for at in empty {
    low = low.min(at)
    high = high.max(at)
  }

  var center = low.mix(high, 0.5)
  swollen = knots.map(knot => knot.rest + knot.all_cloth_swell)
  full = standing(swollen, knots, puppet.breathing, high.y)
  scale = min(scale_to_fit(empty, center, 0.455, 0.41), scale_to_fit(full, center, 0.49, 0.48))

  // A short puppet is lowered, or it would hang above the stage's floor.
  center.y = min(center.y, high.y - 0.3 * F64(picture_height) / scale)
  Framing { center, scale, floor: high.y }
}

// A breath lifts the parts that it reaches, and doesn't push their feet through the floor.
pub fn standing(places: [Place], knots: [Knot], breathing: Set<Int>, floor: F64) -> List<Place> {
  claim result.size == places.size

  // Cloth that touched still touches, unless only one side of it breathes.
  claim every i, at in places {
    every j, other in places {
      if identical(at, other) and breathing.has(knots[i].part) == breathing.has(knots[j].part) {
        identical(result[i], result[j])
      }
    }
  }

  lowest = places.map(at => at.y).max() else floor
  List.filled_by(places.size, i => {
    at = places[i]
    if breathing.has(knots[i].part) { Place { ..at, y: at.y + floor - lowest } } else { at }
  })
}

// Keeps the places within these shares of the picture's width and height, from its center.
fn scale_to_fit(places: [Place], center: Place, across: F64, up: F64) -> F64 {
  var scale = closest_scale
  for at in places {
    reach = (at.x - center.x).hypot(at.z - center.z)
    rise = (at.y - center.y).abs() + reach * tilt.sin()
    scale = min(scale, min(across * F64(picture_width) / reach, up * F64(picture_height) / rise))
  }

  scale
}

// The camera looks down by this angle.
const tilt = 0.16

// The three directions are the picture's own, and have a length of 1.
pub data Camera { framing: Framing, right: Place, down: Place, toward: Place }

// With a `turn` of 0 the puppet is seen as it was drawn. More brings its left end nearer.
pub fn Camera.new(framing: Framing, turn: F64) -> Camera {
  right = rig.place(turn.cos(), 0.0, turn.sin())
  toward = rig.place(-turn.sin() * tilt.cos(), -tilt.sin(), turn.cos() * tilt.cos())
  Camera { framing, right, down: toward.cross(right), toward }
}

pub fn Camera.turned(self, direction: Place) -> Place {
  rig.place(direction.dot(@right), direction.dot(@down), direction.dot(@toward))
}

// Gives pixels from the picture's top left corner.
pub fn Camera.project(self, at: Place) -> Place {
  middle = rig.place(F64(picture_width) / 2.0, F64(picture_height) * 0.51, 0.0)
  middle + @turned(at - @framing.center) * @framing.scale
}
