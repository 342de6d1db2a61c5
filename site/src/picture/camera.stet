// Where the puppet is seen from.
import ../puppet/rig { Place }

// The picture's size, in pixels. It's shown smaller than this, which smooths its edges.
pub const picture_width = 1000
pub const picture_height = 700

// A small puppet isn't enlarged beyond this many pixels to the millimeter.
const closest_scale = 1.7

// `floor` is the y that the puppet stands at.
pub data Framing { center: Place, scale: F64, floor: F64 }

// Fits the places in the picture whichever way they're turned, with room to breathe.
pub fn Framing.of(places: [Place]) -> Framing {
  var low = places.first() else Place.zero(), high = places.first() else Place.zero()
  for at in places {
    low = low.min(at)
    high = high.max(at)
  }

  center = low.mix(high, 0.5)
  var scale = closest_scale
  for at in places {
    reach = (at.x - center.x).hypot(at.z - center.z)
    rise = (at.y - center.y).abs() + reach * tilt.sin()
    scale = min(scale, min(0.455 * F64(picture_width) / reach, 0.41 * F64(picture_height) / rise))
  }

  Framing { center, scale, floor: high.y }
}

// The camera looks down by this angle.
const tilt = 0.16

// The three directions are the picture's own, and have a length of 1.
pub data Camera { framing: Framing, right: Place, down: Place, toward: Place }

// With a `turn` of 0 the puppet is seen as it was drawn. More brings its left end nearer.
pub fn Camera.new(framing: Framing, turn: F64) -> Camera {
  right = rig.place(turn.cos(), 0.0, turn.sin())
  toward = rig.place(-turn.sin() * tilt.cos(), -tilt.sin(), turn.cos() * tilt.cos())
  Camera { framing, right, down: toward.cross(right), toward }
}

pub fn Camera.turned(self, direction: Place) -> Place {
  rig.place(direction.dot(@right), direction.dot(@down), direction.dot(@toward))
}

// Gives pixels from the picture's top left corner.
pub fn Camera.project(self, at: Place) -> Place {
  middle = rig.place(F64(picture_width) / 2.0, F64(picture_height) * 0.51, 0.0)
  middle + @turned(at - @framing.center) * @framing.scale
}
