// The handles that resize and turn a part: where they lie, and what dragging them does.
import ../shape/outline { Outline }
import ../shape/plane { Bounds, Point, point, table_height, table_width }
import ../shape/pose { Alteration, Pose, one_degree, one_size }

// These are in the screen's pixels, as is a handle's `gap` from its part. Its reach ends short of
// that, so that even a speck can still be moved. The gaps differ, to keep a speck's handles apart.
const reach = 20.0
const margin = 12.0

pub table Handle | label: Str       | gap: F64 {
  size           | "Drag to resize" | 22.0
  turn           | "Drag to turn"   | 44.0
}

// `pixel` is how many of the table's millimeters there are to a pixel of the screen.
pub data Handles { edge: Outline, pixel: F64 }

// The size handle is at the bottom right and the other on top, unless the table ends there.
pub fn Handles.place_of(self, handle: Handle) -> Point {
  (bounds, center) = (Bounds.of(@edge.corners), @edge.center())
  (out, inset) = (point(handle.gap, handle.gap) * @pixel, point(margin, margin) * @pixel)
  (low, high) = (bounds.low - out, bounds.high + out)
  choices = match handle {
    :size => [high, point(low.x, high.y), point(high.x, low.y), low]
    :turn => [
      point(center.x, low.y),
      point(center.x, high.y),
      point(high.x, center.y),
      point(low.x, center.y),
    ]
  }

  far = point(table_width, table_height) - inset
  best =
    choices.min_by(at => plane.distance(at, at.max(inset).min(far))) else panic("there are four")
  best.max(inset).min(far)
}

pub fn Handles.near(self, at: Point) -> Handle? {
  within = Handle.all.filter(handle => plane.distance(@place_of(handle), at) <= reach * @pixel)
  within.min_by(handle => plane.distance(@place_of(handle), at))
}

// What it does to drag a handle this far.
pub fn Handles.alteration(self, handle: Handle, offset: Point) -> Alteration {
  from = @place_of(handle) - @edge.center()
  to = from + offset
  match handle {
    // The handle can be dragged right onto the center, where there's no logarithm.
    :size => :grow(rounded((max(to.length(), 0.001) / from.length()).ln() / F64.ln(1.1), one_size))
    :turn => :turn(rounded(plane.angle_between(from, to).to_degrees(), one_degree))
  }
}

// The outline as it follows a drag, even to a size that would be refused.
pub fn Handles.preview(self, handle: Handle, offset: Point) -> List<Point> {
  center = @edge.center()
  change = Pose {}.altered(@alteration(handle, offset))
  change.resized_and_turned(@edge.corners.map(at => at - center)).map(at => at + center)
}

fn rounded(amount: F64, unit: Int) -> Int { (amount * F64(unit)).round().to_int_clamped() }
