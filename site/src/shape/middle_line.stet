// Finds the middle line of an outline, and the circles that fit along it. The circle through a
// triangle's corners touches the outline in three places, so its center is on that line.
import math { tau }
import ./mesh { Mesh }
import ./outline { Outline }
import ./plane { Circle, Point }
import ./surface { Triangle }

// A cut that takes off a bulge is ignored unless the way round is this many times the way across.
// Otherwise each square corner, and each wobble of the hand, would grow a branch.
const least_detour = 1.42

// This many circles are grown by the finest steps, since the best so far may be wedged in a corner.
const most_finalists = 8

// There's a circle for each triangle. Each link is a piece of the line, between two of them.
pub data MiddleLine { circles: List<Circle>, links: List<(Int, Int)>, largest: Circle }

pub fn MiddleLine.find(outline: Outline, triangles: [Triangle]) -> MiddleLine {
  // Measuring from one of its own corners gives a shape the very same circles wherever it lies.
  origin = outline.corners[0]
  ring = outline.corners.map(at => at - origin)
  circles = triangles.map(triangle => circle_in(ring, triangle))
  largest = if outline.form.pose.is_flipped {
    largest_unflipped(outline)
  } else {
    largest_circle(ring, circles)
  }

  MiddleLine {
    links: links_between(ring, triangles),
    largest: largest.moved(origin),
    circles: circles.map(circle => circle.moved(origin)),
  }
}

// The search can end a hair differently in a mirror image, which would break a tie for the chest.
// So it's always made on the unflipped shape. The circle's center is from the first corner.
fn largest_unflipped(flipped: Outline) -> Circle {
  outline = flipped.mirrored(0.0)
  ring = outline.corners.map(at => at - outline.corners[0])
  found = largest_circle(ring, Mesh.cut(outline).triangles().map(it => circle_in(ring, it)))
  Circle { ..found, center: plane.point(-found.center.x, found.center.y) }
}

fn circle_at(ring: [Point], center: Point) -> Circle {
  Circle { center, radius: plane.clearance(ring, center) }
}

// In a sharp tip, the center of a triangle's circle can be outside the outline, or even across the
// gap and inside the next limb.
fn circle_in(ring: [Point], triangle: Triangle) -> Circle {
  (a, b, c) = (ring[triangle.a], ring[triangle.b], ring[triangle.c])
  (inside, center) = ((a + b + c) / 3.0, Circle.through(a, b, c).center)
  for i, from in ring {
    if plane.segments_touch(inside, center, from, plane.after(ring, i)) {
      return circle_at(ring, inside)
    }
  }

  circle_at(ring, center)
}

fn links_between(ring: [Point], triangles: [Triangle]) -> List<(Int, Int)> {
  spacing = plane.perimeter(ring) / F64(ring.size)
  var owners = Map<(Int, Int), Int>(), links = List<(Int, Int)>()
  for index, triangle in triangles {
    for (from, to) in triangle.edges() {
      owners[(from, to)] = index
      neighbor = owners.get((to, from)) else continue
      steps = min((to - from).abs(), ring.size - (to - from).abs())
      if F64(steps - 1) * spacing > least_detour * plane.distance(ring[from], ring[to]) {
        links.push((neighbor, index))
      }
    }
  }

  links
}

// The triangles' circles go by the outline's corners, so the true largest is a little way off.
fn largest_circle(ring: [Point], circles: [Circle]) -> Circle {
  promising = (circles.map(circle => circle.radius).max() else panic("there are triangles")) - 2.0
  var finalists = circles.filter(it => it.radius >= promising).map(it => grown(ring, it, 4))
  finalists.sort_by(circle => -circle.radius)
  finalists.truncate(most_finalists)
  settled = finalists.map(circle => grown(ring, circle, 16))
  largest = settled.max_by(circle => circle.radius) else panic("the best circle is promising")
  Circle { ..largest, radius: gauged(largest.radius) }
}

// An outline's width is only known to a sixteenth of a millimeter. A radius is rounded down to half
// of that, so that what's left of the search's error can't make one of two equal parts the roomier.
fn gauged(radius: F64) -> F64 { ((radius + 0.0005) * 32.0).floor() / 32.0 }

// Nudges the circle by ever smaller steps, to wherever it has more room.
fn grown(ring: [Point], circle: Circle, step_count: Int) -> Circle {
  var best = circle, step = 4.0
  for _ in 0..step_count {
    step /= 2.0
    for eighth in 0..8 {
      angle = tau * F64(eighth) / 8.0
      nudged = circle_at(ring, best.center + plane.point(angle.cos(), angle.sin()) * step)
      if nudged.radius > best.radius { best = nudged }
    }
  }

  best
}
