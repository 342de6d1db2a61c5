// Finds how much of the sky each knot can see, so that creases and overhangs are painted darker.
import math { pi }
import ../puppet/rig { Place }
import ../puppet/sewing { Puppet }

const scrap_size = 28.0

// The triangles of one sheet in one square of the table. The length of `facing` is their area.
data Scrap { center: Place, facing: Place }

// Each answer is 1 in the open, and falls toward 0 in a crease.
pub fn openness(puppet: Puppet, places: [Place], normals: [Place]) -> List<F32> {
  scraps = scraps_of(puppet, places)
  List.filled_by(places.size, i => F32(1.0 / (1.0 + 2.2 * shade_on(places[i], normals[i], scraps))))
}

// This counts the cloth where a ray would leave a pillow. That's further off than where the ray
// goes in, so it matters less that the scraps are coarse.
fn shade_on(at: Place, normal: Place, scraps: [Scrap]) -> F64 {
  var shade = 0.0
  for scrap in scraps {
    ray = scrap.center - at
    (rising, leaving) = (ray.dot(normal), ray.dot(scrap.facing))
    spread = ray.length_squared() + scrap_size * scrap_size / 8.0
    if rising > 0.0 and leaving > 0.0 { shade += rising * leaving / (pi * spread * spread) }
  }

  shade
}

fn scraps_of(puppet: Puppet, places: [Place]) -> List<Scrap> {
  var squares = Map<(Int, Bool, Int, Int), List<Scrap>>()
  for panel in puppet.panels {
    triangles = panel.pillow.surface.triangles
    for index, triangle in triangles {
      it = triangle.shifted(panel.start)
      (a, b, c) = (places[it.a], places[it.b], places[it.c])
      square = (panel.start, index < triangles.size / 2, band(a.x), band(a.y))
      scrap = Scrap { center: (a + b + c) / 3.0, facing: (b - a).cross(c - a) / 2.0 }
      squares.get_or_insert(square, []).push(scrap)
    }
  }

  squares.values().map(scraps => merged(scraps))
}

fn band(coordinate: F64) -> Int { (coordinate / scrap_size).to_int_clamped() }

fn merged(scraps: [Scrap]) -> Scrap {
  var whole = Scrap { center: Place.zero(), facing: Place.zero() }
  for scrap in scraps {
    whole.center += scrap.center / F64(scraps.size)
    whole.facing += scrap.facing
  }

  whole
}
