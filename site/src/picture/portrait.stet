// Paints a puppet. It's done for every frame, so the page runs this module as Wasm.
import ../puppet/pattern { Cloth }
import ../puppet/rhythm { Rhythm }
import ../puppet/rig { Knot, Place, Puff }
import ../puppet/sewing { Puppet }
import ../shape/pillow { Spot }
import ../shape/plane { Point }
import ../shape/surface { Triangle }
import ./camera { Camera }
import ./light
import ./raster { Corner, Raster }
import ./weave { Tile }

// All that's needed to paint a puppet. `cloths` is by part, and `grain` says where on its cloth
// each knot is.
pub data Figure {
  knots: List<Knot>,
  triangles: List<Triangle>,
  cloths: List<Cloth>,
  grain: List<Point>,
}

pub fn Figure.of(puppet: Puppet, take cloths: List<Cloth>) -> Figure {
  triangles = puppet.panels.flat_map(panel => {
    panel.pillow.surface.triangles.map(triangle => triangle.shifted(panel.start))
  })

  normals = rig.normals(puppet.knots.map(knot => knot.rest), triangles)
  facing = surface.evened_out(normals, triangles, (a, b, share) => a.mix(b, share))
  var grain = List<Point>()
  for panel in puppet.panels {
    for i, spot in panel.pillow.spots {
      grain.push(unwrapped(spot, facing[panel.start + i].normalize_or_zero()))
    }
  }

  Figure { knots: puppet.knots, triangles, cloths, grain }
}

// Cloth has further to go round a pillow's edge than the flat outline says. Without this, the print
// would be smeared there.
fn unwrapped(spot: Spot, normal: Place) -> Point {
  slope = 1.0 - normal.z.abs()
  spot.at + normal.xy() * (0.4 * spot.room * slope * slope)
}

pub unique type Portrait { figure: Figure, tiles: List<Tile> }

export fn Portrait.new() -> Portrait {
  figure = Figure { knots: [], triangles: [], cloths: [], grain: [] }
  Portrait { figure, tiles: Cloth.all.map(Tile.of) }
}

export fn Portrait.show(edit self, take figure: Figure) { @figure = figure }

pub data Shot { view: Camera, breathing: Rhythm, seconds: F64, puff: Puff }

// The part of the picture that has the puppet in it. Pixels that it doesn't cover are clear.
pub data Patch { left: Int, top: Int, width: Int, pixels: List<u8> }

export fn Portrait.paint(self, shot: Shot) -> Patch {
  posed = rig.pose(@figure.knots, shot.breathing, shot.seconds, shot.puff)
  places = standing(posed, shot.view.framing.floor)
  normals = rig.normals(places, @figure.triangles)
  corners = List.filled_by(places.size, i => @figure.corner(i, places[i], normals[i], shot))

  // Handing pixels to the canvas takes as long as painting them, so the margins are left out.
  (left, right) = extent(corners.map(corner => corner.x), camera.picture_width)
  (top, bottom) = extent(corners.map(corner => corner.y), camera.picture_height)
  var image = Raster(right - left, bottom - top, left: left, top: top)
  for it in @figure.triangles {
    image.fill(corners[it.a], corners[it.b], corners[it.c], @tiles[Int(@figure.cloth_at(it.a))])
  }

  Patch { left, top, width: right - left, pixels: image.pixels }
}

// A range of at least one pixel that covers the coordinates, with a little to spare.
fn extent(coordinates: [F32], limit: Int) -> (Int, Int) {
  from = ((coordinates.min() else 0) - 8).to_int_clamped(0, limit - 1)
  (from, ((coordinates.max() else 0) + 8).to_int_clamped(from + 1, limit))
}

// A breath lifts the puppet, and doesn't push its feet through the floor.
fn standing(places: [Place], floor: F64) -> List<Place> {
  lowest = places.map(at => at.y).max() else floor
  places.map(at => Place { ..at, y: at.y + floor - lowest })
}

fn Figure.cloth_at(self, knot: Int) -> Cloth { @cloths[@knots[knot].part] }

fn Figure.corner(self, knot: Int, at: Place, normal: Place, shot: Shot) -> Corner {
  seen = shot.view.project(at).to_f32()
  on_cloth = @grain[knot].to_f32()
  lit = light.light_on(shot.view.turned(normal).to_f32(), 1, weave.is_shiny(@cloth_at(knot)))
  Corner {
    x: seen.x,
    y: seen.y,
    z: seen.z,
    u: on_cloth.x,
    v: on_cloth.y,
    red: lit.tint.r,
    green: lit.tint.g,
    blue: lit.tint.b,
    sheen: lit.sheen,
  }
}
