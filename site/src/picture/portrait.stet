// Paints a puppet. It's done for every frame, so the page runs this module as Wasm.
import shading
import ../puppet/pattern { Cloth }
import ../puppet/rhythm { Rhythm }
import ../puppet/rig { Knot, Place, Puff }
import ../puppet/sewing { Puppet }
import ./camera { Camera }
import ./figure { Figure }
import ./light
import ./raster { Corner, Raster }
import ./threads { Thread }
import ./weave { Tile }

pub unique type Portrait { figure: Figure, tiles: List<Tile> }

export fn Portrait.new() -> Portrait {
  Portrait { figure: Figure.of(Puppet(), []), tiles: Cloth.all.map(Tile.of) }
}

export fn Portrait.show(edit self, take shown: Figure) { @figure = shown }

pub data Shot {
  view: Camera,
  breathing: Rhythm,
  seconds: F64,
  puff: Puff,
  shows_breath: Bool = false,
}

// The part of the picture that has the puppet in it. Pixels that it doesn't cover are clear.
pub data Patch { left: Int, top: Int, width: Int, pixels: List<u8> }

export fn Portrait.paint(self, shot: Shot) -> Patch {
  posed = rig.pose(@figure.knots, shot.breathing, shot.seconds, shot.puff)
  places = camera.standing(posed, @figure.knots, @figure.breathing, shot.view.framing.floor)
  normals = rig.normals(places, @figure.triangles)
  corners = List.filled_by(places.size, i => @corner(i, places[i], normals[i], shot))

  // Handing pixels to the canvas takes as long as painting them, so the margins are left out.
  (left, right) = extent(corners.map(corner => corner.x), camera.picture_width)
  (top, bottom) = extent(corners.map(corner => corner.y), camera.picture_height)
  var image = Raster(right - left, bottom - top, left: left, top: top)
  for it in @figure.triangles {
    image.fill(corners[it.a], corners[it.b], corners[it.c], @tiles[Int(@figure.cloth_at(it.a))])
  }

  for thread in @figure.threads {
    @paint_thread(edit image, thread, places[thread.knot], shot.view)
  }

  Patch { left, top, width: right - left, pixels: image.pixels }
}

// A range of at least one pixel that covers the coordinates, with a little to spare.
fn extent(coordinates: [F32], limit: Int) -> (Int, Int) {
  from = ((coordinates.min() else 0) - 8).to_int_clamped(0, limit - 1)
  (from, ((coordinates.max() else 0) + 8).to_int_clamped(from + 1, limit))
}

fn Portrait.corner(self, knot: Int, at: Place, normal: Place, shot: Shot) -> Corner {
  on_cloth = @figure.grain[knot].to_f32()
  is_shiny = weave.is_shiny(@figure.cloth_at(knot))
  lamplit = light.light_on(shot.view.turned(normal).to_f32(), @figure.openness[knot], is_shiny)
  lit = if shot.shows_breath {
    lamplit.glowing(breath_in(@figure.knots[knot], shot))
  } else {
    lamplit
  }

  Corner {
    ..plain_corner(shot.view.project(at), lit.tint),
    u: on_cloth.x,
    v: on_cloth.y,
    sheen: lit.sheen,
  }
}

// A stiff part glows too, so this goes by whether the knot would have swelled.
fn breath_in(knot: Knot, shot: Shot) -> F32 {
  if knot.all_cloth_swell == Place.zero() {
    0
  } else {
    F32(shot.breathing.level_at(shot.seconds, delay: knot.delay))
  }
}

// A thread is a thin diamond of linen, which is dyed brown to show on linen. Satin is sewn blind.
fn Portrait.paint_thread(self, edit image: Raster, thread: Thread, at: Place, view: Camera) {
  cloth = @figure.cloth_at(thread.knot)
  if weave.is_shiny(cloth) { return }
  dye = if cloth == :linen { shading.rgb(0.7, 0.5, 0.4) } else { shading.white }
  tint = dye * (0.7 + 0.3 * @figure.openness[thread.knot])

  middle = view.project(at + thread.lift + view.toward)
  along = view.turned(thread.reach) * view.framing.scale
  aside = rig.place(-along.y, along.x, 0.0).normalize_or_zero() * view.framing.scale * 1.1
  (start, end) = (plain_corner(middle - along, tint), plain_corner(middle + along, tint))
  image.fill(start, end, plain_corner(middle + aside, tint), @tiles[Int(Cloth.linen)])
  image.fill(end, start, plain_corner(middle - aside, tint), @tiles[Int(Cloth.linen)])
}

fn plain_corner(seen: Place, tint: shading.Rgb) -> Corner {
  (x, y, z) = (F32(seen.x), F32(seen.y), F32(seen.z))
  Corner { x, y, z, u: 0, v: 0, red: tint.r, green: tint.g, blue: tint.b, sheen: 0 }
}
