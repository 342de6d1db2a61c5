import math { pi }
import random
import ../puppet/pattern { Pattern, Stuffing }
import ../puppet/specimens { huddle, jumble, partly_stiff, pattern_of }
import ../puppet/samples { Sample }
import ../shape/plane { point }
import ../shape/strokes { box, circle, traced }
import ./camera { Framing }
import ../puppet/life

fn picture_of(drawn: Pattern, level: F64 = 0.0, turn: F64 = 0.0) -> Patch {
  puppet = life.bring_to_life(drawn)
  var painter = Portrait()
  painter.show(Figure.of(puppet, drawn.parts.map(part => part.cloth)))
  view = Camera(Framing.of(puppet), turn)
  painter.paint(Shot {
    view,
    breathing: Rhythm { levels: [level] },
    seconds: 0.0,
    puff: :whole(1.0),
  })
}

fn Patch.green_at(self, x: Int, y: Int) -> Int {
  @pixels[4 * ((y - @top) * @width + x - @left) + 1]
}

// The radius of a circle that covers as many pixels.
fn Patch.radius(self) -> F64 {
  var covered = 0.0
  for i in 3..@pixels.size by 4 { covered += F64(@pixels[i]) / 255.0 }
  (covered / pi).sqrt()
}

test "a ball is painted at its size, and a seventh larger when it's full" {
  ball = pattern_of([circle(200.0, 200.0, 100.0)])
  expect picture_of(ball).radius().is_near(170.0, 2.0)
  expect picture_of(ball, level: 1.0).radius().is_near(170.0 * 1.14, 2.0)
}

test "a ball is lit from the upper left" {
  picture = picture_of(pattern_of([circle(200.0, 200.0, 100.0)]))
  expect picture.green_at(430, 310) > picture.green_at(590, 500) + 60
}

test "an eye in front is hidden when the puppet turns its back" {
  var head = pattern_of([circle(200.0, 200.0, 100.0), circle(200.0, 200.0, 25.0)])
  head.parts[1].cloth = :jet
  expect picture_of(head).green_at(510, 420) < 50
  expect picture_of(head, turn: pi).green_at(510, 420) > 90
}

test "any puppet can be painted from any side, and is never cut off" (seed: u32, tenths: i8) {
  drawn = jumble(seed)
  picture = picture_of(drawn, level: 1.0, turn: F64(tenths) / 10.0)
  expect (picture.radius() == 0.0) == drawn.parts.is_empty()
  expect picture.top > 0 and picture.left > 0 and picture.left + picture.width < 1000
}

// This ball swells so far that the camera stands back for it.
test "a stiff ball is painted just as a soft one is with the breath out, however full it is" {
  var ball = pattern_of([circle(400.0, 280.0, 250.0)])
  soft = picture_of(ball)
  ball.parts[0].is_stiff = true
  expect picture_of(ball, level: each(0.0, 1.0)) == soft
}

test "stiff parts change no pixel with the breath out, and are never cut off" (
  seed: u32,
  tenths: i8,
) {
  set_time_limit(3m)
  (soft, turn) = (huddle(seed), F64(tenths) / 10.0)
  drawn = partly_stiff(soft, seed)
  expect picture_of(drawn, turn: turn) == picture_of(soft, turn: turn)
  picture = picture_of(drawn, level: 1.0, turn: turn)
  expect picture.top > 0 and picture.left > 0 and picture.left + picture.width < 1000
}

// The pixels that the puppet covers, from this column to the right.
fn Patch.covered_from(self, left: Int) -> List<(Int, Int)> {
  var covered = List<(Int, Int)>()
  for i in 0..@pixels.size / 4 {
    (x, y) = (@left + i % @width, @top + i / @width)
    if x >= left and @pixels[4 * i + 3] > 0 { covered.push((x, y)) }
  }

  covered
}

// The loose parts have to be all that's in the right third of the picture.
fn expect_loose_parts_still(drawn: Pattern, level: F64) {
  at_rest = picture_of(drawn).covered_from(667)
  breathing = picture_of(drawn, level: level).covered_from(667)
  expect at_rest.first() is not none and breathing.first() == at_rest.first()
  expect breathing == at_rest
}

test "a loose ball keeps still while the body beside it breathes" {
  drawn = pattern_of([circle(200.0, 300.0, 150.0), circle(600.0, 300.0, 50.0)])
  expect_loose_parts_still(drawn, 1.0)
}

test "a loose part is painted in one place, whatever breathes beside it" (seed: u32, down: u8) {
  var drawn = huddle(seed)
  drawn.add(traced(circle(785.0, 20.0 + 2.0 * F64(down), 7.0)), :slate)
  for edit part in drawn.parts[..drawn.parts.size - 1] { part = part.moved(point(-300.0, 0.0)) }
  expect_loose_parts_still(drawn, 0.7)
}

// Where each knot belongs in the picture. All that breathes is lifted as one.
fn places_in_picture(puppet: Puppet, shot: Shot) -> List<Place> {
  var places = rig.pose(puppet.knots, shot.breathing, shot.seconds, shot.puff)
  lift = (places.map(at => at.y).max() else 0.0) - shot.view.framing.floor
  for i, edit at in places {
    if puppet.breathing.has(puppet.knots[i].part) { at.y -= lift }
  }

  places.map(at => shot.view.project(at))
}

// A color for each cloth, which is so bright that each of red, green and blue is 255 or well short.
fn dyed(cloth: Cloth) -> Tile {
  bits = Int(cloth)
  color = shading.rgb(F32(bits & 1), F32(bits & 2), F32(bits & 4)) * 1.0e9
  Tile { colors: List.filled(128 * 128, color) }
}

fn dyed_picture_of(take shown: Figure, shot: Shot) -> Patch {
  var painter = Portrait { figure: Figure.of(Puppet(), []), tiles: Cloth.all.map(dyed) }
  painter.show(shown)
  painter.paint(shot)
}

// The painter's cloth covers just the pixels that flat triangles between these places do.
fn expect_cloth_at(places: [Place], shown: Figure, shot: Shot) {
  tiles = Cloth.all.map(dyed)
  picture = dyed_picture_of(Figure { ..shown, threads: [] }, shot)
  height = picture.pixels.size / 4 / picture.width
  var model = Raster(picture.width, height, left: picture.left, top: picture.top)
  corners = places.map(at => plain_corner(at, shading.white))
  for it in shown.triangles {
    model.fill(corners[it.a], corners[it.b], corners[it.c], tiles[Int(shown.cloth_at(it.a))])
  }

  var mismatches = 0
  for i, level in picture.pixels {
    // The breath's glow can put out the blue.
    if shot.shows_breath and i % 4 == 2 { continue }
    if (level == 255) != (model.pixels[i] == 255) { mismatches += 1 }
  }

  expect mismatches == 0
}

// A thread that's seen end on may cover no pixel, and satin's isn't painted.
fn expect_threads_at(places: [Place], shown: Figure, shot: Shot) {
  picture = dyed_picture_of(Figure { ..shown, triangles: [] }, shot)
  (view, scale) = (shot.view, shot.view.framing.scale)
  for thread in shown.threads {
    is_end_on = view.turned(thread.reach).xy().length() * scale < 2.0
    if is_end_on or shown.cloth_at(thread.knot) == :jet { continue }
    at = places[thread.knot] + view.turned(thread.lift) * scale
    expect picture.green_at(at.x.to_int_clamped(), at.y.to_int_clamped()) == 255
  }
}

// This goes by the pixels, so it covers every step from the pose to the picture.
fn expect_painted_together(puppet: Puppet, shot: Shot) {
  places = places_in_picture(puppet, shot)
  for i, knot in puppet.knots {
    if knot.stitch is some(anchor) { expect (places[i] - anchor.among(places)).length() < 0.001 }
  }

  shown = Figure.of(puppet, List.filled_by(24, part => Cloth.all[part % Cloth.all.size]))
  expect_cloth_at(places, shown, shot)
  expect_threads_at(places, shown, shot)
}

fn at_full_breath(puppet: Puppet, turn: F64) -> Shot {
  view = Camera(Framing.of(puppet), turn)
  Shot { view, breathing: Rhythm { levels: [1.0] }, seconds: 0.0, puff: :whole(1.0) }
}

test "the elephant is painted with each stitch on its point of the cloth, at a full breath" {
  elephant = life.bring_to_life(Sample.elephant.pattern())
  expect_painted_together(elephant, at_full_breath(elephant, each(0.4, 2.0, 4.0)))
}

test "stiff tusks, ears and eyes are painted where they're sewn, too" {
  var drawn = Sample.elephant.pattern()
  for edit part in drawn.parts[7..] { part.is_stiff = true }
  elephant = life.bring_to_life(drawn)
  expect_painted_together(elephant, at_full_breath(elephant, 0.4))
}

test "each of 24 parts in a chain is painted where it's sewn" {
  links = List.filled_by(24, i => circle(50.0 + 30.0 * F64(i), 300.0, 20.0))
  chain = life.bring_to_life(pattern_of(links))
  expect_painted_together(chain, at_full_breath(chain, 0.4))
}

test "sewn parts are painted together, on any puppet and at any moment" (seed: u32) {
  set_time_limit(2m)
  var rng = random.new(seed)
  puppet = life.bring_to_life(if rng.below(2) == 0 { jumble(seed) } else { huddle(seed) })
  amount = 0.03 + 1.1 * rng.float()
  shot = Shot {
    view: Camera(Framing.of(puppet), 2.0 * pi * rng.float()),
    breathing: Rhythm { levels: List.filled_by(12, _ => rng.float()) },
    seconds: 60.0 * rng.float(),
    puff: if rng.below(2) == 0 { :whole(amount) } else { :part(rng.below(4), amount) },
    shows_breath: rng.below(2) == 0,
  }

  expect_painted_together(puppet, shot)
}

// Satin is dyed white, and slate black.
fn satin_pixels(take shown: Figure, shot: Shot) -> Int {
  picture = dyed_picture_of(Figure { ..shown, threads: [] }, shot)
  List.filled_by(picture.pixels.size / 4, i => picture.pixels[4 * i]).count(red => red == 255)
}

test "on stage, a head hides less than a quarter of a narrow mouth, all through a breath" {
  set_time_limit(2m)
  var face = pattern_of([circle(400.0, 280.0, 150.0), box(350.0, 300.0, 450.0, each(308.0, 306.0))])
  face.parts[1].stuffing = each(Stuffing.soft, :thin)
  puppet = life.bring_to_life(face)
  shown = Figure.of(puppet, [:slate, :jet])
  mouth = Figure { ..shown, triangles: shown.triangles.filter(it => shown.knots[it.a].part == 1) }
  for step in 0..8 {
    shot = Shot {
      ..at_full_breath(puppet, 0.0),
      breathing: Rhythm.of(:resting),
      seconds: F64(step) / 2.0,
    }

    expect 4 * satin_pixels(shown, shot) > 3 * satin_pixels(mouth, shot) > 3 * 1200
  }
}
