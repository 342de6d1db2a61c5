// Where each point of a puppet's cloth is at a given moment.
import vectors
import ../shape/surface { Triangle }
import ./rhythm { Rhythm }

// x and y are as on the cutting table, and z comes up out of it.
pub type Place = vectors.Vec3<F64>

pub fn place(x: F64, y: F64, z: F64) -> Place { vectors.vec3(x, y, z) }

pub type Share = F64 where 0.0 <= it <= 1.0

// A point of a triangle, which goes wherever the triangle does. It's `along` the way from corner a
// to the far edge, toward the point that's `across` the way from b to c.
pub data Anchor { triangle: Triangle, along: Share, across: Share }

pub fn Anchor.among(self, places: [Place]) -> Place {
  places[@triangle.a].mix(places[@triangle.b].mix(places[@triangle.c], @across), @along)
}

pub spec fn Anchor.is_before(self, knot: Int) -> Bool {
  0 <= @triangle.a < knot and 0 <= @triangle.b < knot and 0 <= @triangle.c < knot
}

// Each corner of the triangle, and how much of its movement the point follows.
pub fn Anchor.shares(self) -> [(Int, F64); 3] {
  (a, b, c) = (@triangle.a, @triangle.b, @triangle.c)
  [(a, 1.0 - @along), (b, @along * (1.0 - @across)), (c, @along * @across)]
}

// The same point, in a list that has `count` more knots at its start.
pub fn Anchor.shifted(self, count: Int) -> Anchor {
  Anchor { ..self, triangle: @triangle.shifted(count) }
}

// The way that its triangle faces, as a vector of length 1.
pub fn Anchor.facing(self, places: [Place]) -> Place {
  corner = places[@triangle.a]
  (places[@triangle.b] - corner).cross(places[@triangle.c] - corner).normalize_or_zero()
}

// Keeps a knot at least `gap` from a point of other cloth, measured along `away`.
pub data Stop { anchor: Anchor, away: Place, gap: F64 }

// How far a knot at this place would have gone past the stop.
pub fn Stop.overrun(self, at: Place, places: [Place]) -> F64 {
  @gap - (at - @anchor.among(places)).dot(@away)
}

// A full breath carries something `by` this much, in time with the breath at this `delay`.
pub data Slide { by: Place = Place.zero(), delay: F64 = 0.0 }

pub fn Slide.offset(self, breathing: Rhythm, seconds: F64) -> Place {
  @by * breathing.level_at(seconds, delay: @delay)
}

// A rigid knot is on a stiff piece or holds one, and only slides. Any other may be `dragged` along
// by such a slide. It swells by what that leaves over of its way, when the breath gets to it.
pub type Ride = rigid(Slide) | soft(leftover: Place, dragged: Slide)

// A point of the cloth. Stuffing has raised it by `loft`, to `rest`. Breath gets to it `delay`
// seconds after the chest, and a full one would move it on by `all_cloth_swell` if no part were
// stiff. One that has a `stitch` is sewn to other cloth there. Stiff parts change none of that. If
// there are any, every knot has a `ride`, and moves by that instead. A `stop` keeps it from passing
// through cloth that it lies against.
pub data Knot {
  part: Int,
  rest: Place,
  loft: F64,
  all_cloth_swell: Place = Place.zero(),
  delay: F64 = 0.0,
  stitch: Anchor? = none,
  ride: Ride? = none,
  stop: Stop? = none,
}

fn Knot.offset(self, breathing: Rhythm, seconds: F64) -> Place {
  match @ride {
    none => @all_cloth_swell * breathing.level_at(seconds, delay: @delay)
    some(:rigid(slide)) => slide.offset(breathing, seconds)
    some(:soft(leftover, dragged)) =>
      leftover * breathing.level_at(seconds, delay: @delay) + dragged.offset(breathing, seconds)
  }
}

// A rigid knot gives way to nothing. One that's still puffing up keeps less of a gap.
fn Knot.stopped(self, at: Place, places: [Place], puff: Puff) -> Place {
  stop = @stop else return at
  overrun = stop.overrun(at, places) - stop.gap.abs() * max(1.0 - puff.amount_of(@part), 0.0)
  if overrun > 0.0 and not @is_rigid() { at + stop.away * overrun } else { at }
}

pub fn Knot.is_rigid(self) -> Bool { @ride is some(:rigid(_)) }

// The same knot, but a breath moves it a tenth less far. If it has a ride, only that shrinks, so
// that stiff parts don't change how it would have moved without them.
pub fn Knot.shallower(self) -> Knot {
  match @ride {
    none => Knot { ..self, all_cloth_swell: @all_cloth_swell * 0.9 }
    some(:rigid(slide)) => Knot { ..self, ride: :rigid(slide.shorter()) }
    some(:soft(leftover, dragged)) => Knot {
      ..self,
      ride: :soft(leftover * 0.9, dragged.shorter()),
    }
  }
}

fn Slide.shorter(self) -> Slide { Slide { ..self, by: @by * 0.9 } }

// How far the whole puppet, or one new part, has swelled from flat, which is 0, to stuffed at 1.
pub type Puff = whole(F64) | part(index: Int, amount: F64)

fn Puff.amount_of(self, part: Int) -> F64 {
  match self {
    :whole(amount) => amount
    :part(index, amount) => if index == part { amount } else { 1.0 }
  }
}

// A stitch or a stop has to be anchored to knots that come before it, which have been placed.
pub fn pose(knots: [Knot], breathing: Rhythm, seconds: F64, puff: Puff) -> List<Place> {
  claim result.size == knots.size

  // Sewn parts never drift apart: a sewn knot is always at the same point of the same triangle.
  claim every i, knot in knots { is_held(knot, result[i], result) }

  // Any other knot that's rigid is just where its slide takes it.
  claim every i, knot in knots { has_slid(knot, result[i], breathing, seconds, puff) }

  var places = List<Place>()
  for knot in knots {
    places.push(match knot.stitch {
      some(anchor) => anchor.among(places)
      none => knot.stopped(knot.moved(knot.offset(breathing, seconds), puff), places, puff)
    })
  }

  places
}

pub spec fn is_held(knot: Knot, at: Place, places: [Place]) -> Bool {
  anchor = knot.stitch else return true
  (a, b, c) = (anchor.triangle.a, anchor.triangle.b, anchor.triangle.c)
  0 <= a < places.size
    and 0 <= b < places.size
    and 0 <= c < places.size
    and identical(at, places[a].mix(places[b].mix(places[c], anchor.across), anchor.along))
}

pub spec fn has_slid(knot: Knot, at: Place, breathing: Rhythm, seconds: F64, puff: Puff) -> Bool {
  some(:rigid(slide)) = knot.ride else return true
  knot.stitch is not none or identical(at, knot.moved(slide.offset(breathing, seconds), puff))
}

pub fn Knot.moved(self, offset: Place, puff: Puff) -> Place {
  var at = @rest + offset
  match puff {
    :whole(amount) => at.z *= amount
    :part(index, amount) => if index == @part { at.z -= @loft * (1.0 - amount) }
  }

  at
}

// The way that the cloth faces at each place, as a vector of length 1.
pub fn normals(places: [Place], triangles: [Triangle]) -> List<Place> {
  var sums = List.filled(places.size, Place.zero())
  for triangle in triangles {
    corner = places[triangle.a]
    facing = (places[triangle.b] - corner).cross(places[triangle.c] - corner)
    sums[triangle.a] += facing
    sums[triangle.b] += facing
    sums[triangle.c] += facing
  }

  sums.map(sum => sum.normalize_or_zero())
}

// The same, but going by the overall form and not by each wrinkle.
pub fn outward(places: [Place], triangles: [Triangle]) -> List<Place> {
  evened =
    surface.evened_out(normals(places, triangles), triangles, (a, b, share) => a.mix(b, share))
  evened.map(normal => normal.normalize_or_zero())
}
