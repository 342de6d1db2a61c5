// Turns a freehand stroke into a closed outline that never crosses itself.
import json { Json }
import ./plane { Bounds, Point, after }
import ./pose { Alteration, Pose }
import ./reshaping
import ./resizing

// A stroke gets a corner about this often, within the two limits below.
const corner_spacing = 9.0
const fewest_corners = 20
const most_corners = 500

// A part that's smaller or thinner than this would be too hard to see and to pick.
const least_area = 60.0
const least_width = 4.0

// A stroke that ends this close to an earlier stretch of itself has come all the way round.
const closing_reach = 24.0

pub type Unfit = too_small | too_thin
pub data TooLarge {}
pub data OffEdge {}

// `original` has the corners as they were drawn or last reshaped, slid into the table's corner.
// Each alteration starts again from those, so its rounding is never passed on to the next.
pub data Form { original: List<Point>, pose: Pose = Pose {} }
pub Form is Json

// The corners are snapped, are on the table, and run clockwise.
pub type Outline { pub readonly corners: List<Point>, pub readonly form: Form }

fn Outline.unaltered(take corners: List<Point>) -> Outline {
  low = Bounds.of(corners).low
  Outline { form: Form { original: corners.map(at => at - low) }, corners }
}

// Closes the stroke and smooths it. Where it crosses itself, only the largest loop is kept.
pub fn Outline.trace(stroke: [Point]) -> Outline fails Unfit {
  if stroke.is_empty() { fail Unfit.too_small }

  // It's traced in the table's corner, so that a shape is rounded alike wherever it was drawn.
  on_table = stroke.map(plane.onto_table)
  origin = Bounds.of(on_table).low
  ring = without_overshoot(on_table.map(at => plane.snapped(at - origin)))
  if plane.perimeter(ring) < 3.0 * corner_spacing { fail Unfit.too_small }
  rough = untangled(evenly_spaced(ring))
  var corners = untangled(smoothed(evenly_spaced(rough)))
  if plane.area(corners) < 0.0 { corners.reverse() }
  if unfitness(corners) is some(reason) { fail reason }
  Outline.unaltered(corners).moved(origin)
}

// Takes back the corners of an outline that was saved, if they still make one.
pub fn Outline.of(take corners: List<Point>) -> Outline? {
  is_sound = corners.all(at => at == plane.snapped(plane.onto_table(at)))
    and unfitness(corners) is none
    and first_crossing(corners) is none
  if is_sound { Outline.unaltered(corners) } else { none }
}

// Takes back the form that was saved with these corners, if it's sound.
pub fn Outline.with_form(take self, take form: Form) -> Outline? {
  if Outline.of(form.original) is none { none } else { Outline { ..self, form } }
}

// Slides the outline as far toward `offset` as the table's edges allow.
pub fn Outline.moved(self, offset: Point) -> Outline {
  claim identical(result.form, @form)

  bounds = Bounds.of(@corners)
  far_corner = plane.point(plane.table_width, plane.table_height)
  step = plane.snapped(offset).max(-bounds.low).min(far_corner - bounds.high)
  Outline { ..self, corners: @corners.map(at => at + step) }
}

pub fn Outline.center(self) -> Point { plane.center(@corners) }

// Alters it about its center, and slides it back if it then runs off the table.
pub fn Outline.altered(self, alteration: Alteration) -> Outline fails Unfit | TooLarge {
  claim if succeeds { identical(result.form.original, @form.original) }
  claim if succeeds { result.form.pose == @form.pose.altered(alteration) }

  if alteration is :flip { return @mirrored(@center().x) }
  form = Form { ..@form, pose: @form.pose.altered(alteration) }
  corners = form.corners()
  Outline { corners, form }.moved(@center() - plane.center(corners))
}

// The image across an upright line, slid back if it runs off the table.
pub fn Outline.mirrored(self, axis: F64) -> Outline {
  form = Form { ..@form, pose: @form.pose.altered(:flip) }
  Outline { corners: plane.mirrored(@corners, axis), form }.moved(Point.zero())
}

// Puts the line in place of the stretch of edge between its ends, whichever way round leaves more
// area. The corners that are kept aren't smoothed again, so they stay just where they were.
pub fn Outline.reshaped(self, stroke: [Point]) -> Outline fails Unfit | OffEdge {
  if not reshaping.joins_edge(@corners, stroke) { fail OffEdge {} }
  line = reshaping.landed(@corners, stroke.map(plane.onto_table))
  spacing = min(corner_spacing, plane.perimeter(@corners) / F64(fewest_corners))
  rings = reshaping.spliced(@corners, smoothed_line(line, spacing))
  var corners = largest_of(rings.map(ring => untangled(ring, keeps_crossings: true)))
  if plane.area(corners) < 0.0 { corners.reverse() }
  if unfitness(corners) is some(reason) { fail reason }
  Outline.unaltered(corners)
}

// They would fit on the table, but needn't be on it.
fn Form.corners(self) -> List<Point> fails Unfit | TooLarge {
  posed = @pose.resized_and_turned(@original)
  if not fits_table(posed.map(plane.snapped)) { fail TooLarge {} }
  if unfitness(posed) is some(reason) { fail reason }
  count = corner_count(plane.perimeter(posed))
  spaced = if @pose.growth == 0 {
    none
  } else {
    snapped_apart(resizing.respaced(posed, @pose.scale(), count))
  }

  // New edges could cross in a narrow gap, where the old ones don't.
  corners = spaced else snapped_apart(posed) else fail Unfit.too_thin
  if unfitness(corners) is some(reason) { fail reason }
  if @pose.is_flipped { plane.mirrored(corners, 0.0) } else { corners }
}

fn fits_table(ring: [Point]) -> Bool {
  size = Bounds.of(ring).size()
  size.x <= plane.table_width and size.y <= plane.table_height
}

// Two edges that are a hair apart can meet when they're snapped, but seldom however they lie on the
// grid. So this tries the ring at sixteen places within one square of it.
fn snapped_apart(ring: [Point]) -> List<Point>? {
  for place in 0..16 {
    nudge = plane.point(F64(place % 4), F64(place / 4)) / 64.0
    corners = ring.map(at => plane.snapped(at + nudge))
    if fits_table(corners) and first_crossing(corners) is none { return corners }
  }

  none
}

// Whether the two have any point in common, on their edges or inside them.
pub fn Outline.overlaps(self, other: Outline) -> Bool {
  if not Bounds.of(@corners).meets(Bounds.of(other.corners)) { return false }
  for i, a in @corners {
    for j, c in other.corners {
      if plane.segments_touch(a, after(@corners, i), c, after(other.corners, j)) { return true }
    }
  }

  plane.is_inside(@corners, other.corners[0]) or plane.is_inside(other.corners, @corners[0])
}

fn unfitness(corners: [Point]) -> Unfit? {
  area = plane.area(corners)
  if 2.0 * area <= least_width * plane.perimeter(corners) { return :too_thin }
  if area < least_area { :too_small } else { none }
}

// A hand often runs on past where it began, alongside its own line. This drops the stretch that it
// went past, which would otherwise leave a slit.
fn without_overshoot(stroke: [Point]) -> List<Point> {
  end = stroke.last() else return stroke
  before = stroke.last_where(at => plane.distance(at, end) > corner_spacing) else return stroke
  heading = (end - before).normalize_or_zero()
  first_half = stroke[..stroke.size / 2]
  passed = first_half.find_where(at => (at - end).dot(heading) > 0.0) else return stroke
  if passed == 0 or plane.distance(stroke[passed], end) > closing_reach { return stroke }

  // A narrow limb can come back near the end too, but the hand has only drawn that once.
  second_half = stroke[stroke.size / 2..]
  back = second_half.find_min_by(at => plane.distance(at, stroke[0])) else panic("it has an end")
  run_on = length_of(second_half[back..]) + plane.distance(end, stroke[passed])
  if length_of(stroke[..passed + 1]) > run_on + closing_reach { return stroke }
  stroke[passed..]
}

fn length_of(line: [Point]) -> F64 {
  var length = 0.0
  for i in 1..line.size { length += plane.distance(line[i - 1], line[i]) }
  length
}

fn corner_count(length: F64) -> Int {
  (length / corner_spacing).to_int_clamped(fewest_corners, most_corners)
}

fn evenly_spaced(ring: [Point]) -> List<Point> {
  spaced_along(ring + ring[..1], corner_count(plane.perimeter(ring)))
}

// Cuts the line into this many equal lengths, and returns where each begins.
fn spaced_along(line: [Point], count: Int) -> List<Point> {
  length = length_of(line)
  var spaced = List<Point>(), ahead = 0.0
  for i in 1..line.size {
    (from, to) = (line[i - 1], line[i])
    span = plane.distance(from, to)
    while ahead < span and spaced.size < count {
      spaced.push(plane.snapped(from.mix(to, ahead / span)))
      ahead += length / F64(count)
    }

    ahead -= span
  }

  spaced
}

// Spaces and smooths an open line as a stroke would be, but leaves its ends where they are.
fn smoothed_line(line: [Point], spacing: F64) -> List<Point> {
  count = (length_of(line) / spacing).to_int_clamped(1, most_corners)
  spaced = spaced_along(line, count) + [plane.snapped(line[line.size - 1])]
  var even = smoothed(spaced)
  for end in [0, spaced.size - 1] { even[end] = spaced[end] }
  even
}

fn smoothed(ring: [Point]) -> List<Point> {
  List.filled_by(ring.size, i => {
    before = ring[(i - 1).floor_mod(ring.size)]
    plane.snapped((before + ring[i] * 2.0 + after(ring, i)) / 4.0)
  })
}

// Cuts the ring at every crossing, and keeps the largest loop. A piece that's still tangled can't
// be measured, since loops that turn opposite ways cancel out. Each cut leaves fewer corners in
// each piece, so this ends. With `keeps_crossings`, both pieces get a corner where they were cut.
fn untangled(take tangle: List<Point>, keeps_crossings: Bool = false) -> List<Point> {
  var uncut: List<List<Point>> = [tangle], loops = List<List<Point>>()
  while uncut.pop() is some(ring) {
    match first_crossing(ring) {
      some((i, j)) => {
        var cut = List<Point>()
        if keeps_crossings
            and plane.crossing(ring[i], ring[i + 1], ring[j], after(ring, j)) is some(at) {
          cut.push(plane.snapped(at))
        }

        uncut.push(ring[i + 1..j + 1] + cut)
        uncut.push(ring[..i + 1] + cut + ring[j + 1..])
      }
      none => loops.push(ring)
    }
  }

  largest_of(loops)
}

fn largest_of(loops: [List<Point>]) -> List<Point> {
  loops.max_by(ring => plane.area(ring).abs()) else panic("every piece ends as loops")
}

// Finds two edges that touch though they aren't neighbors.
fn first_crossing(ring: [Point]) -> (Int, Int)? {
  for i, from in ring {
    to = after(ring, i)
    end = if i == 0 { ring.size - 1 } else { ring.size }
    for j in i + 2..end {
      if plane.segments_touch(from, to, ring[j], after(ring, j)) { return (i, j) }
    }
  }

  none
}
