// Works out how a puppet moves when some of its parts are stiff, from how it would if none were.
// Each clump slides as a whole, and drags the cloth beside it along.
import ./breath { Tug }
import ./clumps
import ./easing
import ./pattern { Part }
import ./rig { Knot, Place, Ride }
import ./sewing { Panel, Puppet }

// Cloth this close to a clump is drawn toward its timing, or the seam would jerk in a quick rhythm.
const drag_reach = 60.0

// A clump that slides less than this has that much less say in the timing of the cloth beside it.
const telling_slide = 4.0

// `slides` has each clump's ride. For each knot so far, `changes` says how much further it moves
// than it would in an all-cloth puppet, and `lags` how many seconds later.
type Stiffening {
  knots: [Knot],
  clump_of: [Int?],
  slides: Map<Int, Ride> = Map(),
  changes: List<Place> = [],
  lags: List<F64> = [],
}

pub fn stiffen(edit puppet: Puppet, parts: [Part], neighbors: [List<Int>]) {
  clump_of = clumps.clumps_in(puppet, parts)
  var stiffening = Stiffening { knots: puppet.knots, clump_of }
  for panel in puppet.panels {
    stiffening.choose_slides(panel, parts[panel.part].is_stiff)
    stiffening.drag(panel)
  }

  var knots = List.filled_by(clump_of.size, i => stiffening.knot(i))

  // Easing again would change the breath a little, and a loose part mustn't.
  if puppet.breathing.any(part => parts[part].is_stiff) {
    for i, swell in easing.eased(knots, neighbors, clump_of) { knots[i].swell = swell }
  }

  puppet.give_rides(List.filled_by(knots.size, i => {
    Ride { by: knots[i].swell, delay: knots[i].delay, is_rigid: clump_of[i] is not none }
  }))
}

// A clump slides as the first cloth that it holds would move, on average. If it begins with a stiff
// piece, it rests on nothing, and stays where it is.
fn Stiffening.choose_slides(edit self, panel: Panel, is_stiff: Bool) {
  var held = Map<Int, List<Knot>>(), tugs = List<Tug>()
  for i in panel.start..panel.end() {
    knot = @knots[i]
    if knot.stitch is some(anchor) { tugs.push(Tug { at: knot.rest, by: anchor.among(@changes) }) }
    if @clump_of[i] is some(clump) and not @slides.has(clump) {
      held.get_or_insert(clump, []).push(knot)
    }
  }

  for clump, knots in held {
    var total = Place.zero()
    if not is_stiff {
      for knot in knots { total += knot.swell + breath.carried(tugs, knot.rest) }
    }

    count = F64(knots.size)
    @slides[clump] = Ride { by: total / count, delay: knots.sum(knot => knot.delay) / count }
  }
}

// The rest of a piece goes along with its knots that are in clumps, and with its hosts.
fn Stiffening.drag(edit self, panel: Panel) {
  var tugs = List<Tug>()
  for i in panel.start..panel.end() { tugs.push(@tug_on(i) else continue) }
  for i in panel.start..panel.end() {
    at = @knots[i].rest
    tug = @tug_on(i) else Tug { at, by: breath.carried(tugs, at), lag: lag_near(tugs, at) }
    @changes.push(tug.by)
    @lags.push(tug.lag)
  }
}

fn Stiffening.tug_on(self, index: Int) -> Tug? {
  knot = @knots[index]
  if @slide_of(index) is some(slide) {
    say = min(slide.by.length() / telling_slide, 1.0)
    return Tug { at: knot.rest, by: slide.by - knot.swell, lag: (slide.delay - knot.delay) * say }
  }

  anchor = try knot.stitch
  lag = anchor.shares().sum(((corner, share)) => @lags[corner] * share)
  Tug { at: knot.rest, by: anchor.among(@changes), lag }
}

// The nearest tugs count most. Beyond their reach, cloth keeps its own time.
fn lag_near(tugs: [Tug], at: Place) -> F64 {
  var weighted = 0.0, total_weight = 0.0, nearest = F64.infinity()
  for tug in tugs {
    spread = (tug.at - at).length_squared() + 1.0
    weight = 1.0 / (spread * spread)
    weighted += tug.lag * weight
    total_weight += weight
    nearest = min(nearest, spread)
  }

  closeness = 1.0 - nearest.sqrt() / drag_reach
  if closeness > 0.0 { closeness * weighted / total_weight } else { 0.0 }
}

fn Stiffening.slide_of(self, index: Int) -> Ride? { @slides.get(try @clump_of[index]) }

// A knot whose swell and delay say how it moves now.
fn Stiffening.knot(self, index: Int) -> Knot {
  knot = @knots[index]
  ride = @slide_of(index)
    else Ride { by: knot.swell + @changes[index], delay: knot.delay + @lags[index] }
  Knot { ..knot, swell: ride.by, delay: ride.delay }
}
