// Works out how a puppet moves when some of its parts are stiff, from how it would if none were.
// Each clump slides as a whole, and the cloth around it gives.
import ./clumps
import ./dragging { Grip }
import ./easing { Motion }
import ./heavy
import ./pattern { Part }
import ./rhythm { full_breath }
import ./rig { Knot, Place, Ride, Slide }
import ./rigidity
import ./sewing { Panel, Puppet }
import ./strain
import ./tugging { Tug }

// Cloth that's sewn between two clumps may not reach as they part. They then slide less far.
const boldnesses = [1.0, 0.6, 0.3, 0.0]

// A slide can stretch an edge while both its ends are empty, when no swell would help. Easing takes
// such an edge to have this much sway, or it would pull without limit.
const least_sway = 0.5

// A smaller gain than this, in millimeters, isn't missed if it's held back.
const least_missed = 4.0

// `slides` has each clump's slide. For each knot so far, `changes` says how much further a full
// breath moves it than it would in a puppet that's all cloth.
type Stiffening {
  knots: [Knot],
  clump_of: [Int?],
  slides: Map<Int, Slide> = Map(),
  changes: List<Place> = [],
}

pub fn stiffen(edit puppet: Puppet, parts: [Part], neighbors: [List<Int>]) {
  claim rigidity.is_braced(puppet, parts)

  // Nothing changes but the rides: not where a knot rests, nor whether or when breath gets to it.
  claim identical(puppet.panels, old puppet.panels)
  claim identical(puppet.breathing, old puppet.breathing)
  claim every i, before in old puppet.knots {
    identical(puppet.knots[i], Knot { ..before, ride: puppet.knots[i].ride })
  }

  clump_of = clumps.clumps_in(puppet, parts)
  for boldness in boldnesses {
    puppet.give_rides(rides_for(puppet, parts, clump_of, neighbors, boldness))
    if strain.can_pant(puppet) { return }
  }
}

// Whether stiff parts leave a cloth part less than half of what it would gain from front to back,
// if that's enough to be missed. Either half of a pair counts.
pub fn is_held_back(puppet: Puppet, parts: [Part], part: Int) -> Bool {
  if parts[part].is_stiff or not parts.any(it => it.is_stiff) { return false }
  full = rig.pose(puppet.knots, full_breath, 0.0, :whole(1.0))

  // Without its ride, a knot moves by its all-cloth swell.
  all_cloth = puppet.knots.map(knot => Knot { ..knot, ride: none })
  unhindered = rig.pose(all_cloth, full_breath, 0.0, :whole(1.0))
  rests = puppet.knots.map(knot => knot.rest)
  puppet.panels.filter(panel => panel.part == part).any(panel => {
    would_gain = depth_of(panel, unhindered) - depth_of(panel, rests)
    would_gain >= least_missed and depth_of(panel, full) - depth_of(panel, rests) < would_gain / 2.0
  })
}

// From its nearest point to its furthest.
fn depth_of(panel: Panel, places: [Place]) -> F64 {
  heights = places[panel.start..panel.end()].map(at => at.z).sorted()
  heights[heights.size - 1] - heights[0]
}

fn rides_for(
  puppet: Puppet,
  parts: [Part],
  clump_of: [Int?],
  neighbors: [List<Int>],
  boldness: F64,
) -> List<Ride> {
  claim result.size == clump_of.size
  claim every i, clump in clump_of { (result[i] is :rigid(_)) == (clump is not none) }
  claim every i, clump in clump_of {
    every j, other in clump_of {
      if clump is not none and other == clump { identical(result[i], result[j]) }
    }
  }

  var stiffening = Stiffening { knots: puppet.knots, clump_of }
  for panel in puppet.panels {
    stiffening.choose_slides(panel, if parts[panel.part].is_stiff { 0.0 } else { boldness })
    stiffening.carry(panel)
  }

  motions = stiffening.motions(puppet.breathing, neighbors)

  // Easing again would change the breath a little, and a loose part mustn't.
  is_changed = puppet.breathing.any(part => parts[part].is_stiff)
  leftovers = if is_changed {
    heavy.eased(motions, neighbors, least_sway)
  } else {
    motions.map(motion => motion.swell)
  }

  List.filled_by(clump_of.size, i => match clump_of[i] {
    some(clump) => Ride.rigid(stiffening.slides.get(clump) else panic("every clump has a slide"))
    none => Ride.soft(leftovers[i], motions[i].slide)
  })
}

// A clump slides by this share of the way that the first cloth that it holds would go, on average.
// One that begins with a stiff piece rests on nothing, so its share is 0.
fn Stiffening.choose_slides(edit self, panel: Panel, share: F64) {
  var held = Map<Int, List<Knot>>(), tugs = List<Tug>()
  for i in panel.start..panel.end() {
    knot = @knots[i]
    if knot.stitch is some(anchor) { tugs.push(Tug { at: knot.rest, by: anchor.among(@changes) }) }
    if @clump_of[i] is some(clump) and not @slides.has(clump) {
      held.get_or_insert(clump, []).push(knot)
    }
  }

  for clump, knots in held {
    by = mean_of(knots.map(knot => knot.all_cloth_swell + tugging.carried(tugs, knot.rest)))
    delay = knots.sum(knot => knot.delay) / F64(knots.size)
    @slides[clump] = Slide { by: by * share, delay }
  }
}

// In depth, the cloth that would go furthest counts most. A plain average would let the cloth at a
// body's rim, which hardly rises, pin down its crest.
fn mean_of(moves: [Place]) -> Place {
  var total = Place.zero(), weighted = 0.0, total_weight = 0.0
  for it in moves {
    total += it
    weighted += it.z * it.z.abs()
    total_weight += it.z.abs()
  }

  Place {
    ..total / F64(moves.size),
    z: if total_weight > 0.0 { weighted / total_weight } else { 0.0 },
  }
}

// The rest of a piece goes along with its knots that are in clumps, and with its hosts.
fn Stiffening.carry(edit self, panel: Panel) {
  var tugs = List<Tug>()
  for i in panel.start..panel.end() { tugs.push(@tug_on(i) else continue) }
  for i in panel.start..panel.end() {
    @changes.push(@tug_on(i)?.by else tugging.carried(tugs, @knots[i].rest))
  }
}

fn Stiffening.tug_on(self, index: Int) -> Tug? {
  knot = @knots[index]
  if @slide_of(index) is some(slide) {
    return Tug { at: knot.rest, by: slide.by - knot.all_cloth_swell }
  }

  Tug { at: knot.rest, by: (try knot.stitch).among(@changes) }
}

fn Stiffening.slide_of(self, index: Int) -> Slide? { @slides.get(try @clump_of[index]) }

// Each knot slides with its clump, or is dragged by those nearby and swells the rest of its way.
fn Stiffening.motions(self, breathing: Set<Int>, neighbors: [List<Int>]) -> List<Motion> {
  var grips = List<Grip>()
  for i, knot in @knots {
    slide = @slide_of(i) else continue
    if neighbors[i].any(it => @clump_of[it] is none) { grips.push(Grip { at: knot.rest, slide }) }
  }

  drags = heavy.drags_at(@knots.map(knot => knot.rest), grips)
  List.filled_by(@knots.size, i => {
    knot = @knots[i]
    still = Motion { rest: knot.rest, stitch: knot.stitch, delay: knot.delay }
    if @slide_of(i) is some(slide) { return Motion { ..still, slide, is_rigid: true } }
    dragged = if breathing.has(knot.part) { drags[i] } else { Slide {} }
    Motion { ..still, swell: knot.all_cloth_swell + @changes[i] - dragged.by, slide: dragged }
  })
}
