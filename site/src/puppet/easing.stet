// Eases the breath around seams. Pieces that are sewn together may swell in different directions,
// as when a plump one grips both faces of a thin one. Each then gives a little, so that the cloth
// between them doesn't have to stretch.
import ./panting { rough_count, rough_trials }
import ./rig { Anchor, Place, Slide }

const most_rounds = 200

// A smaller correction than this isn't worth making.
const tolerance = 0.05

// Pulling an edge in further than it needs to go saves rounds.
const overpull = 1.5

// How long an edge may get. It's a little short of what's promised, to leave room for the moments
// that aren't tried and the corrections that aren't made.
fn allowance(at_rest: F64) -> F64 { 1.18 * at_rest + 1.5 }

// The longest that an edge is once easing has settled. It can end up a tolerance over its
// allowance, and each of its ends a tolerance off its stitch. Five are clear of those three, and
// still short of what's promised.
pub fn longest_eased(at_rest: F64) -> F64 { allowance(at_rest) + 5.0 * tolerance }

// How a breath moves one knot. Easing may change its `swell`, unless it's rigid. Its `slide` comes
// on top of that, and is never changed.
pub data Motion {
  rest: Place,
  stitch: Anchor? = none,
  delay: F64 = 0.0,
  swell: Place = Place.zero(),
  slide: Slide = Slide {},
  is_rigid: Bool = false,
}

// How full a knot is at one of the trials, and how far it has slid.
data Phase { level: F64 = 1.0, slid: Place = Place.zero() }

// `motions` keep the swells that they came with. `moved` lists the knots whose swells have changed
// in this round, once each. With `is_listed` beside it, that's quicker than a Set.
type Easing {
  motions: [Motion],
  phases: List<[Phase; rough_count]>,
  least_sway: F64,
  swells: List<Place>,
  moved: List<Int> = [],
  is_listed: List<Bool>,
}

// Gives each knot's new swell. `neighbors` lists the knots that cloth or thread joins to each. The
// emptier an edge's ends are, the less their swells sway it, so the more those have to change. It's
// taken to have at least `least_sway`, where each full end counts for 1.
pub fn eased(motions: [Motion], neighbors: [List<Int>], least_sway: F64) -> List<Place> {
  swells = motions.map(motion => motion.swell)
  is_listed = List.filled(motions.size, false)
  var easing = Easing { motions, phases: phases_of(motions), least_sway, swells, is_listed }
  for i, motion in motions {
    if motion.is_rigid { easing.list_as_moved(i) }
    anchor = motion.stitch else continue
    easing.nudge(i, anchor.among(easing.swells) - motion.swell)
  }

  for _ in 0..most_rounds {
    easing.is_listed.fill(false)
    for i in replace(edit easing.moved, []) {
      for other in neighbors[i] {
        easing.shorten(i, other)
        easing.hold(other)
      }

      easing.hold(i)
    }
  }

  easing.swells
}

fn phases_of(motions: [Motion]) -> List<[Phase; rough_count]> {
  var phases = List<[Phase; rough_count]>()
  for motion in motions {
    var row = [Phase {}; rough_count]
    for at, trial in rough_trials {
      row[at] = match motion.stitch {
        // A stitch keeps time with the cloth that it's sewn to.
        some(anchor) => blended(anchor, corner => phases[corner][at])
        none => Phase {
          level: trial.breathing.level_at(trial.seconds, delay: motion.delay),
          slid: motion.slide.offset(trial.breathing, trial.seconds),
        }
      }
    }

    // The last trial is a full breath, though a stitch's shares may not add up to exactly 1.
    row[rough_count - 1].level = 1.0
    phases.push(row)
  }

  phases
}

fn blended(anchor: Anchor, phase_of: fn(Int) -> Phase) -> Phase {
  var blend = Phase { level: 0.0 }
  for (corner, share) in anchor.shares() {
    phase = phase_of(corner)
    blend.level += phase.level * share
    blend.slid += phase.slid * share
  }

  blend
}

// Draws an edge's ends together if it gets too long. Away from stitches an edge may stay as long as
// it came, but it doesn't take on the stretch that a seam is spared.
fn Easing.shorten(edit self, a: Int, b: Int) {
  if @motions[a].is_rigid and @motions[b].is_rigid { return }
  (edge, trial) = @at_longest(a, @swells[a], b, @swells[b])
  var limit = allowance((@motions[b].rest - @motions[a].rest).length())
  if edge.length() > limit and not @motions[a].is_at_seam() and not @motions[b].is_at_seam() {
    (as_it_came, _) = @at_longest(a, @motions[a].swell, b, @motions[b].swell)
    limit = max(limit, as_it_came.length())
  }

  if edge.length() < limit + tolerance { return }
  (level_a, level_b) = (@phases[a][trial].level, @phases[b][trial].level)
  excess = edge * (1.0 - limit / edge.length())
  pull = excess * (overpull / max(level_a * level_a + level_b * level_b, @least_sway))
  @nudge(a, pull * level_a)
  @nudge(b, pull * -level_b)
}

fn Motion.is_at_seam(self) -> Bool { @stitch is not none or @is_rigid }

// The edge from a to b when it's longest, and the trial at which that is.
fn Easing.at_longest(self, a: Int, swell_a: Place, b: Int, swell_b: Place) -> (Place, Int) {
  at_rest = @motions[b].rest - @motions[a].rest
  var longest = (Place.zero(), 0), most_squared = 0.0
  for trial in 0..rough_count {
    (from, to) = (@phases[a][trial], @phases[b][trial])
    edge = at_rest + swell_b * to.level - swell_a * from.level + (to.slid - from.slid)
    if edge.length_squared() > most_squared {
      longest = (edge, trial)
      most_squared = edge.length_squared()
    }
  }

  longest
}

// A stitch that has been pulled takes its triangle along. The four knots share the move equally.
fn Easing.hold(edit self, knot: Int) {
  anchor = @motions[knot].stitch else return
  gap = anchor.among(@swells) - @swells[knot]
  if gap.length() < tolerance { return }
  @nudge(knot, gap * 0.75)
  for (corner, _) in anchor.shares() { @nudge(corner, gap * -0.25) }
}

fn Easing.nudge(edit self, knot: Int, by: Place) {
  if @motions[knot].is_rigid { return }
  @swells[knot] += by
  @list_as_moved(knot)
}

fn Easing.list_as_moved(edit self, knot: Int) {
  if @is_listed[knot] { return }
  @is_listed[knot] = true
  @moved.push(knot)
}
