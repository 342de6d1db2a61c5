// Eases the breath around seams. Pieces that are sewn together may swell in different directions,
// as when a plump one grips both faces of a thin one. Each then gives a little, so that the cloth
// between them doesn't have to stretch.
import ./panting { rough_count, rough_trials }
import ./rig { Knot, Place }

const most_rounds = 200

// A smaller correction than this isn't worth making.
const tolerance = 0.05

// Pulling an edge in further than it needs to go saves rounds.
const overpull = 1.5

// How long an edge may get. It's a little short of what's promised, to leave room for the moments
// that aren't tried and the corrections that aren't made.
fn allowance(at_rest: F64) -> F64 { 1.18 * at_rest + 1.5 }

// An edge that's longer than this wasn't left so by easing. That lets an edge end up a tolerance
// over its allowance, and each of its ends a tolerance off its stitch. Five are clear of all three,
// and still short of what's promised.
pub fn longest_eased(at_rest: F64) -> F64 { allowance(at_rest) + 5.0 * tolerance }

// `knots` keep the swells that they came with. `levels` says how full each is at each moment, and
// `slid` how far its ride has taken it, if there are rides. `moved` has those whose swells have
// changed in this round.
type Easing {
  knots: [Knot],
  levels: List<[F64; rough_count]>,
  slid: List<[Place; rough_count]>,
  swells: List<Place>,
  moved: Set<Int> = Set(),
}

// Gives each knot's new swell. `neighbors` lists the knots that cloth or thread joins to each. A
// ride's slide comes on top of the swell, and isn't changed. Nor is a rigid knot's swell.
pub fn eased(knots: [Knot], neighbors: [List<Int>]) -> List<Place> {
  slid = if knots.any(knot => knot.ride is not none) { slid_of(knots) } else { [] }
  var easing = Easing {
    knots,
    levels: levels_of(knots),
    slid,
    swells: knots.map(knot => knot.swell),
  }

  for i, knot in knots {
    if knot.is_rigid() { easing.moved.add(i) }
    anchor = knot.stitch else continue
    easing.nudge(i, anchor.among(easing.swells) - knot.swell)
  }

  for _ in 0..most_rounds {
    for i in replace(edit easing.moved, Set()) {
      for other in neighbors[i] {
        easing.shorten(i, other)
        easing.hold(other)
      }

      easing.hold(i)
    }
  }

  easing.swells
}

fn levels_of(knots: [Knot]) -> List<[F64; rough_count]> {
  var levels = List<[F64; rough_count]>()
  for knot in knots {
    var row = [1.0; rough_count]
    for moment, trial in rough_trials[..rough_count - 1] {
      row[moment] = match knot.stitch {
        // A stitch keeps time with the cloth that it's sewn to.
        some(anchor) => anchor.shares().sum(((corner, share)) => levels[corner][moment] * share)
        none => trial.breathing.level_at(trial.seconds, delay: knot.delay)
      }
    }

    levels.push(row)
  }

  levels
}

fn slid_of(knots: [Knot]) -> List<[Place; rough_count]> {
  var slid = List<[Place; rough_count]>()
  for knot in knots {
    var row = [Place.zero(); rough_count]
    for moment, edit offset in row {
      if knot.stitch is some(anchor) {
        for (corner, share) in anchor.shares() { offset += slid[corner][moment] * share }
      } else if knot.ride?.slide() is some(slide) {
        offset = slide.offset(rough_trials[moment].breathing, rough_trials[moment].seconds)
      }
    }

    slid.push(row)
  }

  slid
}

// Draws an edge's ends together if it gets too long. Away from stitches an edge may stay as long as
// it came, but it doesn't take on the stretch that a seam is spared.
fn Easing.shorten(edit self, a: Int, b: Int) {
  if @knots[a].is_rigid() and @knots[b].is_rigid() { return }
  (edge, moment) = @at_longest(a, @swells[a], b, @swells[b])
  var limit = allowance((@knots[b].rest - @knots[a].rest).length())
  if edge.length() > limit and not is_at_seam(@knots[a]) and not is_at_seam(@knots[b]) {
    (as_it_came, _) = @at_longest(a, @knots[a].swell, b, @knots[b].swell)
    limit = max(limit, as_it_came.length())
  }

  if edge.length() < limit + tolerance { return }
  (level_a, level_b) = (@levels[a][moment], @levels[b][moment])
  excess = edge * (1.0 - limit / edge.length())

  // A slide can stretch an edge while both its ends are empty, when no swell would help.
  least_sway = if @slid.is_empty() { 0.0 } else { 0.5 }
  pull = excess * (overpull / max(level_a * level_a + level_b * level_b, least_sway))
  @nudge(a, pull * level_a)
  @nudge(b, pull * -level_b)
}

fn is_at_seam(knot: Knot) -> Bool { knot.stitch is not none or knot.is_rigid() }

// The edge from a to b when it's longest, and the moment at which that is.
fn Easing.at_longest(self, a: Int, swell_a: Place, b: Int, swell_b: Place) -> (Place, Int) {
  at_rest = @knots[b].rest - @knots[a].rest
  var longest = (Place.zero(), 0)
  for moment in 0..rough_count {
    var edge = at_rest + swell_b * @levels[b][moment] - swell_a * @levels[a][moment]
    if not @slid.is_empty() { edge += @slid[b][moment] - @slid[a][moment] }
    if edge.length_squared() > longest.0.length_squared() { longest = (edge, moment) }
  }

  longest
}

// A stitch that has been pulled takes its triangle along. The four knots share the move equally.
fn Easing.hold(edit self, knot: Int) {
  anchor = @knots[knot].stitch else return
  gap = anchor.among(@swells) - @swells[knot]
  if gap.length() < tolerance { return }
  @nudge(knot, gap * 0.75)
  for (corner, _) in anchor.shares() { @nudge(corner, gap * -0.25) }
}

fn Easing.nudge(edit self, knot: Int, by: Place) {
  if @knots[knot].is_rigid() { return }
  @swells[knot] += by
  @moved.add(knot)
}
