// Eases the breath around seams. Pieces that are sewn together may swell in different directions,
// as when a plump one grips both faces of a thin one. Each then gives a little, so that the cloth
// between them doesn't have to stretch. That can take many rounds, so the page runs this as Wasm.
import ./rhythm { Rhythm }
import ./rig { Knot, Place }

const most_rounds = 200

// A clump holds its ground for this many rounds, so it only gives where the cloth can't.
const patient_rounds = 100

// A smaller correction than this isn't worth making.
const tolerance = 0.05

// Pulling an edge in further than it needs to go saves rounds.
const overpull = 1.5

// One end of an edge gets the breath before the other. So besides at a full breath, it's tried at
// this many moments of the fastest ready-made rhythm.
const moment_count = 10

// How long an edge may get. It's a little short of what's promised, to leave room for the moments
// that aren't tried and the corrections that aren't made.
fn allowance(at_rest: F64) -> F64 { 1.18 * at_rest + 1.5 }

// `knots` keep the swells that they came with. `levels` says how full each is at each moment, and
// `moved` has those whose swells have changed in this round. `pulls` has the sum and the number of
// this round's pulls on each clump.
type Easing {
  knots: [Knot],
  clumps: [Int?],
  levels: List<[F64; moment_count + 1]>,
  swells: List<Place>,
  moved: Set<Int> = Set(),
  pulls: Map<Int, (Place, Int)> = Map(),
}

// Gives each knot's new swell. `neighbors` lists the knots that cloth or thread joins to each. The
// knots of one of the `clumps` come with the same swell, and leave with the same.
export fn eased(knots: [Knot], neighbors: [List<Int>], clumps: [Int?]) -> List<Place> {
  var easing = Easing {
    knots,
    clumps,
    levels: levels_of(knots),
    swells: knots.map(knot => knot.swell),
  }

  for i, knot in knots {
    if clumps[i] is not none {
      easing.moved.add(i)
    } else if knot.stitch is some(anchor) {
      easing.nudge(i, anchor.among(easing.swells) - knot.swell)
    }
  }

  for round in 0..most_rounds {
    for i in replace(edit easing.moved, Set()) {
      for other in neighbors[i] {
        easing.shorten(i, other)
        easing.hold(other)
      }

      easing.hold(i)
    }

    pulls = replace(edit easing.pulls, Map())
    if round >= patient_rounds and pulls.size > 0 { easing.move_clumps(pulls) }
  }

  easing.swells
}

fn levels_of(knots: [Knot]) -> List<[F64; moment_count + 1]> {
  panting = Rhythm.of(:winded)
  var levels = List<[F64; moment_count + 1]>()
  for knot in knots {
    var row = [1.0; moment_count + 1]
    for moment in 0..moment_count {
      seconds = panting.seconds() * F64(moment) / F64(moment_count)
      row[moment] = match knot.stitch {
        // A stitch keeps time with the cloth that it's sewn to.
        some(anchor) => anchor.shares().sum(((corner, share)) => levels[corner][moment] * share)
        none => panting.level_at(seconds, delay: knot.delay)
      }
    }

    levels.push(row)
  }

  levels
}

// Draws an edge's ends together if it gets too long. Away from stitches an edge may stay as long as
// it came, but it doesn't take on the stretch that a seam is spared.
fn Easing.shorten(edit self, a: Int, b: Int) {
  if @clumps[a] is not none and @clumps[a] == @clumps[b] { return }
  (edge, moment) = @at_longest(a, @swells[a], b, @swells[b])
  var limit = allowance((@knots[b].rest - @knots[a].rest).length())
  if edge.length() > limit and not @is_at_seam(a) and not @is_at_seam(b) {
    (as_it_came, _) = @at_longest(a, @knots[a].swell, b, @knots[b].swell)
    limit = max(limit, as_it_came.length())
  }

  if edge.length() < limit + tolerance { return }
  (level_a, level_b) = (@levels[a][moment], @levels[b][moment])
  excess = edge * (1.0 - limit / edge.length())
  pull = excess * (overpull / (level_a * level_a + level_b * level_b))
  @nudge(a, pull * level_a)
  @nudge(b, pull * -level_b)
}

// The edge from a to b when it's longest, and the moment at which that is.
fn Easing.at_longest(self, a: Int, swell_a: Place, b: Int, swell_b: Place) -> (Place, Int) {
  at_rest = @knots[b].rest - @knots[a].rest
  var longest = (Place.zero(), 0)
  for moment in 0..=moment_count {
    edge = at_rest + swell_b * @levels[b][moment] - swell_a * @levels[a][moment]
    if edge.length_squared() > longest.0.length_squared() { longest = (edge, moment) }
  }

  longest
}

// A stitch that has been pulled takes its triangle along. The four knots share the move equally.
fn Easing.hold(edit self, knot: Int) {
  anchor = @knots[knot].stitch else return
  gap = anchor.among(@swells) - @swells[knot]
  if gap.length() < tolerance { return }
  @nudge(knot, gap * 0.75)
  for (corner, _) in anchor.shares() { @nudge(corner, gap * -0.25) }
}

fn Easing.nudge(edit self, knot: Int, by: Place) {
  if @clumps[knot] is some(clump) {
    edit pull = @pulls.get_or_insert(clump, (Place.zero(), 0))
    pull = (pull.0 + by, pull.1 + 1)
  } else {
    @swells[knot] += by
  }

  @moved.add(knot)
}

fn Easing.is_at_seam(self, knot: Int) -> Bool {
  @knots[knot].stitch is not none or @clumps[knot] is not none
}

// Each clump goes by the average of its pulls.
fn Easing.move_clumps(edit self, pulls: Map<Int, (Place, Int)>) {
  for i, clump in @clumps {
    (total, count) = pulls.get(clump else continue) else continue
    @swells[i] += total / F64(count)
    @moved.add(i)
  }
}
