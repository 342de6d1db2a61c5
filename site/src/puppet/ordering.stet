// Settles what lies on what. That takes three orders, which usually agree:
// - Stacking is the rule that the maker sees: which of two overlapping parts is on top.
// - Sewing says which piece has the stitches, since a piece is only sewn to earlier ones. It goes
//   up each stack if it can, but a part has to wait for one that joins it to the rest.
// - Draping says which piece bends, since a piece is only laid over earlier ones. It needs no
//   joins, so it always goes up each stack.
// So a ball under the only arm that holds it on is sewn after that arm, but draped before it.
import ./pattern { Part, Side, overlap }
import ./piece { Flank, Piece }

// Each flank has its own stack, and a pair has a place in both. Parts in line are in neither.
pub type Stacks { near: Stack, far: Stack }

pub fn Stacks.of(parts: [Part]) -> Stacks {
  Stacks { near: Stack.of(parts, :front), far: Stack.of(parts, :back) }
}

// Whether one part lies on the other on this flank, directly or through others.
pub fn Stacks.lies_on(self, upper: Int, lower: Int, flank: Flank) -> Bool {
  match flank {
    :center => false
    :near => @near.beneath[upper].has(lower)
    :far => @far.beneath[upper].has(lower)
  }
}

// For each part, `beneath` has all those that it lies on.
type Stack { beneath: List<Set<Int>> }

fn Stack.of(parts: [Part], side: Side) -> Stack {
  own = List
    .filled_by(parts.size, i => Int(i))
    .filter(i => parts[i].side == side or parts[i].side == :both)

  // The latest parts come first, so it's they that get their way if not all can.
  var overlaps = List<(Int, Int)>()
  for count, later in reverse own {
    for _, earlier in reverse own[..count] {
      if overlap(parts, later, earlier) { overlaps.push((later, earlier)) }
    }
  }

  // A part can only be within a roomier one, so these never go round in a circle.
  var stack = Stack { beneath: List.filled(parts.size, Set<Int>()) }
  for (later, earlier) in overlaps {
    if parts[later].is_within([parts[earlier]]) { stack.lay(later, earlier) }
    if parts[earlier].is_within([parts[later]]) { stack.lay(earlier, later) }
  }

  for (later, earlier) in overlaps {
    if not stack.beneath[earlier].has(later) { stack.lay(later, earlier) }
  }

  stack
}

fn Stack.lay(edit self, upper: Int, lower: Int) {
  var added = copy @beneath[lower]
  added.add(lower)
  for part, edit beneath in @beneath {
    if part != upper and not beneath.has(upper) { continue }
    for other in added { beneath.add(other) }
  }
}

// Whether a piece lies over what it overlaps, so that its face has to be kept clear. One that's in
// line runs into it instead, even if it has followed a pair onto a flank.
pub fn is_overlay(flank: Flank, side: Side) -> Bool { flank != :center and side != :middle }

// Whether a host should lie across a part that's in line, which then stays in the center. A pair
// only does if it would be buried, since feet may well be drawn before their legs.
pub fn lies_across(host: Int, index: Int, parts: [Part]) -> Bool {
  side = parts[host].side
  side != :middle and (parts[host].is_within([parts[index]]) or (side != :both and host > index))
}

// Of parts that could be sewn next equally well, the first in this queue is. Those that are in line
// head it, from the roomiest down, and the rest follow as they were drawn.
pub fn sewing_queue(parts: [Part]) -> List<Int> {
  var queue = List.filled_by(parts.size, i => Int(i))
  queue.sort_by(i => if parts[i].side == :middle { -parts[i].pillow.room() } else { 0.0 })
  queue
}

// Gives a position in `waiting`, which is what's left of the queue. `under` lists the sewn pieces
// that each part overlaps. The next part has to be joined to those, if any is. It's the lowest in
// the stacks of those that are, so that it's sewn to cloth that it touches.
pub fn next_to_sew(waiting: [Int], under: [List<Int>], parts: [Part], stacks: Stacks) -> Int {
  claim 0 <= result < waiting.size
  claim if under[waiting[result]].is_empty() {
    every part in waiting { under[part].is_empty() }
  }

  turns = List.filled_by(waiting.size, at => Int(at))
  joined = turns.filter(at => not under[waiting[at]].is_empty())
  candidates = if joined.is_empty() { turns } else { joined }
  candidates.min_by(at => {
    part = waiting[at]
    height = waiting.count(other => Flank.all.any(flank => stacks.lies_on(part, other, flank)))

    // A pair that begins a cluster is one piece in the center, so it can't lie on anything.
    (joined.is_empty() and parts[part].side == :both and height > 0, height)
  }) else panic("a part is waiting")
}

// The pieces come as they're sewn. On each flank they go that way, but one is brought forward to go
// before any that lies on it. The center goes first. Then the flanks take turns so that roomier
// pieces go sooner, or a ball that's behind would have to be bent around an arm in front.
pub fn draping_order(pieces: [Piece], stacks: Stacks) -> List<Int> {
  numbers = List.filled_by(pieces.size, i => Int(i))
  stacked = numbers.sorted_by(at => {
    (part, flank) = (pieces[at].part, pieces[at].flank)
    upper =
      pieces[..at].find_where(it => it.flank == flank and stacks.lies_on(it.part, part, flank))
    (upper else at, pieces.count(it => stacks.lies_on(part, it.part, flank)))
  })

  // A piece is as urgent as the roomiest on its flank that has to wait for it.
  var urgencies = List.filled(pieces.size, 0.0), roomiest = Map<Flank, F64>()
  for _, at in reverse stacked {
    edit room = roomiest.get_or_insert(pieces[at].flank, 0.0)
    room = max(room, pieces[at].pillow.room())
    urgencies[at] = room
  }

  stacked.sorted_by(at => (pieces[at].flank != :center, -urgencies[at]))
}
