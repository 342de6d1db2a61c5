// Says which parts lie on which. Each flank has its own order, and a pair has a place in both.
import ./pattern { Part, Side }
import ./piece { Flank }

pub type Stacks { near: Stack, far: Stack }

pub fn Stacks.of(parts: [Part]) -> Stacks {
  Stacks { near: Stack.of(parts, :front), far: Stack.of(parts, :back) }
}

// Whether one part lies on the other on this flank, directly or through others.
pub fn Stacks.lies_on(self, upper: Int, lower: Int, flank: Flank) -> Bool {
  match flank {
    :center => false
    :near => @near.beneath[upper].has(lower)
    :far => @far.beneath[upper].has(lower)
  }
}

// For each part, `beneath` has all those that it lies on.
type Stack { beneath: List<Set<Int>> }

fn Stack.of(parts: [Part], side: Side) -> Stack {
  own = List
    .filled_by(parts.size, i => Int(i))
    .filter(i => parts[i].side == side or parts[i].side == :both)

  // The latest parts come first, so it's they that get their way if not all can.
  var overlaps = List<(Int, Int)>()
  for count, later in reverse own {
    for _, earlier in reverse own[..count] {
      if parts[later].pillow.outline.overlaps(parts[earlier].pillow.outline) {
        overlaps.push((later, earlier))
      }
    }
  }

  // A part can only be within a roomier one, so these never go round in a circle.
  var stack = Stack { beneath: List.filled(parts.size, Set<Int>()) }
  for (later, earlier) in overlaps {
    if parts[later].is_within([parts[earlier]]) { stack.lay(later, earlier) }
    if parts[earlier].is_within([parts[later]]) { stack.lay(earlier, later) }
  }

  for (later, earlier) in overlaps {
    if not stack.beneath[earlier].has(later) { stack.lay(later, earlier) }
  }

  stack
}

fn Stack.lay(edit self, upper: Int, lower: Int) {
  var added = copy @beneath[lower]
  added.add(lower)
  for part, edit beneath in @beneath {
    if part != upper and not beneath.has(upper) { continue }
    for other in added { beneath.add(other) }
  }
}
