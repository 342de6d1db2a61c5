// Patterns for other tests to sew.
import random
import ../shape/outline { Outline }
import ../shape/plane { Point, point }
import ../shape/strokes { any_alteration, any_line, any_strip, box, circle, scribble, traced }
import ./pattern { Cloth, Pattern, Side, Stuffing }

pub fn pattern_of(lines: [List<Point>]) -> Pattern {
  var drawn = Pattern {}
  for stroke in lines { add_part(edit drawn, traced(stroke), :slate) }
  drawn
}

fn add_part(edit drawn: Pattern, take outline: Outline, cloth: Cloth) {
  _ = drawn.add(outline, cloth) catch _ { panic("there should be cloth for it") }
}

// A body, a long neck, a head, and a ball that touches none of them.
pub fn creature() -> Pattern {
  pattern_of([
    circle(200.0, 300.0, 100.0),
    box(270.0, 280.0, 530.0, 320.0),
    circle(550.0, 300.0, 50.0),
    circle(700.0, 100.0, 40.0),
  ])
}

// Up to five scribbles that often overlap, on any side and with any stuffing.
pub fn jumble(seed: Int) -> Pattern {
  var rng = random.new(seed), drawn = Pattern {}
  for _ in 0..5 {
    add_part(edit drawn, Outline.trace(scribble(rng.below(1_000_000))) catch _ { continue }, :slate)
  }

  mix_up(edit drawn, edit rng)
  drawn
}

// Two to four circles and boxes, which are far roomier than scribbles, so they breathe more deeply.
// They too have any side and stuffing, and one of them may be picked as the chest.
pub fn huddle(seed: Int) -> Pattern {
  var rng = random.new(seed), drawn = Pattern {}
  for _ in 0..rng.between(2, 4) {
    (x, y) = (250.0 + 300.0 * rng.float(), 180.0 + 200.0 * rng.float())
    (across, down) = (8.0 + 120.0 * rng.float(), 8.0 + 120.0 * rng.float())
    shapes = [circle(x, y, across), box(x - across, y - down, x + across, y + down)]
    add_part(edit drawn, traced(shapes[rng.below(2)]), :slate)
  }

  mix_up(edit drawn, edit rng)
  if rng.below(2) == 0 { drawn.picked = drawn.parts[rng.below(drawn.parts.size)].id }
  drawn
}

// A round or square head, with this many strips and patches on it, or running off its edge. They're
// in front, behind or pairs, and everything has any stuffing.
pub fn decorated(seed: Int, count: Int) -> Pattern {
  var rng = random.new(seed)
  reach = 50.0 + 200.0 * rng.float()
  heads = [circle(400.0, 280.0, reach), box(400.0 - reach, 280.0 - reach, 400.0 + reach, 380.0)]
  var drawn = pattern_of([heads[rng.below(2)]])
  while drawn.parts.size <= count {
    at = point(400.0, 280.0) + point(rng.float() - 0.5, rng.float() - 0.5) * (1.4 * reach)
    stroke = if rng.below(4) == 0 {
      circle(at.x, at.y, 5.0 + reach * rng.float() * rng.float())
    } else {
      any_strip(at, edit rng)
    }

    add_part(edit drawn, Outline.trace(stroke) catch _ { continue }, :jet)
  }

  for i, edit part in drawn.parts {
    part.side = if i == 0 { :middle } else { [Side.front, :back, :both][rng.below(3)] }
    part.stuffing = Stuffing.all[rng.below(Stuffing.all.size)]
  }

  drawn
}

// A head, with four to six round or square patches that crowd each other, on any side but in line.
// They're often within each other, and some are only held on by another.
pub fn patchwork(seed: Int) -> Pattern {
  var rng = random.new(seed), drawn = pattern_of([circle(300.0, 280.0, 90.0)])
  for _ in 0..rng.between(4, 6) {
    (x, y) = (350.0 + 110.0 * rng.float(), 250.0 + 60.0 * rng.float())
    reach = 10.0 + 70.0 * rng.float() * rng.float()
    shapes = [circle(x, y, reach), box(x - reach, y - 0.7 * reach, x + reach, y + 0.7 * reach)]
    add_part(edit drawn, traced(shapes[rng.below(2)]), :slate)
  }

  for edit part in drawn.parts[1..] {
    part.side = [Side.front, :front, :back, :both][rng.below(4)]
    part.stuffing = Stuffing.all[rng.below(Stuffing.all.size)]
  }

  drawn
}

// A huddle whose parts have then been altered, reshaped and copied, wherever that wasn't refused.
pub fn reworked(seed: Int) -> Pattern {
  var rng = random.new(seed), drawn = huddle(seed)
  for _ in 0..6 {
    index = rng.below(drawn.parts.size)
    edge = copy drawn.parts[index].pillow.outline
    {
      match rng.below(5) {
        0 => _ = drawn.add_mirror_copy(index)
        1 | 2 => drawn.recut(index, edge.reshaped(any_line(edge.corners, edit rng)))
        else => drawn.recut(index, edge.altered(any_alteration(edit rng)))
      }
    } catch _ {
      continue
    }
  }

  drawn
}

// The same pattern, with about half of its parts made stiff.
pub fn partly_stiff(take drawn: Pattern, seed: Int) -> Pattern {
  var rng = random.new(seed + 1)
  for edit part in drawn.parts { part.is_stiff = rng.below(2) == 0 }
  drawn
}

fn mix_up(edit drawn: Pattern, edit rng: random.Rng) {
  for edit part in drawn.parts {
    part.side = Side.all[rng.below(Side.all.size)]
    part.stuffing = Stuffing.all[rng.below(Stuffing.all.size)]
  }
}
