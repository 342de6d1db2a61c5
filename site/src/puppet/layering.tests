import random
import ../shape/plane { Point, point }
import ../shape/strokes { box, circle, oval }
import ./pattern { Pattern, Side, Stuffing }
import ./specimens { decorated, partly_stiff, patchwork, pattern_of }
import ./piece { Span }
import ./rhythm { Rhythm }
import ./sewing
import ./sights { ahead, behind, expect_shown, panel_seen, sight_of }
import ./life

fn span_of(layer: Layer, x: F64, y: F64) -> Span {
  layer.piece.span_at(point(x, y)) else panic("the piece should be there")
}

test "a part by itself lies evenly about the table, as thick as its stuffing makes it" {
  var ball = pattern_of([circle(300.0, 300.0, 100.0)])
  ball.parts[0].stuffing = :soft
  ball.parts[0].side = :both
  [layer] = lay_out(ball.parts) else panic("it has nothing to be on both sides of")
  span = span_of(layer, 360.0, 300.0)
  expect span.top.is_near(0.6 * 80.0, 1.0) and span.bottom.is_near(-span.top, 1e-9)
  expect layer.piece.span_at(point(390.0, 390.0)) is none
}

test "a pair of eyes sits on the two sides of a head" {
  var head = pattern_of([circle(300.0, 300.0, 100.0), circle(360.0, 300.0, 10.0)])
  head.parts[1].side = :both
  [_, near, far] = lay_out(head.parts) else panic("there are three pieces")
  expect near.hosts == [0] and far.hosts == [0]
  expect span_of(near, 360.0, 300.0).top.is_near(0.9 * 80.0 + 0.6 * 10.0 - 1.0, 1.5)
  expect span_of(far, 360.0, 300.0).bottom.is_near(-77.0, 1.5)
}

test "a foot that's in line with a pair of legs makes a pair of feet" {
  var hen = pattern_of([
    circle(300.0, 200.0, 100.0), box(280.0, 220.0, 320.0, 400.0), circle(310.0, 410.0, 25.0),
  ])
  hen.parts[1].side = :both
  layers = lay_out(hen.parts)
  expect layers.map(it => it.piece.flank) == [:center, :near, :far, :near, :far]
  expect layers[3].hosts == [1] and layers[4].hosts == [2]
}

test "a thin neck is laid before the head that hangs from it" {
  drawn = pattern_of([
    circle(500.0, 300.0, 60.0), circle(200.0, 300.0, 90.0), box(250.0, 290.0, 470.0, 310.0),
  ])
  layers = lay_out(drawn.parts)
  expect layers.map(it => it.piece.part) == [1, 2, 0]
  expect layers.map(it => it.hosts) == [[], [0], [1]]
}

// The part that's seen at a point, from straight in front.
fn part_seen(parts: [Part], x: F64, y: F64) -> Int? {
  tops = lay_out(parts).filter_map(it => ((try it.piece.span_at(point(x, y))).top, it.piece.part))
  (try tops.max_by(it => it.0)).1
}

test "a pupil still shows when the white of the eye is drawn round it" {
  face = pattern_of([120.0, 10.0, 30.0].map(radius => circle(300.0, 300.0, radius)))
  expect part_seen(face.parts, 300.0, 300.0) == 1
}

test "loops that are drawn within each other all show, in whatever order they came" (seed: u32) {
  var rng = random.new(seed), radii = [12.0, 30.0, 60.0, 110.0]
  rng.shuffle(edit radii)
  middles = radii.map(_ => 300.0 + 6.0 * rng.float())
  drawn = pattern_of(List.filled_by(4, i => circle(300.0, middles[i], radii[i])))
  for i, radius in radii {
    expect part_seen(drawn.parts, 300.0 + 0.75 * radius, middles[i]) == i
  }
}

test "of two parts in front that only cross, the later lies on top, even if it's the roomier" {
  drawn = pattern_of([
    circle(300.0, 300.0, 120.0), box(200.0, 290.0, 400.0, 310.0), box(270.0, 220.0, 330.0, 380.0),
  ])
  expect part_seen(drawn.parts, 300.0, 300.0) == 2
}

test "a narrow mouth shows on a head, all through a breath" {
  mouth = box(350.0, 300.0, 450.0, each(308.0, 306.0))
  var face = pattern_of([circle(400.0, 280.0, 150.0), mouth])
  expect face.parts[1].side == :front and face.parts[1].stuffing == :soft
  face.parts[1].stuffing = each(Stuffing.soft, :thin)
  expect_shown(life.bring_to_life(face), 1, [0], ahead)
}

test "a belt is one unbroken band, with no body showing through it" {
  var drawn = pattern_of([oval(400.0, 300.0, 300.0, 360.0), box(240.0, 280.0, 560.0, 320.0)])
  (stuffing, is_stiff) = (each(Stuffing.soft, :thin), each(false, true))
  drawn.parts[1] = Part { ..drawn.parts[1], side: :front, stuffing, is_stiff }
  expect_shown(life.bring_to_life(drawn), 1, [0], ahead)
}

test "any strip or patch shows on a head from its own side, stiff or not" (seed: u32) {
  set_time_limit(3m)
  cloth = decorated(seed, 1)

  // README.md gives this limit.
  [head, lying] = cloth.parts else panic("there are two parts")
  may_have_holes =
    lying.pillow.room() < 6.0 and lying.stuffing == :thin and head.pillow.room() > 200.0
  for drawn in [cloth, partly_stiff(cloth, seed)] {
    puppet = life.bring_to_life(drawn)
    if lying.side != :back {
      expect_shown(puppet, 1, [0], ahead, may_have_holes: may_have_holes)
    }

    if lying.side != :front {
      expect_shown(puppet, 1, [0], behind, may_have_holes: may_have_holes)
    }
  }
}

// Its face will stand 36 mm high. Keeping it out of the head mustn't raise it by a tenth of that.
test "a patch that's new on the stage still starts out flat on its head" {
  face = pattern_of([circle(400.0, 280.0, 150.0), circle(400.0, 280.0, 60.0)])
  puppet = life.bring_to_life(face)
  [head, patch] = puppet.panels else panic("there are two pieces")
  (puff, head_puff) = each((rig.Puff.whole(0.03), 0.03), (:part(1, 0.03), 1.0))
  under = puppet.piece_of(head)
  for at in rig.pose(puppet.knots, Rhythm { levels: [0.0] }, 0.0, puff)[patch.start..] {
    expect under.span_at(at.xy()) is some(span) and at.z < span.top * head_puff + 3.6
  }
}

test "a pupil shows on an eye that lies on a patch, whichever side the patch is on" {
  (eye, pupil) = each((1, 2), (2, 1))
  var lines = List.filled(3, circle(400.0, 280.0, 200.0)) + [circle(445.0, 260.0, 110.0)]
  lines[eye] = circle(370.0, 260.0, 50.0)
  lines[pupil] = circle(338.0, 260.0, 10.0)
  var face = pattern_of(lines)
  expect face.parts[1..].all(part => part.side == :front)
  face.parts[3].side = each(Side.front, :back)
  puppet = life.bring_to_life(face)
  expect_shown(puppet, eye, [0, 3], ahead)
  expect_shown(puppet, pupil, [0, eye, 3], ahead)
}

test "an arm lies across a ball that was drawn before it, though only the arm holds that on" {
  var drawn = pattern_of([
    circle(250.0, 280.0, 120.0), circle(480.0, 280.0, 90.0), box(340.0, 265.0, 500.0, 295.0),
  ])
  drawn.parts[1].side = each(Side.front, :middle, :back)
  drawn.parts[2].side = :front
  puppet = life.bring_to_life(drawn)
  expect_shown(puppet, 2, [0, 1], ahead)
  expect part_seen(drawn.parts, 498.0, 280.0) == 2 and puppet.are_sewn(1, 2)
}

test "a hand that's in line covers the end of an arm in front, unless it was drawn first" {
  (arm, hand) = each((1, 2), (2, 1))
  var lines = List.filled(3, circle(250.0, 280.0, 120.0))
  lines[arm] = box(340.0, 265.0, 500.0, 295.0)
  lines[hand] = circle(520.0, 280.0, 45.0)
  var drawn = pattern_of(lines)
  drawn.parts[arm].side = :front
  expect drawn.parts[hand].side == :middle and part_seen(drawn.parts, 492.0, 280.0) == 2
}

test "a pair of ears is one ear only if it's drawn before a head that's in front" {
  (ear, head, side, count) =
    each((0, 1, Side.middle, 2), (0, 1, Side.front, 1), (1, 0, Side.front, 2))
  var lines = List.filled(2, circle(400.0, 180.0, 50.0))
  lines[head] = circle(400.0, 300.0, 110.0)
  var drawn = pattern_of(lines)
  drawn.parts[ear].side = :both
  drawn.parts[head].side = side
  expect lay_out(drawn.parts).count(layer => layer.piece.part == ear) == count
}

// Each two parts on this side that overlap enough to tell, with the one that's seen on top first.
fn seen_order(drawn: Pattern, side: Side) -> Set<(Int, Int)> {
  puppet = sewing.sew(drawn.parts)
  places = puppet.knots.map(knot => knot.rest)
  way = if side == :front { ahead } else { behind }
  own = List
    .filled_by(drawn.parts.size, i => Int(i))
    .filter(i => drawn.parts[i].side == side or drawn.parts[i].side == :both)
  var order = Set<(Int, Int)>()
  for a in own {
    for b in own.filter(it => it > a and overlap(drawn.parts, a, it)) {
      hidden = [(a, b), (b, a)].map(((part, other)) => {
        sight =
          sight_of(panel_seen(puppet, part, way), [panel_seen(puppet, other, way)], places, way)
        sight.whole - sight.seen
      })

      if hidden[0] > hidden[1] + 20.0 { order.add((b, a)) }
      if hidden[1] > hidden[0] + 20.0 { order.add((a, b)) }
    }
  }

  order
}

// Whether a chain of these leads down from one part to the other.
fn leads_down(links: [(Int, Int)], from: Int, to: Int) -> Bool {
  var reached = Set.of([from])
  for _ in links {
    for (upper, lower) in links {
      if reached.has(upper) { reached.add(lower) }
    }
  }

  reached.has(to)
}

fn expect_stacked_by_rule(drawn: Pattern) {
  parts = drawn.parts
  for side in [Side.front, :back] {
    order = seen_order(drawn, side)

    // What may lie on what. Two that barely overlap could be either way round.
    var links = List<(Int, Int)>()
    for a, upper in parts {
      for b, lower in parts {
        is_alongside = [upper.side, lower.side].all(it => it == side or it == :both)
        if is_alongside and overlap(parts, a, b) and not order.has((b, a)) { links.push((a, b)) }
      }
    }

    for (upper, lower) in order {
      expect not parts[lower].is_within([parts[upper]])
      if upper < lower and not parts[upper].is_within([parts[lower]]) {
        expect leads_down(links.filter(it => it != (upper, lower)), upper, lower)
        expect links.any(((a, b)) => a < b and parts[a].is_within([parts[b]]))
      }
    }
  }
}

fn expect_front_order_its_own(drawn: Pattern) {
  var kept = List<Int>()
  for i, part in drawn.parts {
    if part.side != :back { kept.push(i) }
  }

  order = seen_order(drawn, :front)
  for (upper, lower) in seen_order(Pattern { parts: kept.map(i => drawn.parts[i]) }, :front) {
    expect not order.has((kept[lower], kept[upper]))
  }
}

test "a part lies on one that it's within, and otherwise the later does if it can" (seed: u32) {
  set_time_limit(3m)
  expect_stacked_by_rule(patchwork(seed))
}

test "parts that are behind don't change the order of those in front" (seed: u32) {
  set_time_limit(3m)
  expect_front_order_its_own(patchwork(seed))
}

// A round head, and these parts on it or near it.
fn head_with(patches: [(List<Point>, Side, Stuffing)]) -> Pattern {
  var drawn = pattern_of([circle(300.0, 280.0, 90.0)] + patches.map(patch => patch.0))
  for i, (_, side, stuffing) in patches {
    drawn.parts[i + 1] = Part { ..drawn.parts[i + 1], side, stuffing }
  }

  drawn
}

test "the order holds where the top of a heap touches the head" {
  drawn = head_with([
    (box(396.5559, 254.1592, 425.5649, 274.4655), :both, :soft),
    (circle(361.6865, 267.2556, 17.6847), :front, :soft),
    (circle(360.2093, 250.6064, 46.7174), :back, :thin),
    (circle(449.9647, 261.9377, 54.2601), :front, :soft),
    (box(340.8284, 238.8941, 400.7803, 280.8605), :front, :plump),
    (circle(371.8636, 252.1134, 44.5445), :front, :plump),
  ])
  expect_stacked_by_rule(drawn)
  expect_front_order_its_own(drawn)
}

test "the order holds where the flanks disagree on which part is at the bottom" {
  drawn = head_with([
    (circle(429.2651, 268.5737, 20.0791), :both, :plump),
    (circle(359.1602, 272.8987, 17.2339), :front, :soft),
    (box(421.5061, 256.7505, 480.6073, 298.1214), :both, :thin),
    (box(340.6262, 278.5504, 392.879, 315.1273), :back, :plump),
    (circle(438.6187, 284.6209, 27.4051), :both, :thin),
    (box(391.124, 226.6832, 469.9881, 281.8881), :back, :soft),
  ])
  expect_stacked_by_rule(drawn)
  expect_front_order_its_own(drawn)
}

// README.md gives the limit: in a crowd, under 1 piece in 100 has a flaw at some moment.
test "in crowds of strips and patches, each piece shows over all that isn't on top of it" {
  set_time_limit(3m)
  var count = 0, flawed = 0
  for seed in 0..60 {
    for cloth in [decorated(seed, 4), patchwork(seed)] {
      drawn = if seed % 2 == 0 { cloth } else { partly_stiff(cloth, seed) }
      (puppet, stacks) = (life.bring_to_life(drawn), Stacks.of(drawn.parts))
      poses = sights.poses_of(puppet)
      for panel in puppet.panels.filter(it => it.flank != :center) {
        others = puppet.panels.filter(it => {
          overlap(drawn.parts, it.part, panel.part)
            and not (it.flank == panel.flank and stacks.lies_on(it.part, panel.part, it.flank))
        })

        seen = poses.map(places => sight_of(panel, others, places, panel.flank.way()))
        expect seen.all(sight => sight.seen >= 0.75 * sight.whole)
        count += 1
        if seen.any(sight => sight.flaws > 0) { flawed += 1 }
      }
    }
  }

  expect count > 600 and 100 * flawed < count
}
