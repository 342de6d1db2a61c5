// Lays the parts of a pattern against each other. A piece is sewn to its hosts, which are pieces
// before it that it overlaps. It usually lies on them too, but a ball that's only held on by an arm
// can lie under that arm.
import ./draping
import ./ordering { Stacks }
import ./pattern { Part, Side, overlap }
import ./piece { Flank, Piece }
import ./rig

pub data Layer { piece: Piece, hosts: List<Int> }

// Each piece is its own part's pillow, with a place for each spot.
pub spec fn is_cut_from(cut: Piece, parts: [Part]) -> Bool {
  0 <= cut.part < parts.size
    and identical(cut.pillow, parts[cut.part].pillow)
    and cut.places.size == cut.pillow.spots.size
}

// Each of `hosts` is one of the first `count` layers, and overlaps the part.
pub spec fn are_under(hosts: [Int], part: Int, count: Int, layers: [Layer], parts: [Part]) -> Bool {
  every host in hosts {
    0 <= host < count and overlap(parts, layers[host].piece.part, part)
  }
}

// A layer with no host begins a new cluster. Of the first `count` layers, the part overlaps only
// some of the last cluster.
pub spec fn is_in_last_cluster(part: Int, count: Int, layers: [Layer], parts: [Part]) -> Bool {
  every first in 0..count {
    every earlier in 0..first {
      not (layers[first].hosts.is_empty() and overlap(parts, layers[earlier].piece.part, part))
    }
  }
}

pub spec fn is_stacked(layers: [Layer], parts: [Part]) -> Bool {
  every at, layer in layers {
    is_cut_from(layer.piece, parts)
      and are_under(layer.hosts, layer.piece.part, at, layers, parts)
      and is_in_last_cluster(layer.piece.part, at + 1, layers, parts)
  }
}

pub fn lay_out(parts: [Part]) -> List<Layer> {
  claim every index in 0..parts.size {
    any layer in result { layer.piece.part == index }
  }

  claim is_stacked(result, parts)

  stacks = Stacks.of(parts)
  var layers = flat_layers(parts, stacks)
  draped = draping.draped(layers.map(layer => layer.piece), parts, stacks)
  for at, edit layer in layers {
    layer.piece.places = List.filled_by(layer.piece.places.size, i => draped[at][i])
  }

  layers
}

// The layers come in the order that they're sewn, and have no depth yet.
fn flat_layers(parts: [Part], stacks: Stacks) -> List<Layer> {
  claim every index in 0..parts.size {
    any layer in result { layer.piece.part == index }
  }

  claim is_stacked(result, parts)

  var waiting = ordering.sewing_queue(parts)
  var layers = List<Layer>(), under = List.filled(parts.size, List<Int>())
  while not waiting.is_empty() {
    invariant is_stacked(layers, parts)
    invariant under.size == parts.size and every i in waiting { 0 <= i < parts.size }
    invariant every i in 0..parts.size {
      waiting.has(i) or any layer in layers { layer.piece.part == i }
    }

    invariant every i in waiting { are_under(under[i], i, layers.size, layers, parts) }
    invariant every i in waiting { is_in_last_cluster(i, layers.size, layers, parts) }
    invariant every i in waiting {
      every layer in layers {
        if overlap(parts, layer.piece.part, i) { not under[i].is_empty() }
      }
    }

    index = waiting.remove(ordering.next_to_sew(waiting, under, parts, stacks))
    added = layers_for(index, parts, under[index], layers)
    positions = List.filled_by(added.size, i => layers.size + i)
    layers.append(added)
    under = List.filled_by(parts.size, i => {
      if waiting.has(i) and overlap(parts, index, i) { under[i] + positions } else { under[i] }
    })
  }

  layers
}

fn layers_for(index: Int, parts: [Part], under: [Int], layers: [Layer]) -> List<Layer> {
  claim if under.is_empty() { result.size == 1 } else { result.size > 0 }
  claim every layer in result {
    layer.piece.part == index
      and identical(layer.piece.pillow, parts[index].pillow)
      and layer.piece.places.size == parts[index].pillow.spots.size
  }

  claim every layer in result { layer.hosts.is_empty() == under.is_empty() }
  claim every layer in result {
    every host in layer.hosts { under.has(host) }
  }

  part = parts[index]
  followed = under.map(i => {
    if ordering.lies_across(layers[i].piece.part, index, parts) {
      Flank.center
    } else {
      layers[i].piece.flank
    }
  })

  flanks_of(part.side, followed).map(flank => {
    alongside = under.filter(i => layers[i].piece.flank.has_face_on(flank))
    bed: List<Int> = if alongside.is_empty() or flank == :center { under } else { alongside }
    places = part.pillow.spots.map(spot => rig.place(spot.at.x, spot.at.y, 0.0))

    // It's sewn to the other flank's pieces too, if it runs into them. But it isn't sewn to both
    // halves of a pair, since they'd pull it open as the breath parts them.
    hosts = bed + under.filter(i => bed.all(j => layers[j].piece.part != layers[i].piece.part))
    Layer { piece: Piece(index, flank, part.pillow, places), hosts }
  })
}

// A part that's in line follows what it's on, so a foot on a pair of legs makes a pair of feet.
fn flanks_of(side: Side, under: [Flank]) -> List<Flank> {
  if under.is_empty() and side is :middle | :both { return [:center] }
  match side {
    :middle => if under.has(:center) { [:center] } else { Flank.all.filter(it => under.has(it)) }
    :front => [:near]
    :back => [:far]
    :both => [:near, :far]
  }
}
