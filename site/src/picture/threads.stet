// The thread that shows: over the edge of each pillow, and across the seams between pillows.
import ../puppet/rig { Place }
import ../puppet/sewing { Panel, Puppet }

const half_length = 3.6
const least_spacing = 7.0

// One visible stitch. Its middle is `lift` from its knot, and its ends are `reach` to either side.
pub data Thread { knot: Int, lift: Place, reach: Place }

pub fn threads_in(puppet: Puppet, normals: [Place]) -> List<Thread> {
  puppet.panels.flat_map(
    panel => over_edge(panel, puppet, normals) + across_seams(panel, puppet, normals)
  )
}

fn over_edge(panel: Panel, puppet: Puppet, normals: [Place]) -> List<Thread> {
  count = panel.pillow.outline.corners.size
  threads = List.filled_by(count, i => {
    knot = panel.start + i
    along = puppet.knots[panel.start + (i + 1) % count].rest - puppet.knots[knot].rest
    slanting = along.cross(normals[knot]) + along * 0.4
    Thread { knot, lift: normals[knot] * 0.5, reach: slanting.normalize_or_zero() * half_length }
  })

  spaced_out(threads, puppet)
}

// A seam lies in the valley between two pillows, and its thread bridges that.
fn across_seams(panel: Panel, puppet: Puppet, normals: [Place]) -> List<Thread> {
  var threads = List<Thread>()
  for knot in panel.start..panel.end() {
    anchor = puppet.knots[knot].stitch else continue
    (own, host) = (normals[knot], anchor.among(normals))
    lift = (own + host).normalize_or_zero() * 2.2
    threads.push(Thread { knot, lift, reach: (own - host).normalize_or_zero() * half_length })
  }

  spaced_out(threads, puppet)
}

fn spaced_out(threads: [Thread], puppet: Puppet) -> List<Thread> {
  var kept = List<Thread>()
  for thread in threads {
    at = puppet.knots[thread.knot].rest
    if kept.all(other => (puppet.knots[other.knot].rest - at).length() > least_spacing) {
      kept.push(thread)
    }
  }

  kept
}
