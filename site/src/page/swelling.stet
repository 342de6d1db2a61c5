// Whatever is new on the stage starts out flat, and swells with a little bounce.
import ../puppet/rig { Puff }

const swelling_seconds = 1.6

// `newest` is the position of the part that's swelling, or none for the whole puppet.
var newest: Int? = none
var progress = 0.0

pub live puff: Puff = match @newest {
  some(index) => :part(index, bounced(@progress))
  none => :whole(bounced(@progress))
}

pub fn start(part: Int?) {
  @newest = part
  @progress = 0.0
}

task swell {
  run while @progress < 1.0

  var last_frame = await Window.next_frame()
  loop {
    now = await Window.next_frame()

    // Sewing holds up the first frame, and that time shouldn't count.
    @progress = min(@progress + min(now - last_frame, 200.0) / 1000.0 / swelling_seconds, 1.0)
    last_frame = now
  }
}

// It's never quite flat, or a part's front and back would flicker through each other.
fn bounced(share: F64) -> F64 {
  1.0 - 0.97 * (1.0 - share).powi(2) * (6.0 * share * share).cos()
}
