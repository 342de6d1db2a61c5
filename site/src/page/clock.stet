// The time that the puppet has spent breathing.
import browser

pub var seconds = 0.0

pub var is_paused = window.match_media("(prefers-reduced-motion: reduce)").matches

pub fn toggle_pause() { @is_paused = not @is_paused }

task tick {
  run while not @is_paused

  var last_frame = await Window.next_frame()
  loop {
    now = await Window.next_frame()

    // A hidden tab gets no frames, so a long gap counts as a short one.
    @seconds += min(now - last_frame, 250.0) / 1000.0
    last_frame = now
  }
}
