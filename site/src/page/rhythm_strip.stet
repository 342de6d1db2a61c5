// The strip where the breathing rhythm is drawn. Time runs across it, and a full chest is at the
// top.
import ../puppet/rhythm { Mood, Rhythm, longest_seconds }
import ../shape/plane { Point, point }
import ./clock
import ./pad { Pad }
import ./workshop

const width = 600.0
const height = 100.0
const full_y = 10.0
const empty_y = 90.0

var stroke: List<Point> = []

live first_round = line_between(0.0, workshop.breathing.seconds())
live later_rounds = line_between(workshop.breathing.seconds(), longest_seconds)

// The marker goes back to the start after the last round that fits on the strip.
live lap = (longest_seconds / workshop.breathing.seconds()).floor() * workshop.breathing.seconds()
live marker = on_strip(clock.seconds.floor_mod(@lap))

pub fn drop_stroke() { @stroke = [] }

fn on_strip(seconds: F64) -> Point {
  level = workshop.breathing.level_at(seconds)
  point(seconds / longest_seconds * width, empty_y + (full_y - empty_y) * level)
}

fn off_strip(at: Point) -> Point {
  point(at.x / width * longest_seconds, (at.y - empty_y) / (full_y - empty_y))
}

fn line_between(from: F64, to: F64) -> Text {
  svg_points(List.filled_by(241, i => on_strip(from + (to - from) * F64(i) / 240.0)))
}

fn svg_points(points: [Point]) -> Text {
  points.map(at => "{at.x.to_fixed(1)},{at.y.to_fixed(1)}").join(" ")
}

fn summary(breathing: Rhythm) -> Text {
  mood = breathing.mood() else return "Holding its breath."
  "{mood.label}, at {breathing.breaths_a_minute()} breaths a minute."
}

pub view RhythmStrip() {
  <section class="panel rhythm" aria-labelledby="rhythm-title">
    <header>
      <h2 id="rhythm-title">"Rhythm"</h2>
      <p>"Draw a wavy line: long waves to sleep, short ones to pant."</p>
    </header>
    <Pad
      label="Draw a rhythm"
      size={point(width, height)}
      stroke={edit @stroke}
      on.finish={workshop.trace_rhythm(value.map(off_strip))}
    >
      <svg
        id="strip"
        viewBox="0 0 {width} {height}"
        preserveAspectRatio="none"
        role="img"
        aria-label="The breathing rhythm"
      >
        if @stroke.is_empty() {
          <polyline class="echo" points={@later_rounds}/>
          <polyline class="wave" points={@first_round}/>
          <line class="marker" x1={@marker.x} y1={@marker.y} x2={@marker.x + 0.01} y2={@marker.y}/>
        } else {
          <polyline class="wave" points={svg_points(@stroke)}/>
        }
      </svg>
      <span class="axis in">"in"</span>
      <span class="axis out">"out"</span>
      <span class="axis time">"{longest_seconds.to_fixed(0)} s"</span>
    </Pad>
    <footer class="row">
      <div class="segmented" role="group" aria-label="Ready-made rhythms">
        for mood in Mood.all {
          <button
            class="small"
            aria-pressed={workshop.breathing == Rhythm.of(mood)}
            on.click={workshop.set_rhythm(Rhythm.of(mood))}
          >
            {mood.label}
          </button>
        }
      </div>
      <p class="end facts" role="status">{summary(workshop.breathing)}</p>
    </footer>
  </section>
}
