// The cutting table, where outlines are drawn. What moves has a canvas of its own, over the
// pattern.
import browser
import icons { Icon }
import ../picture/diagram
import ../picture/handles { Handle, Handles }
import ../puppet/pattern { Part }
import ../shape/plane { Point, table_height, table_width }
import ./alterations { Alterations }
import ./clock
import ./drawing { Pen }
import ./pad { Pad }
import ./table_drawing { draw_selection }
import ./workshop

const pixels_a_millimeter = 1.6
const canvas_width = table_width * pixels_a_millimeter
const canvas_height = table_height * pixels_a_millimeter

// A stroke that stays this close to where it began is a tap.
const tap_reach = 6.0

pub table Tool | label: Str | shortcut: Str | hint: Str {
  draw         | "Draw"     | "D"           | "Draw a loop to add a part, or tap one."
  move         | "Move"     | "M"           | "Drag a part, or one of its handles."
  reshape      | "Reshape"  | "R"           | "Draw from edge to edge to add or trim."
}

// What a stroke is for. A drag or a pull has gone `offset` from where it began.
type Gesture =
  | nothing
  | outline
  | reshape
  | drag(part: Part, offset: Point)
  | pull(grips: Handles, handle: Handle, offset: Point)

var tool = Tool.draw
var stroke: List<Point> = []

// How many of the table's millimeters there are to a pixel of the screen.
var pixel = 1.0

live selected_edge = workshop.selected.map(index => workshop.drawn.parts[index].pillow.outline)

live grips = if @tool == :move {
  @selected_edge.map(edge => Handles { edge, pixel: @pixel })
} else {
  none
}

live gesture = gesture_of(@stroke)

// Whether a stroke is under way that would alter the selected part.
pub live is_altering = @gesture is :pull(_, _, _) | :reshape

live stitches = diagram.stitch_marks(workshop.puppet)
live beads = diagram.beads_in(workshop.puppet)

pub fn take_up(chosen: Tool) { @tool = chosen }

pub fn drop_stroke() { @stroke = [] }

// It goes by the tool, and with Move by what the stroke began on. A handle comes before a part.
fn gesture_of(path: [Point]) -> Gesture {
  from = path.first() else return :nothing
  offset = path[path.size - 1] - from
  if @grips is some(grips) and grips.near(from) is some(handle) {
    return :pull(grips, handle, offset)
  }

  match @tool {
    :draw => :outline
    :reshape => :reshape
    :move => :drag(workshop.drawn.part_at(from) else return :nothing, offset)
  }
}

fn finish(path: [Point]) {
  is_tap = path.all(at => plane.distance(at, path[0]) < tap_reach)
  match gesture_of(path) {
    :pull(grips, handle, offset) => if not is_tap {
      workshop.alter_selected(grips.alteration(handle, offset))
    }
    _ if is_tap => workshop.select(workshop.drawn.part_at(path[0])?.id)
    :outline => workshop.add_part(path)
    :reshape => workshop.reshape_selected(path)
    :drag(part, offset) => workshop.move_part(part.id, offset)
    :nothing => {}
  }
}

fn pen_for(canvas: HTMLCanvasElement) -> Pen? {
  pen = try canvas.get_context("2d")
  pen.set_transform(pixels_a_millimeter, 0, 0, pixels_a_millimeter, 0, 0)
  pen
}

task draw_pattern {
  restart on workshop.revision

  await next_draw()
  pen = pen_for(document.element("canvas#pattern")) else return
  table_drawing.draw_pattern(pen, workshop.drawn, @stitches)
}

fn animate(canvas: HTMLCanvasElement) {
  pen = pen_for(canvas) else return
  loop {
    _ = await Window.next_frame()
    if @tool == :move { @pixel = table_width / F64(canvas.client_width) }
    pen.clear_rect(0, 0, table_width, table_height)
    table_drawing.draw_beads(pen, @beads, workshop.breathing, clock.seconds)
    match @gesture {
      :pull(grips, handle, offset) => draw_selection(pen, grips.preview(handle, offset))
      :drag(part, offset) => draw_selection(pen, part.pillow.outline.moved(offset).corners)
      else => if @selected_edge is some(edge) { draw_selection(pen, edge.corners) }
    }

    if @gesture is :outline { table_drawing.draw_stroke(pen, @stroke) }

    // The band along the edge shows as soon as the tool is taken up.
    if @tool == :reshape {
      table_drawing.draw_reshaping(pen, @selected_edge?.corners else [], @stroke)
    }
  }
}

pub view CuttingTable() {
  <section class="panel cutting" class.moving={@tool == :move} aria-labelledby="table-title">
    <header>
      <h2 id="table-title">"Cutting table"</h2>
      <p>{@tool.hint}</p>
      <div class="segmented" role="group" aria-label="Tool">
        for choice in Tool.all {
          <button
            class="small"
            aria-pressed={@tool == choice}
            data-tip={choice.label}
            data-tip-keys={choice.shortcut}
            on.click={take_up(choice)}
          >
            {choice.label}
          </button>
        }
      </div>
    </header>
    <Pad
      label="Draw or move a part"
      size={plane.point(table_width, table_height)}
      stroke={edit @stroke}
      on.finish={finish(value)}
    >
      <canvas
        id="pattern"
        width={canvas_width}
        height={canvas_height}
        role="img"
        aria-label="The flat pattern"
      ></canvas>
      <canvas
        id="table"
        width={canvas_width}
        height={canvas_height}
        aria-hidden="true"
        on.mount={await animate(element)}
      ></canvas>
      if @grips is some(grips) {
        for handle in Handle.all { <Grip handle={handle} place={grips.place_of(handle)}/> }
      }
      if workshop.drawn.parts.is_empty() and @stroke.is_empty() {
        <p class="invitation">
          "Draw a big loop for the body. Then draw a head, ears and a trunk so that they overlap."
        </p>
      }
    </Pad>
    <footer>
      <ul class="legend">
        <li class="middle-line">"middle line"</li>
        <li class="seam">"seam"</li>
        <li class="chest">"chest"</li>
        <li class="breath">"breath"</li>
      </ul>
      if workshop.selected is some(index) { <Alterations part={workshop.drawn.parts[index]}/> }
    </footer>
  </section>
}

// It only marks the place. The pad hears the drag, whether that's a pointer's or the keyboard's.
view Grip(handle: Handle, place: Point) {
  live pull: Point? = if @gesture is :pull(_, pulled, offset) and pulled == handle {
    offset
  } else {
    none
  }

  live at = place + (@pull else Point.zero())

  <span
    class="handle handle-{handle.name}"
    class.idle={@pull is none and not @stroke.is_empty()}
    role="img"
    aria-label={handle.label}
    style.left="{100.0 * @at.x / table_width}%"
    style.top="{100.0 * @at.y / table_height}%"
  >
    <Icon name={if handle == :size { icons.move_diagonal_2 } else { icons.rotate_cw }}/>
  </span>
}
