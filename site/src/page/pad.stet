// A surface that follows one pointer at a time, and gathers its path as a stroke. The keyboard has
// a pen of its own, which draws straight lines from corner to corner.
import ../shape/plane { Point, point }

const pen_step = 10.0
const fine_step = 2.0

// The stroke's coordinates run from 0 to `size`. Its owner can call it off by emptying it.
pub view Pad(
  label: Str,
  size: Point,
  edit stroke: List<Point>,
  on.finish: List<Point>,
  children: view(),
) {
  // This is none if the stroke is the keyboard's, whose last point then follows the pen.
  var pointer: Int? = none
  var pen = size / 2.0

  fn extend(event: PointerEvent) {
    @stroke.push(point(event.x / event.width, event.y / event.height).times(size))
  }

  fn is_pointer_down() -> Bool { not @stroke.is_empty() and @pointer is not none }

  fn is_following(event: PointerEvent) -> Bool { not @stroke.is_empty() and @pointer == event.id }

  fn begin(event: PointerEvent) {
    if event.button != 0 or (is_pointer_down() and @pointer != event.id) { return }
    @pointer = event.id
    @stroke = []
    extend(event)
  }

  fn move_pen(across: F64, down: F64) {
    @pen = (@pen + point(across, down)).max(Point.zero()).min(size)
    if not @stroke.is_empty() { @stroke[@stroke.size - 1] = @pen }
  }

  fn press(event: KeyEvent) {
    if is_pointer_down() or event.ctrl or event.alt or event.meta { return }
    @pointer = none
    step = if event.shift { fine_step } else { pen_step }
    match event.key {
      "ArrowLeft" => move_pen(-step, 0.0)
      "ArrowRight" => move_pen(step, 0.0)
      "ArrowUp" => move_pen(0.0, -step)
      "ArrowDown" => move_pen(0.0, step)
      " " => if @stroke.is_empty() { @stroke = [@pen, @pen] } else { @stroke.push(@pen) }
      "Enter" => if not @stroke.is_empty() { on.finish(replace(edit @stroke, [])) }
      else => return
    }

    event.prevent_default()
  }

  <div
    class="surface pad"
    tabindex="0"
    role="application"
    aria-label={label}
    on.keydown={press(event)}
    on.blur={if @pointer is none { @stroke = [] }}
    on.pointerdown={begin(event)}
    on.pointermove={if is_following(event) { extend(event) }}
    on.pointerup={if is_following(event) { on.finish(replace(edit @stroke, [])) }}
    on.pointercancel={if is_following(event) { @stroke = [] }}
  >
    children()
    <span
      class="pen"
      style.left="{100.0 * @pen.x / size.x}%"
      style.top="{100.0 * @pen.y / size.y}%"
    ></span>
    <p class="pen-keys">
      "Arrows move the pen. Space starts a line or turns a corner. Enter ends it."
    </p>
  </div>
}
