// A surface that follows one pointer at a time, and gathers its path as a stroke.
import ../shape/plane { Point }

// The stroke's coordinates run from 0 to `size`. Its owner can call it off by emptying it.
pub view Pad(size: Point, edit stroke: List<Point>, on.finish: List<Point>, children: view()) {
  var pointer = 0

  fn extend(event: PointerEvent) {
    @stroke.push(plane.point(event.x / event.width, event.y / event.height).times(size))
  }

  fn is_following(event: PointerEvent) -> Bool { not @stroke.is_empty() and event.id == @pointer }

  fn begin(event: PointerEvent) {
    if event.button != 0 or (not @stroke.is_empty() and event.id != @pointer) { return }
    @pointer = event.id
    @stroke = []
    extend(event)
  }

  <div
    class="surface pad"
    on.pointerdown={begin(event)}
    on.pointermove={if is_following(event) { extend(event) }}
    on.pointerup={if is_following(event) { on.finish(replace(edit @stroke, [])) }}
    on.pointercancel={if is_following(event) { @stroke = [] }}
  >
    children()
  </div>
}
