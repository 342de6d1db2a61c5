import ../shape/outline { TooLarge, Unfit }
import ../shape/strokes { box, gap_between, scribble, traced }

// A desktop's table and a phone's.
const pixels = [1.3, 2.4]

fn expect_handles_usable(edge: Outline) {
  for pixel in pixels {
    handles = Handles { edge, pixel }
    (size, turn) = (handles.place_of(:size), handles.place_of(:turn))
    expect size == plane.onto_table(size) and turn == plane.onto_table(turn)
    expect handles.near(size) == :size and handles.near(turn) == :turn
    expect plane.distance(size, turn) >= 22.0 * pixel and handles.near(edge.center()) is none
  }
}

test "both handles are on the table, apart, and clear of the part's center" (
  seed: u32,
  across: i8,
  down: i8,
) {
  edge = Outline.trace(scribble(seed)) catch _ { return }
  expect_handles_usable(edge.moved(point(F64(across), F64(down)) * 4.0))
}

test "that's so for a speck in each corner, and for parts as wide or as tall as the table" {
  stroke = each(
    box(0.0, 0.0, 9.0, 9.0),
    box(0.0, 0.0, 800.0, 9.0),
    box(0.0, 0.0, 9.0, 560.0),
    box(0.0, 0.0, 800.0, 560.0),
  )
  expect_handles_usable(traced(stroke).moved(point(each(0.0, 800.0), each(0.0, 560.0))))
}

test "letting go gives the outline that followed the drag" (across: i8, down: i8, handle: Handle) {
  edge = traced([point(430.0, 280.0), point(340.0, 220.0), point(350.0, 320.0)])
  (handles, offset) = (Handles { edge, pixel: 1.3 }, point(F64(across), F64(down)) / 2.0)
  altered = edge.altered(handles.alteration(handle, offset))
  expect gap_between(altered.corners, handles.preview(handle, offset)) < 2.0
}

test "a size handle that's dragged onto the center or far off the table is refused" {
  edge = traced(box(300.0, 250.0, 500.0, 310.0))
  handles = Handles { edge, pixel: 1.3 }
  expect edge.altered(
    handles.alteration(:size, edge.center() - handles.place_of(:size))
  ) fails Unfit.too_thin
  expect edge.altered(handles.alteration(:size, point(9000.0, 0.0))) fails TooLarge {}
}
