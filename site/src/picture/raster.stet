// Fills triangles with lit cloth, a pixel at a time. A 2D canvas can't do that itself, since it has
// no depth, and can't blend light across a triangle.
import shading { Rgb }
import ./weave { Tile }

// All that's blended across a triangle. x and y are in pixels, and a greater z is nearer. u and v
// say where on the cloth it is. The cloth's color is multiplied by the light, and `sheen` is added.
pub data Corner {
  x: F32,
  y: F32,
  z: F32,
  u: F32,
  v: F32,
  red: F32,
  green: F32,
  blue: F32,
  sheen: F32,
}

pub Corner is vector

// Each pixel is four bytes: red, green, blue and opacity.
// It covers a rectangle of the picture.
pub type Raster {
  left: Int,
  top: Int,
  width: Int,
  height: Int,
  pub readonly pixels: List<u8>,
  depths: List<F32>,
}

pub fn Raster.new(width: Int, height: Int, left: Int = 0, top: Int = 0) -> Raster {
  count = width * height
  Raster {
    left,
    top,
    width,
    height,
    pixels: List.filled(4 * count, u8(0)),
    depths: List.filled(count, F32.min_value()),
  }
}

// Fills the pixels whose centers are in the triangle, unless it faces away or something is nearer.
pub fn Raster.fill(edit self, a: Corner, b: Corner, c: Corner, tile: Tile) {
  (ab, ac) = (b - a, c - a)
  area = ab.x * ac.y - ab.y * ac.x
  if not (area > 0.0001) { return }
  across = (ab * ac.y - ac * ab.y) / area
  down = (ac * ab.x - ab * ac.x) / area

  (top, middle, bottom) = top_to_bottom(a, b, c)
  for y in first_pixel(top.y, @top, @height)..first_pixel(bottom.y, @top, @height) {
    level = F32(@top + y) + 0.5
    long = x_on(top, bottom, level)
    short = if level < middle.y { x_on(top, middle, level) } else { x_on(middle, bottom, level) }
    left = first_pixel(min(long, short), @left, @width)
    right = first_pixel(max(long, short), @left, @width)
    var here = a + across * (F32(@left + left) + 0.5 - a.x) + down * (level - a.y)
    for index in y * @width + left..y * @width + right {
      if here.z > @depths[index] { @paint(index, here, tile.color_at(here.u, here.v)) }
      here += across
    }
  }
}

fn Raster.paint(edit self, index: Int, here: Corner, color: Rgb) {
  @depths[index] = here.z
  @pixels[4 * index] = byte(color.r * here.red + here.sheen)
  @pixels[4 * index + 1] = byte(color.g * here.green + here.sheen)
  @pixels[4 * index + 2] = byte(color.b * here.blue + here.sheen)
  @pixels[4 * index + 3] = 255
}

fn top_to_bottom(a: Corner, b: Corner, c: Corner) -> (Corner, Corner, Corner) {
  (upper, lower) = if a.y <= b.y { (a, b) } else { (b, a) }
  if c.y < upper.y {
    (c, upper, lower)
  } else if c.y < lower.y {
    (upper, c, lower)
  } else {
    (upper, lower, c)
  }
}

// An edge is always measured from its top, so its two triangles agree and leave no crack.
fn x_on(top: Corner, bottom: Corner, y: F32) -> F32 {
  top.x + (bottom.x - top.x) * (y - top.y) / (bottom.y - top.y)
}

// The first pixel whose center is at or past the edge, counting from `start`.
fn first_pixel(edge: F32, start: Int, count: Int) -> Int {
  (edge - F32(start) - 0.5).ceil().to_int_clamped(0, count)
}

fn byte(level: F32) -> u8 { u8(level.to_int_clamped(0, 255)) }
