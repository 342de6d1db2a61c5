// What each cloth looks like from close up, as a square tile that repeats.
import math { tau }
import shading { Rgb }
import ../puppet/pattern { Cloth }

// A tile is this many threads across.
const tile_size = 128
const threads_a_millimeter: F32 = 1.25

type Print = felt | dots | cord | stripes | checks | slub | satin

// The color of the ground, the color that's printed on it, and the print.
table look_of(cloth: Cloth) -> (u32, u32, Print) {
  :slate   => (0x93a3bd, 0x7c8ba8, :felt)
  :rose    => (0xe8929b, 0xfff1e2, :dots)
  :mustard => (0xf0b53e, 0xbd8121, :cord)
  :teal    => (0x3f9aa3, 0xcfe9e0, :stripes)
  :gingham => (0xcc3b36, 0xfff3e4, :checks)
  :moss    => (0x8fae5d, 0x759548, :felt)
  :linen   => (0xf7ecd6, 0xdcc9a6, :slub)
  :jet     => (0x1c1820, 0x1c1820, :satin)
}

// The cloth's main color, as 0xrrggbb.
pub fn ground_of(cloth: Cloth) -> u32 { look_of(cloth).0 }

pub fn is_shiny(cloth: Cloth) -> Bool { look_of(cloth).2 == :satin }

// Its colors are as a screen shows them, from 0 to 255.
pub data Tile { colors: List<Rgb> }

pub fn Tile.of(cloth: Cloth) -> Tile {
  (ground, ink, print) = look_of(cloth)
  colors = List.filled_by(tile_size * tile_size, i => {
    (x, y) = (i % tile_size, i / tile_size)
    grain =
      0.94 + 0.09 * shading.random(i) + 0.03 * shading.random(if (x + y) % 2 == 0 { x } else { -y })
    color_of(ground).mix(color_of(ink), ink_at(print, x, y)) * grain
  })

  Tile { colors }
}

// u and v are millimeters across and down the cloth.
pub fn Tile.color_at(self, u: F32, v: F32) -> Rgb {
  @colors[thread_at(v) * tile_size + thread_at(u)]
}

fn thread_at(millimeters: F32) -> Int {
  (millimeters * threads_a_millimeter).floor().to_int_clamped() & (tile_size - 1)
}

fn color_of(hex: u32) -> Rgb {
  shading.rgb(F32(hex >> 16), F32((hex >> 8) & 255), F32(hex & 255))
}

// How much of the printed color a thread takes, from 0 to 1.
fn ink_at(print: Print, x: Int, y: Int) -> F32 {
  match print {
    :felt => 0.35 * (shading.random(x / 2 * 997 + y / 2) + shading.random((x + y) / 3 * 499 + y))
    :dots => max(dot(x, y), dot(x + 16, y + 16))
    :cord => shading.smoothstep(0.2, 1, wave(x, 8))
    :stripes => max(
      shading.smoothstep(0.75, 0.95, wave(y, 32)),
      0.5 * shading.smoothstep(0.9, 1, -wave(y, 32)),
    )
    :checks =>
      (shading.smoothstep(-0.2, 0.2, wave(x, 32)) + shading.smoothstep(-0.2, 0.2, wave(y, 32))) / 2
    :slub =>
      0.5 * (shading.random(x * 997 + (y + x * 5) / 8) + shading.random(y * 499 + (x + y * 3) / 8))
    :satin => 0
  }
}

fn wave(thread: Int, period: Int) -> F32 { F32((tau * F64(thread) / F64(period)).cos()) }

fn dot(x: Int, y: Int) -> F32 {
  1 - shading.smoothstep(3.5, 5, shading.vec2(F32(x % 32 - 16), F32(y % 32 - 16)).length())
}
