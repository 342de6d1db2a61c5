const white = Tile { colors: List.filled(128 * 128, shading.gray(200)) }

fn corner(x: F32, y: F32, z: F32 = 0, red: F32 = 1) -> Corner {
  Corner { x, y, z, u: x, v: y, red, green: 1, blue: 1, sheen: 0 }
}

fn reds(image: Raster) -> List<u8> {
  List.filled_by(image.pixels.size / 4, i => image.pixels[4 * i])
}

test "a triangle fills the pixels under it, and its light is blended across" {
  var image = Raster(3, 3)
  image.fill(corner(0, 0), corner(4, 0, red: 0), corner(0, 4), white)
  expect reds(image) == [175, 125, 75, 175, 125, 0, 175, 0, 0]
}

test "two triangles leave no crack, even if they run off the picture" {
  var image = Raster(9, 9)
  image.fill(corner(-5, -5), corner(20, -5), corner(20, 20), white)
  image.fill(corner(-5, -5), corner(20, 20), corner(-5, 20), white)
  expect reds(image).all(red => red == 200)
}

test "the nearest triangle shows, unless it faces away" {
  var image = Raster(1, 1)
  layers: List<(F32, F32)> = [(1, 0.25), (3, 0.5), (2, 0.75)]
  for (z, red) in layers {
    image.fill(
      corner(0, 0, z: z, red: red),
      corner(4, 0, z: z, red: red),
      corner(0, 4, z: z, red: red),
      white,
    )
  }

  image.fill(corner(0, 0, z: 9), corner(0, 4, z: 9), corner(4, 0, z: 9), white)
  expect reds(image) == [100]
}
