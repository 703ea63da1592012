import random
import ./fixtures { equal_corners }

fn alphas_of(shape: Shape, size: BlurSize, window: Sides<Int>) -> List<u8> {
  var blur = Blur.new(shape, size, window), found = List<u8>()
  for row in window.top..window.bottom {
    _ = blur.move_to_row(row)
    for column in window.left..window.right {
      _ = blur.move_to_column(column)
      found.push(blur.alphas(column)[0])
    }
  }

  found
}

fn circle(radius: grid.Length) -> Shape {
  edges: Sides<Distance> = Sides { top: -radius, right: radius, bottom: radius, left: -radius }
  Shape.new(edges, equal_corners(radius, radius), 0)
}

test "the middle of a blurred circle has the alpha that the Gaussian gives it" {
  radius = each(1..200)
  [alpha] = alphas_of(circle(16 * radius), 16 * 100, Sides { top: 0, right: 1, bottom: 1, left: 0 })
    else panic("one pixel")
  expect F64(alpha).is_near(255.0 * (1.0 - (-F64(radius * radius) / 5000.0).exp()), 3.0)
}

test "a pixel has the same alpha in a window of its own" (seed: u64) {
  var rng = random.new(seed)
  (shape, size) = (circle(rng.between(1, 400)), rng.between(1, 100))
  for at, alpha in alphas_of(shape, size, Sides { top: -20, right: 0, bottom: 0, left: -20 }) {
    (left, top) = (at % 20 - 20, at / 20 - 20)
    if rng.chance(0.1) {
      expect alphas_of(shape, size, Sides { top, right: left + 1, bottom: top + 1, left })
        == [alpha]
    }
  }
}

test "the largest circle needs few vertices in a small window" {
  window = Sides { top: 8_000_000, right: 6_000_016, bottom: 8_000_016, left: 6_000_000 }
  expect contour.of(circle(grid.longest), each(1, 16, 4096), window).size < 500
}
