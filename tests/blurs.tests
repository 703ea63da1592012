// The true Gaussian blur of a rounded rectangle, found by cutting it into thin strips.

import math { tau }

// In pixels. Edges go clockwise from the top, and radii from the top left.
pub data Rounded { edges: List<F64>, radii: List<(F64, F64)> }

const strips = 300

// Returns the blur's average over a pixel, from 0 to 1.
pub fn Rounded.blurred(self, blur: F64, column: Int, row: Int) -> F64 {
  (deviation, x, y) = (blur / 2.0, F64(column), F64(row))
  top = max(@edges[0], y - 4.0 * deviation)
  height = (min(@edges[2], y + 1.0 + 4.0 * deviation) - top) / F64(strips)
  if height <= 0.0 { return 0.0 }

  var total = 0.0
  for strip in 0..strips {
    start = top + F64(strip) * height
    (left, right) = @span(start + height / 2.0)
    if left >= right { continue }
    total += share(start - y, start + height - y, deviation) * share(left - x, right - x, deviation)
  }

  total
}

// Whether all of a rectangle is inside it.
pub fn Rounded.holds(self, edges: [F64; 4]) -> Bool {
  [top, right, bottom, left] = edges
  @edges[0] <= top
    and bottom <= @edges[2]
    and [top, bottom].all(y => @span(y).0 <= left and right <= @span(y).1)
}

// Whether any of a rectangle is. A side bulges most where its top corner ends.
pub fn Rounded.touches(self, edges: [F64; 4]) -> Bool {
  [top, right, bottom, left] = edges
  @edges[0] < bottom
    and top < @edges[2]
    and @span((@edges[0] + @radii[0].1).clamp(top, bottom)).0 < right
    and left < @span((@edges[0] + @radii[1].1).clamp(top, bottom)).1
}

// Returns where a level line enters it and leaves it.
fn Rounded.span(self, y: F64) -> (F64, F64) {
  (down, up) = (y - @edges[0], @edges[2] - y)
  (
    @edges[3] + max(indent(@radii[0], down), indent(@radii[3], up)),
    @edges[1] - max(indent(@radii[1], down), indent(@radii[2], up)),
  )
}

fn indent(radius: (F64, F64), depth: F64) -> F64 {
  if depth >= radius.1 { return 0.0 }
  part = depth / radius.1
  radius.0 * (1.0 - (part * (2.0 - part)).sqrt())
}

// How much of the pixel from 0 to 1 is covered by the blur of a stretch of its row or column.
fn share(start: F64, end: F64, deviation: F64) -> F64 {
  deviation * (
    integral(end / deviation) - integral((end - 1.0) / deviation) - integral(start / deviation)
      + integral((start - 1.0) / deviation)
  )
}

// The integral of the normal distribution's cumulative share.
fn integral(z: F64) -> F64 {
  z * (1.0 + (z / 2.0.sqrt()).erf()) / 2.0 + (-z * z / 2.0).exp() / tau.sqrt()
}

test "the true blur of a square and of a circle has the known alphas" {
  square = Rounded { edges: [50.0, 150.0, 150.0, 50.0], radii: List.filled(4, (0.0, 0.0)) }
  expect [150, 153, 157].map(x => (255.0 * square.blurred(8.0, x, 100)).round())
    == [115.0, 49.0, 8.0]

  circle = Rounded { edges: [90.0, 130.0, 110.0, 110.0], radii: List.filled(4, (10.0, 10.0)) }
  expect [(120, 100), (130, 100), (130, 110)].map(
    ((x, y)) => (255.0 * circle.blurred(16.0, x, y)).round()
  ) == [138.0, 77.0, 43.0]
}
