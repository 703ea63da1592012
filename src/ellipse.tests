import math { pi }

// Each span has to end just where the ellipse's equation says.
fn expect_exact(ellipse: Ellipse, row: Int) {
  found = ellipse.spans(row)
  for k in 0..lines {
    down = row * pixel_width + 2 * k + 1 - ellipse.y
    (start, end) = (Int(found.starts[k]), Int(found.ends[k]))
    for x in [start - 1, start + 1, end - 1, end + 1, ellipse.x | 1] {
      expect ellipse.contains(x - ellipse.x, down) == (start < x < end)
    }
  }
}

test "small ellipses are exact" (x: i8, y: i8, radius_x: u8, radius_y: u8) {
  ellipse = Ellipse { x, y, radius_x: Int(radius_x) + 1, radius_y: Int(radius_y) + 1 }
  for row in -13..13 { expect_exact(ellipse, row) }
}

test "a sample that floats can't tell from the curve is left out" {
  // The sample at (radius, 1) is outside by one part in 10^17.
  radius = 319_999_999
  expect_exact(Ellipse { x: 0, y: 0, radius_x: radius, radius_y: radius }, each(-1, 0, 9_999_999))
}

test "the coverage adds up to the ellipse's area" {
  ellipse = Ellipse { x: 5, y: 8, radius_x: 20 * pixel_width, radius_y: 7 * pixel_width }
  var total = 0
  for row in -8..8 {
    for column in -21..21 { total += ellipse.spans(row).coverage(column) }
  }

  expect (F64(total) / 512.0).is_near(pi * 20.0 * 7.0, 0.2)
}
