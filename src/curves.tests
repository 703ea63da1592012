// Visits each column of a strip, with its distance from the corner and the curve's depth there.
fn each_column(strip: Strip, curve: Curve, visit: fn(Int, Int)) {
  for column in 0..strip_width / 2 {
    offset = if strip.is_mirrored { strip_width - 2 * column - 1 } else { 2 * column + 1 }
    depth = Int(curve.depths[column % 16 / 2][column / 16 * 2 + column % 2])
    expect depth == absent or curve.shallowest <= depth <= curve.deepest
    visit(strip.start + offset, depth)
  }
}

fn expect_exact(arc: Arc, limit: Int, is_mirrored: Bool) {
  for start in -30..arc.x + arc.radius_x + strip_width by strip_width {
    strip = Strip { start, limit, is_mirrored }
    each_column(strip, strip.trace(arc), (x, depth) => {
      if not (arc.x < x < limit) {
        expect depth == absent
      } else if arc.radius_x == 0 or arc.radius_y == 0 {
        expect depth == arc.y
      } else {
        expect arc.encloses(x, depth + 1) and not arc.encloses(x, depth - 1)
      }
    })
  }
}

test "an arc ends just where its equation says" (x: u8, y: u8, across: u16, down: u16, limit: u16) {
  largest = each(40, max_radius * steps_per_pixel)
  (radius_x, radius_y) = (2 * (Int(across) % (largest + 1)), 2 * (Int(down) % (largest + 1)))
  arc = Arc { x: 2 * Int(x), y: 2 * Int(y), radius_x, radius_y }
  expect_exact(arc, 2 * Int(limit), each(false, true))
}

test "large arcs, which have samples that an F32 can't tell from the curve, are exact" {
  for radius_x in 4000..=4096 by 2 {
    expect_exact(Arc { x: 0, y: 0, radius_x, radius_y: 4094 }, 9998, false)
  }
}

test "a miter keeps, drops or halves each sample by its side of the line" (
  x: u16,
  y: u16,
  start: u8,
) {
  (across, down) = (2 * (Int(x) % 512 + 1), 2 * (Int(y) % 513))
  strip = Strip { start: 2 * Int(start) - 30, limit: across, is_mirrored: each(false, true) }
  upper = strip.trace(Arc { x: 0, y: 0, radius_x: 0, radius_y: 0 })
  lower = strip.trace(Arc { x: across, y: down, radius_x: 0, radius_y: 0 })
  each_column(strip, strip.miter(across, down, upper, lower), (column, depth) => {
    var halves_above = 0
    for row in 1..down by 2 { halves_above += 1 + (column * down - row * across).sign() }
    expect depth == if 0 < column < across { halves_above } else { absent }
  })
}
