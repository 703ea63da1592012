// Examples of shadows, and of the areas that they're painted in.

import boxpaint {
  Border, Borders, Clip, Frame, Radii, Radius, Rect, RoundedBox, Shadow, paint, painted_area,
}
import colors
import ./pictures { black, blank_page, blue, page, painted, painted_in, red, white, with_area }

const shadow = Shadow { color: black }

fn white_box(x: F64, y: F64, width: F64, height: F64, take shadows: List<Shadow>) -> RoundedBox {
  RoundedBox { rect: Rect { x, y, width, height }, background: white, shadows }
}

fn area(x: Int, y: Int, width: Size, height: Size) -> Clip { Clip { x, y, width, height } }

const offset = RoundedBox {
  ..white_box(10.0, 10.0, 20.0, 10.0, [Shadow { ..shadow, offset_x: 3.0, offset_y: 4.0 }]),
  background: boxpaint.transparent,
}

const blurred = white_box(50.0, 50.0, 100.0, 100.0, [Shadow { ..shadow, blur: 8.0 }])

const out_of_view = RoundedBox {
  ..white_box(-40.0, 90.0, 20.0, 20.0, [Shadow { ..shadow, offset_x: 150.0, blur: 16.0 }]),
  radii: Radii.all(999.0),
}

const vanished =
  white_box(10.5, 10.25, 20.0, 10.0, [Shadow { ..shadow, offset_y: 30.0, spread: -5.0, blur: 4.0 }])

const blurriest = RoundedBox {
  ..blurred,
  shadows: List.filled(8, Shadow { ..shadow, blur: 256.0 }),
}

test "the painted area holds the box and each outer shape, grown by 1.5 times its blur" {
  expect painted_area(offset) == area(10, 10, 23, 14)
  expect painted_area(blurred) == area(38, 38, 124, 124)
  expect painted_area(out_of_view) == area(-40, 66, 194, 68)
  expect painted_area(blurriest) == area(-334, -334, 868, 868)
}

test "a blur's reach can end half a step into a pixel" {
  // 1.5 times 11/16 is 33/32.
  box = RoundedBox { ..blurred, shadows: [Shadow { ..shadow, blur: 0.6875 }] }
  expect painted_area(box) == area(48, 48, 104, 104)
}

test "a shape with no height adds nothing to the area, and nor does an inner shadow" {
  expect painted_area(vanished) == area(10, 10, 21, 11)

  inner = Shadow { ..shadow, offset_y: 3.0, spread: each(0.0, 8.0, -8.0), is_inner: true }
  expect painted_area(white_box(10.0, 10.0, 40.0, 20.0, [inner])) == area(10, 10, 40, 20)
}

test "the area holds a transparent shadow, and a box with no size" {
  unseen = Shadow { color: boxpaint.transparent, offset_x: 10.0, spread: 2.0 }
  expect painted_area(white_box(5.0, 5.0, 0.0, 0.0, [unseen])) == area(5, 3, 12, 4)
  expect painted_area(white_box(5.0, 5.5, 0.0, 0.0, [])) == area(5, 5, 0, 1)
}

test "a shadow may have the largest offset, spread and blur" {
  far = Shadow { ..shadow, offset_x: 1e7, offset_y: -1e7, spread: 1e7, blur: 256.0 }
  expect painted_area(white_box(1e7, -1e7, 1e7, 1e7, [far]))
    == area(9_999_616, -30_000_384, 30_000_768, 30_000_768)
}

fn expect_refused(box: RoundedBox, reason: boxpaint.InvalidBox) {
  var pixels = List.filled(200 * 200, u32(0))
  expect paint(edit pixels, Frame(200, 200), box) fails reason
  expect pixels.all(pixel => pixel == 0)
  expect painted_area(box) fails reason
}

fn with_second(second: Shadow) -> RoundedBox {
  RoundedBox { ..blurred, shadows: [shadow, Shadow { ..second, is_inner: each(false, true) }] }
}

test "a shadow's offset or spread has to be within the limit" {
  bad = each(F64.nan(), F64.infinity(), -10_000_001.0, 10_000_000.01)
  expect_refused(with_second(Shadow { ..shadow, offset_x: bad }), :shadow_offset)
  expect_refused(with_second(Shadow { ..shadow, offset_y: bad }), :shadow_offset)
  expect_refused(with_second(Shadow { ..shadow, spread: bad }), :shadow_spread)
}

test "a shadow's blur has to be within the limit" {
  blur = each(F64.nan(), F64.infinity(), -1.0, -0.01, 256.01, 257.0)
  expect_refused(with_second(Shadow { ..shadow, blur }), :shadow_blur)
}

test "nine shadows are too many" {
  expect_refused(RoundedBox { ..blurred, shadows: List.filled(9, shadow) }, :shadow_count)
}

test "a box with shadows is refused for a bad radius, and has no painted area" {
  expect_refused(RoundedBox { ..blurred, radii: Radii.all(-1.0) }, :radius)
}

// Whether the pixel at an index of a frame that's 200 wide is in an area.
fn is_in(at: Int, clip: Clip) -> Bool {
  0 <= at % 200 - clip.x < clip.width and 0 <= at / 200 - clip.y < clip.height
}

test "an outer shadow doesn't show through a transparent fill" {
  pixels = painted(offset, 200)
  expect pixels.count(pixel => pixel != 0) == 98
  for at, pixel in pixels {
    is_shaded = is_in(at, area(13, 14, 20, 10)) and not is_in(at, area(10, 10, 20, 10))
    expect pixel == if is_shaded { 0xff00_0000 } else { 0 }
  }
}

test "a ring of a box's own color makes a larger box, with no seam" {
  ringed = RoundedBox {
    ..white_box(10.0, 10.0, 40.0, 20.0, [Shadow { color: blue, spread: 3.0 }]),
    radii: Radii.all(6.0),
    background: blue,
  }

  larger = RoundedBox {
    ..white_box(7.0, 7.0, 46.0, 26.0, []),
    radii: Radii.all(9.0),
    background: blue,
  }

  expect painted(ringed, 200, 0xffff_ffff) == painted(larger, 200, 0xffff_ffff)
}

test "the first shadow is on top" {
  rings = [Shadow { color: white, spread: 2.0 }, Shadow { color: blue, spread: 4.0 }]
  box = RoundedBox {
    ..white_box(10.0, 10.0, 40.0, 20.0, rings),
    background: colors.rgb(128, 128, 128),
  }

  pixels = painted(box, 200)
  expect pixels[20 * 200..][5..11]
    == [0, 0xff00_00ff, 0xff00_00ff, 0xffff_ffff, 0xffff_ffff, 0xff80_8080]
  expect pixels[6 * 200 + 6] == 0xff00_00ff

  swapped = painted(RoundedBox { ..box, shadows: rings.reversed() }, 200)
  expect swapped[20 * 200..][6..10] == [0xff00_00ff; 4]
}

test "two shadows that meet inside a pixel leave no seam" {
  halves = [-2.5, 2.5].map(offset_x => Shadow { ..shadow, offset_x, offset_y: 8.0 })
  expect painted(white_box(5.0, 0.0, 5.0, 4.0, halves))[9 * 16..][3..12] == [0xff00_0000; 9]
}

test "a box with no size casts a shadow if it has a spread" {
  box = white_box(5.0, 5.0, 0.0, 0.0, [Shadow { ..shadow, spread: 2.0 }])
  expect painted_in(page, box) == with_area(blank_page(), 3, 3, 4, 4, 0xff00_0000)
}

test "a shape with no height casts nothing" {
  expect painted(vanished, 200) == painted(RoundedBox { ..vanished, shadows: [] }, 200)
}

fn sunken(spread: F64) -> RoundedBox {
  RoundedBox {
    ..white_box(10.0, 10.0, 40.0, 20.0, [
      Shadow { ..shadow, offset_y: 3.0, spread, is_inner: true },
    ]),
    borders: Borders.all(Border { width: 2.0, color: red }),
  }
}

test "an inner shadow is cast by all that's around its hole, even if there's no hole" {
  (spread, height) = each((0.0, 3), (8.0, 16))
  plain = painted(RoundedBox { ..sunken(spread), shadows: [] }, 200)
  for at, pixel in painted(sunken(spread), 200) {
    expect pixel == if is_in(at, area(12, 12, 36, height)) { 0xff00_0000 } else { plain[at] }
  }

  expect painted_area(sunken(spread)) == area(10, 10, 40, 20)
}

test "a negative spread takes back an inner shadow's offset" {
  (spread, black_rows) = each((-2.0, 1), (-3.0, 0))
  inner = Shadow { ..shadow, offset_y: 3.0, spread, is_inner: true }
  plain = with_area(blank_page(), 10, 10, 40, 20, 0xffff_ffff)
  expect painted_in(page, white_box(10.0, 10.0, 40.0, 20.0, [inner]))
    == with_area(plain, 10, 10, 40, black_rows, 0xff00_0000)
}

test "no fill shows between an opaque inner shadow and its border" {
  box = RoundedBox {
    ..white_box(0.3, 0.6, 15.0, 15.0, [Shadow { ..shadow, spread: 2.0, is_inner: true }]),
    radii: Radii.all(7.0),
    borders: Borders.all(Border { width: 1.5, color: black }),
  }

  hole = RoundedBox { ..white_box(3.8, 4.1, 8.0, 8.0, []), radii: Radii.all(3.5) }
  expect painted(box, 16, 0xff00_0000) == painted(hole, 16, 0xff00_0000)
}

const whole_height = Radius { x: 40.0, y: 40.0 }

const tab = RoundedBox {
  ..white_box(0.0, 0.0, 100.0, 40.0, []),
  radii: Radii { top_left: whole_height, top_right: whole_height },
}

fn bordered(box: RoundedBox, width: F64, color: colors.Color) -> RoundedBox {
  RoundedBox { ..box, borders: Borders.all(Border { width, color }) }
}

fn with_inner_ring(box: RoundedBox, spread: F64) -> RoundedBox {
  RoundedBox { ..box, shadows: [Shadow { color: red, spread, is_inner: true }] }
}

test "an inner ring runs all the way around a corner that's as high as its box" {
  (thin, thick) = (painted(bordered(tab, 2.0, black), 100), painted(bordered(tab, 3.0, black), 100))
  for at, pixel in painted(with_inner_ring(bordered(tab, 2.0, black), 1.0), 100) {
    expect (pixel & 0x00_ff00) == (thick[at] & 0x00_ff00)
    expect (pixel & 0xff_0000) == (thin[at] & 0xff_0000)
  }
}

test "an inner ring in a leaf looks like a border" {
  leaf = RoundedBox { ..tab, radii: Radii { top_left: whole_height, bottom_right: whole_height } }
  pixels = painted(with_inner_ring(leaf, 4.0), 100)
  expect pixels[13 * 100 + 13] == 0xffff_0000
  expect pixels == painted(bordered(leaf, 4.0, red), 100)
}

test "a blurred inner shadow follows a corner that's as high as its box" {
  soft = Shadow { ..shadow, spread: 6.0, blur: 4.0, is_inner: true }
  pixels = painted(RoundedBox { ..tab, shadows: [soft] }, 100)
  for (at, gray) in [(15, 93), (16, 162), (17, 217)] {
    [b, g, r, alpha] = pixels[at * 100 + at].le_bytes()
    expect (Int(r) - gray).abs() <= 6 and g == r and b == r and alpha == 255
  }

  expect pixels[17 * 100 + 82] == pixels[17 * 100 + 17]
}

fn with_blurred_ring(blur: F64) -> RoundedBox {
  RoundedBox {
    ..white_box(10.0, 10.0, 40.0, 20.0, [Shadow { ..shadow, spread: 2.0, blur }]),
    radii: Radii.all(6.0),
  }
}

test "a blur that rounds to 0 is no blur" {
  expect painted_in(page, with_blurred_ring(0.03)) == painted_in(page, with_blurred_ring(0.0))
  expect painted_area(with_blurred_ring(0.03)) == area(8, 8, 44, 24)
  expect painted_area(with_blurred_ring(0.04)) == area(7, 7, 46, 26)
}

fn alpha_at(pixels: [u32], x: Int, y: Int) -> Int { pixels[y * 200 + x] >> 24 }

test "a blur is Gaussian, symmetric and limited, and stays outside the box" {
  pixels = painted(blurred, 200)
  for (x, y, alpha) in [(150, 100, 115), (153, 100, 49), (157, 100, 8), (150, 150, 52)] {
    expect (alpha_at(pixels, x, y) - alpha).abs() <= 6
    expect alpha_at(pixels, 199 - x, y) == alpha_at(pixels, x, y)
  }

  for at, pixel in pixels {
    if is_in(at, area(50, 50, 100, 100)) { expect pixel == 0xffff_ffff }
    if not is_in(at, area(38, 38, 124, 124)) { expect pixel == 0 }
  }
}

test "a box that's out of view casts a shadow into it" {
  pixels = painted(out_of_view, 200)
  for (x, y, alpha) in [(120, 100, 138), (130, 100, 77), (130, 110, 43)] {
    expect (alpha_at(pixels, x, y) - alpha).abs() <= 6
  }
}

test "eight shadows with the largest blur are painted" {
  // Each has an alpha of 17.7 there, so together they have 255 * (1 - (1 - 17.7 / 255)^8).
  expect (alpha_at(painted(blurriest, 200), 0, 100) - 111).abs() <= 6
}
