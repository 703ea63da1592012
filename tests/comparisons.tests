// Compares painted pixels with those of the plain painter in model.tests.

import boxpaint { Borders, Radii, Radius, Rect, RoundedBox, Shadow, Style }
import random
import /fuzz/lengths { in_steps }
import ./model { Marks, geometry_of, marks_of, over, plain_source, shades_at, sixteenths }
import ./pictures { any_box, in_form, painted, sizes, small }

fn channels(pixel: u32) -> List<Int> { pixel.le_bytes().map(byte => Int(byte)) }

// Returns every pixel of a small picture. Of a larger one it returns a few at random, and more from
// where the color changes.
fn pixels_to_check(pixels: [u32], size: Size, seed: u64) -> List<Int> {
  all = List.filled_by(pixels.size, at => at)
  if size == small { return all }

  var rng = random.new(~seed)
  edges = all[size..].filter(at => pixels[at] != pixels[at - 1] or pixels[at] != pixels[at - size])
  rng.sample(all, 32) + rng.sample(edges, min(edges.size, 96))
}

test "solid and double borders have just the plain painter's pixels" (seed: u64, backdrop: u32) {
  set_time_limit(120s)
  size = each(sizes)
  box = in_form(each(:plain, :stopped), any_box(seed, size, [:solid, :double]), seed, size)
  (pixels, shape) = (painted(box, size, backdrop), geometry_of(box))
  marks = List.filled(4, Marks { width: 0.0, doubt: 0.0 })
  for at in pixels_to_check(pixels, size, seed) {
    (least, most) = plain_source(box, shape, marks, at % size, at / size)
    expect least == most and channels(pixels[at]) == over(least, channels(backdrop))
  }
}

fn expect_plain_marks(box: RoundedBox, size: Size, seed: u64) {
  (pixels, shape) = (painted(box, size), geometry_of(box))
  checked = pixels_to_check(pixels, size, seed)

  var layouts: List<List<Marks>> = [[]]
  for side in 0..4 {
    ways = marks_of(box, shape, side)
    layouts = layouts.flat_map(layout => ways.map(marks => layout + [marks]))
  }

  expect layouts.any(marks => checked.all(at => {
    (least, most) = plain_source(box, shape, marks, at % size, at / size)
    found = channels(pixels[at])
    [0, 1, 2, 3].all(i => least[i] <= found[i] <= most[i])
  }))
}

fn expect_plain_marks_on_nearby_box(seed: u64, size: Size) {
  var rng = random.new(seed)
  styles: List<Style> = [:dotted, :dashed, :dotted, :dashed, :solid, :double]
  box = in_form(each(:plain, :stopped), pictures.nearby_box(edit rng, size, styles), seed, size)
  expect_plain_marks(box, size, seed)
}

test "dots and dashes match the plain painter's, but for their edges' rounding" (seed: u64) {
  set_time_limit(120s)
  expect_plain_marks_on_nearby_box(seed, each(sizes))
}

test "dots and dashes match the plain painter's at the tip of a very flat corner" {
  (seed, size) = each((11_864, 200), (37_951, 61), (67_080, 16), (72_576, 16), (151_869, 16))
  expect_plain_marks_on_nearby_box(u64(seed), size)
}

test "dots match the plain painter's on a curve that passes a thick neighbor" (seed: u64) {
  set_time_limit(120s)
  expect_plain_marks(pictures.thick_sided_box(seed), pictures.sheet, seed)
}

test "shadows match the plain painter's, exactly if they're sharp" (seed: u64, backdrop: u32) {
  set_time_limit(120s)
  size = each(sizes)
  sample = any_box(seed, size, [:solid, :double])
  var box = in_form(each(:shadowed, :stopped_and_shadowed), sample, seed, size)
  for edit shadow in box.shadows {
    if shadow.blur > 0.0 { shadow.blur = max(shadow.blur, 1.0) }
  }

  (pixels, shape) = (painted(box, size, backdrop), geometry_of(box))
  marks = List.filled(4, Marks { width: 0.0, doubt: 0.0 })
  slack = 6 * box.shadows.count(shadow => shadow.blur > 0.0)
  var rng = random.new(seed)
  for at in rng.sample(pixels_to_check(pixels, size, seed), 32) {
    expected = over(plain_source(box, shape, marks, at % size, at / size).0, channels(backdrop))
    for i, found in channels(pixels[at]) { expect (found - expected[i]).abs() <= slack }
  }
}

// Returns a clear box with one opaque blurred shadow.
fn with_one_blur(seed: u64, size: Size, least_blur: F64) -> RoundedBox {
  var rng = random.new(~seed)
  var shadow = Shadow { ..pictures.any_shadow(edit rng, size, 1.0), color: pictures.white }
  shadow.blur = max(shadow.blur, least_blur)
  RoundedBox {
    ..any_box(seed, size),
    background: boxpaint.transparent,
    borders: Borders {},
    shadows: [shadow],
  }
}

fn expect_true_blur(box: RoundedBox, size: Size, seed: u64) {
  (pixels, shape) = (painted(box, size), geometry_of(box))
  covered =
    painted(RoundedBox { rect: box.rect, radii: box.radii, background: pictures.white }, size)
  for at in pixels_to_check(pixels, size, seed) {
    [shade] = shades_at(box, shape, at % size, at / size) else panic("one shadow")
    (cover, alpha) = (shade.cover else 0, Int(pixels[at] >> 24))

    // The true one has been rounded, which takes up to a half from the 6.
    if shade.is_inner and covered[at] == 0xffff_ffff { expect (255 - cover - alpha).abs() <= 5 }
    if not shade.is_inner and covered[at] == 0 { expect (cover - alpha).abs() <= 5 }
  }
}

test "a blur is within 6 of the true one wherever all of it shows" (seed: u64) {
  set_time_limit(120s)
  size = each(sizes)
  expect_true_blur(with_one_blur(seed, size, 1.0), size, seed)
}

test "a blur is within 6 of the true one if its hole's curves are cut off" (seed: u64) {
  set_time_limit(120s)
  size = each(sizes)
  box = pictures.with_cut_hole(seed, size)
  expect_true_blur(
    RoundedBox { rect: box.rect, radii: box.radii, shadows: box.shadows },
    size,
    seed,
  )
}

test "a blur is within 6 of the true one where curves cross at a huge leaf's tip" (seed: u64) {
  var rng = random.new(seed)
  length = F64(rng.between(20, 1 << rng.between(6, 23)))

  // The hole is a lens, which is all but gone if its radius is 0.7072 of the box's.
  spread = in_steps(0.29289 * length * (1.0 - rng.float().powi(8)))
  half_chord = ((length - spread).powi(2) - length * length / 2.0).sqrt()
  tip = half_chord / 2.0.sqrt()
  radius = Radius { x: length, y: length }
  box = RoundedBox {
    rect: Rect {
      x: (8.0 - length / 2.0 - tip).round(),
      y: (8.0 - length / 2.0 + tip).round(),
      width: length,
      height: length,
    },
    radii: Radii { top_left: radius, bottom_right: radius },
    shadows: [Shadow { color: pictures.white, spread, blur: each(1.0, 5.0), is_inner: true }],
  }

  expect_true_blur(box, small, seed)
}

test "a blur reaches no further than 1.5 times its size, even past a curve" (seed: u64) {
  size = each(sizes)
  box = with_one_blur(seed, size, 0.0625)
  shadow = box.shadows[0]
  cast = (geometry_of(box).for_shadow(shadow) else return).in_pixels()
  reach = 1.5 * F64(sixteenths(shadow.blur)) / 16.0
  for at, pixel in painted(box, size) {
    if pixel == 0 { continue }
    (x, y) = (F64(at % size), F64(at / size))
    near = [y - reach, x + 1.0 + reach, y + 1.0 + reach, x - reach]
    expect if shadow.is_inner { not cast.holds(near) } else { cast.touches(near) }
  }
}
