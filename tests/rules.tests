// The spec's promises, each tested without regard to how a box is painted.

import boxpaint { Border, Borders, Radii, Radius, Rect, RoundedBox, Shadow }
import colors { Color }
import random { Rng }
import /fuzz/lengths { in_steps }
import ./pictures { Form, any_box, in_form, painted, shadowed, sizes, stopped, white }

fn recolored(box: RoundedBox, change: fn(Color) -> Color) -> RoundedBox {
  var changed = box
  changed.background = change(box.background)
  changed.borders.top.color = change(box.borders.top.color)
  changed.borders.right.color = change(box.borders.right.color)
  changed.borders.bottom.color = change(box.borders.bottom.color)
  changed.borders.left.color = change(box.borders.left.color)
  changed
}

fn silhouette(box: RoundedBox, size: Size) -> List<u32> {
  painted(RoundedBox { rect: box.rect, radii: box.radii, background: white }, size)
}

// Whether a pixel is wholly beyond an edge, or beyond a curve by more than rounding can move it.
fn is_outside(box: RoundedBox, x: F64, y: F64) -> Bool {
  (rect, radii) = (box.rect, box.radii)
  (left, right) = (x + 1.0 - rect.x, rect.x + rect.width - x)
  (top, bottom) = (y + 1.0 - rect.y, rect.y + rect.height - y)
  if [left, right, top, bottom].any(depth => depth <= 0.0) { return true }

  scale = 1.0
    .min_ignoring_nan(rect.width / (radii.top_left.x + radii.top_right.x))
    .min_ignoring_nan(rect.width / (radii.bottom_left.x + radii.bottom_right.x))
    .min_ignoring_nan(rect.height / (radii.top_left.y + radii.bottom_left.y))
    .min_ignoring_nan(rect.height / (radii.top_right.y + radii.bottom_right.y))

  [
    (radii.top_left, left, top),
    (radii.top_right, right, top),
    (radii.bottom_right, right, bottom),
    (radii.bottom_left, left, bottom),
  ].any(((radius, depth_x, depth_y)) => {
    across = 1.0 - (depth_x + 0.125) / (radius.x * scale)
    down = 1.0 - (depth_y + 0.125) / (radius.y * scale)
    across > 0.0 and down > 0.0 and across.hypot(down) > 1.0
  })
}

test "nothing is painted outside the box" (seed: u64, backdrop: u32) {
  size = each(sizes)
  box = in_form(each(:plain, :stopped), any_box(seed, size), seed, size)
  shape = silhouette(box, size)
  for at, pixel in painted(box, size, backdrop) {
    if shape[at] == 0 or is_outside(box, F64(at % size), F64(at / size)) {
      expect pixel == backdrop
    }
  }
}

test "an opaque box hides just as much of the backdrop with its borders as without" (seed: u64) {
  size = each(sizes)
  box = recolored(any_box(seed, size), color => color.with_alpha(255))
  expect painted(box, size).map(pixel => pixel >> 24)
    == silhouette(box, size).map(pixel => pixel >> 24)
}

test "borders in the background's color leave no trace" (seed: u64) {
  size = each(sizes)
  box = recolored(any_box(seed, size), _ => white)
  expect painted(box, size) == silhouette(box, size)
}

test "the background doesn't bleed around the outside of an opaque border" {
  box = RoundedBox {
    rect: Rect { x: 0.3, y: 0.5, width: 15.0, height: 14.0 },
    radii: Radii.all(6.0),
    background: white,
    borders: Borders.all(Border { width: 2.0, color: colors.rgb(0, 0, 0) }),
  }

  expect painted(box).all(pixel => pixel >> 24 == 255 or (pixel & 0xff_ffff) == 0)
}

test "two borders that are each half of a box's height leave no seam" {
  half = Border { width: 6.7, color: white }
  box = RoundedBox {
    rect: Rect { x: 0.0, y: 0.2, width: 16.0, height: 13.4 },
    borders: Borders { top: half, bottom: half },
  }

  expect painted(box)[6 * 16 + 8] >> 24 == 255
}

test "opposite borders that add up to a box's size, or more, cover all of it" (seed: u64) {
  var rng = random.new(seed)
  size = each(sizes)
  var box = recolored(pictures.nearby_box(edit rng, size, [:solid]), _ => white)
  widths = List.filled_by(2, _ => F64(rng.between(1, 5 * size)) / 10.0)
  length = rezoomed(edit rng, widths.sum() * if rng.chance(0.8) { 1.0 } else { rng.float() })
  if rng.chance(0.5) {
    (box.rect.width, box.borders.left.width, box.borders.right.width) =
      (length, widths[0], widths[1])
  } else {
    (box.rect.height, box.borders.top.width, box.borders.bottom.width) =
      (length, widths[0], widths[1])
  }

  box.background = boxpaint.transparent
  expect painted(box, size) == silhouette(box, size)
}

test "a border covers a box that it fills alone, or with one too thin to show" (seed: u64) {
  var rng = random.new(seed)
  size = each(sizes)
  var box = recolored(pictures.nearby_box(edit rng, size, [:solid]), _ => white)
  hairlines = List.filled_by(2, _ => F64(rng.between(1, 31)) / 1000.0)
  var widths: List<F64> = [
    each(F64(rng.between(1, 100 * size)) / 100.0, hairlines[0]),
    each(0.0, hairlines[1]),
  ]
  rng.shuffle(edit widths)
  (start, length) = (3.0 * rng.float(), rezoomed(edit rng, widths.sum()))
  if rng.chance(0.5) {
    (box.rect.x, box.rect.width) = (start, length)
    (box.borders.left.width, box.borders.right.width) = (widths[0], widths[1])
  } else {
    (box.rect.y, box.rect.height) = (start, length)
    (box.borders.top.width, box.borders.bottom.width) = (widths[0], widths[1])
  }

  box.background = boxpaint.transparent
  expect painted(box, size) == silhouette(box, size)
}

test "only outer shadows show outside the box, and only inner ones inside it" (seed: u64) {
  size = each(sizes)
  box = in_form(each(:shadowed, :stopped_and_shadowed), any_box(seed, size), seed, size)
  (all, shape) = (painted(box, size), silhouette(box, size))
  inner =
    painted(RoundedBox { ..box, shadows: box.shadows.filter(shadow => shadow.is_inner) }, size)
  for at, pixel in inner {
    if shape[at] == 0 or is_outside(box, F64(at % size), F64(at / size)) { expect pixel == 0 }
    if shape[at] == 0xffff_ffff { expect all[at] == pixel }
  }
}

test "a shadow with no offset, spread or blur can't be seen" (seed: u64, is_inner: Bool) {
  size = each(sizes)
  box = in_form(each(:plain, :stopped), any_box(seed, size), seed, size)
  expect painted(RoundedBox { ..box, shadows: [Shadow { color: white, is_inner }] }, size)
    == painted(box, size)
}

test "an opaque box in an opaque ring lets no backdrop show between them" (seed: u64) {
  size = each(sizes)
  var box = recolored(shadowed(any_box(seed, size), seed, size), color => color.with_alpha(255))
  box.shadows[0] =
    each(Shadow { color: white, spread: 2.0 }, Shadow { color: white, spread: 5.0, blur: 1.0 })

  // Around a flat ellipse a ring is thinner than its spread, so it may end in the edge's own pixel.
  // With the box moved out of the way, the ring's shape shows which pixels it wholly covers.
  away = min(F64(size) - box.rect.x.floor(), F64(boxpaint.max_length))
  alone = RoundedBox {
    rect: Rect { ..box.rect, x: box.rect.x + away },
    radii: box.radii,
    shadows: [Shadow { ..box.shadows[0], offset_x: -away }],
  }

  (shape, ring) = (silhouette(box, size), painted(alone, size))
  is_round = [
    box.radii.top_left,
    box.radii.top_right,
    box.radii.bottom_right,
    box.radii.bottom_left,
  ].all(radius => radius.x == radius.y)
  for at, pixel in painted(box, size) {
    if ring[at] == 0xffff_ffff or (is_round and shape[at] != 0) { expect pixel >> 24 == 255 }
  }
}

test "solid borders and an inner shadow with no hole leave none of the fill" (seed: u64) {
  size = each(sizes)
  sample = in_form(each(:plain, :stopped), any_box(seed, size, [:solid]), seed, size)
  var box = recolored(sample, _ => white)
  box.background = colors.rgb(0, 0, 0)
  box.shadows = [Shadow { color: white, spread: 1e7, blur: each(0.0, 3.0), is_inner: true }]
  expect painted(box, size) == silhouette(box, size)
}

// An inner shadow with no hole colors all that's inside the borders, and nothing else.
fn inside_borders(box: RoundedBox, size: Size) -> List<u32> {
  flood = Shadow { color: white, spread: 1e7, is_inner: true }
  clear = recolored(box, _ => boxpaint.transparent)
  painted(RoundedBox { ..clear, background_edge: :outer, shadows: [flood] }, size)
}

// Whole steps add up to the same before they're rounded as after.
fn widened(take box: RoundedBox, extra: F64) -> RoundedBox {
  Rect { x, y, width, height } = box.rect
  box.rect = Rect {
    x: in_steps(x),
    y: in_steps(y),
    width: in_steps(width),
    height: in_steps(height),
  }

  sides = [box.borders.top, box.borders.right, box.borders.bottom, box.borders.left].map(
    side => Border { ..side, width: min(in_steps(side.width) + extra, F64(boxpaint.max_length)) }
  )

  box.borders = Borders { top: sides[0], right: sides[1], bottom: sides[2], left: sides[3] }
  box
}

test "an inner ring ends where the borders would, if they were that much wider" (seed: u64) {
  var rng = random.new(~seed)
  size = each(sizes)
  box = each(any_box(seed, size), pictures.long_curved_box(seed, size))
  spread = F64(rng.between(1, 4 * size)) / 16.0
  ring = Shadow { color: white, spread, is_inner: true }
  clear = recolored(widened(box, 0.0), _ => boxpaint.transparent)
  (inside, hole) = (inside_borders(clear, size), inside_borders(widened(box, spread), size))

  // Each of the three alphas has been rounded.
  for at, pixel in painted(RoundedBox { ..clear, shadows: [ring] }, size) {
    expect (Int(pixel >> 24) + Int(hole[at] >> 24) - Int(inside[at] >> 24)).abs() <= 1
  }
}

test "a background that stops has no effect outside the inner edge" (seed: u64, backdrop: u32) {
  size = each(sizes)
  box = in_form(each(:plain, :shadowed), any_box(seed, size), seed, size)
  bare = painted(RoundedBox { ..box, background: boxpaint.transparent }, size, backdrop)
  inside = inside_borders(box, size)
  for at, pixel in painted(stopped(box), size, backdrop) {
    if inside[at] == 0 { expect pixel == bare[at] }
  }
}

test "stopping a background changes no pixel that's wholly inside the inner edge" (
  seed: u64,
  backdrop: u32,
) {
  size = each(sizes)
  box = in_form(each(:plain, :shadowed), any_box(seed, size), seed, size)
  (reaching, inside) = (painted(box, size, backdrop), inside_borders(box, size))
  for at, pixel in painted(stopped(box), size, backdrop) {
    if inside[at] == 0xffff_ffff { expect pixel == reaching[at] }
  }
}

test "stopping a background changes no pixel of a box with no borders" (seed: u64, backdrop: u32) {
  size = each(sizes)
  var box = in_form(each(:plain, :shadowed), any_box(seed, size), seed, size)
  box.borders = Borders {}
  expect painted(stopped(box), size, backdrop) == painted(box, size, backdrop)
}

// So the rules on seams that are tested above hold for it too.
test "stopping a background changes no pixel of an opaque box with solid borders" (
  seed: u64,
  backdrop: u32,
) {
  size = each(sizes)
  sample = in_form(each(:plain, :shadowed), any_box(seed, size, [:solid]), seed, size)
  box = recolored(sample, color => color.with_alpha(255))
  expect painted(stopped(box), size, backdrop) == painted(box, size, backdrop)
}

test "borders of any style that fill a box hide a background that stops" (seed: u64) {
  var rng = random.new(seed)
  size = each(sizes)
  var box = stopped(pictures.nearby_box(edit rng, size, boxpaint.Style.all))
  widths = [rng.between(1, 5 * size), rng.below(5 * size) * rng.below(2)].map(it => F64(it) / 10.0)
  length = rezoomed(edit rng, widths.sum())
  if rng.chance(0.5) {
    (box.rect.width, box.borders.left.width, box.borders.right.width) =
      (length, widths[0], widths[1])
  } else {
    (box.rect.height, box.borders.bottom.width, box.borders.top.width) =
      (length, widths[0], widths[1])
  }

  // An opaque box may keep a sliver of it, as backgrounds.tests shows.
  box.background = white.with_alpha(254)
  expect painted(box, size) == painted(RoundedBox { ..box, background: boxpaint.transparent }, size)
}

// Every symmetry of a picture is some of these, done in this order.
type Mirror = across | down | diagonal

fn mirrored(box: RoundedBox, size: Size, mirror: Mirror) -> RoundedBox {
  var image = box
  edit radii = image.radii
  edit borders = image.borders
  Rect { x, y, width, height } = box.rect
  match mirror {
    :across => {
      image.rect.x = F64(size) - x - width
      for edit shadow in image.shadows { shadow.offset_x = -shadow.offset_x }
      swap(edit radii.top_left, edit radii.top_right)
      swap(edit radii.bottom_left, edit radii.bottom_right)
      swap(edit borders.left, edit borders.right)
    }
    :down => {
      image.rect.y = F64(size) - y - height
      for edit shadow in image.shadows { shadow.offset_y = -shadow.offset_y }
      swap(edit radii.top_left, edit radii.bottom_left)
      swap(edit radii.top_right, edit radii.bottom_right)
      swap(edit borders.top, edit borders.bottom)
    }
    :diagonal => {
      image.rect = Rect { x: y, y: x, width: height, height: width }
      for edit shadow in image.shadows { swap(edit shadow.offset_x, edit shadow.offset_y) }
      radii = Radii {
        top_left: turned(radii.top_left),
        top_right: turned(radii.bottom_left),
        bottom_right: turned(radii.bottom_right),
        bottom_left: turned(radii.top_right),
      }

      swap(edit borders.top, edit borders.left)
      swap(edit borders.bottom, edit borders.right)
    }
  }

  image
}

fn turned(radius: Radius) -> Radius { Radius { x: radius.y, y: radius.x } }

fn unmoved(shadow: Shadow) -> Shadow { Shadow { ..shadow, offset_x: 0.0, offset_y: 0.0 } }

fn mirrored_pixels(pixels: [u32], mirror: Mirror) -> List<u32> {
  size = pixels.size.isqrt()
  List.filled_by(size * size, at => {
    (x, y) = (at % size, at / size)
    match mirror {
      :across => pixels[y * size + size - 1 - x]
      :down => pixels[(size - 1 - y) * size + x]
      :diagonal => pixels[x * size + y]
    }
  })
}

test "a box's mirror image has its pixels' mirror image" (seed: u64) {
  size = each(sizes)
  box = in_form(each(Form.all), any_box(seed, size), seed, size)
  mirror = each(Mirror.across, Mirror.down)
  expect painted(mirrored(box, size, mirror), size) == mirrored_pixels(painted(box, size), mirror)
}

test "a blurred hole that's cut off mirrors exactly, even in a diagonal" (seed: u64) {
  size = each(sizes)
  box = RoundedBox { ..pictures.with_cut_hole(seed, size), borders: Borders {} }
  mirror = each(Mirror.all)
  expect painted(mirrored(box, size, mirror), size) == mirrored_pixels(painted(box, size), mirror)
}

fn expect_turns_alike(take box: RoundedBox) {
  var pixels = painted(box, pictures.sheet)

  // Taking these by turns goes through all eight ways to lay a picture down.
  for _ in 0..4 {
    for mirror in [Mirror.across, Mirror.diagonal] {
      (box, pixels) = (mirrored(box, pictures.sheet, mirror), mirrored_pixels(pixels, mirror))
      expect painted(box, pictures.sheet) == pixels
    }
  }
}

test "dots that move for a thick neighbor do so alike, however the box is turned" (seed: u64) {
  expect_turns_alike(pictures.thick_sided_box(seed))
}

test "dots that move for a thick neighbor in a quarter circle do so alike, however it's turned" {
  (radius, left_width) = each((48.0, 24.0), (100.0, 61.0), (100.0, 55.0))
  expect_turns_alike(pictures.quarter_circle(radius, left_width))
}

test "a centered box is symmetric though its width is a hair past a tie" {
  width = 10.062_500_000_000_002
  rect = Rect { x: (16.0 - width) / 2.0, y: 0.0, width, height: 1.0 }
  row = painted(RoundedBox { rect, background: white })[..16].map(pixel => pixel >> 24)
  expect row == row.reversed()
}

// Returns a start and a size that are centered in a picture, but for the errors of arithmetic.
fn centered(edit rng: Rng, size: Size) -> (F64, F64) {
  parts = [10, 16, 16, 48][rng.below(4)]
  length = F64(rng.below((size + 4) * parts)) / F64(parts)
  (rezoomed(edit rng, (F64(size) - length) / 2.0), rezoomed(edit rng, length))
}

// Returns a length as a layout gives it, which may be out in its last bits.
fn rezoomed(edit rng: Rng, length: F64) -> F64 {
  zoom = F64(rng.between(50, 300)) / 100.0
  length * zoom * (1.0 / zoom)
}

test "a centered box has symmetric pixels, whatever its numbers' last bits are" (seed: u64) {
  var rng = random.new(~seed)
  size = each(sizes)
  sample = in_form(each(Form.all), any_box(seed, size), seed, size)
  (x, width) = centered(edit rng, size)
  (y, height) = centered(edit rng, size)
  box = RoundedBox {
    rect: Rect { x, y, width, height },
    radii: Radii.all(sample.radii.top_left.x),
    background: white,
    background_edge: sample.background_edge,
    borders: Borders { ..sample.borders, right: sample.borders.left, bottom: sample.borders.top },
    shadows: sample.shadows.map(unmoved),
  }

  pixels = painted(box, size)
  for mirror in [Mirror.across, Mirror.down] { expect mirrored_pixels(pixels, mirror) == pixels }
}

test "a box that's symmetric about a diagonal has pixels that are" (seed: u64) {
  size = each(sizes)
  var box = in_form(each(Form.all), any_box(seed, size), seed, size)
  for edit shadow in box.shadows { shadow.offset_y = shadow.offset_x }
  box.rect = Rect { ..box.rect, y: box.rect.x, height: box.rect.width }
  box.radii.top_left.y = box.radii.top_left.x
  box.radii.bottom_right.y = box.radii.bottom_right.x
  box.radii.bottom_left = turned(box.radii.top_right)
  box.borders = Borders { ..box.borders, left: box.borders.top, bottom: box.borders.right }
  expect mirrored(box, size, :diagonal) == box
  expect mirrored_pixels(painted(box, size), :diagonal) == painted(box, size)
}

test "a box that a quarter turn leaves alone has pixels that it leaves alone" (seed: u64) {
  size = each(sizes)
  sample = in_form(each(Form.all), any_box(seed, size), seed, size)
  (length, radius) = (sample.rect.width, sample.radii.top_left)
  margin = (F64(size) - length) / 2.0
  box = RoundedBox {
    rect: Rect { x: margin, y: margin, width: length, height: length },
    radii: Radii {
      top_left: radius,
      top_right: turned(radius),
      bottom_right: radius,
      bottom_left: turned(radius),
    },
    background: sample.background,
    background_edge: sample.background_edge,
    borders: Borders.all(sample.borders.top),
    shadows: sample.shadows.map(unmoved),
  }

  pixels = painted(box, size)
  expect mirrored_pixels(mirrored_pixels(pixels, :across), :diagonal) == pixels
}

test "a curve may take up a whole side, and end beyond the middle of the next border" {
  thick = Border { width: 3.0, color: white }
  thin = Border { width: 0.25, color: white, style: each(:dotted, :dashed) }
  box = RoundedBox {
    rect: Rect { x: 2.0, y: 2.0, width: 8.0, height: 9000.0 },
    radii: Radii { top_left: Radius { x: 8.0, y: 9000.0 } },
    borders: Borders { top: thin, left: thick, right: thick },
  }

  expect painted(mirrored(box, pictures.small, :across)) == mirrored_pixels(painted(box), :across)
}
