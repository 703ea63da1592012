// Frames, clips, and the numbers that a caller can pass.

import boxpaint { Border, Borders, Clip, Frame, Radii, Rect, RoundedBox, Shadow, paint }
import random
import ./pictures { Form, any_box, in_form, painted, sizes, white }

const square = RoundedBox {
  rect: Rect { x: 0.0, y: 0.0, width: 9.0, height: 9.0 },
  background: white,
}

test "the padding between rows is left alone, and the last row needs none" {
  var pixels = [u32(7); 5]
  paint(edit pixels, Frame { width: 2, height: 2, stride: 3 }, square)
  expect pixels == [0xffff_ffff, 0xffff_ffff, 7, 0xffff_ffff, 0xffff_ffff]
}

test "a frame of one row can have any stride" {
  var pixels = [u32(7); 12]
  box = RoundedBox { ..square, rect: Rect { ..square.rect, x: 1.0, y: each(0.0, -4.0, -8.0) } }
  paint(edit pixels, Frame { width: 12, height: 1, stride: 1 << 56 }, box)
  expect pixels.find(0xffff_ffff) == 1 and pixels.count(pixel => pixel == 7) == 3
}

test "an empty frame, clip or box paints nothing" {
  var pixels = [u32(7); 4]
  paint(edit pixels, each(Frame(0, 2), Frame(2, 0)), square)
  paint(edit pixels, Frame(2, 2), square, Clip { x: 1, y: 1, width: 0, height: 1 })
  paint(edit pixels, Frame(2, 2), square, Clip {
    x: each(Int.min_value(), Int.max_value()),
    y: 0,
    width: 5,
    height: 5,
  })

  paint(edit pixels, Frame(2, 2), RoundedBox {
    ..square,
    rect: Rect { ..square.rect, x: 0.5, width: 0.0 },
  })

  expect pixels == [7, 7, 7, 7]
}

fn expect_same_in_clip(box: RoundedBox, size: Size, seed: u64) {
  var rng = random.new(~seed)
  clip = Clip {
    x: rng.between(-2, size - 1),
    y: rng.between(-2, size - 1),
    width: rng.below(size + 4),
    height: rng.below(size + 4),
  }

  whole = painted(box, size, 0x8040_2010)
  for at, pixel in painted(box, size, 0x8040_2010, clip) {
    is_inside = 0 <= at % size - clip.x < clip.width and 0 <= at / size - clip.y < clip.height
    expect pixel == if is_inside { whole[at] } else { 0x8040_2010 }
  }
}

test "a clip shows part of the same picture" (seed: u64) {
  size = each(sizes)
  expect_same_in_clip(in_form(each(Form.all), any_box(seed, size), seed, size), size, seed)
}

test "a clip shows part of the same picture of a blurred hole that's cut off" (seed: u64) {
  size = each(sizes)
  expect_same_in_clip(pictures.with_cut_hole(seed, size), size, seed)
}

test "a narrower frame shows part of the same picture, and keeps its padding" (seed: u64) {
  var rng = random.new(~seed)
  size = each(sizes)
  (width, height) = (rng.between(1, size), rng.between(1, size))
  stride = width + rng.below(10)
  var pixels = List.filled((height - 1) * stride + width + rng.below(10), u32(0x8040_2010))
  box = in_form(each(Form.all), any_box(seed, size), seed, size)
  paint(edit pixels, Frame { width, height, stride }, box)

  whole = painted(box, size, 0x8040_2010)
  for at, pixel in pixels {
    (x, y) = (at % stride, at / stride)
    expect pixel == if x < width and y < height { whole[y * size + x] } else { 0x8040_2010 }
  }
}

test "nothing is painted outside the painted area, which can be a clip" (seed: u64) {
  size = each(sizes)
  box = in_form(each(Form.all), any_box(seed, size), seed, size)
  (area, whole) = (boxpaint.painted_area(box), painted(box, size, 0x8040_2010))
  for at, pixel in whole {
    is_inside = 0 <= at % size - area.x < area.width and 0 <= at / size - area.y < area.height
    expect is_inside or pixel == 0x8040_2010
  }

  expect painted(box, size, 0x8040_2010, area) == whole
}

test "any radius that's too large makes the same circle" {
  circle = painted(RoundedBox { ..square, radii: Radii.all(4.5) })
  expect painted(RoundedBox { ..square, radii: Radii.all(each(5.0, 9999.0, 1e9, F64.max_value())) })
    == circle
}

test "a number that isn't a length is refused" {
  bad = each(F64.nan(), F64.infinity(), -1e8)
  expect painted(RoundedBox { rect: Rect { ..square.rect, x: bad } }) fails :position
  expect painted(RoundedBox { rect: Rect { ..square.rect, y: bad } }) fails :position
  expect painted(RoundedBox { rect: Rect { ..square.rect, width: bad } }) fails :size
  expect painted(RoundedBox { rect: Rect { ..square.rect, height: bad } }) fails :size
  expect painted(RoundedBox { ..square, radii: Radii.all(bad) }) fails :radius

  borders = Borders { left: Border { width: bad, color: white } }
  expect painted(RoundedBox { ..square, borders }) fails :border_width
}

test "a box that can't be seen is still checked" {
  unseen = RoundedBox { rect: Rect { ..square.rect, x: 99.0 } }
  expect painted(RoundedBox { ..unseen, radii: Radii.all(-1.0) }) fails :radius

  borders = Borders { top: Border { width: F64.nan(), color: white } }
  expect painted(RoundedBox { ..unseen, borders }) fails :border_width
}

fn refusal_text(box: RoundedBox) -> Text? {
  _ = painted(box) catch reason { return "{reason}" }
  none
}

test "a refusal's text gives the limit" {
  expect refusal_text(RoundedBox { ..square, shadows: List.filled(9, Shadow { color: white }) })
    == "a box can have at most 8 shadows"
  expect refusal_text(RoundedBox { rect: Rect { ..square.rect, width: -1.0 } })
    == "a box's width and height must be from 0 to 10000000"
}
