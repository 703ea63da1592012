// Pictures, and generated boxes to paint in them.

import boxpaint { Border, Borders, Clip, Frame, Radii, Radius, Rect, RoundedBox, Shadow, Style }
import colors { Color }
import math { pi }
import random { Rng }

// The frames that the rules are tested in. The smallest is all corners, the next holds a button,
// and the largest has room for corners and borders that are too large for the slices.
pub const small = 16
pub const sizes = [small, 61, 200]

// The frame that dots and dashes are measured in.
pub const sheet = 128

// The frame that most examples are painted in.
pub const page: Frame = Frame(60, 40)

pub const white: Color = colors.rgb(255, 255, 255)
pub const black: Color = colors.rgb(0, 0, 0)
pub const red: Color = colors.rgb(255, 0, 0)
pub const blue: Color = colors.rgb(0, 0, 255)

pub fn painted_in(
  frame: Frame,
  box: RoundedBox,
  backdrop: u32 = 0,
  clip: Clip? = none,
) -> List<u32> {
  var pixels = List.filled(frame.stride * frame.height, backdrop)
  boxpaint.paint(edit pixels, frame, box, clip)
  pixels
}

// Paints a box in a square frame.
pub fn painted(
  box: RoundedBox,
  size: Size = small,
  backdrop: u32 = 0,
  clip: Clip? = none,
) -> List<u32> {
  painted_in(Frame(size, size), box, backdrop, clip)
}

// Returns a page of one color.
pub fn blank_page(color: u32 = 0) -> List<u32> { List.filled(page.width * page.height, color) }

// Returns a page with a rectangle of it set to one color.
pub fn with_area(
  take pixels: List<u32>,
  x: Int,
  y: Int,
  width: Int,
  height: Int,
  color: u32,
) -> List<u32> {
  for row in y..y + height { pixels[row * page.width + x..][..width].fill(color) }
  pixels
}

pub fn any_box(seed: u64, size: Size, styles: [Style] = Style.all) -> RoundedBox {
  var rng = random.new(seed)
  box = nearby_box(edit rng, size, styles)
  match rng.below(4) {
    0 => distorted(edit rng, box)
    1 => balanced(edit rng, size, box)
    else => box
  }
}

// Gives a box some or all of what it takes to be symmetric, since those that are take a shortcut.
fn balanced(edit rng: Rng, size: Size, take box: RoundedBox) -> RoundedBox {
  if rng.chance(0.9) {
    box.rect.x = (F64(size - rng.below(2)) - box.rect.width) / 2.0
  }

  if rng.chance(0.9) {
    box.rect.y = (F64(size - rng.below(2)) - box.rect.height) / 2.0
  }

  if rng.chance(0.9) { box.radii.top_right = box.radii.top_left }
  if rng.chance(0.9) { box.radii.bottom_right = box.radii.top_left }
  if rng.chance(0.9) { box.radii.bottom_left = box.radii.top_left }
  if rng.chance(0.8) { box.borders.right = box.borders.left }
  if rng.chance(0.8) { box.borders.bottom = box.borders.top }
  box
}

// Gives a box lengths of any magnitude, and moves some part of its edge into the picture.
fn distorted(edit rng: Rng, take box: RoundedBox) -> RoundedBox {
  bits = rng.between(6, 30)
  (width, height) = (any_magnitude(edit rng, bits), any_magnitude(edit rng, bits))
  radius = Radius {
    x: min(any_magnitude(edit rng, bits), width),
    y: min(any_magnitude(edit rng, bits), height),
  }

  angle = rng.float() * pi / 2.0
  x = 4.0 - (radius.x * (1.0 - angle.cos())).floor()
  y = 4.0 - (radius.y * (1.0 - angle.sin())).floor()
  box.rect = Rect { x, y, width, height }
  box.radii.top_left = radius
  if rng.chance(0.5) { box.borders.top.width = any_magnitude(edit rng, bits) }
  if rng.chance(0.5) { box.borders.left.width = any_magnitude(edit rng, bits) }
  if rng.chance(0.2) { box.borders.right.width = any_magnitude(edit rng, bits) }
  box
}

fn any_magnitude(edit rng: Rng, bits: Int) -> F64 {
  F64(min(rng.below(1 << rng.between(4, bits)), 32 * boxpaint.max_length)) / 32.0
}

// Makes a box that may hang over the picture's edges. Its numbers are often whole, equal or
// halfway between two steps, since that's where ties happen.
pub fn nearby_box(edit rng: Rng, size: Size, styles: [Style]) -> RoundedBox {
  width = any_length(edit rng, size + 4)
  height = if rng.chance(0.3) { width } else { any_length(edit rng, size + 4) }

  // In a larger frame, the corners and borders either grow too, or leave a long middle.
  scale = if rng.chance(0.5) { 1 } else { size / small }
  RoundedBox {
    rect: Rect {
      x: any_length(edit rng, 6 * scale) - 3.0,
      y: any_length(edit rng, 6 * scale) - 3.0,
      width,
      height,
    },
    radii: any_radii(edit rng, scale),
    background: any_color(edit rng),
    borders: any_borders(edit rng, scale, styles),
  }
}

// Makes a tab, a leaf or a quarter of an ellipse, with curves that take up most or all of a side.
pub fn long_curved_box(seed: u64, size: Size) -> RoundedBox {
  var rng = random.new(seed)
  var box = nearby_box(edit rng, size, Style.all)
  radii = List.filled_by(4, _ => Radius {
    x: box.rect.width * min(0.4 + 2.0 * rng.float(), 1.0),
    y: box.rect.height * min(0.4 + 2.0 * rng.float(), 1.0),
  })

  box.radii = [
    Radii { top_left: radii[0], bottom_right: radii[2] },
    Radii { top_right: radii[1], bottom_left: radii[3] },
    Radii { top_left: radii[0] },
    Radii { bottom_left: radii[3], top_right: Radius { x: 3.0, y: 3.0 } },
    Radii {
      bottom_right: Radius { ..radii[2], x: radii[2].x / 2.0 },
      bottom_left: Radius { ..radii[3], x: radii[3].x / 2.0 },
    },
  ][rng.below(5)]
  box
}

// Makes a box with a dotted red top, whose right corner's curve runs on past a thick left border.
// It may be a leaf. Both neighbors are blue, and share no dot with the top, whose dots are so large
// that two never have pixels side by side.
pub fn thick_sided_box(seed: u64) -> RoundedBox {
  var rng = random.new(seed)
  (width, height) = (40.0 + any_length(edit rng, 80), 40.0 + any_length(edit rng, 80))
  near = [0.0, 0.0, any_length(edit rng, 10)][rng.below(3)]
  curves = List.filled_by(2, _ => Radius {
    x: (width * min(0.7 + rng.float(), 1.0)).floor() - near,
    y: (height * min(0.6 + rng.float(), 1.0)).floor() - near,
  })

  // The left border takes up all of its corner, where dots would be too large for the curve.
  thick = (near + (0.8 * width - near) * rng.float()).ceil()
  [left, right] = [thick, [2.0, 5.0, 7.0][rng.below(3)]].map(whole => Border {
    width: whole + 0.25,
    color: blue,
    style: Style.all[rng.below(4)],
  }) else panic("two neighbors")

  RoundedBox {
    rect: Rect { x: 0.0, y: 0.0, width, height },
    radii: Radii {
      top_left: Radius { x: near, y: near },
      top_right: curves[0],
      bottom_left: if rng.chance(0.4) { curves[1] } else { Radius {} },
    },
    borders: Borders {
      top: Border { width: F64(rng.between(10, 14)) / 2.0, color: red, style: :dotted },
      left,
      right,
    },
  }
}

// Its height of 13.4 pixels comes to 215 sixteenths once its edges are rounded, while a border of
// that width comes to 214.
pub const uneven: Rect = Rect { x: 10.0, y: 10.2, width: 40.0, height: 13.4 }

pub fn quarter_circle(radius: F64, left_width: F64) -> RoundedBox {
  RoundedBox {
    rect: Rect { x: 0.0, y: 0.0, width: radius, height: radius },
    radii: Radii { top_right: Radius { x: radius, y: radius } },
    borders: Borders {
      top: Border { width: 4.0, color: red, style: :dotted },
      right: Border { width: 4.0, color: blue },
      left: Border { width: left_width, color: blue },
    },
  }
}

fn any_length(edit rng: Rng, limit: Int) -> F64 {
  parts = [1, 2, 32, 1024][rng.below(4)]
  F64(rng.below(limit * parts + 1)) / F64(parts)
}

fn any_radii(edit rng: Rng, scale: Int) -> Radii {
  // When one diagonal's radii are much the larger, its corners reach past each other.
  (falling, rising) = [(0, 0), (4, 4), (9, 9), (30, 30), (30, 2), (2, 30)][rng.below(6)]
  Radii {
    top_left: any_radius(edit rng, scale * falling),
    top_right: any_radius(edit rng, scale * rising),
    bottom_right: any_radius(edit rng, scale * falling),
    bottom_left: any_radius(edit rng, scale * rising),
  }
}

fn any_radius(edit rng: Rng, limit: Int) -> Radius {
  if rng.chance(0.4) { return Radius { x: F64(limit), y: F64(limit) } }
  Radius { x: any_length(edit rng, limit), y: any_length(edit rng, limit) }
}

fn any_borders(edit rng: Rng, scale: Int, styles: [Style]) -> Borders {
  limit = [1, 2, 4, 12][rng.below(4)] * rng.between(1, scale)
  usual = Border {
    width: any_length(edit rng, limit),
    color: any_color(edit rng),
    style: any_style(edit rng, styles),
  }

  if rng.chance(0.2) { return Borders.all(usual) }

  var sides = [usual; 4]
  for edit side in sides {
    if rng.chance(0.5) { side.width = any_length(edit rng, limit) }
    if rng.chance(0.7) { side.color = any_color(edit rng) }
    if rng.chance(0.3) { side.style = any_style(edit rng, styles) }
  }

  Borders { top: sides[0], right: sides[1], bottom: sides[2], left: sides[3] }
}

fn any_style(edit rng: Rng, styles: [Style]) -> Style { styles[rng.below(styles.size)] }

fn any_color(edit rng: Rng) -> Color {
  bytes = rng.bytes(4)
  colors.rgb(bytes[0], bytes[1], bytes[2])
    .with_alpha([255, 255, 255, bytes[3], bytes[3], 0][rng.below(6)])
}

// Gives a box some shadows. They're mostly near it, and some have lengths of any magnitude.
pub fn shadowed(take box: RoundedBox, seed: u64, size: Size) -> RoundedBox {
  var rng = random.new(seed ^ 0x5eed)
  count = [1, 1, 2, 3, rng.between(1, boxpaint.max_shadows)][rng.below(5)]
  blurs = [0.0, 0.5, 1.0][rng.below(3)]
  box.shadows = List.filled_by(count, _ => any_shadow(edit rng, size, blurs))
  box
}

// `blurs` is the chance that it has a blur.
pub fn any_shadow(edit rng: Rng, size: Size, blurs: F64) -> Shadow {
  limit = [1, 4, size / 4, size][rng.below(4)]
  var shadow = Shadow {
    color: any_color(edit rng),
    offset_x: any_shift(edit rng, limit),
    offset_y: any_shift(edit rng, limit),
    spread: any_shift(edit rng, min(limit, size / 4)),
    blur: if rng.chance(blurs) {
      any_length(edit rng, [2, 4, size / 4, size, 256][rng.below(5)])
    } else {
      0.0
    },
    is_inner: rng.chance(0.4),
  }

  // A huge shape is moved so that its top left corner stays near.
  if rng.chance(0.1) {
    growth = any_magnitude(edit rng, 30)
    (shadow.offset_x, shadow.offset_y) = (growth, max(growth - any_length(edit rng, limit), 0.0))
    shadow.spread = if shadow.is_inner { -growth } else { growth }
  }

  shadow
}

// Makes a box with a blurred inner shadow, whose hole is usually too small for its curves.
pub fn with_cut_hole(seed: u64, size: Size) -> RoundedBox {
  var rng = random.new(seed ^ 0x5eed)
  box = long_curved_box(seed, size)
  shadow = Shadow {
    color: white,
    offset_x: any_shift(edit rng, size / 8),
    offset_y: any_shift(edit rng, size / 8),
    spread: 0.4 * rng.float() * min(box.rect.width, box.rect.height),
    blur: 1.0 + any_length(edit rng, [0, 4, size / 4][rng.below(3)]),
    is_inner: true,
  }

  RoundedBox { ..box, shadows: [shadow] }
}

fn any_shift(edit rng: Rng, limit: Int) -> F64 {
  if rng.chance(0.3) { 0.0 } else { any_length(edit rng, 2 * limit) - F64(limit) }
}

// Makes a box's background stop at its borders' inner edge.
pub fn stopped(box: RoundedBox) -> RoundedBox { RoundedBox { ..box, background_edge: :inner } }

// The forms that a generated box can take. Each test names those that it runs in.
pub table Form         | background_stops: Bool | has_shadows: Bool {
  plain                | false                  | false
  stopped              | true                   | false
  shadowed             | false                  | true
  stopped_and_shadowed | true                   | true
}

// The box has to be a plain one.
pub fn in_form(form: Form, take box: RoundedBox, seed: u64, size: Size) -> RoundedBox {
  if form.background_stops { box = stopped(box) }
  if form.has_shadows { shadowed(box, seed, size) } else { box }
}
