// Paints valid boxes of every magnitude, up to the largest allowed, to see that none of them
// panics, and that a shadow's pixels don't depend on where it is. Its arguments are the first seed
// and the number of seeds.

import boxpaint {
  BackgroundEdge, Border, Borders, Clip, Frame, Radii, Radius, Rect, RoundedBox, Shadow, Style,
}
import colors
import parallel
import random { Rng }
import ./lengths { in_steps }

const longest = F64(boxpaint.max_length)
const white = colors.rgb(255, 255, 255)

// A frame whose far end is as far as any box reaches.
const farthest = 2 * boxpaint.max_length + 8

// And one for any shadow.
const farthest_shadow = 4 * boxpaint.max_length + 2 * boxpaint.max_blur

fn main() -> u8 {
  [first, count] = Env.args().filter_map(arg => arg.to_int()) else {
    Log.line("usage: extremes FIRST-SEED COUNT")
    return 2
  }

  var seen = parallel.filled_by(count, at => paints_near_origin(first + at)).count(it => it)
  var line = List.filled(farthest_shadow, u32(0))
  for seed in first..first + count / 4 { seen += Int(paints_far_away(seed, edit line)) }

  Console.print("{seen} of {count + count / 4} extreme boxes left a mark, and none panicked")

  var shown = 0
  for seed in first..first + count / 2 { shown += Int(casts_alike_anywhere(seed, edit line)) }

  Console.print(
    "{shown} of {count / 2} extreme shadows showed an edge, and were alike in two places"
  )
  if 4 * seen < count or 8 * shown < count / 2 { 1 } else { 0 }
}

fn paints_near_origin(seed: Int) -> Bool {
  var rng = random.new(seed)
  var box = any_box(edit rng)
  (x, y) = any_point(edit rng, box)
  (box.rect.x, box.rect.y) = (max(4.0 - x, -longest), max(4.0 - y, -longest))

  frame = Frame(rng.between(1, 24), rng.between(1, 12))
  var pixels = List.filled(frame.width * frame.height, u32(0))
  boxpaint.paint(edit pixels, frame, box) catch _ { panic("a valid box was refused") }
  pixels.any(pixel => pixel != 0)
}

// Paints part of a frame that's one long row or column, and clears it again.
fn paints_far_away(seed: Int, edit line: [u32]) -> Bool {
  var rng = random.new(seed)
  var box = any_box(edit rng)
  (x, y) = any_point(edit rng, box)
  start = if rng.chance(0.5) { longest } else { any_length(edit rng) }
  is_row = rng.chance(0.5)
  (box.rect.x, box.rect.y) = if is_row { (start, -y) } else { (-x, start) }

  at = (start - 4.0 + if is_row { x } else { y }).to_int_clamped(0, farthest - 12)
  (frame, clip) = if is_row {
    (Frame(farthest, 1), Clip { x: at, y: 0, width: 12, height: 1 })
  } else {
    (Frame(1, farthest), Clip { x: 0, y: at, width: 1, height: 12 })
  }

  boxpaint.paint(edit line, frame, box, clip) catch _ { panic("a valid box was refused") }
  is_seen = line[at..at + 12].any(pixel => pixel != 0)
  line[at..at + 12].fill(0)
  is_seen
}

// Paints part of a shadow's edge in one long row or column. Then it moves the box as far back as it
// can, and paints the same part again. Returns whether the pixels had an edge.
fn casts_alike_anywhere(seed: Int, edit line: [u32]) -> Bool {
  var rng = random.new(seed)
  var box = any_box(edit rng)
  box.shadows = List.filled_by(rng.between(1, 3), _ => any_shadow(edit rng))

  // Whole steps round alike wherever they are.
  (box.rect.width, box.rect.height) = (in_steps(box.rect.width), in_steps(box.rect.height))
  (x, y) = any_shadow_point(edit rng, box)
  is_row = rng.chance(0.5)
  (along, across) = if is_row { (x, y) } else { (y, x) }
  if across.abs() > longest or along < -longest + 6.0 { return false }

  var seen = List<List<u32>>()
  for start in [longest, max(6.0 - along, -longest)] {
    at = (start + along - 6.0).to_int_clamped(0, farthest_shadow - 12)
    (box.rect.x, box.rect.y) = if is_row { (start, -across) } else { (-across, start) }
    (frame, clip) = if is_row {
      (Frame(farthest_shadow, 1), Clip { x: at, y: 0, width: 12, height: 1 })
    } else {
      (Frame(1, farthest_shadow), Clip { x: 0, y: at, width: 1, height: 12 })
    }

    boxpaint.paint(edit line, frame, box, clip) catch _ { panic("a valid box was refused") }
    seen.push(copy line[at..at + 12])
    line[at..at + 12].fill(0)
  }

  if seen[0] != seen[1] { panic("shadow {seed} changed as it moved") }
  seen[0].any(pixel => pixel != seen[0][0])
}

// Returns a whole pixel, measured from a box's top left, that's often on its first shadow's edge.
fn any_shadow_point(edit rng: Rng, box: RoundedBox) -> (F64, F64) {
  shadow = box.shadows[0]
  growth = if shadow.is_inner { -shadow.spread } else { shadow.spread }
  (rect, radius) = (box.rect, box.radii.top_left)
  shape = RoundedBox {
    rect: Rect {
      ..rect,
      width: max(rect.width + 2.0 * growth, 0.0),
      height: max(rect.height + 2.0 * growth, 0.0),
    },
    radii: Radii {
      top_left: Radius { x: max(radius.x + growth, 0.0), y: max(radius.y + growth, 0.0) },
    },
  }

  (x, y) = any_point(edit rng, shape)
  ((x - growth + shadow.offset_x).floor(), (y - growth + shadow.offset_y).floor())
}

// Returns a point of a box that's often on a corner's curve, or on a border's inner edge.
fn any_point(edit rng: Rng, box: RoundedBox) -> (F64, F64) {
  (angle, depth) = (rng.float() * 1.571, [0.0, 0.5, 1.0, rng.float()][rng.below(4)])
  (rect, radius) = (box.rect, box.radii.top_left)
  x = min(radius.x, rect.width) * (1.0 - angle.cos()) + depth * box.borders.left.width
  y = min(radius.y, rect.height) * (1.0 - angle.sin()) + depth * box.borders.top.width
  (any_offset(edit rng, x, rect.width), any_offset(edit rng, y, rect.height))
}

fn any_offset(edit rng: Rng, offset: F64, size: F64) -> F64 {
  near = min(offset, size)
  [near, near, size - near, size - near, size * rng.float(), 0.0, size][rng.below(7)]
}

fn any_length(edit rng: Rng) -> F64 {
  match rng.below(8) {
    0 => [0.0, 1e-300, 0.03125, 0.0625][rng.below(4)]
    1 | 2 => longest / F64(rng.between(1, 6))
    3 => longest * rng.float()
    4 => F64(rng.below(90))
    else => min(F64(rng.below(1 << rng.below(30))) / 32.0, longest)
  }
}

fn any_radius(edit rng: Rng) -> Radius {
  if rng.chance(0.02) {
    return Radius { x: F64.max_value(), y: F64.max_value() * rng.float() }
  }

  Radius { x: any_length(edit rng), y: any_length(edit rng) }
}

fn any_border(edit rng: Rng) -> Border {
  width = if rng.chance(0.3) { F64(rng.below(33)) } else { any_length(edit rng) }
  Border { width, color: white.with_alpha(u8(rng.between(1, 255))), style: Style.all[rng.below(4)] }
}

fn any_shadow(edit rng: Rng) -> Shadow {
  shifts = List.filled_by(3, _ => any_length(edit rng) * [1.0, 1.0, -1.0, 0.0][rng.below(4)])
  Shadow {
    color: colors.rgb(0, 0, 255).with_alpha(u8(rng.between(100, 255))),
    offset_x: shifts[0],
    offset_y: shifts[1],
    spread: shifts[2],
    blur: [0.0, 0.0, 0.0625, 1.0, 256.0, 16.0 * rng.float()][rng.below(6)],
    is_inner: rng.chance(0.3),
  }
}

fn any_box(edit rng: Rng) -> RoundedBox {
  var radii = List.filled_by(4, _ => any_radius(edit rng))
  var borders = List.filled_by(4, _ => any_border(edit rng))
  if rng.chance(0.4) { radii = List.filled(4, radii[0]) }
  if rng.chance(0.3) { borders = List.filled(4, borders[0]) }
  RoundedBox {
    rect: Rect { x: 0.0, y: 0.0, width: any_length(edit rng), height: any_length(edit rng) },
    radii: Radii {
      top_left: radii[0],
      top_right: radii[1],
      bottom_right: radii[2],
      bottom_left: radii[3],
    },
    background: white,
    background_edge: BackgroundEdge.all[rng.below(2)],
    borders: Borders { top: borders[0], right: borders[1], bottom: borders[2], left: borders[3] },
  }
}
