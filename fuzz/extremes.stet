// Paints valid boxes of every magnitude, up to the largest allowed, to see that none of them
// panics. Its arguments are the first seed and the number of seeds.

import boxpaint { Border, Borders, Clip, Frame, Radii, Radius, Rect, RoundedBox, Style }
import colors
import parallel
import random { Rng }

const longest = F64(boxpaint.max_length)
const white = colors.rgb(255, 255, 255)

// A frame whose far end is as far as any box reaches.
const farthest = 2 * boxpaint.max_length + 8

fn main() -> u8 {
  [first, count] = Env.args().filter_map(arg => arg.to_int()) else {
    Log.line("usage: extremes FIRST-SEED COUNT")
    return 2
  }

  var seen = parallel.filled_by(count, at => paints_near_origin(first + at)).count(it => it)
  var line = List.filled(farthest, u32(0))
  for seed in first..first + count / 4 { seen += Int(paints_far_away(seed, edit line)) }

  Console.print("{seen} of {count + count / 4} extreme boxes left a mark, and none panicked")
  if 4 * seen < count { 1 } else { 0 }
}

fn paints_near_origin(seed: Int) -> Bool {
  var rng = random.new(seed)
  var box = any_box(edit rng)
  (x, y) = any_point(edit rng, box)
  (box.rect.x, box.rect.y) = (max(4.0 - x, -longest), max(4.0 - y, -longest))

  frame = Frame(rng.between(1, 24), rng.between(1, 12))
  var pixels = List.filled(frame.width * frame.height, u32(0))
  boxpaint.paint(edit pixels, frame, box) catch _ { panic("a valid box was refused") }
  pixels.any(pixel => pixel != 0)
}

// Paints part of a frame that's one long row or column, and clears it again.
fn paints_far_away(seed: Int, edit line: [u32]) -> Bool {
  var rng = random.new(seed)
  var box = any_box(edit rng)
  (x, y) = any_point(edit rng, box)
  start = if rng.chance(0.5) { longest } else { any_length(edit rng) }
  is_row = rng.chance(0.5)
  (box.rect.x, box.rect.y) = if is_row { (start, -y) } else { (-x, start) }

  at = (start - 4.0 + if is_row { x } else { y }).to_int_clamped(0, farthest - 12)
  (frame, clip) = if is_row {
    (Frame(farthest, 1), Clip { x: at, y: 0, width: 12, height: 1 })
  } else {
    (Frame(1, farthest), Clip { x: 0, y: at, width: 1, height: 12 })
  }

  boxpaint.paint(edit line, frame, box, clip) catch _ { panic("a valid box was refused") }
  is_seen = line[at..at + 12].any(pixel => pixel != 0)
  line[at..at + 12].fill(0)
  is_seen
}

// Returns a point of a box that's often on a corner's curve, or on a border's inner edge.
fn any_point(edit rng: Rng, box: RoundedBox) -> (F64, F64) {
  (angle, depth) = (rng.float() * 1.571, [0.0, 0.5, 1.0, rng.float()][rng.below(4)])
  (rect, radius) = (box.rect, box.radii.top_left)
  x = min(radius.x, rect.width) * (1.0 - angle.cos()) + depth * box.borders.left.width
  y = min(radius.y, rect.height) * (1.0 - angle.sin()) + depth * box.borders.top.width
  (any_offset(edit rng, x, rect.width), any_offset(edit rng, y, rect.height))
}

fn any_offset(edit rng: Rng, offset: F64, size: F64) -> F64 {
  near = min(offset, size)
  [near, near, size - near, size - near, size * rng.float(), 0.0, size][rng.below(7)]
}

fn any_length(edit rng: Rng) -> F64 {
  match rng.below(8) {
    0 => [0.0, 1e-300, 0.03125, 0.0625][rng.below(4)]
    1 | 2 => longest / F64(rng.between(1, 6))
    3 => longest * rng.float()
    4 => F64(rng.below(90))
    else => min(F64(rng.below(1 << rng.below(30))) / 32.0, longest)
  }
}

fn any_radius(edit rng: Rng) -> Radius {
  if rng.chance(0.02) {
    return Radius { x: F64.max_value(), y: F64.max_value() * rng.float() }
  }

  Radius { x: any_length(edit rng), y: any_length(edit rng) }
}

fn any_border(edit rng: Rng) -> Border {
  width = if rng.chance(0.3) { F64(rng.below(33)) } else { any_length(edit rng) }
  Border { width, color: white.with_alpha(u8(rng.between(1, 255))), style: Style.all[rng.below(4)] }
}

fn any_box(edit rng: Rng) -> RoundedBox {
  var radii = List.filled_by(4, _ => any_radius(edit rng))
  var borders = List.filled_by(4, _ => any_border(edit rng))
  if rng.chance(0.4) { radii = List.filled(4, radii[0]) }
  if rng.chance(0.3) { borders = List.filled(4, borders[0]) }
  RoundedBox {
    rect: Rect { x: 0.0, y: 0.0, width: any_length(edit rng), height: any_length(edit rng) },
    radii: Radii {
      top_left: radii[0],
      top_right: radii[1],
      bottom_right: radii[2],
      bottom_left: radii[3],
    },
    background: white,
    borders: Borders { top: borders[0], right: borders[1], bottom: borders[2], left: borders[3] },
  }
}
