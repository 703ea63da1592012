// Repaints a busy window as a toolkit would, which is the load that the painter is tuned for.
// It prints a checksum of the pixels, so that two builds can be compared, and logs its times.

import boxpaint { Border, Borders, Clip, Frame, Radii, Radius, Rect, RoundedBox, Shadow, Style }
import colors { Color }
import random { Rng }

const whole_repaints = 300
const clips_per_repaint = 10
const window = Frame(1920, 1080)

table Kind | count: Int | widths: (Int, Int) | heights: (Int, Int) | radii: (Int, Int) {
  panel    | 4          | (800, 1900)        | (500, 1060)         | (8, 32)
  card     | 60         | (200, 600)         | (100, 400)          | (8, 24)
  control  | 1000       | (16, 240)          | (16, 48)            | (2, 12)
}

fn any_length(edit rng: Rng, range: (Int, Int), scale: Int) -> F64 {
  F64(scale * (range.0 + rng.below(range.1 - range.0 + 1)))
}

fn any_color(edit rng: Rng) -> Color {
  colors.rgb(u8(rng.below(256)), u8(rng.below(256)), u8(rng.below(256)))
}

// A box may hang over the window's edge by a tenth of its size.
fn any_rect(edit rng: Rng, kind: Kind, scale: Int) -> Rect {
  width = any_length(edit rng, kind.widths, scale)
  height = any_length(edit rng, kind.heights, scale)
  x = rng.float() * (F64(scale * window.width) - 0.8 * width) - 0.1 * width
  y = rng.float() * (F64(scale * window.height) - 0.8 * height) - 0.1 * height
  if rng.below(3) > 0 { return Rect { x: x.floor(), y: y.floor(), width, height } }
  Rect { x, y, width: width + rng.float(), height: height + rng.float() }
}

fn any_radius(edit rng: Rng, kind: Kind, scale: Int) -> Radius {
  Radius { x: any_length(edit rng, kind.radii, scale), y: any_length(edit rng, kind.radii, scale) }
}

fn any_radii(edit rng: Rng, kind: Kind, scale: Int) -> Radii {
  shape = rng.below(10)
  if shape == 0 and kind is :control { return Radii.all(9999.0) }
  if shape < 8 { return Radii.all(any_length(edit rng, kind.radii, scale)) }
  Radii {
    top_left: any_radius(edit rng, kind, scale),
    top_right: any_radius(edit rng, kind, scale),
    bottom_right: any_radius(edit rng, kind, scale),
    bottom_left: any_radius(edit rng, kind, scale),
  }
}

fn any_border(edit rng: Rng, style: Style, scale: Int) -> Border {
  widths = if style is :double { (3, 6) } else { (1, 4) }
  Border { width: any_length(edit rng, widths, scale), color: any_color(edit rng), style }
}

fn any_borders(edit rng: Rng, scale: Int) -> Borders {
  match rng.below(100) {
    0..=19 => Borders {}
    20..=64 => Borders.all(any_border(edit rng, :solid, scale))
    65..=79 => Borders {
      top: any_border(edit rng, :solid, scale),
      right: any_border(edit rng, :solid, scale),
      bottom: any_border(edit rng, :solid, scale),
      left: any_border(edit rng, :solid, scale),
    }
    80..=87 => Borders.all(any_border(edit rng, :dotted, scale))
    88..=95 => Borders.all(any_border(edit rng, :dashed, scale))
    else => Borders.all(any_border(edit rng, :double, scale))
  }
}

fn any_box(edit rng: Rng, kind: Kind, scale: Int) -> RoundedBox {
  alpha = if rng.below(5) == 0 { u8(32 + rng.below(192)) } else { 255 }
  RoundedBox {
    rect: any_rect(edit rng, kind, scale),
    radii: any_radii(edit rng, kind, scale),
    background: any_color(edit rng).with_alpha(alpha),
    borders: any_borders(edit rng, scale),
  }
}

// Panels and cards are raised. Some controls are too, and some are sunken or have a ring.
fn any_shadows(edit rng: Rng, kind: Kind, scale: Int) -> List<Shadow> {
  blur = 2.0 * any_length(edit rng, kind.radii, scale)
  soft = Shadow { color: colors.rgb(0, 0, 0).with_alpha(80), offset_y: blur / 4.0, blur }
  match rng.below(if kind is :control { 12 } else { 2 }) {
    0 => [soft]
    1 => [Shadow { ..soft, offset_x: 1.0, offset_y: 1.0, blur: 2.0 }, soft]
    2 => [Shadow { ..soft, is_inner: true }]
    3 => [2.0, 4.0].map(spread => Shadow { color: any_color(edit rng), spread })
    else => []
  }
}

// Replaces the boxes with new ones, from back to front.
fn lay_out(edit boxes: List<RoundedBox>, edit rng: Rng, scale: Int, has_shadows: Bool) {
  boxes.clear()
  for kind in Kind.all {
    for _ in 0..kind.count {
      var box = any_box(edit rng, kind, scale)
      if has_shadows { box.shadows = any_shadows(edit rng, kind, scale) }
      boxes.push(box)
    }
  }
}

fn any_clip(edit rng: Rng, frame: Frame, scale: Int) -> Clip {
  (width, height) = (scale * (280 + rng.below(41)), scale * (180 + rng.below(41)))
  Clip { x: rng.below(frame.width - width), y: rng.below(frame.height - height), width, height }
}

fn checksum(start: u64, pixels: [u32]) -> u64 {
  var sum = start
  for pixel in pixels { sum = (sum ^ u64(pixel)) *% 0x100_0000_01b3 }
  sum
}

fn run(repaints: Int, scale: Int, has_shadows: Bool = false) {
  frame = Frame(scale * window.width, scale * window.height)
  var pixels = List.filled(frame.width * frame.height, u32(0xffff_ffff))
  var rng = random.new(scale), boxes = List<RoundedBox>()
  var sum: u64 = 0, whole_time = 0s, clipped_time = 0s
  for repaint in 1..=repaints {
    lay_out(edit boxes, edit rng, scale, has_shadows)
    start = Clock.monotonic()
    for box in boxes { boxpaint.paint(edit pixels, frame, box) }

    middle = Clock.monotonic()
    for _ in 0..clips_per_repaint {
      clip = any_clip(edit rng, frame, scale)
      for box in boxes { boxpaint.paint(edit pixels, frame, box, clip) }
    }

    whole_time += middle - start
    clipped_time += Clock.monotonic() - middle
    if repaint % 25 == 0 or repaint == repaints { sum = checksum(sum, pixels) }
  }

  suffix = if has_shadows { " with shadows" } else { "" }
  Console.print("{frame.width} x {frame.height}{suffix}: {sum.hex(16)}")
  Log.line("{repaints} whole repaints took {whole_time.ms()} ms, and clips {clipped_time.ms()} ms")
}

// An argument gives another number of whole repaints, and a second adds that many with shadows.
fn main() {
  repaints = Env.args().first()?.to_int() else whole_repaints
  run(repaints, 1)
  run(repaints / 4, 2)
  if Env.args().get(1)?.to_int() is some(count) { run(count, 1, has_shadows: true) }
}
