// Paints interface boxes, with elliptical corners and four different borders, into your pixels.
//
// Lengths are in pixels, and are rounded to sixteenths. The y axis points down.
//
// All that a caller can use is in this file: the types, then `paint` and `painted_area`, and then
// the terms that their claims are stated in. The private code is in its parts.

pub module

part src/parts/checks, src/parts/painting, src/parts/rounding, src/parts/filling, src/parts/lemmas

import colors { Color }
import ./src/bounds { is_same_outside, is_within }
import ./src/cast { Cast }
import ./src/figure { Figure, Ink }
import ./src/grid { Length, Pixel, Steps }
import ./src/outline { Outline }
import ./src/painter
import ./src/pixels as blending
import ./src/shadowed
import ./src/sides { Corners, Sides }
import ./src/slices
import ./src/spans

// The limit on a coordinate, a size, a border's width, an offset or a spread. A radius has none.
pub const max_length = grid.max_length

pub const max_shadows = 8
pub const max_blur = grid.max_blur

pub const transparent: Color = colors.rgb(0, 0, 0).with_alpha(0)

pub data RoundedBox {
  rect: Rect,
  radii: Radii = Radii {},
  background: Color = transparent,
  background_edge: BackgroundEdge = :outer,
  borders: Borders = Borders {},

  // The first is on top.
  shadows: List<Shadow> = [],
}

// Which edge of the borders the background stops at. If it's the outer one, the background shows
// through a translucent border and in its gaps. If it's the inner one, the frame's pixels do.
pub type BackgroundEdge = outer | inner

// The outer edge of a box.
pub data Rect { x: F64, y: F64, width: F64, height: F64 }

// A corner's horizontal and vertical radius. The corner is square if either is 0.
pub data Radius { x: F64 = 0.0, y: F64 = 0.0 }

// If two radii on any side would overlap, they all shrink by the same proportion.
pub data Radii {
  top_left: Radius = Radius {},
  top_right: Radius = Radius {},
  bottom_right: Radius = Radius {},
  bottom_left: Radius = Radius {},
}

// Four circular corners of one size.
pub fn Radii.all(radius: F64) -> Radii {
  corner = Radius { x: radius, y: radius }
  Radii { top_left: corner, top_right: corner, bottom_right: corner, bottom_left: corner }
}

// `:solid`, `:double`, `:dotted` or `:dashed`.
pub type Style = figure.Style

// A border lies inside its box's rectangle.
pub data Border { width: F64, color: Color, style: Style = :solid }

pub const no_border: Border = Border { width: 0.0, color: transparent }

pub data Borders {
  top: Border = no_border,
  right: Border = no_border,
  bottom: Border = no_border,
  left: Border = no_border,
}

pub fn Borders.all(border: Border) -> Borders {
  Borders { top: border, right: border, bottom: border, left: border }
}

// An outer shadow is cast by the box's outer edge, moved by the offset and grown by the spread, and
// shows only outside the box. An inner one is cast by all that's around the borders' inner edge,
// moved by the offset and shrunk by the spread, and shows only inside the borders.
pub data Shadow {
  color: Color,
  offset_x: F64 = 0.0,
  offset_y: F64 = 0.0,
  spread: F64 = 0.0,

  // Twice the standard deviation of a Gaussian blur. It reaches 1.5 times this far.
  blur: F64 = 0.0,
  is_inner: Bool = false,
}

// The layout of a picture in memory. The pixel at (x, y) has the index `y * stride + x`.
pub data Frame { width: Size, height: Size, stride: Size } where width <= stride

// A frame with no padding between its rows.
pub fn Frame.new(width: Size, height: Size) -> Frame { Frame { width, height, stride: width } }

// The pixels that a call may change. It can reach beyond the frame.
pub data Clip { x: Int, y: Int, width: Size, height: Size }

// A number in a box is NaN, infinite, negative where it can't be, or beyond its limit.
pub type InvalidBox =
  | position
  | size
  | radius
  | border_width
  | shadow_count
  | shadow_offset
  | shadow_spread
  | shadow_blur

InvalidBox is Shown {
  fn text(self) -> Text {
    match self {
      :position => "a box's x and y must be from -{max_length} to {max_length}"
      :size => "a box's width and height must be from 0 to {max_length}"
      :radius => "a corner's radius must be finite, and not negative"
      :border_width => "a border's width must be from 0 to {max_length}"
      :shadow_count => "a box can have at most {max_shadows} shadows"
      :shadow_offset => "a shadow's offsets must be from -{max_length} to {max_length}"
      :shadow_spread => "a shadow's spread must be from -{max_length} to {max_length}"
      :shadow_blur => "a shadow's blur must be from 0 to {max_blur}"
    }
  }
}

// Paints a box over what `pixels` holds. Each pixel is 0xAARRGGBB, with premultiplied alpha.
// If the box is invalid, nothing is painted.
pub fn paint(edit pixels: [u32], frame: Frame, box: RoundedBox, clip: Clip? = none)
    fails InvalidBox {
  require frame.height == 0 or (frame.height - 1) * frame.stride + frame.width <= pixels.size

  claim fails == not is_valid(box)
  claim if fails { pixels == old pixels }
  claim every at in 0..pixels.size {
    pixels[at] == (old pixels)[at] or is_exposed(frame, clip, at)
  }

  claim if painted_area(box) returns area {
    every at in 0..pixels.size {
      pixels[at] == (old pixels)[at] or area.has(at % frame.stride, at / frame.stride)
    }
  }

  claim if every shadow in box.shadows { shadow.is_inner } {
    every at in 0..pixels.size {
      pixels[at] == (old pixels)[at] or may_change(frame, box.rect, clip, at)
    }
  }

  claim terminates

  box.check()

  window = frame.window(clip)
  proof box_is_exposed(frame, box.rect, clip, window, pixels.size)
  if not box.shadows.is_empty() {
    touched = box.touched_pixels()
    proof area_is_reported(box, touched, frame.stride, pixels.size)
    return box.paint_with_shadows(edit pixels, frame.stride, window, touched)
  }

  // Through a small clip, most of a window's boxes can't be seen at all.
  near = grid.near_part(window)
  proof area_is_reported(box, box.rect.own_pixels(), frame.stride, pixels.size)
  if box.rect.misses(near) { return }
  box.paint_within(edit pixels, frame.stride, near)
  prove every at in 0..pixels.size {
    if is_within(at, frame.stride, box.rect.visible(near)) { is_within(at, frame.stride, window) }
  }
}

// Returns the smallest rectangle of whole pixels that holds a box's rectangle and its outer
// shadows, whatever their colors are. `paint` changes no pixel outside it.
pub fn painted_area(box: RoundedBox) -> Clip fails InvalidBox {
  claim fails == not is_valid(box)
  claim if succeeds { is_least_area(result.sides(), box.rect.edges(), box.shadows) }

  claim terminates

  box.check()

  Sides { top, right, bottom, left } = box.touched_pixels()
  Clip { x: left, y: top, width: right - left, height: bottom - top }
}

// Whether a box's numbers are all within the limits that the README gives.
pub spec fn is_valid(box: RoundedBox) -> Bool {
  (rect, radii, borders) = (box.rect, box.radii, box.borders)
  rect.x.abs() <= 1e7
    and rect.y.abs() <= 1e7
    and every length in [
      rect.width,
      rect.height,
      borders.top.width,
      borders.right.width,
      borders.bottom.width,
      borders.left.width,
    ] {
      0.0 <= length <= 1e7
    }
    and every radius in [radii.top_left, radii.top_right, radii.bottom_right, radii.bottom_left] {
      0.0 <= radius.x <= F64.max_value() and 0.0 <= radius.y <= F64.max_value()
    }
    and box.shadows.size <= 8
    and every shadow in box.shadows {
      shadow.offset_x.abs() <= 1e7
        and shadow.offset_y.abs() <= 1e7
        and shadow.spread.abs() <= 1e7
        and 0.0 <= shadow.blur <= 256.0
    }
}

// Whether an index is that of a pixel which is in the frame and the clip, and overlaps a rectangle.
pub spec fn may_change(frame: Frame, rect: Rect, clip: Clip?, at: Int) -> Bool {
  opaque
  if frame.stride == 0 { return false }
  (x, y) = (at % frame.stride, at / frame.stride)
  if clip is some(area) and not (0 <= x - area.x < area.width and 0 <= y - area.y < area.height) {
    return false
  }

  x < frame.width
    and y < frame.height
    and overlaps(x, rect.x, rect.x + rect.width)
    and overlaps(y, rect.y, rect.y + rect.height)
}

// Whether an index is that of a pixel which is in the frame and the clip.
pub spec fn is_exposed(frame: Frame, clip: Clip?, at: Int) -> Bool {
  if frame.stride == 0 { return false }
  (x, y) = (at % frame.stride, at / frame.stride)
  x < frame.width and y < frame.height and (clip is not some(area) or area.has(x, y))
}

pub spec fn Clip.has(self, x: Int, y: Int) -> Bool {
  0 <= x - @x < @width and 0 <= y - @y < @height
}

// Whether a row or a column of pixels has any part between two coordinates, once they're rounded.
pub spec fn overlaps(pixel: Int, start: F64, end: F64) -> Bool {
  sixteenths(start) < 16 * (pixel + 1) and 16 * pixel < sixteenths(end)
}

pub spec fn sixteenths(pixels: F64) -> Int { (pixels * 16.0).round_half_even().to_int() else 0 }
