// Paints interface boxes, with elliptical corners and four different borders, into your pixels.
//
// Lengths are in pixels, and are rounded to sixteenths. The y axis points down.

pub module

part src/parts/filling

import colors { Color }
import ./src/bounds { is_same_outside, is_within }
import ./src/cast { Cast }
import ./src/figure { Figure }
import ./src/grid { Length, Pixel, Steps }
import ./src/outline { Outline }
import ./src/painter
import ./src/pixels as blending
import ./src/ring { Ink }
import ./src/shadowed
import ./src/sides { Corners, Sides }
import ./src/slices
import ./src/spans

// The limit on a coordinate, a size, a border's width, an offset or a spread. A radius has none.
pub const max_length = grid.max_length

pub const max_shadows = 8
pub const max_blur = grid.max_blur

// More than arithmetic leaves in any coordinate, in pixels, and far less than a step.
const float_error = 0.000_001

pub const transparent: Color = colors.rgb(0, 0, 0).with_alpha(0)

pub data RoundedBox {
  rect: Rect,
  radii: Radii = Radii {},
  background: Color = transparent,
  background_edge: BackgroundEdge = :outer,
  borders: Borders = Borders {},

  // The first is on top.
  shadows: List<Shadow> = [],
}

// Which edge of the borders the background stops at. If it's the outer one, the background shows
// through a translucent border and in its gaps. If it's the inner one, the frame's pixels do.
pub type BackgroundEdge = outer | inner

// The outer edge of a box.
pub data Rect { x: F64, y: F64, width: F64, height: F64 }

// A corner's horizontal and vertical radius. The corner is square if either is 0.
pub data Radius { x: F64 = 0.0, y: F64 = 0.0 }

// If two radii on any side would overlap, they all shrink by the same proportion.
pub data Radii {
  top_left: Radius = Radius {},
  top_right: Radius = Radius {},
  bottom_right: Radius = Radius {},
  bottom_left: Radius = Radius {},
}

// Four circular corners of one size.
pub fn Radii.all(radius: F64) -> Radii {
  corner = Radius { x: radius, y: radius }
  Radii { top_left: corner, top_right: corner, bottom_right: corner, bottom_left: corner }
}

// `:solid`, `:double`, `:dotted` or `:dashed`.
pub type Style = ring.Style

// A border lies inside its box's rectangle.
pub data Border { width: F64, color: Color, style: Style = :solid }

pub const no_border: Border = Border { width: 0.0, color: transparent }

pub data Borders {
  top: Border = no_border,
  right: Border = no_border,
  bottom: Border = no_border,
  left: Border = no_border,
}

pub fn Borders.all(border: Border) -> Borders {
  Borders { top: border, right: border, bottom: border, left: border }
}

// An outer shadow is cast by the box's outer edge, moved by the offset and grown by the spread, and
// shows only outside the box. An inner one is cast by all that's around the borders' inner edge,
// moved by the offset and shrunk by the spread, and shows only inside the borders.
pub data Shadow {
  color: Color,
  offset_x: F64 = 0.0,
  offset_y: F64 = 0.0,
  spread: F64 = 0.0,

  // Twice the standard deviation of a Gaussian blur. It reaches 1.5 times this far.
  blur: F64 = 0.0,
  is_inner: Bool = false,
}

// The layout of a picture in memory. The pixel at (x, y) has the index `y * stride + x`.
pub data Frame { width: Size, height: Size, stride: Size } where width <= stride

// A frame with no padding between its rows.
pub fn Frame.new(width: Size, height: Size) -> Frame { Frame { width, height, stride: width } }

// The pixels that a call may change. It can reach beyond the frame.
pub data Clip { x: Int, y: Int, width: Size, height: Size }

// A number in a box is NaN, infinite, negative where it can't be, or beyond its limit.
pub type InvalidBox =
  | position
  | size
  | radius
  | border_width
  | shadow_count
  | shadow_offset
  | shadow_spread
  | shadow_blur

InvalidBox is Shown {
  fn text(self) -> Text {
    match self {
      :position => "a box's x and y must be from -{max_length} to {max_length}"
      :size => "a box's width and height must be from 0 to {max_length}"
      :radius => "a corner's radius must be finite, and not negative"
      :border_width => "a border's width must be from 0 to {max_length}"
      :shadow_count => "a box can have at most {max_shadows} shadows"
      :shadow_offset => "a shadow's offsets must be from -{max_length} to {max_length}"
      :shadow_spread => "a shadow's spread must be from -{max_length} to {max_length}"
      :shadow_blur => "a shadow's blur must be from 0 to {max_blur}"
    }
  }
}

// Paints a box over what `pixels` holds. Each pixel is 0xAARRGGBB, with premultiplied alpha.
// If the box is invalid, nothing is painted.
pub fn paint(edit pixels: [u32], frame: Frame, box: RoundedBox, clip: Clip? = none)
    fails InvalidBox {
  require frame.height == 0 or (frame.height - 1) * frame.stride + frame.width <= pixels.size

  claim fails == not is_valid(box)
  claim if fails { pixels == old pixels }
  claim every at in 0..pixels.size {
    pixels[at] == (old pixels)[at] or is_exposed(frame, clip, at)
  }

  claim if painted_area(box) returns area {
    every at in 0..pixels.size {
      pixels[at] == (old pixels)[at] or area.has(at % frame.stride, at / frame.stride)
    }
  }

  claim if every shadow in box.shadows { shadow.is_inner } {
    every at in 0..pixels.size {
      pixels[at] == (old pixels)[at] or may_change(frame, box.rect, clip, at)
    }
  }

  claim terminates

  box.check()

  window = frame.window(clip)
  proof box_is_exposed(frame, box.rect, clip, window, pixels.size)
  if not box.shadows.is_empty() {
    touched = box.touched_pixels()
    proof area_is_reported(box, touched, frame.stride, pixels.size)
    return box.paint_with_shadows(edit pixels, frame.stride, window, touched)
  }

  // Through a small clip, most of a window's boxes can't be seen at all.
  near = grid.near_part(window)
  proof area_is_reported(box, box.rect.own_pixels(), frame.stride, pixels.size)
  if box.rect.misses(near) { return }
  box.paint_within(edit pixels, frame.stride, near)
  prove every at in 0..pixels.size {
    if is_within(at, frame.stride, box.rect.visible(near)) { is_within(at, frame.stride, window) }
  }
}

proof fn area_is_reported(box: RoundedBox, area: Sides<Int>, stride: Size, size: Int) {
  require is_valid(box), is_least_area(area, box.rect.edges(), box.shadows)

  claim if painted_area(box) returns reported {
    every at in 0..size {
      if is_within(at, stride, area) { reported.has(at % stride, at / stride) }
    }
  }
}

proof fn box_is_exposed(frame: Frame, rect: Rect, clip: Clip?, window: Sides<Int>, size: Int) {
  require window == frame.window(clip)

  claim every at in 0..size {
    if is_within(at, frame.stride, window) { is_exposed(frame, clip, at) }
  }

  claim every at in 0..size {
    if is_within(at, frame.stride, window) and is_within(at, frame.stride, rect.own_pixels()) {
      may_change(frame, rect, clip, at)
    }
  }
}

// Returns the smallest rectangle of whole pixels that holds a box's rectangle and its outer
// shadows, whatever their colors are. `paint` changes no pixel outside it.
pub fn painted_area(box: RoundedBox) -> Clip fails InvalidBox {
  claim fails == not is_valid(box)
  claim if succeeds { is_least_area(result.sides(), box.rect.edges(), box.shadows) }

  claim terminates

  box.check()

  Sides { top, right, bottom, left } = box.touched_pixels()
  Clip { x: left, y: top, width: right - left, height: bottom - top }
}

// Whether a box's numbers are all within the limits that the README gives.
pub spec fn is_valid(box: RoundedBox) -> Bool {
  (rect, radii, borders) = (box.rect, box.radii, box.borders)
  rect.x.abs() <= 1e7
    and rect.y.abs() <= 1e7
    and every length in [
      rect.width,
      rect.height,
      borders.top.width,
      borders.right.width,
      borders.bottom.width,
      borders.left.width,
    ] {
      0.0 <= length <= 1e7
    }
    and every radius in [radii.top_left, radii.top_right, radii.bottom_right, radii.bottom_left] {
      0.0 <= radius.x <= F64.max_value() and 0.0 <= radius.y <= F64.max_value()
    }
    and box.shadows.size <= 8
    and every shadow in box.shadows {
      shadow.offset_x.abs() <= 1e7
        and shadow.offset_y.abs() <= 1e7
        and shadow.spread.abs() <= 1e7
        and 0.0 <= shadow.blur <= 256.0
    }
}

// Whether an index is that of a pixel which is in the frame and the clip, and overlaps a rectangle.
pub spec fn may_change(frame: Frame, rect: Rect, clip: Clip?, at: Int) -> Bool {
  opaque
  if frame.stride == 0 { return false }
  (x, y) = (at % frame.stride, at / frame.stride)
  if clip is some(area) and not (0 <= x - area.x < area.width and 0 <= y - area.y < area.height) {
    return false
  }

  x < frame.width
    and y < frame.height
    and overlaps(x, rect.x, rect.x + rect.width)
    and overlaps(y, rect.y, rect.y + rect.height)
}

// Whether an index is that of a pixel which is in the frame and the clip.
pub spec fn is_exposed(frame: Frame, clip: Clip?, at: Int) -> Bool {
  if frame.stride == 0 { return false }
  (x, y) = (at % frame.stride, at / frame.stride)
  x < frame.width and y < frame.height and (clip is not some(area) or area.has(x, y))
}

pub spec fn Clip.has(self, x: Int, y: Int) -> Bool {
  0 <= x - @x < @width and 0 <= y - @y < @height
}

spec fn Clip.sides(self) -> Sides<Int> {
  Sides { top: @y, right: @x + @width, bottom: @y + @height, left: @x }
}

// Whether an area is the smallest that's enough for a box with these edges and shadows.
spec fn is_least_area(area: Sides<Int>, edges: Edges, shadows: [Shadow]) -> Bool {
  is_enough(area, edges, shadows) and every other: Sides<Int> {
    if is_enough(other, edges, shadows) { sides.holds(other, area) }
  }
}

spec fn is_enough(area: Sides<Int>, edges: Edges, shadows: [Shadow]) -> Bool {
  16 * area.top <= edges.top
    and edges.bottom <= 16 * area.bottom
    and 16 * area.left <= edges.left
    and edges.right <= 16 * area.right
    and every shadow in shadows { shadow.is_inner or holds_shadow(area, edges, shadow) }
}

// Whether an outer shadow's shape is empty, or is in an area once it's grown by 1.5 times its blur.
spec fn holds_shadow(area: Sides<Int>, edges: Edges, shadow: Shadow) -> Bool {
  (x, y) = (sixteenths(shadow.offset_x), sixteenths(shadow.offset_y))
  (spread, blur) = (sixteenths(shadow.spread), sixteenths(shadow.blur))
  (left, right) = (edges.left + x - spread, edges.right + x + spread)
  (top, bottom) = (edges.top + y - spread, edges.bottom + y + spread)
  left >= right
    or top >= bottom
    or (32 * area.top <= 2 * top - 3 * blur
      and 2 * bottom + 3 * blur <= 32 * area.bottom
      and 32 * area.left <= 2 * left - 3 * blur
      and 2 * right + 3 * blur <= 32 * area.right)
}

// Whether a row or a column of pixels has any part between two coordinates, once they're rounded.
pub spec fn overlaps(pixel: Int, start: F64, end: F64) -> Bool {
  sixteenths(start) < 16 * (pixel + 1) and 16 * pixel < sixteenths(end)
}

pub spec fn sixteenths(pixels: F64) -> Int { (pixels * 16.0).round_half_even().to_int() else 0 }

simd fn RoundedBox.paint_within(self, edit pixels: [u32], stride: Size, window: Sides<Pixel>) {
  proved require window.right <= stride
  proved require window.bottom == 0 or (window.bottom - 1) * stride + window.right <= pixels.size

  claim is_same_outside(pixels, old pixels, stride, @rect.visible(window))
  claim is_same_outside(pixels, old pixels, stride, @rect.own_pixels())

  figure = @figure()
  visible = grid.seen_part(grid.touched_pixels(figure.outer.edges), window) else return
  prove sides.holds(@rect.visible(window), visible)
  prove every at in 0..pixels.size {
    if is_within(at, stride, visible) { is_within(at, stride, @rect.own_pixels()) }
  }

  if not slices.paint(figure, edit pixels, stride, visible) {
    painter.paint(figure, edit pixels, stride, visible)
  }
}

// `area` is the painted area.
fn RoundedBox.paint_with_shadows(
  self,
  edit pixels: [u32],
  stride: Size,
  window: Sides<Int>,
  area: Sides<Int>,
) {
  proved require 0 <= window.top, 0 <= window.left, window.right <= stride
  proved require window.bottom == 0 or (window.bottom - 1) * stride + window.right <= pixels.size
  proved require area.right < spans.far, area.bottom < spans.far

  claim is_same_outside(pixels, old pixels, stride, window)
  claim is_same_outside(pixels, old pixels, stride, area)

  visible = sides.overlap(area, window) else return
  figure = @figure()
  var casts = @shadows.map(shadow => shadow.to_grid())
  casts.retain(cast => cast.may_show(figure.outer.edges, visible))

  clear = shadowed.clear_part(figure, casts, visible)
  if clear is some(part) { @paint_within(edit pixels, stride, grid.near_part(part)) }
  if clear != visible {
    shadowed.paint(figure, casts, edit pixels, stride, visible, clear)
  }
}

inline fn RoundedBox.figure(self) -> Figure {
  outer = Outline.new(@rect.to_grid(), @radii.to_grid())
  (widths, shows_background) = @fit_borders(outer)
  background = if shows_background { blending.from_color(@background) } else { 0 }
  underlay = if @background_edge is :outer { background } else { 0 }
  inks = @borders.sides().map(border => border.ink(underlay))
  Figure { outer, background, underlay, widths, inks }
}

fn Frame.window(self, clip: Clip?) -> Sides<Int> {
  area = clip else Clip { x: 0, y: 0, width: @width, height: @height }
  Sides {
    top: area.y.clamp(0, @height),
    right: (min(area.x, @width) + area.width).clamp(0, @width),
    bottom: (min(area.y, @height) + area.height).clamp(0, @height),
    left: area.x.clamp(0, @width),
  }
}

fn is_length(pixels: F64) -> Bool { 0.0 <= pixels <= F64(max_length) }

fn Radius.is_valid(self) -> Bool {
  0.0 <= @x <= F64.max_value() and 0.0 <= @y <= F64.max_value()
}

inline fn RoundedBox.check(self) {
  if not (is_length(@rect.x.abs()) and is_length(@rect.y.abs())) { fail InvalidBox.position }
  if not (is_length(@rect.width) and is_length(@rect.height)) { fail InvalidBox.size }
  for radius in [@radii.top_left, @radii.top_right, @radii.bottom_right, @radii.bottom_left] {
    if not radius.is_valid() { fail InvalidBox.radius }
  }

  for border in [@borders.top, @borders.right, @borders.bottom, @borders.left] {
    if not is_length(border.width) { fail InvalidBox.border_width }
  }

  if @shadows.size > max_shadows { fail InvalidBox.shadow_count }
  for shadow in @shadows {
    if not (is_length(shadow.offset_x.abs()) and is_length(shadow.offset_y.abs())) {
      fail InvalidBox.shadow_offset
    }

    if not is_length(shadow.spread.abs()) { fail InvalidBox.shadow_spread }
    if not (0.0 <= shadow.blur <= F64(max_blur)) { fail InvalidBox.shadow_blur }
  }
}

fn RoundedBox.touched_pixels(self) -> Sides<Int> {
  claim is_least_area(result, @rect.edges(), @shadows)
  claim result.right < spans.far and result.bottom < spans.far
  claim if every shadow in @shadows { shadow.is_inner } { result == @rect.own_pixels() }

  edges = @rect.to_grid()
  var area = grid.touched_pixels(edges)
  for at, shadow in @shadows {
    invariant is_least_area(area, @rect.edges(), @shadows[..at])

    if not shadow.is_inner and shadow.to_grid().touched_pixels(edges) is some(cast) {
      area = sides.hull(area, cast)
    }
  }

  area
}

// None of these four tests can be predicted, but their outcome can, so they share one branch.
fn Rect.misses(self, window: Sides<Pixel>) -> Bool {
  (@x >= F64(window.right))
    | (@x + @width <= F64(window.left))
    | (@y >= F64(window.bottom))
    | (@y + @height <= F64(window.top))
}

// The pixels of a window that a rectangle reaches into. Their edges cross if there are none.
spec fn Rect.visible(self, window: Sides<Pixel>) -> Sides<Pixel> {
  Sides {
    top: sixteenths(@y).floor_div(16).clamp(window.top, grid.last_pixel),
    right: (sixteenths(@x + @width) + 15).floor_div(16).clamp(0, window.right),
    bottom: (sixteenths(@y + @height) + 15).floor_div(16).clamp(0, window.bottom),
    left: sixteenths(@x).floor_div(16).clamp(window.left, grid.last_pixel),
  }
}

spec data Edges { top: Int, right: Int, bottom: Int, left: Int }

// Its edges in steps, as `to_grid` rounds them.
spec fn Rect.edges(self) -> Edges {
  (left, right) = rounded_pair(@x, @x + @width)
  (top, bottom) = rounded_pair(@y, @y + @height)
  Edges { top, right, bottom, left }
}

spec fn rounded_pair(start: F64, end: F64) -> (Int, Int) {
  (first, last, sum) = (sixteenths(start), sixteenths(end), start + end)
  if (sum - sum.round_half_even()).abs() > float_error { return (first, last) }
  (max(first, sixteenths(sum) - last), min(last, sixteenths(sum) - first))
}

// The pixels that those edges reach into.
spec fn Rect.own_pixels(self) -> Sides<Int> {
  Edges { top, right, bottom, left } = @edges()
  Sides {
    top: top.floor_div(16),
    right: (right + 15).floor_div(16),
    bottom: (bottom + 15).floor_div(16),
    left: left.floor_div(16),
  }
}

fn Rect.to_grid(self) -> Sides<Steps> {
  claim @edges()
    == Edges { top: result.top, right: result.right, bottom: result.bottom, left: result.left }

  (left, right) = opposite_edges(@x, @x + @width)
  (top, bottom) = opposite_edges(@y, @y + @height)
  Sides { top, right, bottom, left }
}

// Edges that mirror each other about a pixel's edge or center still do on the grid. A float's error
// can tip just one of them over a tie, and then the one that's further out moves in to match.
inline fn opposite_edges(start: F64, end: F64) -> (Steps, Steps) {
  (first, last, sum) = (grid.to_steps(start), grid.to_steps(end), start + end)
  if (sum - sum.round_half_even()).abs() > float_error { return (first, last) }
  (max(first, grid.to_steps(sum) - last), min(last, grid.to_steps(sum) - first))
}

fn Radii.to_grid(self) -> outline.Radii {
  var largest = F64(max_length)
  for radius in [@top_left, @top_right, @bottom_right, @bottom_left] {
    if radius.x > largest { largest = radius.x }
    if radius.y > largest { largest = radius.y }
  }

  // Radii that are too large for any box do the first part of their shrinking here.
  scale = F64(max_length) / largest
  Corners {
    top_left: @top_left.to_grid(scale),
    top_right: @top_right.to_grid(scale),
    bottom_right: @bottom_right.to_grid(scale),
    bottom_left: @bottom_left.to_grid(scale),
  }
}

inline fn Radius.to_grid(self, scale: F64) -> outline.Radius {
  outline.Radius { x: Length(grid.to_steps(@x * scale)), y: Length(grid.to_steps(@y * scale)) }
}

fn Borders.sides(self) -> Sides<Border> {
  Sides { top: @top, right: @right, bottom: @bottom, left: @left }
}

fn Border.ink(self, underlay: u32) -> Ink {
  Ink { color: blending.over(blending.from_color(@color), underlay), style: @style }
}

fn Shadow.to_grid(self) -> Cast {
  Cast {
    color: blending.from_color(@color),
    offset_x: grid.to_steps(@offset_x),
    offset_y: grid.to_steps(@offset_y),
    spread: grid.to_steps(@spread),
    blur: grid.to_steps(@blur),
    is_inner: @is_inner,
  }
}
