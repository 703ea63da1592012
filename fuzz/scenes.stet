// Generated boxes on the grid, on which to compare the two painters.

import random { Rng }
import /src/figure { Figure, Ink, Style }
import /src/grid { Length, Pixel, Steps, steps_per_pixel }
import /src/outline { Outline, Radius }
import /src/painter
import /src/sides { Corners, Sides }
import /src/slices

// A box as a caller would give it, in steps. Lists of four go clockwise from the top or top left.
pub data Sketch {
  edges: Sides<Steps>,
  radii: [Radius; 4],
  widths: [Int; 4],
  background: u32,
  inks: [Ink; 4],
}

pub fn Sketch.figure(self) -> Figure {
  outer = Outline.new(@edges, Corners {
    top_left: @radii[0],
    top_right: @radii[1],
    bottom_right: @radii[2],
    bottom_left: @radii[3],
  })

  widths = outer.fit_widths(sides_of(@widths).map(width => Length(width)))
  Figure { outer, background: @background, underlay: @background, widths, inks: sides_of(@inks) }
}

// A box, and the part of a canvas that it's painted in.
pub data Scene { figure: Figure, stride: Size, window: Sides<Pixel> } where window.right <= stride

// `:declined` means that the slices left the box to the general painter, and changed nothing.
pub type Verdict = alike | declined | different

// It's painted as it is, and again with nothing under its borders.
pub fn Scene.compare(self) -> Verdict {
  verdict = @compare_once()
  stopped = Scene { ..self, figure: Figure { ..@figure, underlay: 0 } }
  if stopped.compare_once() == verdict { verdict } else { :different }
}

fn Scene.compare_once(self) -> Verdict {
  visible = grid.seen_part(grid.touched_pixels(@figure.outer.edges), @window) else return :declined

  // The canvas ends with the window's last pixel, so that a block can reach past it.
  size = (@window.bottom - 1) * @stride + @window.right
  var sliced = List.filled_by(size, at => u32(at) *% 0x9e37_79b1), general = copy sliced
  is_painted = slices.paint(@figure, edit sliced, @stride, visible)
  if is_painted { painter.paint(@figure, edit general, @stride, visible) }
  if sliced != general { :different } else if is_painted { :alike } else { :declined }
}

// Returns a length in steps. It's often whole pixels, since that's where ties and symmetry happen.
fn any_length(edit rng: Rng, pixels: Int, unit: Int) -> Int {
  rng.below(pixels * steps_per_pixel / unit + 1) * unit
}

fn any_distance(edit rng: Rng) -> Int { rng.below(1 << rng.below(27)) }

fn any_radius(edit rng: Rng, pixels: Int, unit: Int) -> Radius {
  x = any_length(edit rng, pixels, unit)
  Radius { x, y: if rng.chance(0.5) { x } else { any_length(edit rng, pixels, unit) } }
}

fn any_pixel(edit rng: Rng) -> u32 {
  alpha = [255, 255, rng.below(256), 0][rng.below(4)]
  var pixel = alpha
  for _ in 0..3 { pixel = pixel * 256 + rng.below(alpha + 1) }
  u32(pixel)
}

fn any_ink(edit rng: Rng) -> Ink {
  Ink { color: any_pixel(edit rng), style: Style.all[rng.below(4)] }
}

// Returns four values, which are all alike, alike in opposite pairs or all different.
fn any_four<T: Copy + Owned>(edit rng: Rng, draw: fn(edit Rng) -> T) -> [T; 4] {
  (a, b, c, d) = (draw(edit rng), draw(edit rng), draw(edit rng), draw(edit rng))
  [[a, a, a, a], [a, a, a, a], [a, b, a, b], [a, b, c, d]][rng.below(4)]
}

pub fn sides_of<T: Copy + Owned>(values: [T; 4]) -> Sides<T> {
  Sides { top: values[0], right: values[1], bottom: values[2], left: values[3] }
}

pub fn any_sketch(edit rng: Rng, size: Int) -> Sketch {
  unit = [16, 16, 8, 1][rng.below(4)]
  (left, top) = (any_length(edit rng, 8, unit) - 32, any_length(edit rng, 8, unit) - 32)
  (width, height) = (any_length(edit rng, size, unit), any_length(edit rng, size, unit))
  largest = [0, 4, 12, size / 4, size][rng.below(5)]
  radii = any_four(edit rng, (edit r) => any_radius(edit r, largest, unit))
  widest = [1, 2, 4, size / 8][rng.below(4)]
  Sketch {
    edges: Sides { top, right: left + width, bottom: top + height, left },
    radii,
    background: any_pixel(edit rng),
    widths: any_four(edit rng, (edit r) => any_length(edit r, widest, unit)),
    inks: any_four(edit rng, any_ink),
  }
}

pub fn any_scene(seed: u64, size: Int) -> Scene {
  var rng = random.new(seed)
  sketch = any_sketch(edit rng, size)
  staged(edit rng, sketch)
}

fn staged(edit rng: Rng, sketch: Sketch) -> Scene {
  touched = grid.touched_pixels(sketch.edges)
  (width, height) = (max(touched.right, 1), max(touched.bottom, 1))

  // Some of its sides may be far out of sight.
  fitted = sketch.figure()
  var edges = sketch.edges
  if rng.chance(0.1) { edges.top -= any_distance(edit rng) }
  if rng.chance(0.1) { edges.right += any_distance(edit rng) }
  if rng.chance(0.1) { edges.bottom += any_distance(edit rng) }
  if rng.chance(0.1) { edges.left -= any_distance(edit rng) }

  var window: Sides<Pixel> = Sides { top: 0, right: width, bottom: height, left: 0 }
  if rng.chance(0.3) { window.top = rng.below(height) }
  if rng.chance(0.3) { window.left = rng.below(width) }
  if rng.chance(0.3) { window.bottom -= rng.below(height - window.top) }
  if rng.chance(0.3) { window.right -= rng.below(width - window.left) }
  figure = Figure { ..fitted, outer: Outline.new(edges, fitted.outer.radii) }
  Scene { figure, stride: window.right + rng.below(3), window }
}

// Returns a scene whose lengths are at a tie, or at a limit of the slices, or a step to either
// side.
pub fn tight_scene(seed: u64) -> Scene {
  var rng = random.new(seed)
  scale = Scale.all[rng.weighted([12.0, 6.0, 1.0]) else panic("no weights")]
  widths = any_four(edit rng, (edit r) => near(edit r, scale.widths))
  radii = any_four(edit rng, (edit r) => tight_radius(edit r, scale, widths))
  [top, right, bottom, left] = widths
  (x, end_x) =
    tight_extent(edit rng, radii.map(radius => radius.x), [left, right, right, left], top)
  (y, end_y) =
    tight_extent(edit rng, radii.map(radius => radius.y), [top, top, bottom, bottom], left)
  sketch = Sketch {
    edges: Sides { top: y, right: end_x, bottom: end_y, left: x },
    radii,
    widths,
    background: any_pixel(edit rng),
    inks: any_four(edit rng, any_ink),
  }

  staged(edit rng, sketch)
}

// Lengths in steps at which something changes. A double border's lines become whole at 48, a block
// is 128 wide, and the slices stop at borders of 512 and corners of 1280. Dots with a radius of 5,
// 13, 25, 65 or 325 have samples exactly on their rims.
table Scale | widths: [Int; 6]            | radii: [Int; 6] {
  tiny      | [0, 2, 5, 10, 13, 16]       | [0, 4, 8, 12, 16, 32]
  usual     | [0, 16, 25, 48, 65, 128]    | [0, 40, 112, 128, 240, 256]
  largest   | [0, 16, 256, 325, 511, 512] | [0, 512, 1024, 1279, 1280, 1280]
}

fn near(edit rng: Rng, lengths: [Int]) -> Int {
  max(lengths[rng.below(lengths.size)] + [0, 0, 0, -1, 1][rng.below(5)], 0)
}

// A bend vanishes when its radius is half a border's width, and an inner curve when it's all of it.
fn tight_radius(edit rng: Rng, scale: Scale, widths: [Int; 4]) -> Radius {
  width = widths[rng.below(4)]
  lengths = if rng.chance(0.5) { scale.radii } else { [width / 2, width, width, 2 * width, 0, 1] }
  x = near(edit rng, lengths)
  Radius { x, y: if rng.chance(0.5) { x } else { near(edit rng, lengths) } }
}

// Returns two opposite edges, between which two corners or two borders just meet, or leave room for
// just so many pixels, blocks or marks. There's a radius and a border's width for each corner.
fn tight_extent(edit rng: Rng, radii: [Int], widths: [Int; 4], mark_width: Int) -> (Int, Int) {
  (first, second) = (rng.below(4), rng.below(4))
  taken = if rng.chance(0.8) {
    max(radii[first], widths[first]) + max(radii[second], widths[second])
  } else {
    widths[0] + widths[2]
  }

  unit = [0, 1, 16, 128, mark_width, 5 * mark_width / 2][rng.below(6)]
  size = near(edit rng, [taken + min(unit * rng.below(9), 1100)])

  // It may start on a pixel's edge, or end on one, or be symmetric about one or about a center.
  start = [0, -size, -size / 2, 8 - size / 2, rng.below(16)][rng.below(5)].floor_mod(16)
    + 16 * rng.below(3)
  (start, start + size)
}

// A white border on black, with the same radius and width all around.
pub fn uniform(edges: Sides<Steps>, radius: Int, width: Int, style: Style) -> Scene {
  sketch = Sketch {
    edges,
    radii: [Radius { x: radius, y: radius }; 4],
    widths: [width; 4],
    background: 0xff00_0000,
    inks: [Ink { color: 0xffff_ffff, style }; 4],
  }

  (right, bottom) = (grid.pixel_from(edges.right) + 2, grid.pixel_from(edges.bottom) + 1)
  Scene { figure: sketch.figure(), stride: right, window: Sides { top: 0, right, bottom, left: 0 } }
}

// Marks touch and overlap in a box that's barely wider than its corners. These are all such boxes
// with a border and a radius of up to two pixels, in a few lengths.
pub const cramped_count = 32 * 33 * 24 * 2 * 2 * 4

pub fn cramped_scene(index: Int) -> Scene {
  var rest = index
  width = 1 + take_digit(edit rest, 32)
  radius = take_digit(edit rest, 33)
  across = 2 * max(width, radius) + take_digit(edit rest, 24)
  style: Style = if take_digit(edit rest, 2) == 0 { :dotted } else { :dashed }
  is_upright = take_digit(edit rest, 2) == 0
  along = across + [0, 17, 62, 155][rest]

  // Its middle is on a pixel's edge, since the slices decline two borders that share a pixel.
  (x, y) = if is_upright { (across, along) } else { (along, across) }
  (left, top) = ((-x / 2).floor_mod(16), (-y / 2).floor_mod(16))
  uniform(Sides { top, right: left + x, bottom: top + y, left }, radius, width, style)
}

fn take_digit(edit number: Int, base: Int) -> Int {
  digit = number % base
  number /= base
  digit
}
