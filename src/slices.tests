// The slices have to give just the pixels of the general painter.

import random { Rng }
import ./grid { steps_per_pixel }
import ./outline { Outline, Radius }
import ./painter
import ./ring { Ink, Style }

// A box, and the part of a canvas that it's painted in.
data Scene { figure: Figure, stride: Size, height: Size, window: Sides<Int> }

// Returns a length in steps. It's often whole pixels, since that's where ties and symmetry happen.
fn any_length(edit rng: Rng, pixels: Int, unit: Int) -> Int {
  rng.below(pixels * steps_per_pixel / unit + 1) * unit
}

fn any_distance(edit rng: Rng) -> Int { rng.below(1 << rng.below(27)) }

fn any_radius(edit rng: Rng, pixels: Int, unit: Int) -> Radius {
  x = any_length(edit rng, pixels, unit)
  Radius { x, y: if rng.chance(0.5) { x } else { any_length(edit rng, pixels, unit) } }
}

fn any_pixel(edit rng: Rng) -> u32 {
  alpha = [255, 255, rng.below(256), 0][rng.below(4)]
  var pixel = alpha
  for _ in 0..3 { pixel = pixel * 256 + rng.below(alpha + 1) }
  u32(pixel)
}

fn any_ink(edit rng: Rng) -> Ink {
  Ink { color: any_pixel(edit rng), style: Style.all[rng.below(4)] }
}

// Returns four values, which are all alike, alike in opposite pairs or all different.
fn any_four<T: Copy + Owned>(edit rng: Rng, draw: fn(edit Rng) -> T) -> [T; 4] {
  (a, b, c, d) = (draw(edit rng), draw(edit rng), draw(edit rng), draw(edit rng))
  [[a, a, a, a], [a, a, a, a], [a, b, a, b], [a, b, c, d]][rng.below(4)]
}

fn sides_of<T: Copy + Owned>(values: [T; 4]) -> Sides<T> {
  Sides { top: values[0], right: values[1], bottom: values[2], left: values[3] }
}

fn any_figure(edit rng: Rng, size: Int) -> Figure {
  unit = [16, 16, 8, 1][rng.below(4)]
  (left, top) = (any_length(edit rng, 8, unit) - 32, any_length(edit rng, 8, unit) - 32)
  (width, height) = (any_length(edit rng, size, unit), any_length(edit rng, size, unit))
  largest = [0, 4, 12, size / 4, size][rng.below(5)]
  radii = any_four(edit rng, (edit r) => any_radius(edit r, largest, unit))
  outer = Outline.new(
    Sides { top, right: left + width, bottom: top + height, left },
    Corners {
      top_left: radii[0],
      top_right: radii[1],
      bottom_right: radii[2],
      bottom_left: radii[3],
    },
  )

  widest = [1, 2, 4, size / 8][rng.below(4)]
  Figure {
    outer,
    background: any_pixel(edit rng),
    widths: outer.fit_widths(
      sides_of(any_four(edit rng, (edit r) => any_length(edit r, widest, unit)))
    ),
    inks: sides_of(any_four(edit rng, any_ink)),
  }
}

fn any_scene(seed: u64, size: Int) -> Scene {
  var rng = random.new(seed)
  var figure = any_figure(edit rng, size)
  touched = grid.touched_pixels(figure.outer.edges)
  (width, height) = (max(touched.right, 1), max(touched.bottom, 1))

  // Some of its sides may be far out of sight.
  edit edges = figure.outer.edges
  if rng.chance(0.1) { edges.top -= any_distance(edit rng) }
  if rng.chance(0.1) { edges.right += any_distance(edit rng) }
  if rng.chance(0.1) { edges.bottom += any_distance(edit rng) }
  if rng.chance(0.1) { edges.left -= any_distance(edit rng) }

  var window = Sides { top: 0, right: width, bottom: height, left: 0 }
  if rng.chance(0.3) { window.top = rng.below(height) }
  if rng.chance(0.3) { window.left = rng.below(width) }
  if rng.chance(0.3) { window.bottom -= rng.below(height - window.top) }
  if rng.chance(0.3) { window.right -= rng.below(width - window.left) }
  Scene { figure, stride: window.right + rng.below(3), height: window.bottom, window }
}

// Returns whether the slices took the box.
fn Scene.expect_alike(self) -> Bool {
  visible = sides.overlap(@window, grid.touched_pixels(@figure.outer.edges)) else return false
  backdrop = List.filled_by(@stride * @height, at => u32(at) *% 0x9e37_79b1)
  var fast = copy backdrop, plain = copy backdrop
  is_painted = paint(@figure, edit fast, @stride, visible)
  if is_painted { painter.paint(@figure, edit plain, @stride, visible) }
  expect fast == plain
  is_painted
}

test "a small box gets the general painter's pixels" (seed: u64) {
  _ = any_scene(seed, each(20, 64)).expect_alike()
}

test "so does one with corners up to the largest that the slices take" {
  for seed in 0..20 { _ = any_scene(u64(seed), 300).expect_alike() }
}

test "so does one that's large enough to be shared among the cores" {
  set_time_limit(120s)
  var scene = any_scene(each(u64(1), 2, 3), 20)
  (width, height) = each((600, 501), (13, 24_001))
  scene.figure.outer.edges.right += width * steps_per_pixel
  scene.figure.outer.edges.bottom += height * steps_per_pixel
  window = Sides { top: 1, right: width + 20, bottom: height + 20, left: 0 }
  expect Scene { ..scene, stride: window.right + 1, height: window.bottom, window }.expect_alike()
}

test "a sample that two dots touch at is counted once" {
  (radius, ink) = (Radius { x: 12, y: 12 }, Ink { color: 0xffff_ffff, style: :dotted })
  radii = Corners { top_left: radius, top_right: radius, bottom_right: radius, bottom_left: radius }
  figure = Figure {
    outer: Outline.new(Sides { top: -2, right: 111, bottom: 429, left: 80 }, radii),
    background: 0xff00_0000,
    widths: sides_of([14; 4]),
    inks: sides_of([ink; 4]),
  }

  window = Sides { top: 0, right: 9, bottom: 28, left: 0 }
  _ = Scene { figure, stride: 9, height: 28, window }.expect_alike()
}

test "most boxes are ordinary" {
  expect List.filled_by(200, seed => any_scene(u64(seed), 64).expect_alike()).count(it => it) > 140
}
