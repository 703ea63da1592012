// A plain painter, which asks of every sample in every pixel what color it is. It shares no code
// with the real one.

import boxpaint { RoundedBox }
import colors { Color }
import ./pictures { any_box, painted, size }

// Lengths are in 32nds of a pixel. Sides go clockwise from the top, and corners from the top left.
data Shape { edges: [Int; 4], radii: List<(Int, Int)> }

const top = 0
const right = 1
const bottom = 2
const left = 3

// The upright and the level side that meet in each corner.
const corner_sides = [(left, top), (right, top), (right, bottom), (left, bottom)]

fn sixteenths(pixels: F64) -> Int {
  (pixels * 16.0).round_half_even().to_int() else panic("not finite")
}

fn shape_of(box: RoundedBox) -> Shape {
  (rect, corners) = (box.rect, box.radii)
  edges = [rect.y, rect.x + rect.width, rect.y + rect.height, rect.x].map(sixteenths)
  (width, height) = (edges[right] - edges[left], edges[bottom] - edges[top])
  radii = [corners.top_left, corners.top_right, corners.bottom_right, corners.bottom_left].map(
    radius => (sixteenths(radius.x), sixteenths(radius.y))
  )

  crowded = [
    (width, radii[0].0 + radii[1].0),
    (height, radii[1].1 + radii[2].1),
    (width, radii[2].0 + radii[3].0),
    (height, radii[3].1 + radii[0].1),
  ].filter(((room, needed)) => needed > room)

  (part, whole) = crowded.min_by(((room, needed)) => F64(room) / F64(needed)) else (1, 1)
  Shape {
    edges: [2 * edges[0], 2 * edges[1], 2 * edges[2], 2 * edges[3]],
    radii: radii.map(((x, y)) => (2 * (x * part / whole), 2 * (y * part / whole))),
  }
}

// How far a point is inside each edge.
fn Shape.depths(self, x: Int, y: Int) -> [Int; 4] {
  [y - @edges[top], @edges[right] - x, @edges[bottom] - y, x - @edges[left]]
}

// Whether a point is inside the outline that's drawn `insets` in from the outer one.
fn Shape.encloses(self, depths: [Int; 4], insets: [Int]) -> Bool {
  for side in 0..4 {
    if depths[side] < insets[side] { return false }
  }

  for corner, (upright, level) in corner_sides {
    (radius_x, radius_y) = @radii[corner]
    (x, y) = (radius_x - depths[upright], radius_y - depths[level])
    if x <= 0 or y <= 0 { continue }
    (a, b) = (i128(radius_x - insets[upright]), i128(radius_y - insets[level]))
    if b * b * x * x + a * a * y * y > a * a * b * b { return false }
  }

  true
}

fn times(a: Int, b: Int) -> Int { (a * b + 127) / 255 }

// Channels go from the lowest byte of a pixel, so alpha is last.
fn premultiplied(color: Color) -> List<Int> {
  [color.blue(), color.green(), color.red(), 255].map(channel => times(channel, color.alpha()))
}

fn over(source: [Int], backdrop: [Int]) -> List<Int> {
  List.filled_by(4, i => source[i] + times(backdrop[i], 255 - source[3]))
}

fn plain_pixel(box: RoundedBox, shape: Shape, column: Int, row: Int, backdrop: u32) -> u32 {
  var covered = 0
  for y in 32 * row + 1..32 * row + 32 by 2 {
    for x in 32 * column + 1..32 * column + 32 by 2 {
      if shape.encloses(shape.depths(x, y), [0, 0, 0, 0]) { covered += 2 }
    }
  }

  source = premultiplied(box.background).map(channel => (channel * covered + 256) / 512)
  blended = over(source, backdrop.le_bytes().map(byte => Int(byte)))
  blended.map(channel => u8(channel)).load_le32(0)
}

pub fn plainly_painted(box: RoundedBox, backdrop: u32) -> List<u32> {
  shape = shape_of(box)
  List.filled_by(size * size, at => plain_pixel(box, shape, at % size, at / size, backdrop))
}

test "every pixel is what the plain painter makes it" (seed: u64, backdrop: u32) {
  box = any_box(seed)
  expect painted(box, backdrop) == plainly_painted(box, backdrop)
}
