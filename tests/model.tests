// A plain painter, which asks of every sample in every pixel what color it is. It shares no code
// with the real one. It doesn't know where dots and dashes go, which styles.tests covers.

import boxpaint { Border, RoundedBox }
import colors { Color }
import random
import ./pictures { any_box, painted, sizes, small }

// Lengths are in 32nds of a pixel. Sides go clockwise from the top, and corners from the top left.
data Shape { edges: [Int; 4], radii: List<(Int, Int)>, widths: List<Int> }

const top = 0
const right = 1
const bottom = 2
const left = 3

// The upright and the level side that meet in each corner.
const corner_sides = [(left, top), (right, top), (right, bottom), (left, bottom)]

fn sixteenths(pixels: F64) -> Int {
  (pixels * 16.0).round_half_even().to_int() else panic("not finite")
}

fn borders_of(box: RoundedBox) -> [Border; 4] {
  [box.borders.top, box.borders.right, box.borders.bottom, box.borders.left]
}

fn shape_of(box: RoundedBox) -> Shape {
  (rect, corners) = (box.rect, box.radii)
  edges = [rect.y, rect.x + rect.width, rect.y + rect.height, rect.x].map(sixteenths)
  (width, height) = (edges[right] - edges[left], edges[bottom] - edges[top])
  radii = [corners.top_left, corners.top_right, corners.bottom_right, corners.bottom_left].map(
    radius => (sixteenths(radius.x), sixteenths(radius.y))
  )

  crowded = [
    (width, radii[0].0 + radii[1].0),
    (height, radii[1].1 + radii[2].1),
    (width, radii[2].0 + radii[3].0),
    (height, radii[3].1 + radii[0].1),
  ].filter(((room, needed)) => needed > room)

  (part, whole) = crowded.min_by(((room, needed)) => F64(room) / F64(needed)) else (1, 1)
  var widths = borders_of(box).map(border => sixteenths(border.width))
  for (near, far) in [(left, right), (top, bottom)] {
    (room, needed) = (edges[far] - edges[near], widths[near] + widths[far])
    if needed <= room { continue }
    meeting = sixteenths((F64(edges[near]) + F64(room * widths[near]) / F64(needed)) / 16.0)
    widths[near] = meeting - edges[near]
    widths[far] = edges[far] - meeting
  }

  Shape {
    widths: widths.map(steps => 2 * steps),
    edges: [2 * edges[0], 2 * edges[1], 2 * edges[2], 2 * edges[3]],
    radii: radii.map(((x, y)) => (2 * (x * part / whole), 2 * (y * part / whole))),
  }
}

// How far a point is inside each edge.
fn Shape.depths(self, x: Int, y: Int) -> [Int; 4] {
  [y - @edges[top], @edges[right] - x, @edges[bottom] - y, x - @edges[left]]
}

// Whether a point is inside the outline that's drawn `insets` in from the outer one.
fn Shape.encloses(self, depths: [Int; 4], insets: [Int]) -> Bool {
  for side in 0..4 {
    if depths[side] < insets[side] { return false }
  }

  for corner, (upright, level) in corner_sides {
    (radius_x, radius_y) = @radii[corner]
    (x, y) = (radius_x - depths[upright], radius_y - depths[level])
    if x <= 0 or y <= 0 { continue }
    (a, b) = (i128(radius_x - insets[upright]), i128(radius_y - insets[level]))
    if b * b * x * x + a * a * y * y > a * a * b * b { return false }
  }

  true
}

// How far a point is from leaving a corner's rectangle, across and down.
fn Shape.room_in(self, corner: Int, depths: [Int; 4]) -> (Int, Int)? {
  (upright, level) = corner_sides[corner]
  (across, down) =
    (@room(upright, @radii[corner].0, depths), @room(level, @radii[corner].1, depths))
  if across > 0 and down > 0 { (across, down) } else { none }
}

fn Shape.room(self, side: Int, radius: Int, depths: [Int; 4]) -> Int {
  opposite = (side + 2) % 4
  min(max(radius, @widths[side]) - depths[side], depths[opposite] - @widths[opposite])
}

// Returns the side that a point of the border belongs to. A tie is settled by moving the point
// slightly to the left (-1) or the right (1).
fn Shape.owner(self, depths: [Int; 4], nudge: Int) -> Int {
  for corner, (upright, level) in corner_sides {
    (across, down) = @room_in(corner, depths) else continue
    deeper = if upright == left { nudge } else { -nudge }
    if @room_in((corner + 2) % 4, depths) is some((other_across, other_down)) {
      if (across * down, -deeper) < (other_across * other_down, 0) { continue }
    }

    // It goes to the side that it's nearer to, in proportion to their widths.
    is_upright = (depths[upright] * @widths[level], deeper) < (depths[level] * @widths[upright], 0)
    return if is_upright { upright } else { level }
  }

  [top, right, bottom, left].find_where(side => depths[side] < @widths[side]) else panic("a gap")
}

// The width of each line of a double border.
fn third(width: Int) -> Int {
  if width >= 96 { (width + 32) / 96 * 32 } else { (width + 2) / 6 * 2 }
}

fn Shape.is_between_lines(self, depths: [Int; 4]) -> Bool {
  @encloses(depths, @widths.map(third))
    and not @encloses(depths, @widths.map(width => width - third(width)))
}

fn times(a: Int, b: Int) -> Int { (a * b + 127) / 255 }

// Channels go from the lowest byte of a pixel, so alpha is last.
fn premultiplied(color: Color) -> List<Int> {
  [color.blue(), color.green(), color.red(), 255].map(channel => times(channel, color.alpha()))
}

fn over(source: [Int], backdrop: [Int]) -> List<Int> {
  List.filled_by(4, i => source[i] + times(backdrop[i], 255 - source[3]))
}

fn has_ink(box: RoundedBox, shape: Shape, side: Int, x: Int, y: Int) -> Bool {
  match borders_of(box)[side].style {
    :solid => true
    :double => not shape.is_between_lines(shape.depths(x, y))
    :dotted | :dashed => panic("the plain painter only draws unbroken lines")
  }
}

fn plain_pixel(box: RoundedBox, shape: Shape, column: Int, row: Int, backdrop: u32) -> u32 {
  background = premultiplied(box.background)
  inks = borders_of(box).map(border => over(premultiplied(border.color), background))
  var sums = [0; 4]
  for y in 32 * row + 1..32 * row + 32 by 2 {
    for x in 32 * column + 1..32 * column + 32 by 2 {
      depths = shape.depths(x, y)
      if not shape.encloses(depths, [0, 0, 0, 0]) { continue }
      is_fill = shape.encloses(depths, shape.widths)
      for nudge in [-1, 1] {
        owner = if is_fill { none } else { some(shape.owner(depths, nudge)) }
        color = if owner is some(side) and has_ink(box, shape, side, x, y) {
          inks[side]
        } else {
          background
        }

        for i in 0..4 { sums[i] += color[i] }
      }
    }
  }

  source = sums.map(sum => (sum + 256) / 512)
  blended = over(source, backdrop.le_bytes().map(byte => Int(byte)))
  blended.map(channel => u8(channel)).load_le32(0)
}

// Returns every pixel of a small picture. Of a larger one it returns a few at random, and more from
// where the color changes.
fn pixels_to_check(pixels: [u32], size: Size, seed: u64) -> List<Int> {
  all = List.filled_by(pixels.size, at => at)
  if size == small { return all }

  var rng = random.new(~seed)
  edges = all[size..].filter(at => pixels[at] != pixels[at - 1] or pixels[at] != pixels[at - size])
  rng.sample(all, 32) + rng.sample(edges, min(edges.size, 96))
}

test "every pixel is what the plain painter makes it" (seed: u64, backdrop: u32) {
  set_time_limit(120s)
  size = each(sizes)
  box = any_box(seed, size, [:solid, :double])
  (pixels, shape) = (painted(box, size, backdrop), shape_of(box))
  for at in pixels_to_check(pixels, size, seed) {
    expect pixels[at] == plain_pixel(box, shape, at % size, at / size, backdrop)
  }
}
