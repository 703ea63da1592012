// The alphas of a blurred shape. It sweeps from the top row down, and from left to right in each
// row, so that a pixel only looks at the part of the shape's edge that's near it.
//
// Seen from a pixel, each vertex of the shape has a level across and a level down. Those make a
// polygon in a square, and the share of the square that it covers is the pixel's alpha. Its area is
// the sum, over the vertices, of the level across times the difference of the two neighbors' levels
// down. That sum is in integers, so it's exactly the same for a mirror image or a quarter turn, and
// vertices that are in line with their neighbors, as all those out of reach are, add nothing.

import ./blocks { block_width }
import ./contour
import ./gaussian { Level, full_level, ticks_per_pixel }
import ./grid { BlurSize, Distance }
import ./shape { Shape }
import ./sides { Sides }
import ./spans { far }

// A vertex's levels along one axis. They're 0 before `first` and full from `end`. Those between are
// stored from `at`, with a block to spare on each side.
data Ramp { first: Distance, end: Distance, at: Size }

// It counts in the rows `top..bottom`.
data Vertex { x: Int, across: Ramp, previous: Ramp, next: Ramp, top: Distance, bottom: Distance }

// A vertex in the current row.
data Term { across: Ramp, weight: i32 }

pub type Blur {
  levels: List<Level>,

  // The vertices that are further down, with the highest last, and the current row's from the left.
  waiting: List<Vertex>,
  active: List<Vertex> = [],
  terms: List<Term> = [],

  // How many of the terms are full in the current column, and their sum.
  passed: Size = 0,
  settled: i32 = 0,
}

// It's only right within `window`, which is in pixels.
pub fn Blur.new(shape: Shape, blur: BlurSize, window: Sides<Int>) -> Blur {
  points = contour.of(shape, blur, window)
  var levels = List<Level>(), waiting = List<Vertex>()
  downs = points.map(point => add_ramp(edit levels, blur, point.y, window.top, window.bottom))
  for at, point in points {
    (previous, next) = (downs[(at + points.size - 1) % points.size], downs[(at + 1) % points.size])
    (top, bottom) = (min(previous.first, next.first), max(previous.end, next.end))
    if top == bottom { continue }
    across = add_ramp(edit levels, blur, point.x, window.left, window.right)
    waiting.push(Vertex { x: point.x, across, previous, next, top, bottom })
  }

  waiting.sort_by_int(vertex => -vertex.top)
  Blur { levels, waiting }
}

// Works out the levels that an edge gives the pixels from `low` up to `high`.
fn add_ramp(
  edit levels: List<Level>,
  blur: BlurSize,
  edge: Int,
  low: Distance,
  high: Distance,
) -> Ramp {
  first = (edge - gaussian.reach(blur)).floor_div(ticks_per_pixel).clamp(low, high)
  end = (edge + gaussian.reach(blur)).ceil_div(ticks_per_pixel).clamp(low, high)
  levels.grow_by(block_width, 0)
  at = levels.size
  gaussian.add_levels(edit levels, blur, first * ticks_per_pixel - edge, end - first)
  levels.grow_by(block_width, full_level)
  Ramp { first, end, at }
}

inline fn Ramp.level(self, levels: [Level], pixel: Distance) -> Level {
  levels[@at + (pixel - @first).clamp(-1, @end - @first)]
}

inline fn Ramp.next_change(self, pixel: Distance) -> Int {
  if pixel >= @end { far } else { max(@first, pixel + 1) }
}

// Moves down to a row, and returns the next row that may have different alphas.
pub fn Blur.move_to_row(edit self, row: Distance) -> Int {
  claim if row < far { result > row }

  @active.retain(vertex => vertex.bottom > row)
  kept = @active.size
  while next_top(@waiting) <= row and @waiting.pop() is some(vertex) { @active.push(vertex) }
  if @active.size > kept { @active.sort_by(vertex => vertex.x) }

  @terms.clear()
  @passed = 0
  @settled = 0
  var next_row = next_top(@waiting)
  for vertex in @active {
    weight = vertex.next.level(@levels, row) - vertex.previous.level(@levels, row)
    if weight != 0 { @terms.push(Term { across: vertex.across, weight }) }
    next_row = min(next_row, min(vertex.previous.next_change(row), vertex.next.next_change(row)))
  }

  next_row
}

fn next_top(waiting: [Vertex]) -> Int { waiting.last()?.top else far }

// Moves right to a column, and returns the end of the run that starts there. A run is all of one
// alpha, or else no longer than a block.
pub inline fn Blur.move_to_column(edit self, column: Distance) -> Int {
  while @passed < @terms.size and @terms[@passed].across.end <= column {
    @settled += @terms[@passed].weight * full_level
    @passed += 1
  }

  max(@terms.get(@passed)?.across.first else far, column + block_width)
}

// Returns the alphas of the block that starts in the current column.
pub inline fn Blur.alphas(self, column: Distance) -> [u8; block_width] {
  var sums = [@settled; block_width]
  for term in @terms[@passed..] {
    if term.across.first >= column + block_width { break }
    levels = @levels[term.across.at + column - term.across.first..][..block_width]

    // The weights come to at most four full levels, so these never wrap.
    for k in 0..block_width { sums[k] = sums[k] +% term.weight *% levels[k] }
  }

  // A sum is twice the area. The chords of a sliver may cross, and make that a little negative.
  var alphas = [u8(0); block_width]
  for k in 0..block_width {
    area = sums[k].clamp(0, 2 * full_level * full_level) / (2 * full_level)
    alphas[k] = u8((area * 255 + full_level / 2) / full_level)
  }

  alphas
}
