// A box's picture with its middle rows and columns squeezed out, and how it's stretched back.

import ./axis { Axis, whole_blocks }
import ./blocks { Block, Offset, block_width }
import ./bounds { fits, is_in_frame, is_same_outside }
import ./grid { Distance, Line, Pixel }
import ./layout { Layout }
import ./pixels
import ./shading { Shader }
import ./sides { Sides }

// How many rows ahead the canvas is fetched.
const rows_ahead = 2

// A box's middle rows are shared among the cores once they have this many pixels, which is a
// megabyte. With fewer, handing them over and fetching them back costs more than it saves.
const least_shared = 1 << 18

// With more bands than cores, a core that's slow to wake holds nothing up.
const bands = 8

// It has the layout's shaded rows, and in each of them the head's columns and then the tail's.
pub type Picture { stride: Size, sources: List<u32> }

pub spec fn Picture.suits(self, layout: Layout) -> Bool {
  @has_columns(layout.columns) and @sources.size == @stride * layout.shaded_height()
}

spec fn Picture.has_columns(self, columns: Axis) -> Bool {
  columns.is_in_blocks() and @stride == whole_blocks(columns.head) + columns.tail
}

// Whether it has a row for each of these, and the canvas has room for them.
spec fn Picture.can_paint(self, rows: Rows, columns: Axis, canvas_size: Int) -> Bool {
  rows.are_visible(canvas_size)
    and @has_columns(columns)
    and rows.width == columns.size()
    and (rows.count == 0
      or @has_row(rows.source) and @has_row(rows.source + (rows.count - 1) * rows.step))
}

spec fn Picture.has_row(self, row: Int) -> Bool {
  0 <= row and (row + 1) * @stride <= @sources.size
}

proof fn has_rows_between(picture: Picture, rows: Rows, y: Int) {
  require 0 <= y < rows.count, picture.has_row(rows.source)
  require picture.has_row(rows.source + (rows.count - 1) * rows.step)

  spec row = rows.source + y * rows.step
  claim 0 <= row * picture.stride and row * picture.stride + picture.stride <= picture.sources.size
}

type Step = Int where -1 <= it <= 1

// Some rows of the canvas, and what's painted in them.
data Rows {
  top: Pixel,
  left: Pixel,
  count: Pixel,
  width: Pixel,
  stride: Size,

  // How many more of the box's rows follow the last.
  below: Pixel,

  // The picture's row for the first of them. Each later one's is `step` on from the last.
  source: Line,
  step: Step,

  // The first and the end of those whose middle columns are filled, counting from 0.
  filled: (Int, Int),

  // The pixels that may be changed.
  visible: ProofOnly<Sides<Pixel>>,
}

// Whether these rows are among the visible ones, and just as wide.
spec fn Rows.are_visible(self, canvas_size: Int) -> Bool {
  area: Sides<Pixel> = @visible
  fits(area, @stride, canvas_size)
    and area.top <= @top
    and @top + @count <= area.bottom
    and area.left == @left
    and area.right == @left + @width
}

pub inline fn Picture.new(layout: Layout) -> Picture {
  claim result.suits(layout)

  stride = whole_blocks(layout.columns.head) + layout.columns.tail
  Picture { stride, sources: List.filled(stride * layout.shaded_height(), u32(0)) }
}

// Stores the strip that starts in the column `at`, and its mirror image if it has one.
pub inline fn Picture.take_strip(edit self, edit shader: Shader, at: Size, columns: Axis) {
  claim @stride == old @stride and @sources.size == (old @sources).size

  (stride, width) = (@stride, columns.head + columns.tail)
  edit sources = @sources[..]
  if columns.is_mirrored {
    twin = width - at - block_width
    shader.finish((row, block) => {
      blocks.store(edit sources, row * stride + at, block)
      blocks.store(edit sources, row * stride + twin, blocks.reversed(block))
    })
  } else {
    shader.finish((row, block) => blocks.store(edit sources, row * stride + at, block))
  }
}

// Clears the dotted and dashed borders out of the middle row, and returns the pixels inside them.
pub fn Picture.clear_straights(
  edit self,
  layout: Layout,
  visible: Sides<Pixel>,
) -> Sides<Distance> {
  proved require @suits(layout), visible == layout.visible()

  claim never panics
  claim @stride == old @stride and @sources.size == (old @sources).size

  var unmarked: Sides<Distance> = visible.map(pixel => Distance(pixel))
  for pattern in layout.patterns {
    match pattern.track.side {
      :top => unmarked.top = layout.fill.top
      :right => unmarked.right = layout.fill.right.clamp(visible.left, visible.right)
      :bottom => unmarked.bottom = layout.fill.bottom
      :left => unmarked.left = layout.fill.left.clamp(visible.left, visible.right)
    }
  }

  if layout.rows.middle > 0 {
    edit row = @sources[layout.rows.head * @stride..][..layout.columns.head + layout.columns.tail]
    row[..unmarked.left - visible.left].fill(0)
    row.last_items(visible.right - unmarked.right).fill(0)
  }

  unmarked
}

// The middle columns are only filled in the rows of `unmarked`.
pub simd fn Picture.stretch(
  self,
  layout: Layout,
  unmarked: Sides<Distance>,
  edit canvas: [u32],
  stride: Size,
) {
  proved require fits(layout.visible(), stride, canvas.size), @suits(layout)

  claim never panics
  claim terminates
  claim is_same_outside(canvas, old canvas, stride, layout.visible())

  (columns, rows) = (layout.columns, layout.rows)
  head = Rows {
    top: rows.first,
    left: columns.first,
    count: rows.head,
    width: columns.size(),
    stride,
    below: rows.middle + rows.tail,
    source: 0,
    step: 1,
    filled: (unmarked.top - rows.first, unmarked.bottom - rows.first),
    visible: proof_only(layout.visible()),
  }

  @paint_rows(edit canvas, head, columns)

  middle = head.next(rows.middle, rows.head, 0)
  if middle.count * middle.width >= least_shared {
    @share_middle(edit canvas, middle, layout)
  } else if middle.count > 0 {
    @paint_middle(edit canvas, middle, layout)
  }

  tail = if rows.is_mirrored {
    middle.next(rows.tail, rows.tail - 1, -1)
  } else {
    middle.next(rows.tail, rows.head + min(rows.middle, 1), 1)
  }

  @paint_rows(edit canvas, tail, columns)
}

// Returns the rows that follow these.
inline fn Rows.next(self, count: Pixel, source: Line, step: Step) -> Rows {
  Rows {
    ..self,
    top: @top + @count,
    count,
    below: @below - count,
    source,
    step,
    filled: (@filled.0 - @count, @filled.1 - @count),
  }
}

// Returns some of the middle rows, for a canvas that has just those.
inline fn Rows.band(self, count: Pixel) -> Rows {
  spec whole: Sides<Pixel> = @visible
  spec part: Sides<Pixel> = Sides { ..whole, top: 0, bottom: count }
  Rows { ..self, top: 0, count, below: 0, filled: (0, count), visible: proof_only(part) }
}

inline fn Rows.each(self, edit canvas: [u32], paint: fn(Int, edit [u32], Offset)) {
  proved require @are_visible(canvas.size)

  claim is_same_outside(canvas, old canvas, @stride, @visible)

  if @count == 0 { return }

  var start = @top * @stride + @left
  last_fetching = @count + @below - rows_ahead
  for y in 0..@count {
    invariant start == (@top + y) * @stride + @left

    proof bounds.row_fits(@top + y, @stride, @visible, canvas.size)
    ahead = if y < last_fetching { rows_ahead * @stride } else { 0 }
    paint(y, edit canvas[start..][..@width], ahead)
    start += @stride
  }
}

simd fn Picture.paint_rows(self, edit canvas: [u32], rows: Rows, columns: Axis) {
  proved require @can_paint(rows, columns, canvas.size)

  claim never panics
  claim is_same_outside(canvas, old canvas, rows.stride, rows.visible)

  (head, tail, stride) = (columns.head, columns.tail, @stride)
  if head % block_width != 0 { return @paint_narrow_rows(edit canvas, rows, columns) }

  rows.each(edit canvas, (y, edit row, ahead) => {
    proof has_rows_between(self, rows, y)
    sources = @sources[(rows.source + y * rows.step) * stride..][..stride]
    blocks.blend(edit row[..head], sources[..head], ahead)
    if rows.filled.0 <= y < rows.filled.1 {
      blocks.fill(edit row[head..row.size - tail], sources[head - 1], ahead)
    }

    blocks.blend(edit row[row.size - tail..], sources[head..], ahead)
  })
}

// These have no middle columns, and their last block reaches past the box.
inline fn Picture.paint_narrow_rows(self, edit canvas: [u32], rows: Rows, columns: Axis) {
  proved require @can_paint(rows, columns, canvas.size), columns.middle + columns.tail == 0

  claim is_same_outside(canvas, old canvas, rows.stride, rows.visible)

  for y in 0..rows.count {
    proof has_rows_between(self, rows, y)
    start = (rows.top + y) * rows.stride + rows.left
    sources = @sources[(rows.source + y * rows.step) * @stride..][..@stride]
    for at in 0..columns.head by block_width {
      canvas.prefetch(start + at + rows_ahead * rows.stride)
      blocks.blend_first(
        edit canvas,
        start + at,
        blocks.load<block_width>(sources, at),
        rows.width - at,
      )
    }
  }
}

// One core can only write to memory so fast, so a large box's rows are divided among all of them.
fn Picture.share_middle(self, edit canvas: [u32], rows: Rows, layout: Layout) {
  proved require @can_paint(rows, layout.columns, canvas.size), rows.count > 0, rows.step == 0

  claim is_same_outside(canvas, old canvas, rows.stride, rows.visible)

  size = (rows.count - 1) * rows.stride + rows.left + rows.width
  edit middle = canvas[rows.top * rows.stride..][..size]
  @paint_bands(edit middle, rows, layout)
}

// The canvas starts with the first of the rows, and ends in the last.
fn Picture.paint_bands(self, edit canvas: [u32], rows: Rows, layout: Layout) {
  proved require is_in_frame(rows.visible, rows.stride), rows.visible.left == rows.left
  proved require rows.visible.right == rows.left + rows.width, rows.width == layout.columns.size()
  proved require @has_columns(layout.columns), @has_row(rows.source), rows.step == 0
  proved require rows.count > 0,
    canvas.size == (rows.count - 1) * rows.stride + rows.left + rows.width

  claim never panics
  claim every at in 0..canvas.size {
    bounds.is_in_columns(at, rows.stride, rows.visible) or canvas[at] == (old canvas)[at]
  }

  band_rows = rows.count.ceil_div(bands)
  canvas.parallel_chunks(band_rows * rows.stride, (start, edit band) => {
    proof band_has_rows(
      start,
      band.size,
      band_rows,
      rows.count,
      rows.stride,
      rows.left + rows.width,
    )
    part = rows.band(band.size.ceil_div(rows.stride))
    @paint_middle(edit band, part, layout)
    proof bounds.band_is_in_columns(start, band_rows, rows.stride, part.visible, rows.visible)
  })
}

// A band is whole rows, but for the last, which stops at `right`.
proof fn band_has_rows(start: Int, size: Int, band_rows: Int, count: Int, stride: Int, right: Int) {
  spec total = (count - 1) * stride + right

  require 0 < right <= stride, band_rows > 0, count > 0, 0 <= start < total
  require start % (band_rows * stride) == 0, size == min(band_rows * stride, total - start)

  spec rows = (size + stride - 1) / stride
  claim 0 < rows <= count and (rows - 1) * stride + right <= size

  spec above = start / (band_rows * stride) * band_rows
  if size < band_rows * stride { bounds.splits(size + stride - 1, count - above, stride) }
}

// Usually each border fits in a block, and all the rest of a middle row is background.
simd fn Picture.paint_middle(self, edit canvas: [u32], rows: Rows, layout: Layout) {
  proved require @can_paint(rows, layout.columns, canvas.size), rows.count > 0, rows.step == 0

  claim never panics
  claim is_same_outside(canvas, old canvas, rows.stride, rows.visible)

  (columns, fill, background) = (layout.columns, layout.fill, layout.background)
  is_usual = rows.width >= 2 * block_width
    and fill.left - columns.first <= block_width
    and columns.first + rows.width - fill.right <= block_width
  if not is_usual { return @paint_rows(edit canvas, rows, columns) }

  sources = @sources[rows.source * @stride..][..@stride]
  left = blocks.load<block_width>(sources, 0)
  right = if columns.middle > 0 and columns.tail == 0 {
    [background; block_width]
  } else {
    blocks.load<block_width>(sources, columns.head + columns.tail - block_width)
  }

  if pixels.alpha(background) == 255 and blocks.is_opaque(left) and blocks.is_opaque(right) {
    rows.repeat(edit canvas, background, _ => left, _ => right)
  } else {
    rows.repeat(
      edit canvas,
      background,
      backdrop => blocks.over(left, backdrop),
      backdrop => blocks.over(right, backdrop),
    )
  }
}

inline fn Rows.repeat(
  self,
  edit canvas: [u32],
  background: u32,
  left: fn(Block) -> Block,
  right: fn(Block) -> Block,
) {
  require @width >= 2 * block_width
  proved require @are_visible(canvas.size)

  claim is_same_outside(canvas, old canvas, @stride, @visible)

  @each(edit canvas, (_, edit row, ahead) => {
    last = row.size - block_width
    row.prefetch(ahead)
    blocks.store(edit row, 0, left(blocks.load<block_width>(row, 0)))
    blocks.fill(edit row[block_width..last], background, ahead)
    row.prefetch(row.size - 1 + ahead)
    blocks.store(edit row, last, right(blocks.load<block_width>(row, last)))
  })
}
