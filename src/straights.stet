// Paints the steady part of a dotted or dashed side, where every mark is straight.
//
// The work is done along the side, with a lane for each of eight pixels across it.

must only panic explicitly

import ./blocks { Block, block_width }
import ./bounds { fits, is_same_outside }
import ./figure { Figure }
import ./grid { Pixel, steps_per_pixel }
import ./pattern { Pattern }
import ./sides { Sides }
import ./spans { pixel_width }
import ./tones { Tone, rounding }

// How many pixels along the side are worked out at a time.
const batch_size = 64

// For eight pixels across the side, a number of samples in each. They're small whole numbers,
// which floats hold exactly and add with no test for overflow.
type Counts = [F32; block_width]

const no_samples: Counts = [0.0; block_width]

inline fn whole(count: F32) -> u32 {
  u32(count.to_int_clamped(0, steps_per_pixel * steps_per_pixel))
}

// Eight lines of pixels that run along a side, from the line `first` on.
data Lines {
  first: Int,

  // Where the border's middle is, in half steps from the first line.
  middle: Int,

  // How many of them are to be painted.
  count: Size,

  // How many steps of each line's breadth are in the border.
  bordered: Counts,

  // Each line's color with no marks, and what a marked sample adds to it.
  plain: [Tone; block_width],
  mark: Tone,
}

// `area` holds the pixels that the side's border touches, and no other's. If it's mirrored, the
// opposite side is painted too, as its image in the middle of the visible pixels.
pub simd fn paint(
  figure: Figure,
  pattern: Pattern,
  area: Sides<Pixel>,
  is_mirrored: Bool,
  edit canvas: [u32],
  stride: Size,
  visible: Sides<Pixel>,
) {
  proved require fits(visible, stride, canvas.size), sides.holds(visible, area)
  proved require if is_mirrored and not pattern.track.side.is_level {
    area.left == visible.left
      and visible.right - visible.left >= block_width
      and 2 * area.right <= visible.left + visible.right
  }

  claim is_same_outside(canvas, old canvas, stride, visible)

  is_level = pattern.track.side.is_level
  (first_line, end_line) = if is_level { (area.top, area.bottom) } else { (area.left, area.right) }
  (start, end) = if is_level { (area.left, area.right) } else { (area.top, area.bottom) }
  for line in first_line..end_line by block_width {
    count = min(end_line - line, block_width)
    lines = Lines.new(figure, pattern, line, count)
    dot = if pattern.is_dotted { lines.dot_totals(pattern.track.width()) } else { [] }
    for along in start..end by batch_size {
      var batch = [no_samples; batch_size]
      size = min(end - along, batch_size)
      if pattern.is_dotted {
        count_dots(edit batch[..size], along, pattern, dot)
      } else {
        count_gaps(edit batch[..size], along, pattern, lines.bordered)
      }

      if is_level {
        for k in 0..count {
          lines.paint_row(k, batch, size, along, is_mirrored, edit canvas, stride, visible)
        }
      } else {
        lines.paint_columns(batch[..size], along, is_mirrored, edit canvas, stride, visible)
      }
    }
  }
}

inline fn Lines.new(figure: Figure, pattern: Pattern, first: Int, count: Int) -> Lines {
  claim result.first == first and result.count == count

  side = pattern.track.side
  (low, high) = figure.outer.extent(side, pattern.track.width())
  (box_low, box_high) = figure.outer.extent(side, pattern.track.width() + steps_per_pixel)
  (background, underlay) = (Tone.of(figure.background), Tone.of(figure.underlay))
  ink = Tone.of(figure.inks.get(side).color)
  (unmarked, marked) = if pattern.is_dotted { (underlay, ink) } else { (ink, underlay) }

  start = first * steps_per_pixel
  bordered = breadths(low - start, min(high - start, count * steps_per_pixel))
  inside = breadths(box_low - start, box_high - start)
  var lines = Lines {
    first,
    middle: low + high - 2 * start,
    count,
    bordered,
    plain: [rounding; block_width],
    mark: marked.minus(unmarked),
  }

  for k in 0..count {
    lines.plain[k] = rounding
      .plus(background, whole(inside[k] - bordered[k]) * steps_per_pixel)
      .plus(unmarked, whole(bordered[k]) * steps_per_pixel)
  }

  lines
}

// Returns how many steps of each line lie in `low..high`.
inline fn breadths(low: Int, high: Int) -> Counts {
  (from, to) = (F32(low), F32(high))
  var found = no_samples
  for k in 0..block_width {
    (near, far) = (F32(k * steps_per_pixel), F32((k + 1) * steps_per_pixel))
    breadth = (if to < far { to } else { far }) - (if from > near { from } else { near })
    found[k] = if breadth > 0.0 { breadth } else { 0.0 }
  }

  found
}

// Returns the samples that a dot has before each point along the side. The points are half a step
// apart, and run from a pixel before the dot to a pixel after it.
inline fn Lines.dot_totals(self, radius: Int) -> List<Counts> {
  center = radius + pixel_width
  var totals = List.filled(2 * center + 1, no_samples)

  // A sample is half a step before the first point that counts it.
  for offset in 0..=radius {
    reach = F32(radius * radius - offset * offset).sqrt().to_int_clamped(0, radius)
    samples =
      breadths((@middle - reach) >> 1, min((@middle + reach + 1) >> 1, @count * steps_per_pixel))
    totals[center + 1 - offset] = samples
    totals[center + 1 + offset] = samples
  }

  var even = no_samples, odd = no_samples
  for at in pixel_width..2 * center by 2 {
    odd = sum(odd, totals[at + 1])
    even = sum(even, totals[at + 2])
    totals[at + 1] = odd
    totals[at + 2] = even
  }

  totals
}

inline fn sum(a: Counts, b: Counts) -> Counts {
  var total = a
  for k in 0..block_width { total[k] += b[k] }
  total
}

// Counts the marked samples in the pixels from `first` on.
inline fn count_dots(edit batch: [Counts], first: Int, pattern: Pattern, totals: [Counts]) {
  radius = pattern.track.width()
  (from, to) = pattern.indexes(first * pixel_width, (first + batch.size) * pixel_width)
  for index in from..to {
    left = pattern.straight_center(index) - radius - first * pixel_width
    end = min(grid.pixel_of_half_step(left + 2 * radius + pixel_width - 1), batch.size)
    for pixel in max(grid.pixel_of_half_step(left), 0)..end {
      at = (pixel + 1) * pixel_width - left
      (before, after) = (totals[at], totals[at + pixel_width])
      for k in 0..block_width { batch[pixel][k] += after[k] - before[k] }
    }
  }
}

inline fn count_gaps(edit batch: [Counts], first: Int, pattern: Pattern, bordered: Counts) {
  (from, to) = pattern.indexes(first * pixel_width, (first + batch.size) * pixel_width)
  for index in from..to {
    gap = pattern.straight_gap(index)
    (left, right) = (gap.0 - first * steps_per_pixel, gap.1 - first * steps_per_pixel)
    for pixel in max(grid.pixel_at(left), 0)..min(grid.pixel_from(right), batch.size) {
      edge = pixel * steps_per_pixel
      length = F32(min(right, edge + steps_per_pixel) - max(left, edge))
      for k in 0..block_width { batch[pixel][k] += length * bordered[k] }
    }
  }
}

// Paints one line of a level side, from the column `left` on.
inline fn Lines.paint_row(
  self,
  line: Int,
  batch: [Counts; batch_size],
  size: Size,
  left: Int,
  is_mirrored: Bool,
  edit canvas: [u32],
  stride: Size,
  visible: Sides<Pixel>,
) {
  require 0 <= line < block_width, size <= batch_size
  proved require fits(visible, stride, canvas.size), visible.top <= @first + line < visible.bottom
  proved require visible.left <= left, left + size <= visible.right

  claim never panics
  claim is_same_outside(canvas, old canvas, stride, visible)

  (row, plain) = (@first + line, @plain[line])
  twin = visible.top + visible.bottom - 1 - row
  proof bounds.row_fits(row, stride, visible, canvas.size)
  (start, twin_start) = (Size(row * stride + left), Size(twin * stride + left))
  for index in 0..size.ceil_div(block_width) {
    at = index * block_width
    var marked = no_samples, block = [u32(0); block_width]
    for k in 0..block_width { marked[k] = batch[at + k][line] }
    for k in 0..block_width { block[k] = plain.plus(@mark, whole(marked[k])).pixel() }

    canvas.prefetch(start + at + batch_size)
    blocks.blend_first(edit canvas, start + at, block, size - at)
    if is_mirrored {
      canvas.prefetch(twin_start + at + batch_size)
      blocks.blend_first(edit canvas, twin_start + at, block, size - at)
    }
  }
}

// Paints all the lines of an upright side, from the row `top` on.
inline fn Lines.paint_columns(
  self,
  batch: [Counts],
  top: Int,
  is_mirrored: Bool,
  edit canvas: [u32],
  stride: Size,
  visible: Sides<Pixel>,
) {
  proved require fits(visible, stride, canvas.size),
    visible.top <= top,
    top + batch.size <= visible.bottom
  proved require visible.left <= @first, @first + @count <= visible.right
  proved require not is_mirrored or visible.left + visible.right - @first >= block_width

  claim never panics
  claim is_same_outside(canvas, old canvas, stride, visible)

  twin_end = visible.left + visible.right - @first
  for y, marked in batch {
    row_start = (top + y) * stride
    var block: Block = [0; block_width]
    for k in 0..block_width { block[k] = @plain[k].plus(@mark, whole(marked[k])).pixel() }
    blocks.blend_first(edit canvas, row_start + @first, block, @count)
    if is_mirrored {
      blocks.blend_reversed(edit canvas, row_start + twin_end, block, @count)
    }
  }
}
