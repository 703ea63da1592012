// Lays rows of runs on the canvas, for painter.stet and shadowed.stet.
//
// Most boxes are symmetric, and then only a half or a quarter has to be worked out. The rest is
// mirrored here.

import ./blocks { Block, Offset, block_width }
import ./bounds { fits, is_same_outside }
import ./cast { Cast }
import ./figure { Figure }
import ./grid { Distance }
import ./pixels
import ./sides { Sides }
import ./spans { far }

// `sources` has the colors of its first pixels. A run that's longer than a block is all one color.
pub data Run { first: Distance, end: Distance, sources: Block }

pub spec fn are_between(runs: [Run], left: Int, right: Int) -> Bool {
  every run in runs { left <= run.first < run.end <= right }
}

// The visible pixels, and whether their right half mirrors their left, and their bottom their top.
pub data Folds { visible: Sides<Int>, across: Bool, down: Bool } where is_in_reach(visible)

// Whether a box or its shadow could reach all of an area of the frame.
pub inline fn is_in_reach(area: Sides<Int>) -> Bool {
  0 <= area.top <= area.bottom < far and 0 <= area.left <= area.right < far
}

pub inline fn Folds.new(figure: Figure, casts: [Cast], visible: Sides<Int>) -> Folds {
  proved require is_in_reach(visible)

  near = grid.near_part(visible)
  Folds {
    visible,
    across: near.right == visible.right
      and figure.is_symmetric(:left, :right, near)
      and casts.all(cast => cast.offset_x == 0),
    down: near.bottom == visible.bottom
      and figure.is_symmetric(:top, :bottom, near)
      and casts.all(cast => cast.offset_y == 0),
  }
}

// Returns the pixels that have to be worked out.
pub inline fn Folds.window(self) -> Sides<Int> {
  Sides { top, right, bottom, left } = @visible
  Sides {
    top,
    right: if @across { (left + right).ceil_div(2) } else { right },
    bottom: if @down { (top + bottom).ceil_div(2) } else { bottom },
    left,
  }
}

// Paints the window's rows `first..end`, which all have these runs, and their mirror images.
pub inline fn Folds.paint_rows(
  self,
  edit canvas: [u32],
  stride: Size,
  edit runs: List<Run>,
  first: Int,
  end: Int,
) {
  proved require fits(@visible, stride, canvas.size), @visible.top <= first, end <= @visible.bottom
  proved require are_between(runs, @visible.left, @visible.right)

  claim is_same_outside(canvas, old canvas, stride, @visible)

  if @across { add_mirror_image(edit runs, @visible.left, @visible.right) }
  for row in first..end {
    paint_row(edit canvas, row, stride, runs, 2 * stride, @visible)
    twin = @visible.top + @visible.bottom - 1 - row
    if @down and twin > row {
      paint_row(edit canvas, twin, stride, runs, -2 * stride, @visible)
    }
  }
}

// Completes the left half of a row with its mirror image. A middle column isn't repeated, and a run
// of one color that reaches the middle grows.
inline fn add_mirror_image(edit runs: List<Run>, left: Distance, right: Distance) {
  proved require are_between(runs, left, right)

  claim are_between(runs, left, right)

  column_sum = left + right
  for index in reverse 0..runs.size {
    Run { first, end, sources } = runs[index]
    size = min(end, column_sum / 2) - first
    if size <= 0 { continue }
    if size > block_width and 2 * end >= column_sum {
      runs[index].end = column_sum - first
      continue
    }

    var image = sources
    if 1 < size <= block_width {
      for k in 0..block_width { image[k] = sources[(size - 1 - k) & (block_width - 1)] }
    }

    runs.push(Run { first: column_sum - first - size, end: column_sum - first, sources: image })
  }
}

inline fn paint_row(
  edit canvas: [u32],
  row: Int,
  stride: Size,
  runs: [Run],
  ahead: Offset,
  visible: Sides<Int>,
) {
  proved require are_between(runs, visible.left, visible.right)
  proved require fits(visible, stride, canvas.size), visible.top <= row < visible.bottom

  claim never panics
  claim is_same_outside(canvas, old canvas, stride, visible)

  row_start = Size(row * stride)
  for run in runs {
    (at, size) = (row_start + run.first, run.end - run.first)
    if size == 1 {
      canvas[at] = pixels.over(run.sources[0], canvas[at])
    } else if size <= block_width {
      blocks.blend_first(edit canvas, at, run.sources, size)
    } else {
      blocks.fill(edit canvas[at..row_start + run.end], run.sources[0], ahead)
    }
  }
}
