// Turns each row of a box into runs of one color, and fills them. Coverage is worked out once for
// a run, and runs are only short where an edge slants. Rows that are alike share their runs.
//
// This paints any box. Ordinary ones go to slices.stet, which is faster and is tested against it.

import ./blocks { Offset }
import ./bounds { fits, is_same_outside }
import ./figure { Figure }
import ./grid { Pixel }
import ./pixels { Mix }
import ./ring { Patch, Ring }
import ./sides { Sides }
import ./spans { Spans }
import ./stencil { Stencil }

data Run { first: Pixel, end: Pixel, source: u32 }

spec fn are_between(runs: [Run], left: Int, right: Int) -> Bool {
  every run in runs { left <= run.first < run.end <= right }
}

// `visible` is measured in pixels, and nothing outside it is changed.
pub simd fn paint(figure: Figure, edit canvas: [u32], stride: Size, visible: Sides<Pixel>) {
  proved require fits(visible, stride, canvas.size)

  claim is_same_outside(canvas, old canvas, stride, visible)
  claim terminates

  // Most boxes are symmetric, and then only a half or a quarter has to be worked out.
  (column_sum, row_sum) = (visible.left + visible.right, visible.top + visible.bottom)
  folds_across = figure.is_symmetric(:left, :right, visible)
  folds_down = figure.is_symmetric(:top, :bottom, visible)
  window: Sides<Pixel> = Sides {
    ..visible,
    right: if folds_across { column_sum.ceil_div(2) } else { visible.right },
    bottom: if folds_down { row_sum.ceil_div(2) } else { visible.bottom },
  }

  outer = figure.outer.seen_through(window)
  ring = Ring.new(figure.outer, figure.widths, figure.inks, window)
  var stencil = Stencil.new(ring.marks(figure.outer, window))
  var patches = List<Patch>(), runs = List<Run>(), row = window.top
  while row < window.bottom {
    decreases window.bottom - row

    patches.clear()
    runs.clear()
    next_marked_row = stencil.move_to_row(row)
    inside = outer.spans(row)
    ring.add_patches(edit patches, inside, row)
    if figure.background_stops() { ring.add_fill(edit patches, figure.background, row) }
    add_runs(figure.underlay, edit runs, edit stencil, inside, patches, window)
    if folds_across { add_mirror_image(edit runs, visible.left, visible.right) }

    next_shaped_row = min(outer.next_change(row), ring.next_change(row))
    next_row = min(min(next_shaped_row, next_marked_row), window.bottom)
    for y in row..next_row {
      fill_runs(edit canvas, y, stride, runs, 2 * stride, proof_only(visible))
      twin = row_sum - 1 - y
      if folds_down and twin > y {
        fill_runs(edit canvas, twin, stride, runs, -2 * stride, proof_only(visible))
      }
    }

    row = next_row
  }
}

// Completes the left half of a row with its mirror image. A run that reaches the middle grows.
fn add_mirror_image(edit runs: List<Run>, left: Pixel, right: Pixel) {
  proved require are_between(runs, left, (left + right).ceil_div(2)), 0 <= left < right

  claim are_between(runs, left, right)

  column_sum = left + right
  for index in reverse 0..runs.size {
    Run { first, end, source } = runs[index]
    if 2 * end >= column_sum {
      runs[index].end = column_sum - first
    } else {
      runs.push(Run { first: column_sum - end, end: column_sum - first, source })
    }
  }
}

simd fn add_runs(
  underlay: u32,
  edit runs: List<Run>,
  edit stencil: Stencil,
  inside: Spans,
  patches: [Patch],
  visible: Sides<Pixel>,
) {
  proved require runs.is_empty()

  claim are_between(runs, visible.left, visible.right)

  columns = inside.columns()
  row_end = min(columns.end, visible.right)
  var column = max(columns.first, visible.left)
  while column < row_end {
    decreases row_end - column

    var mix = Mix {}
    (inked, end) = add_borders(
      edit mix,
      edit stencil,
      patches,
      column,
      min(columns.next_change(column), row_end),
    )

    // The underlay gets all that the patches leave, so there can't be a seam between them.
    mix.add(underlay, inside.coverage(column) - inked)
    runs.push(Run { first: column, end, source: mix.pixel() })
    column = end
  }
}

// Adds the patches' colors to a pixel. Returns how much of it they cover, and the end of the run of
// pixels that they color alike, which is at most `limit`.
pub inline fn add_borders(
  edit mix: Mix,
  edit stencil: Stencil,
  patches: [Patch],
  column: Pixel,
  limit: Int,
) -> (Int, Int) {
  proved require column < limit

  claim column < result.1 <= limit

  var inked = 0, end = min(limit, stencil.move_to_column(column))
  for patch in patches {
    invariant column < end <= limit

    end = min(end, patch.columns.next_change(column))
    if not (patch.columns.first <= column < patch.columns.end) { continue }
    coverage = patch.coverage(stencil, column)
    mix.add(patch.ink.color, coverage)
    inked += coverage
  }

  (inked, end)
}

inline fn fill_runs(
  edit canvas: [u32],
  row: Pixel,
  stride: Size,
  runs: [Run],
  ahead: Offset,
  visible: ProofOnly<Sides<Pixel>>,
) {
  proved require are_between(runs, visible.left, visible.right)
  proved require fits(visible, stride, canvas.size), visible.top <= row < visible.bottom

  claim never panics
  claim is_same_outside(canvas, old canvas, stride, visible)

  row_start = row * stride
  for run in runs {
    at = row_start + run.first
    if run.end == run.first + 1 {
      canvas[at] = pixels.over(run.source, canvas[at])
    } else {
      blocks.fill(edit canvas[at..row_start + run.end], run.source, ahead)
    }
  }
}
