// Turns each row of a box into runs of one color, and fills them. Coverage is worked out once for
// a run, and runs are only short where an edge slants. Rows that are alike share their runs.
//
// This paints any box. Ordinary ones go to slices.stet, which is faster and is tested against it.

import ./blocks { Offset }
import ./body { Body, Division }
import ./bounds { fits, is_same_outside }
import ./figure { Figure }
import ./grid { Pixel }
import ./pixels { Mix }
import ./sides { Sides }

data Run { first: Pixel, end: Pixel, source: u32 }

spec fn are_between(runs: [Run], left: Int, right: Int) -> Bool {
  every run in runs { left <= run.first < run.end <= right }
}

// `visible` is measured in pixels, and nothing outside it is changed.
pub simd fn paint(figure: Figure, edit canvas: [u32], stride: Size, visible: Sides<Pixel>) {
  proved require fits(visible, stride, canvas.size)

  claim is_same_outside(canvas, old canvas, stride, visible)
  claim terminates

  // Most boxes are symmetric, and then only a half or a quarter has to be worked out.
  (column_sum, row_sum) = (visible.left + visible.right, visible.top + visible.bottom)
  folds_across = figure.is_symmetric(:left, :right, visible)
  folds_down = figure.is_symmetric(:top, :bottom, visible)
  window: Sides<Pixel> = Sides {
    ..visible,
    right: if folds_across { column_sum.ceil_div(2) } else { visible.right },
    bottom: if folds_down { row_sum.ceil_div(2) } else { visible.bottom },
  }

  var body = Body.new(figure, window), runs = List<Run>(), row = window.top
  while row < window.bottom {
    decreases window.bottom - row

    next_row = min(body.move_to_row(row), window.bottom)
    runs.clear()
    add_runs(edit body, figure.background, edit runs, window)
    if folds_across { add_mirror_image(edit runs, visible.left, visible.right) }
    for y in row..next_row {
      fill_runs(edit canvas, y, stride, runs, 2 * stride, proof_only(visible))
      twin = row_sum - 1 - y
      if folds_down and twin > y {
        fill_runs(edit canvas, twin, stride, runs, -2 * stride, proof_only(visible))
      }
    }

    row = next_row
  }
}

// Completes the left half of a row with its mirror image. A run that reaches the middle grows.
fn add_mirror_image(edit runs: List<Run>, left: Pixel, right: Pixel) {
  proved require are_between(runs, left, (left + right).ceil_div(2)), 0 <= left < right

  claim are_between(runs, left, right)

  column_sum = left + right
  for index in reverse 0..runs.size {
    Run { first, end, source } = runs[index]
    if 2 * end >= column_sum {
      runs[index].end = column_sum - first
    } else {
      runs.push(Run { first: column_sum - end, end: column_sum - first, source })
    }
  }
}

simd fn add_runs(edit body: Body, background: u32, edit runs: List<Run>, visible: Sides<Pixel>) {
  proved require runs.is_empty()

  claim are_between(runs, visible.left, visible.right)

  row_end = min(body.columns.end, visible.right)
  var column = max(body.columns.first, visible.left)
  while column < row_end {
    decreases row_end - column

    var mix = Mix {}
    Division { filled, end, .. } = body.divide(edit mix, column, row_end)
    if filled > 0 { mix.add(background, filled) }
    runs.push(Run { first: column, end, source: mix.pixel() })
    column = end
  }
}

inline fn fill_runs(
  edit canvas: [u32],
  row: Pixel,
  stride: Size,
  runs: [Run],
  ahead: Offset,
  visible: ProofOnly<Sides<Pixel>>,
) {
  proved require are_between(runs, visible.left, visible.right)
  proved require fits(visible, stride, canvas.size), visible.top <= row < visible.bottom

  claim never panics
  claim is_same_outside(canvas, old canvas, stride, visible)

  row_start = row * stride
  for run in runs {
    at = row_start + run.first
    if run.end == run.first + 1 {
      canvas[at] = pixels.over(run.source, canvas[at])
    } else {
      blocks.fill(edit canvas[at..row_start + run.end], run.source, ahead)
    }
  }
}
