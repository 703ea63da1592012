// Turns each row of a box into runs of one color, and fills them. Coverage is worked out once for
// a run, and runs are only short where an edge slants. Rows that are alike share their runs.
//
// This paints any box. Ordinary ones go to slices.stet, which is faster and is tested against it.

import ./blocks { block_width }
import ./body { Body, Division }
import ./bounds { fits, is_same_outside }
import ./figure { Figure }
import ./grid { Pixel }
import ./pixels { Mix }
import ./runs { Folds, Run, are_between }
import ./sides { Sides }

// Growing the list to this many would be a large part of a hairline's time.
const usual_runs = 16

// `visible` is measured in pixels, and nothing outside it is changed.
pub simd fn paint(figure: Figure, edit canvas: [u32], stride: Size, visible: Sides<Pixel>) {
  proved require fits(visible, stride, canvas.size), visible.top < visible.bottom

  claim is_same_outside(canvas, old canvas, stride, visible)
  claim terminates

  folds = Folds.new(figure, [], visible.map(pixel => Int(pixel)))
  window = grid.near_part(folds.window())
  var body = Body.new(figure, window), runs = List<Run>(), row = window.top
  runs.reserve(usual_runs)
  while row < window.bottom {
    decreases window.bottom - row

    next_row = min(body.move_to_row(row), window.bottom)
    runs.clear()
    add_runs(edit body, figure.background, edit runs, window)
    folds.paint_rows(edit canvas, stride, edit runs, row, next_row)
    row = next_row
  }
}

simd fn add_runs(edit body: Body, background: u32, edit runs: List<Run>, visible: Sides<Pixel>) {
  proved require runs.is_empty()

  claim are_between(runs, visible.left, visible.right)

  row_end = min(body.columns.end, visible.right)
  var column = max(body.columns.first, visible.left)
  while column < row_end {
    decreases row_end - column

    var mix = Mix {}
    Division { filled, end, .. } = body.divide(edit mix, column, row_end)
    if filled > 0 { mix.add(background, filled) }
    runs.push(Run { first: column, end, sources: [mix.pixel(); block_width] })
    column = end
  }
}
