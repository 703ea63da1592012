// Turns each row of a box into runs of one color, and fills them. Coverage is worked out once for
// a run, and runs are only short where an edge slants. Rows that are alike share their runs.

import colors { Color }
import ./grid { steps_per_pixel }
import ./outline { Outline, Sides }
import ./pixels { Mix }

data Run { first: Int, end: Int, source: u32 }

// Paints the part of a box that's inside a window, which is measured in pixels.
pub simd fn paint(
  edit canvas: [u32],
  stride: Size,
  window: Sides<Int>,
  outer: Outline,
  background: Color,
) {
  visible = visible_part(window, outer.edges)
  if visible.left >= visible.right { return }

  fill = pixels.from_color(background)
  var runs = List<Run>(), row = visible.top
  while row < visible.bottom {
    runs.clear()
    find_runs(edit runs, outer, fill, row, visible)
    next_row = min(outer.next_change(row), visible.bottom)
    for y in row..next_row {
      fill_runs(edit canvas[y * stride..y * stride + visible.right], runs)
    }

    row = next_row
  }
}

fn visible_part(window: Sides<Int>, edges: Sides<Int>) -> Sides<Int> {
  Sides {
    top: max(window.top, edges.top.floor_div(steps_per_pixel)),
    right: min(window.right, edges.right.ceil_div(steps_per_pixel)),
    bottom: min(window.bottom, edges.bottom.ceil_div(steps_per_pixel)),
    left: max(window.left, edges.left.floor_div(steps_per_pixel)),
  }
}

simd fn find_runs(edit runs: List<Run>, outer: Outline, fill: u32, row: Int, visible: Sides<Int>) {
  inside = outer.spans(row)
  columns = inside.columns()
  last = min(columns.end, visible.right)
  var column = max(columns.first, visible.left)
  while column < last {
    var mix = Mix {}
    mix.add(fill, inside.coverage(column))
    end = min(columns.next_change(column), last)
    runs.push(Run { first: column, end, source: mix.pixel() })
    column = end
  }
}

inline fn fill_runs(edit row: [u32], runs: [Run]) {
  for run in runs {
    if run.end == run.first + 1 {
      row[run.first] = pixels.over(run.source, row[run.first])
    } else {
      pixels.fill(edit row[run.first..run.end], run.source)
    }
  }
}
