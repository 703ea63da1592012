// Turns each row of a box into runs of one color, and fills them. Coverage is worked out once for
// a run, and runs are only short where an edge slants. Rows that are alike share their runs.

import ./outline { Outline }
import ./pixels { Mix }
import ./ring { Patch, Ring }
import ./sides { Sides }
import ./spans { Spans }
import ./stencil { Stencil }

data Run { first: Int, end: Int, source: u32 }

pub data Figure { outer: Outline, background: u32, ring: Ring }

// `visible` is measured in pixels, and nothing outside it is changed.
pub simd fn Figure.paint(self, edit canvas: [u32], stride: Size, visible: Sides<Int>) {
  var stencil = Stencil.new(@ring.marks(@outer, visible))
  var patches = List<Patch>(), runs = List<Run>(), row = visible.top
  while row < visible.bottom {
    patches.clear()
    runs.clear()
    next_marked_row = stencil.move_to_row(row)
    inside = @outer.spans(row)
    @ring.add_patches(edit patches, inside, row)
    @add_runs(edit runs, edit stencil, inside, patches, visible)

    next_row = min(
      min(@outer.next_change(row), @ring.next_change(row)),
      min(next_marked_row, visible.bottom),
    )
    for y in row..next_row {
      fill_runs(edit canvas[y * stride..y * stride + visible.right], runs)
    }

    row = next_row
  }
}

simd fn Figure.add_runs(
  self,
  edit runs: List<Run>,
  edit stencil: Stencil,
  inside: Spans,
  patches: [Patch],
  visible: Sides<Int>,
) {
  columns = inside.columns()
  row_end = min(columns.end, visible.right)
  var column = max(columns.first, visible.left)
  while column < row_end {
    var mix = Mix {}, inked = 0, end = min(columns.next_change(column), row_end)
    end = min(end, stencil.move_to_column(column))
    for patch in patches {
      end = min(end, patch.columns.next_change(column))
      if not (patch.columns.first <= column < patch.columns.end) { continue }
      coverage = patch.coverage(stencil, column)
      mix.add(patch.ink.color, coverage)
      inked += coverage
    }

    // The background gets all that the borders leave, so there can't be a seam between them.
    mix.add(@background, inside.coverage(column) - inked)
    runs.push(Run { first: column, end, source: mix.pixel() })
    column = end
  }
}

inline fn fill_runs(edit row: [u32], runs: [Run]) {
  for run in runs {
    if run.end == run.first + 1 {
      row[run.first] = pixels.over(run.source, row[run.first])
    } else {
      pixels.fill(edit row[run.first..run.end], run.source)
    }
  }
}
