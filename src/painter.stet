// Turns each row of a box into runs of one color, and fills them. Coverage is worked out once for
// a run, and runs are only short where an edge slants. Rows that are alike share their runs.

import ./blocks
import ./grid { steps_per_pixel }
import ./outline { Outline }
import ./pixels { Mix }
import ./ring { Ink, Patch, Ring }
import ./sides { Side, Sides }
import ./spans { Spans }
import ./stencil { Stencil }

data Run { first: Int, end: Int, source: u32 }

// A box on the grid, with its radii and border widths already fitted to it.
pub data Figure { outer: Outline, background: u32, widths: Sides<Int>, inks: Sides<Ink> }

// `visible` is measured in pixels, and nothing outside it is changed.
pub simd fn Figure.paint(self, edit canvas: [u32], stride: Size, visible: Sides<Int>) {
  // Most boxes are symmetric, and then only a half or a quarter has to be worked out.
  (column_sum, row_sum) = (visible.left + visible.right, visible.top + visible.bottom)
  folds_across = @is_symmetric(:left, :right, visible)
  folds_down = @is_symmetric(:top, :bottom, visible)
  window = Sides {
    ..visible,
    right: if folds_across { column_sum.ceil_div(2) } else { visible.right },
    bottom: if folds_down { row_sum.ceil_div(2) } else { visible.bottom },
  }

  outer = @outer.seen_through(window)
  ring = Ring.new(@outer, @widths, @inks, window)
  var stencil = Stencil.new(ring.marks(@outer, window))
  var patches = List<Patch>(), runs = List<Run>(), row = window.top
  while row < window.bottom {
    patches.clear()
    runs.clear()
    next_marked_row = stencil.move_to_row(row)
    inside = outer.spans(row)
    ring.add_patches(edit patches, inside, row)
    @add_runs(edit runs, edit stencil, inside, patches, window)
    if folds_across { add_mirror_image(edit runs, column_sum) }

    next_shaped_row = min(outer.next_change(row), ring.next_change(row))
    next_row = min(min(next_shaped_row, next_marked_row), window.bottom)
    for y in row..next_row {
      fill_runs(edit canvas, y * stride, runs, 2 * stride)
      twin = row_sum - 1 - y
      if folds_down and twin > y { fill_runs(edit canvas, twin * stride, runs, -2 * stride) }
    }

    row = next_row
  }
}

// Whether swapping two opposite sides changes neither the box nor which pixels are visible.
inline fn Figure.is_symmetric(self, side: Side, opposite: Side, visible: Sides<Int>) -> Bool {
  (edges, radii) = (@outer.edges, @outer.radii)
  edges.get(side) + edges.get(opposite)
      == (visible.get(side) + visible.get(opposite)) * steps_per_pixel
    and radii.get(side.corners().0) == radii.get(opposite.corners().0)
    and radii.get(side.corners().1) == radii.get(opposite.corners().1)
    and @widths.get(side) == @widths.get(opposite)
    and @inks.get(side) == @inks.get(opposite)
}

// Completes the left half of a row with its mirror image. A run that reaches the middle grows.
fn add_mirror_image(edit runs: List<Run>, column_sum: Int) {
  for index in reverse 0..runs.size {
    Run { first, end, source } = runs[index]
    if 2 * end >= column_sum {
      runs[index].end = column_sum - first
    } else {
      runs.push(Run { first: column_sum - end, end: column_sum - first, source })
    }
  }
}

simd fn Figure.add_runs(
  self,
  edit runs: List<Run>,
  edit stencil: Stencil,
  inside: Spans,
  patches: [Patch],
  visible: Sides<Int>,
) {
  columns = inside.columns()
  row_end = min(columns.end, visible.right)
  var column = max(columns.first, visible.left)
  while column < row_end {
    var mix = Mix {}, inked = 0, end = min(columns.next_change(column), row_end)
    end = min(end, stencil.move_to_column(column))
    for patch in patches {
      end = min(end, patch.columns.next_change(column))
      if not (patch.columns.first <= column < patch.columns.end) { continue }
      coverage = patch.coverage(stencil, column)
      mix.add(patch.ink.color, coverage)
      inked += coverage
    }

    // The background gets all that the borders leave, so there can't be a seam between them.
    mix.add(@background, inside.coverage(column) - inked)
    runs.push(Run { first: column, end, source: mix.pixel() })
    column = end
  }
}

inline fn fill_runs(edit canvas: [u32], row_start: Size, runs: [Run], ahead: Int) {
  for run in runs {
    blocks.fill(edit canvas, row_start + run.first, row_start + run.end, run.source, ahead)
  }
}
