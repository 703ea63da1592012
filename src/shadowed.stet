// Paints a box together with its shadows. A pixel is divided among the box and its shadows and laid
// over the backdrop once, so there's no seam between them.
//
// With no shadows it would give just what painter.stet does, from the same Body and the same runs.
// That one is apart for speed: it has no shares to keep, and skips all that's outside the box.

import ./blocks { Block, block_width }
import ./body { Body, Division }
import ./bounds { fits, is_same_outside }
import ./cast { Cast }
import ./figure { Figure }
import ./grid { Distance, Steps }
import ./layers { Share, Stack, all_samples }
import ./outline
import ./pixels { Mix, full_coverage }
import ./runs { Folds, Run, is_in_reach }
import ./sides { Sides }
import ./spans { far }

type Scene {
  body: Body,
  background: u32,
  outer_shadows: Stack,
  inner_shadows: Stack,
  shares: List<Share> = [],
}

// Returns a rectangle of visible pixels that no shadow shows in. It's usually most of the box, and
// the other painters are faster there.
pub fn clear_part(figure: Figure, casts: [Cast], visible: Sides<Int>) -> Sides<Int>? {
  claim if result is some(part) { sides.holds(visible, part) }

  if casts.is_empty() { return visible }

  waist = outline.waist(figure.outer.edges.map(edge => Distance(edge)), figure.outer.radii)
  covered = grid.whole_pixels(waist.map(edge => Steps(edge)))
  var clear = try sides.overlap(visible, covered.map(pixel => Int(pixel)))
  for cast in casts {
    if not cast.is_inner { continue }
    clear = try sides.overlap(clear, try cast.whole_pixels(figure.outer.inset(figure.widths)))
  }

  clear
}

// Paints the pixels of `visible` that aren't in `skipped`, which has to be their `clear_part`. The
// first shadow is on top.
pub simd fn paint(
  figure: Figure,
  casts: [Cast],
  edit canvas: [u32],
  stride: Size,
  visible: Sides<Int>,
  skipped: Sides<Int>?,
) {
  proved require fits(visible, stride, canvas.size), is_in_reach(visible)

  claim is_same_outside(canvas, old canvas, stride, visible)
  claim terminates

  folds = Folds.new(figure, casts, visible)
  window = folds.window()
  var scene = Scene.new(figure, casts, window)
  var runs = List<Run>(), row = window.top
  while row < window.bottom {
    decreases window.bottom - row

    var next_row = min(scene.move_to_row(row), window.bottom)
    runs.clear()
    if skipped is some(gap) and gap.top <= row < gap.bottom {
      scene.add_runs(edit runs, window.left, min(gap.left, window.right))
      scene.add_runs(edit runs, max(gap.right, window.left), window.right)
      next_row = min(next_row, gap.bottom)
    } else {
      scene.add_runs(edit runs, window.left, window.right)
      if skipped is some(gap) and row < gap.top { next_row = min(next_row, gap.top) }
    }

    folds.paint_rows(edit canvas, stride, edit runs, row, next_row)
    row = next_row
  }
}

fn Scene.new(figure: Figure, casts: [Cast], visible: Sides<Int>) -> Scene {
  inner = figure.outer.inset(figure.widths)
  var outer_shadows = Stack(), inner_shadows = Stack()
  for cast in reverse casts {
    if cast.is_inner {
      inner_shadows.push(cast, inner, visible)
    } else {
      outer_shadows.push(cast, figure.outer, visible)
    }
  }

  body = Body.new(figure, grid.near_part(visible), casts.any(cast => cast.is_inner))
  Scene { body, background: figure.background, outer_shadows, inner_shadows }
}

// Moves down to a row, and returns the next row that may be colored differently.
inline fn Scene.move_to_row(edit self, row: Distance) -> Int {
  claim if row < far { result > row }

  min(@body.move_to_row(row), min(@outer_shadows.move_to_row(row), @inner_shadows.move_to_row(row)))
}

simd fn Scene.add_runs(edit self, edit runs: List<Run>, left: Distance, right: Distance) {
  proved require right < far

  claim every run in runs { (old runs).has(run) or left <= run.first < run.end <= right }

  var column = left
  while column < right {
    decreases right - column

    var mix = Mix {}
    @shares.clear()
    end = @divide(edit mix, column, right)
    runs.push(Run { first: column, end, sources: mixed(mix, @shares, end - column) })
    column = end
  }
}

// Divides the pixels of the run that starts in a column, and returns its end. What no shadow can
// show in goes into the mix, and the rest into `shares`.
inline fn Scene.divide(edit self, edit mix: Mix, column: Distance, limit: Distance) -> Int {
  proved require column < limit < far

  claim column < result <= limit

  edit body = @body
  var end: Int = limit, outside = all_samples
  if body.columns.has(column) {
    Division { covered, filled, end: alike_end } = body.divide(edit mix, column, limit)
    end = alike_end
    if filled > 0 {
      end = min(end, @inner_shadows.move_to_column(column))
      @inner_shadows.add_shares(edit @shares, body.fill.bits(column), column, @background)
    }

    if covered == full_coverage { return end }
    outside = layers.split(all_samples, body.inside.bits(column)).1
  } else {
    end = min(end, body.columns.next_change(column))
  }

  end = min(end, @outer_shadows.move_to_column(column))
  @outer_shadows.add_shares(edit @shares, outside, column, 0)
  end
}

// Returns the colors of a run's first pixels.
inline fn mixed(start: Mix, shares: [Share], size: Int) -> Block {
  if shares is [only] and only.coverage == full_coverage { return only.colors }

  var sources = [start.pixel(); block_width]
  if shares.is_empty() { return sources }
  for k in 0..min(size, block_width) {
    var mix = start
    for share in shares { mix.add(share.colors[k], share.coverage) }
    sources[k] = mix.pixel()
  }

  sources
}
