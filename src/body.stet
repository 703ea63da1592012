// A box without its shadows, and how its borders and its background divide each pixel. It sweeps
// from the top row down, and from left to right in each row.

import ./figure { Figure }
import ./grid { Distance, Pixel }
import ./marks
import ./outline { Outline }
import ./pixels { Coverage, Mix }
import ./ring { Patch, Ring }
import ./sides { Sides }
import ./spans { Columns, Spans, far }
import ./stencil { Stencil }

pub type Body {
  outer: Outline,
  ring: Ring,
  stencil: Stencil,
  underlay: u32,

  // The fill is what's inside the borders' inner edge. It's only told apart from the underlay if it
  // can have other colors.
  has_fill: Bool,

  // The current row's part of the borders, of the whole box, and of the fill.
  patches: List<Patch> = [],
  pub readonly inside: Spans = spans.nothing,
  pub readonly columns: Columns = spans.no_columns,
  pub readonly fill: Spans = spans.nothing,
  fill_columns: Columns = spans.no_columns,
}

// How much of a pixel the whole box and its fill cover, and the end of the pixels that are like it.
pub data Division { covered: Coverage, filled: Coverage, end: Int }

// It's only right within `window`, which is in pixels.
pub inline fn Body.new(
  figure: Figure,
  window: Sides<Pixel>,
  has_inner_shadow: Bool = false,
) -> Body {
  shows_marks = figure.has_marks() and grid.touches(figure.outer.edges, window)
  Body {
    outer: figure.outer.seen_through(window),
    stencil: Stencil.new(if shows_marks { marks.lay_out(figure, window) } else { [] }),
    ring: Ring.new(figure.outer, figure.widths, figure.inks, window),
    underlay: figure.underlay,
    has_fill: figure.background_stops() or has_inner_shadow,
  }
}

// Moves down to a row, and returns the next row that may be divided differently.
pub inline fn Body.move_to_row(edit self, row: Distance) -> Int {
  claim if row < far { result > row }

  area = grid.touched_pixels(@outer.edges)
  if not (area.top <= row < area.bottom) {
    @columns = spans.no_columns
    return if row < area.top { area.top } else { far }
  }

  @inside = @outer.spans(row)
  @columns = @inside.columns()
  if @has_fill {
    @fill = @ring.inner.spans(row)
    @fill_columns = @fill.columns()
  }

  @patches.clear()
  @ring.add_patches(edit @patches, @inside, row)
  min(min(@outer.next_change(row), @ring.next_change(row)), @stencil.move_to_row(row))
}

// Moves right to a column, and adds the borders and the underlay to its pixel. The fill is left for
// the caller to color. The division ends at `limit`, if not before.
pub inline fn Body.divide(edit self, edit mix: Mix, column: Pixel, limit: Int) -> Division {
  proved require column < limit

  claim column < result.end <= limit

  var end = min(min(limit, @columns.next_change(column)), @stencil.move_to_column(column))
  var inked = 0
  for patch in @patches {
    invariant column < end <= limit

    end = min(end, patch.columns.next_change(column))
    if not patch.columns.has(column) { continue }
    coverage = patch.coverage(@stencil, column)
    mix.add(patch.ink.color, coverage)
    inked += coverage
  }

  var filled: Coverage = 0
  if @has_fill {
    end = min(end, @fill_columns.next_change(column))
    if @fill_columns.has(column) { filled = @fill.coverage(column) }
  }

  // The underlay gets all that the others leave, so there can't be a seam between them.
  covered = @inside.coverage(column)
  mix.add(@underlay, covered - inked - filled)
  Division { covered, filled, end }
}
