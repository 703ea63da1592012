// Rounds a valid box and its shadows to the grid.

part of boxpaint

// More than arithmetic leaves in any coordinate, in pixels, and far less than a step.
const float_error = 0.000_001

inline fn RoundedBox.figure(self) -> Figure {
  outer = Outline.new(@rect.to_grid(), @radii.to_grid())
  (widths, shows_background) = @fit_borders(outer)
  background = if shows_background { blending.from_color(@background) } else { 0 }
  underlay = if @background_edge is :outer { background } else { 0 }
  inks = @borders.sides().map(border => border.ink(underlay))
  Figure { outer, background, underlay, widths, inks }
}

fn Rect.to_grid(self) -> Sides<Steps> {
  claim @edges()
    == Edges { top: result.top, right: result.right, bottom: result.bottom, left: result.left }

  (left, right) = opposite_edges(@x, @x + @width)
  (top, bottom) = opposite_edges(@y, @y + @height)
  Sides { top, right, bottom, left }
}

// Edges that mirror each other about a pixel's edge or center still do on the grid. A float's error
// can tip just one of them over a tie, and then the one that's further out moves in to match.
inline fn opposite_edges(start: F64, end: F64) -> (Steps, Steps) {
  (first, last, sum) = (grid.to_steps(start), grid.to_steps(end), start + end)
  if (sum - sum.round_half_even()).abs() > float_error { return (first, last) }
  (max(first, grid.to_steps(sum) - last), min(last, grid.to_steps(sum) - first))
}

fn Radii.to_grid(self) -> outline.Radii {
  var largest = F64(max_length)
  for radius in [@top_left, @top_right, @bottom_right, @bottom_left] {
    if radius.x > largest { largest = radius.x }
    if radius.y > largest { largest = radius.y }
  }

  // Radii that are too large for any box do the first part of their shrinking here.
  scale = F64(max_length) / largest
  Corners {
    top_left: @top_left.to_grid(scale),
    top_right: @top_right.to_grid(scale),
    bottom_right: @bottom_right.to_grid(scale),
    bottom_left: @bottom_left.to_grid(scale),
  }
}

inline fn Radius.to_grid(self, scale: F64) -> outline.Radius {
  outline.Radius { x: Length(grid.to_steps(@x * scale)), y: Length(grid.to_steps(@y * scale)) }
}

fn Borders.sides(self) -> Sides<Border> {
  Sides { top: @top, right: @right, bottom: @bottom, left: @left }
}

fn Border.ink(self, underlay: u32) -> Ink {
  Ink { color: blending.over(blending.from_color(@color), underlay), style: @style }
}

fn Shadow.to_grid(self) -> Cast {
  Cast {
    color: blending.from_color(@color),
    offset_x: grid.to_steps(@offset_x),
    offset_y: grid.to_steps(@offset_y),
    spread: grid.to_steps(@spread),
    blur: grid.to_steps(@blur),
    is_inner: @is_inner,
  }
}
