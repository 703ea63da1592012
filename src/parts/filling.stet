// Whether borders fill their box, and what follows if they do.
//
// That goes by the numbers as they're given, since rounding can open a sliver between two opposite
// borders that meet, or beside one that fills the box alone.
// 1. Lines, which are borders of any style but dotted, are widened to close the sliver.
// 2. Dots have no inner edge to meet another, so they aren't. The sliver stays, but a background
//    that stops doesn't show in it.
// 3. An opaque box keeps its background there, or the backdrop would show between it and a ring.

part of boxpaint

// `:by_lines` if the lines alone fill the box one way, and `:with_dots` if it takes a dotted
// border.
type Filling = unfilled | by_lines | with_dots

inline fn Filling.new(first: Border, second: Border, size: F64) -> Filling {
  if not fills(first.width + second.width, size) { return :unfilled }
  if fills(first.line_width() + second.line_width(), size) { :by_lines } else { :with_dots }
}

inline fn fills(width: F64, size: F64) -> Bool { width > 0.0 and width >= size - float_error }

fn Border.line_width(self) -> F64 {
  if @style is :dotted { 0.0 } else { @width }
}

// Returns the borders' widths on the grid, and whether they leave room for the background to show.
inline fn RoundedBox.fit_borders(self, outer: Outline) -> (Sides<Length>, Bool) {
  claim grid.has_room(outer.edges, result.0)

  (borders, edges) = (@borders, outer.edges)
  across = Filling.new(borders.left, borders.right, @rect.width)
  down = Filling.new(borders.top, borders.bottom, @rect.height)
  (left, right) = across.widths(borders.left, borders.right, edges.left, edges.right)
  (top, bottom) = down.widths(borders.top, borders.bottom, edges.top, edges.bottom)

  shows_background =
    @background_edge is :outer or (across is :unfilled and down is :unfilled) or @is_opaque()
  (outer.fit_widths(Sides { top, right, bottom, left }), shows_background)
}

// Rounds the widths of the borders at the edges `start` and `end`.
inline fn Filling.widths(
  self,
  first: Border,
  second: Border,
  start: Steps,
  end: Steps,
) -> (Length, Length) {
  require 0 <= end - start <= grid.longest

  claim if self is :by_lines { result.0 + result.1 == end - start }

  (near, far) = (Length(grid.to_steps(first.width)), Length(grid.to_steps(second.width)))
  if self is not :by_lines { return (near, far) }
  if near + far > 0 { return outline.meeting_widths(start, end, near, far) }

  // Both round to nothing, so the wider one gets it all, or each gets half.
  excess = first.line_width() - second.line_width()
  (near_share, far_share) = if excess > 0.0 {
    (1, 0)
  } else if excess < 0.0 {
    (0, 1)
  } else {
    (1, 1)
  }

  outline.meeting_widths(start, end, near_share, far_share)
}

// Lines leave no sliver and dots aren't opaque, so this only changes the pixels of a box that's
// filled with the help of dots too thin to be drawn.
fn RoundedBox.is_opaque(self) -> Bool {
  borders = [@borders.top, @borders.right, @borders.bottom, @borders.left]
  @background.alpha() == 255 and borders.all(border => border.is_opaque_or_undrawn())
}

fn Border.is_opaque_or_undrawn(self) -> Bool {
  grid.to_steps(@width) == 0 or (@style is :solid and @color.alpha() == 255)
}
