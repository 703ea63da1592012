// A box on the grid, ready for either painter.

must only panic explicitly

import ./grid { Length, Pixel, steps_per_pixel }
import ./outline { Outline }
import ./sides { Side, Sides }

pub type Style = solid | double | dotted | dashed

// How a side looks. Its color is a pixel, and has already been laid over the figure's underlay.
pub data Ink { color: u32, style: Style }

// Its radii and border widths have already been fitted to it.
pub data Figure {
  outer: Outline,

  // The color inside the borders' inner edge, and the one that lies under them and in their gaps.
  background: u32,
  underlay: u32,
  widths: Sides<Length>,
  inks: Sides<Ink>,
} where grid.has_room(outer.edges, widths)

// Whether the background gives way to another color at the borders' inner edge.
pub inline fn Figure.background_stops(self) -> Bool { @underlay != @background }

// Whether swapping two opposite sides changes neither the box nor which pixels are visible.
pub inline fn Figure.is_symmetric(self, side: Side, opposite: Side, visible: Sides<Pixel>) -> Bool {
  (edges, radii) = (@outer.edges, @outer.radii)
  edges.get(side) + edges.get(opposite)
      == (visible.get(side) + visible.get(opposite)) * steps_per_pixel
    and radii.get(side.corners().0) == radii.get(opposite.corners().0)
    and radii.get(side.corners().1) == radii.get(opposite.corners().1)
    and @widths.get(side) == @widths.get(opposite)
    and @inks.get(side) == @inks.get(opposite)
}

// Whether a side has dots or dashes.
pub inline fn Figure.is_marked(self, side: Side) -> Bool {
  (@inks.get(side).style is :dotted | :dashed) & (@widths.get(side) > 0)
}

pub inline fn Figure.has_marks(self) -> Bool {
  @is_marked(:top) | @is_marked(:right) | @is_marked(:bottom) | @is_marked(:left)
}
