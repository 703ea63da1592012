// A shadow on the grid, and where it falls.

must only panic explicitly

import ./grid { BlurSize, Distance, Shift, Steps }
import ./outline { Outline }
import ./shape { Shape }
import ./sides { Sides }

// Its color is a pixel.
pub data Cast {
  color: u32,
  offset_x: Shift,
  offset_y: Shift,
  spread: Shift,
  blur: BlurSize,
  is_inner: Bool,
}

// How far its blur reaches, in half steps.
fn Cast.reach(self) -> Int { 3 * @blur }

// How far its shape's edges are outside those that it's made from.
fn Cast.growth(self) -> Shift {
  if @is_inner { -@spread } else { @spread }
}

// Returns the edges of its shape, or none if that has no width or height.
fn Cast.edges(self, from: Sides<Steps>) -> Sides<Distance>? {
  (left, right) = (from.left + @offset_x - @growth(), from.right + @offset_x + @growth())
  (top, bottom) = (from.top + @offset_y - @growth(), from.bottom + @offset_y + @growth())
  if left < right and top < bottom { Sides { top, right, bottom, left } } else { none }
}

// Returns the pixels that its shape reaches into, once it's blurred.
pub fn Cast.touched_pixels(self, from: Sides<Steps>) -> Sides<Int>? {
  edges = try @edges(from)
  Sides {
    top: grid.pixel_of_half_step(2 * edges.top - @reach()),
    right: grid.pixel_from_half_step(2 * edges.right + @reach()),
    bottom: grid.pixel_from_half_step(2 * edges.bottom + @reach()),
    left: grid.pixel_of_half_step(2 * edges.left - @reach()),
  }
}

// `outer` is the box's edges, and `window` is in pixels.
pub fn Cast.may_show(self, outer: Sides<Steps>, window: Sides<Int>) -> Bool {
  area = if @is_inner {
    grid.touched_pixels(outer)
  } else {
    @touched_pixels(outer) else return false
  }

  @color != 0 and sides.overlap(area, window) is not none
}

// Returns what casts an outer shadow, or the hole in what casts an inner one.
pub fn Cast.shape(self, from: Outline) -> Shape? {
  edges = try @edges(from.edges)
  if @is_inner { return Shape.hole(edges, from.radii, @growth()) }
  Shape.new(edges, from.radii, @growth())
}

// Returns some pixels that are wholly inside its shape, even once that's blurred. Their edges cross
// if there are none.
pub fn Cast.whole_pixels(self, from: Outline) -> Sides<Int>? {
  shape = try @shape(from)
  waist = outline.waist(shape.edges, shape.radii)
  Sides {
    top: grid.pixel_from_half_step(2 * waist.top + @reach()),
    right: grid.pixel_of_half_step(2 * waist.right - @reach()),
    bottom: grid.pixel_of_half_step(2 * waist.bottom - @reach()),
    left: grid.pixel_from_half_step(2 * waist.left + @reach()),
  }
}
