// The shape of a shadow, or of the hole in an inner one, before it's blurred.
//
// Its corners are fitted and cut by outline.stet's code. It isn't an Outline because it can be
// three times as large and twice as far away, which is more than a vector's lane holds. So its
// spans are measured from its own middle, which would slow down every box that has no shadow.

import ./grid { Distance, Line, Pixel, Shift, Steps, WideLength, steps_per_pixel }
import ./outline { Radii, Radius }
import ./sides { Corner, Corners, Sides }
import ./spans { Spans, lines }

// Its edges have some room between them. A hole's radii needn't fit, but only a square corner lets
// a curve run past the end of a side, so two on one side never overlap.
pub type Shape { pub readonly edges: Sides<Distance>, pub readonly radii: Corners<Radius> }

// The radii are an outline's, and `growth` is how far its edges have been moved out to make these.
pub fn Shape.new(edges: Sides<Distance>, radii: Radii, growth: Shift) -> Shape {
  (width, height) = (WideLength(edges.right - edges.left), WideLength(edges.bottom - edges.top))
  Shape { edges, radii: outline.fit_radii(grown(radii, growth), width, height) }
}

// Like the borders' inner edge that it's made from, a hole doesn't fit its radii again. So a curve
// may be cut short by an edge or by the opposite curve, and two may leave nothing between them.
pub fn Shape.hole(edges: Sides<Distance>, radii: Radii, growth: Shift) -> Shape {
  Shape { edges, radii: grown(radii, growth) }
}

fn grown(radii: Radii, growth: Shift) -> Corners<Radius> {
  radii.map(radius => Radius { x: grown_by(radius.x, growth), y: grown_by(radius.y, growth) })
}

// A radius of 0 stays so, which keeps a square corner square.
fn grown_by(radius: grid.Length, growth: Shift) -> WideLength {
  if radius == 0 { 0 } else { max(radius + growth, 0) }
}

// Whether the curve at the other end of one of a square corner's sides runs past it.
pub fn Shape.is_cut_off(self, corner: Corner) -> Bool {
  Corner.all.any(other => {
    radius = @radii.get(other)
    not radius.is_square()
      and ((other.level == corner.level and radius.x > @edges.right - @edges.left)
        or (other.upright == corner.upright and radius.y > @edges.bottom - @edges.top))
  })
}

// The column that its spans are measured from. From its middle, they all fit in a lane.
pub fn Shape.origin(self) -> Distance { grid.pixel_at((@edges.left + @edges.right) >> 1) }

// Returns what it covers in a row of pixels.
pub simd fn Shape.spans(self, row: Distance) -> Spans {
  first_row = grid.pixel_at(@edges.top)
  if not (first_row <= row < grid.pixel_from(@edges.bottom)) { return spans.nothing }

  (x, y) = (@origin() * steps_per_pixel, first_row * steps_per_pixel)
  edges: Sides<Steps> = Sides {
    top: @edges.top - y,
    right: @edges.right - x,
    bottom: @edges.bottom - y,
    left: @edges.left - x,
  }

  var inside = spans.rectangle(edges, row - first_row)
  for corner in Corner.all {
    outline.cut_corner(edit inside, edges, @radii, corner, row - first_row)
  }

  inside
}

// Returns the first row of pixels after this one whose spans may be different.
pub fn Shape.next_change(self, row: Distance) -> Int {
  if row * lines >= @edges.bottom { return spans.far }
  waist = outline.waist(@edges, @radii)
  max(grid.pixel_at(if row * lines < waist.top { @edges.top } else { waist.bottom }), row + 1)
}
