// Divides a box's border among its four sides, with no gaps and no overlaps.
//
// Each corner has a rectangle that holds its curves. A miter divides that between two sides, along
// the line from the box's outer corner through its inner one. Between the corners are plain strips.

must only panic explicitly

import ./grid { Length, Pixel, Steps }
import ./half_plane { HalfPlane }
import ./outline { Outline }
import ./sides { Corner, Side, Sides }
import ./spans { Spans }

// A convex area, in which all of the border belongs to one side.
pub data Region {
  side: Side,
  bounds: Sides<Steps>,
  miter: HalfPlane? = none,
  divider: HalfPlane? = none,
}

pub inline fn Region.spans(self, row: Pixel) -> Spans {
  var inside = spans.rectangle(@bounds, row)
  if @miter is some(plane) { plane.trim(edit inside, row) }
  if @divider is some(plane) { plane.trim(edit inside, row) }
  inside
}

// Returns a side's strip, and its share of the corner at each end.
pub fn of_side(outer: Outline, widths: Sides<Length>, side: Side) -> [Region; 3] {
  require grid.has_room(outer.edges, widths)

  (first_corner, last_corner) = side.corners()
  first = corner_share(outer, widths, first_corner, side)
  last = corner_share(outer, widths, last_corner, side)
  (low, high) = outer.extent(side, widths.get(side))
  bounds: Sides<Steps> = if side.is_level {
    Sides { top: low, right: last.bounds.left, bottom: high, left: first.bounds.right }
  } else {
    Sides { top: first.bounds.bottom, right: high, bottom: last.bounds.top, left: low }
  }

  [first, Region { side, bounds }, last]
}

fn corner_share(outer: Outline, widths: Sides<Length>, corner: Corner, side: Side) -> Region {
  require grid.has_room(outer.edges, widths)

  toward_side = if side.is_level { 1 } else { -1 }
  miter = HalfPlane {
    x: outer.edges.get(corner.upright),
    y: outer.edges.get(corner.level),
    normal_x: toward_side * corner.upright.inward * widths.get(corner.level),
    normal_y: -toward_side * corner.level.inward * widths.get(corner.upright),
  }

  divider = shared_area(outer, widths, corner).map(area => nearer_half(area, corner))
  Region { side, bounds: corner_bounds(outer, widths, corner), miter, divider }
}

// Returns what a corner's rectangle has in common with the opposite one's.
pub inline fn shared_area(outer: Outline, widths: Sides<Length>, corner: Corner) -> Sides<Int>? {
  require grid.has_room(outer.edges, widths)

  bounds = corner_bounds(outer, widths, corner)
  opposite = corner_bounds(outer, widths, corner.opposite())
  sides.overlap(bounds.map(steps => Int(steps)), opposite.map(steps => Int(steps)))
}

// A corner's rectangle stops short of the borders on the far sides of the box.
fn corner_bounds(outer: Outline, widths: Sides<Length>, corner: Corner) -> Sides<Steps> {
  require grid.has_room(outer.edges, widths)

  claim 0 <= result.right - result.left <= grid.longest
  claim 0 <= result.bottom - result.top <= grid.longest

  radius = outer.radii.get(corner)
  inner_width = outer.edges.right - outer.edges.left - widths.left - widths.right
  inner_height = outer.edges.bottom - outer.edges.top - widths.top - widths.bottom
  (width, height) = (widths.get(corner.upright), widths.get(corner.level))
  across = Int(radius.x).clamp(width, width + inner_width)
  down = Int(radius.y).clamp(height, height + inner_height)
  outer.corner_area(corner, across, down)
}

// In a box shaped like a leaf, two opposite corners overlap. Each takes the nearer half.
inline fn nearer_half(overlap: Sides<Int>, corner: Corner) -> HalfPlane {
  HalfPlane {
    x: overlap.get(corner.upright),
    y: overlap.get(corner.opposite().level),
    normal_x: -corner.upright.inward * (overlap.bottom - overlap.top),
    normal_y: -corner.level.inward * (overlap.right - overlap.left),
  }
}
