import ./fixtures { equal_corners }
import ./outline { Outline }

fn square(size: Distance) -> Sides<Distance> {
  Sides { top: 0, right: size, bottom: size, left: 0 }
}

test "a radius changes by the spread, down to 0, and a square corner stays square" {
  expect Shape.new(square(100), equal_corners(10, 20), 5).radii.top_left == Radius { x: 15, y: 25 }
  expect Shape.new(square(100), equal_corners(10, 20), -15).radii.top_left == Radius { x: 0, y: 5 }
  expect Shape.new(square(100), equal_corners(0, 20), 5).radii.top_left == Radius { x: 0, y: 25 }
}

test "an outer shadow's radii shrink by one proportion if they're too large for its shape" {
  radii = Corners { ..equal_corners(0, 0), top_left: Radius { x: 100, y: 50 } }
  expect Shape.new(square(60), radii, -20).radii.top_left == Radius { x: 60, y: 22 }
}

test "a hole's radii don't shrink, so a curve may cut off a square corner" {
  radii = Corners { ..equal_corners(0, 0), top_left: Radius { x: 100, y: 50 } }
  hole = Shape.hole(square(60), radii, -20)
  expect hole.radii.top_left == Radius { x: 80, y: 30 }
  expect Corner.all.filter(corner => hole.radii.get(corner).is_square() and hole.is_cut_off(corner))
    == [Corner.top_right]
}

test "a shape covers what an outline would, however far away it is" (
  left: u8,
  top: u8,
  width: u8,
  height: u8,
  radius_x: u8,
  radius_y: u8,
) {
  edges: Sides<Steps> = Sides {
    top,
    right: Int(left) + width + 1,
    bottom: Int(top) + height + 1,
    left,
  }

  near = Outline.new(edges, equal_corners(radius_x, radius_y))
  moved = each(0, -30_000_000, 40_000_000)
  shape = Shape.new(edges.map(edge => Distance(edge + 16 * moved)), near.radii, 0)
  for row in 0..33 {
    (found, expected) = (shape.spans(row + moved), near.spans(row))
    for column in 0..33 {
      expect found.bits(column + moved - shape.origin()) == expected.bits(column)
    }

    expect shape.spans(shape.next_change(row + moved) - 1) == found
  }
}

test "the largest shape has the largest corner" {
  radii = Corners { ..equal_corners(0, 0), top_left: Radius { x: grid.longest, y: grid.longest } }
  shape = Shape.new(square(3 * grid.longest), radii, grid.longest)

  // The point that's 3/5 of the radius in from the center, and 4/5 up, is on the curve.
  (x, y) = (8_000_000 - shape.origin(), 4_000_000)
  expect shape.spans(y).coverage(x - 2) == 0 and shape.spans(y).coverage(x + 3) == 512
}
