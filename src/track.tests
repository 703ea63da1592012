import math { pi }
import ./fixtures { equal_corners }

fn track(radius_x: Int, radius_y: Int, widths: Sides<Length>, side: Side) -> Track {
  radii = equal_corners(radius_x, radius_y)
  Track.new(Outline.new(Sides { top: 0, right: 8000, bottom: 4000, left: 0 }, radii), widths, side)
}

const even: Sides<Length> = Sides { top: 40, right: 40, bottom: 40, left: 40 }

test "with square corners, a track runs from the middle of one to the middle of the next" {
  right = track(0, 0, even, :right)
  expect right.station(0, 1) is Station { x: 15_960, y: 40, thickness: 40, .. }
  expect right.station(right.length(), 1) is Station { x: 15_960, y: 7960, thickness: 40, .. }
}

test "equal borders each get half of a round corner" {
  expect track(1020, 1020, even, :top).length()
    == 2 * (8000 - 2040) + 2 * nearest(2000.0 * pi / 4.0)
}

test "unequal borders' tracks meet on the miter" {
  widths = Sides { ..even, left: 120 }
  top = track(2000, 900, widths, :top).station(0, 1)
  left = track(2000, 900, widths, :left).station(0, 1)
  expect (top.x - left.x).abs() <= 1 and (top.y - left.y).abs() <= 1
  expect (top.x - 3 * top.y).abs() <= 3
  expect 40 < top.thickness < 120
}

test "equal distances stay equal around a flat ellipse" {
  line = track(4000, 1000, even, each(Side.all))
  stride = F64(line.length()) / 40.0
  for i in 0..40 {
    (a, b) = (line.station(i * line.length(), 40), line.station((i + 1) * line.length(), 40))
    expect F64(b.x - a.x).hypot(F64(b.y - a.y)).is_near(stride, 2.0)
  }
}
