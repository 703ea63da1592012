// What the tests of several modules build their outlines from.

import ./outline { Radius }
import ./sides { Corners }

pub fn equal_corners(x: Int, y: Int) -> Corners<Radius> {
  radius = Radius { x, y }
  Corners { top_left: radius, top_right: radius, bottom_right: radius, bottom_left: radius }
}
