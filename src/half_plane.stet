// Finds exactly which samples are on one side of a straight line.

must only panic explicitly

import ./grid { Distance, Line, Pixel, steps_per_pixel }
import ./sides { Sides }
import ./spans { Position, Spans, far, lines, pixel_width }

// The side that a normal points to, of a line through a point of the grid.
pub data HalfPlane { x: Distance, y: Distance, normal_x: Normal, normal_y: Normal }

pub type Normal = Int where -(1 << 28) < it < 1 << 28

pub fn HalfPlane.opposite(self) -> HalfPlane {
  HalfPlane { ..self, normal_x: -@normal_x, normal_y: -@normal_y }
}

// Whether it covers any of a rectangle of pixels.
pub fn HalfPlane.touches(self, area: Sides<Pixel>) -> Bool {
  x = steps_per_pixel * if @normal_x > 0 { area.right } else { area.left }
  y = steps_per_pixel * if @normal_y > 0 { area.bottom } else { area.top }
  (x - @x) * @normal_x + (y - @y) * @normal_y > 0
}

// Removes whatever is outside the half plane. A sample that's on the line keeps one of its halves,
// so two half planes with the same line share it equally.
pub inline fn HalfPlane.trim(self, edit spans: Spans, row: Line) {
  offset = row * pixel_width + 1 - 2 * @y
  if @normal_x == 0 {
    for k in 0..lines {
      if @normal_y * (offset + 2 * k) <= 0 { spans.ends[k] = spans.starts[k] }
    }
  } else {
    crossings = @crossings(offset)
    if @normal_x > 0 {
      for k in 0..lines { spans.starts[k] = max(spans.starts[k], crossings[k]) }
    } else {
      for k in 0..lines { spans.ends[k] = min(spans.ends[k], crossings[k]) }
    }
  }
}

// Returns where to cut each line of samples. The first is `offset` half steps below the point.
inline fn HalfPlane.crossings(self, offset: Int) -> [Position; lines] {
  run = -@normal_y * @normal_x.sign()
  rise = @normal_x.abs()

  // The whole part is taken out in integers. What's left is small enough that dividing floats
  // gives a whole number only when the true answer is one.
  whole = (run * offset).floor_div(rise)
  rest = F64(run * offset - whole * rise)
  base = F64(2 * @x + whole)
  (step, divisor) = (F64(2 * run), F64(rise))

  var found = [Position(0); lines]
  for k in 0..lines {
    quotient = (rest + F64(k) * step) / divisor
    position = base + quotient.floor()
    nearest_even = 2.0 * (0.5 * position).ceil()
    cut = if quotient == quotient.floor() { position } else { nearest_even }

    // A nearly level line can cross further away than any box reaches.
    found[k] = Position(cut.to_int_clamped(-far, far))
  }

  found
}
