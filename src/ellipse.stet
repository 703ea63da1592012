// Finds exactly which samples are inside an ellipse.

import ./grid { Distance, Line }
import ./spans { Position, Spans, far, lines, pixel_width }

// The center is in half steps, and so are the radii, which makes each a diameter in steps.
pub data Ellipse { x: Position, y: Distance, radius_x: Reach, radius_y: Reach } where radius_y > 0

pub type Reach = Int where 0 <= it <= far

// Above any error in a half chord's estimate, which is a few parts in 2^53 of at most 2^30.
const doubt = 0.000_01

pub inline fn Ellipse.spans(self, row: Line) -> Spans {
  chords = @half_chords(row * pixel_width + 1 - @y)
  center = Position(@x)

  // Each end moves to an even position, so that the span holds whole samples.
  var found = Spans { starts: [center; lines], ends: [center; lines] }
  for k in 0..lines { found.starts[k] = (center - chords[k]) & ~1 }
  for k in 0..lines { found.ends[k] = (center + chords[k] + 1) & ~1 }
  found
}

// Returns how far the ellipse reaches from its center on each line, rounded down, or -1 if it
// misses the line. The first line is `offset` below the center.
inline fn Ellipse.half_chords(self, offset: Int) -> [Position; lines] {
  height = F64(@radius_y)
  stretch = F64(@radius_x) / height
  first_y = F64(offset)

  var at_least = [Position(0); lines], at_most = [Position(0); lines]
  for k in 0..lines {
    y = first_y + F64(2 * k)
    square = (height - y) * (height + y)
    estimate = stretch * max(square, 0.0).sqrt()
    reach = if square < 0.0 { -1.5 } else { estimate }
    at_least[k] = Position((reach - doubt).to_int_clamped(-1, far))
    at_most[k] = Position((reach + doubt).to_int_clamped(-1, far))
  }

  var differences: i32 = 0
  for k in 0..lines { differences |= at_least[k] ^ at_most[k] }
  if differences == 0 { at_most } else { @settle(at_most, offset) }
}

// Decides the close calls in integers. Rounding errors aren't the same across as down, so without
// this a box could differ from its reflection in a diagonal.
fn Ellipse.settle(self, at_most: [Position; lines], offset: Int) -> [Position; lines] {
  require -(1 << 33) <= offset <= 1 << 33

  var chords = at_most
  for k in 0..lines {
    if chords[k] > 0 and not @contains(chords[k], offset + 2 * k) { chords[k] -= 1 }
  }

  chords
}

fn Ellipse.contains(self, offset_x: Int, offset_y: Int) -> Bool {
  require -(1 << 31) <= offset_x <= 1 << 31, -(1 << 34) <= offset_y <= 1 << 34

  across = i128(offset_x * @radius_y)
  down = i128(offset_y) * @radius_x
  limit = i128(@radius_x * @radius_y)
  across * across + down * down <= limit * limit
}
