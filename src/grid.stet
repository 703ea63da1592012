// All geometry lies on a grid of 16 steps to a pixel, with a sample in the middle of each cell.
// Whether a sample is inside a shape is then a question about integers, with one exact answer.
//
// Rounding to the grid always sends a tie to the even step. Unlike rounding up, that gives a mirror
// image the mirrored answer.

import ./sides { Sides }

pub const steps_per_pixel = 16

// The largest coordinate or length, in pixels. It keeps every position within a 32-bit vector lane.
pub const max_length = 10_000_000

// A position in steps. A box reaches at most twice `max_length` from the origin, well within this.
pub type Steps = Int where -last_step <= it <= last_step

const last_step = (1 << 29) - 1

// A size, a radius or a border's width, in steps.
pub type Length = Int where 0 <= it <= longest

// This allows a pixel for rounding.
pub const longest = (max_length + 1) * steps_per_pixel

// A size or a radius of a shadow's shape, in steps. A spread can add twice `longest` to a size.
pub type WideLength = Int where 0 <= it <= 3 * longest

// A shadow's offset or spread, in steps.
pub type Shift = Int where -longest <= it <= longest

// The largest blur, in pixels.
pub const max_blur = 256

// A blur, in steps.
pub type BlurSize = Int where 0 <= it <= max_blur * steps_per_pixel

// A row or a column of the frame that a box can reach, or the one after.
pub type Pixel = Int where 0 <= it <= last_pixel

pub const last_pixel = (1 << 25) - 1

// A row or a column of pixels, which may be before the frame.
pub type Line = Int where -last_pixel <= it <= last_pixel

// A sum of a few positions, in any unit.
pub type Distance = Int where -(1 << 32) <= it <= 1 << 32

pub fn to_steps(pixels: F64) -> Steps { nearest(pixels * F64(steps_per_pixel)) }

// Whether a rectangle's edges are in order, and it's no larger or further away than a box can be.
pub inline fn is_box(edges: Sides<Steps>) -> Bool {
  is_extent(edges.left, edges.right) and is_extent(edges.top, edges.bottom)
}

inline fn is_extent(start: Steps, end: Steps) -> Bool {
  -longest <= start <= end <= 2 * longest and end - start <= longest
}

// Whether opposite borders leave room for each other.
pub inline fn has_room(edges: Sides<Steps>, depths: Sides<Length>) -> Bool {
  depths.left + depths.right <= edges.right - edges.left
    and depths.top + depths.bottom <= edges.bottom - edges.top
}

pub fn nearest(length: F64) -> Steps {
  length.round_half_even().to_int(-last_step, last_step)
    else panic("lengths are checked as they come in")
}

// Brings in an edge that's far beyond any box, which leaves the same part of every box inside it.
pub inline fn in_reach(steps: Int) -> Steps { steps.clamp(-last_step, last_step) }

pub inline fn divide(dividend: Int, divisor: Int) -> Int {
  require 0 < divisor <= 1 << 40, -(7 << 60) <= dividend <= 7 << 60

  quotient = dividend.floor_div(divisor)
  remainder = dividend - quotient * divisor
  quotient + Int(2 * remainder + (quotient & 1) > divisor)
}

// Returns the point that is `part / whole` of the way from `start` to `end`.
pub fn between(start: Steps, end: Steps, part: Int, whole: Int) -> Int {
  require 0 <= part <= whole, 0 < whole < 1 << 29

  claim if start <= end { start <= result <= end }

  // The position is rounded, and not the distance from `start`, so that neither end is favored.
  divide(start * (whole - part) + end * part, whole)
}

// These round a position down or up to a pixel's edge. A shift needs no branch for the sign.
pub inline fn pixel_at(steps: Int) -> Int { steps >> 4 }
pub inline fn pixel_from(steps: Int) -> Int { (steps + steps_per_pixel - 1) >> 4 }
pub inline fn pixel_of_half_step(half_steps: Int) -> Int { half_steps >> 5 }

pub inline fn pixel_from_half_step(half_steps: Int) -> Int {
  (half_steps + 2 * steps_per_pixel - 1) >> 5
}

// Returns the pixels that a rectangle on the grid reaches into.
pub inline fn touched_pixels(edges: Sides<Steps>) -> Sides<Int> {
  Sides {
    top: pixel_at(edges.top),
    right: pixel_from(edges.right),
    bottom: pixel_from(edges.bottom),
    left: pixel_at(edges.left),
  }
}

// Returns the pixels that are wholly inside a rectangle on the grid. Its edges cross if there are
// none.
pub inline fn whole_pixels(edges: Sides<Steps>) -> Sides<Distance> {
  Sides {
    top: pixel_from(edges.top),
    right: pixel_at(edges.right),
    bottom: pixel_at(edges.bottom),
    left: pixel_from(edges.left),
  }
}

// Returns the part of a rectangle of pixels that's in a window.
pub inline fn seen_part(area: Sides<Int>, window: Sides<Pixel>) -> Sides<Pixel>? {
  Sides { top, right, bottom, left } = try sides.overlap(area, as_ints(window))
  Sides { top, right, bottom, left }
}

// Returns the part of a frame's window that a box can reach. Only a shadow reaches the rest.
pub inline fn near_part(window: Sides<Int>) -> Sides<Pixel> {
  window.map(pixel => Pixel(pixel.clamp(0, last_pixel)))
}

inline fn as_ints(area: Sides<Pixel>) -> Sides<Int> {
  Sides { top: area.top, right: area.right, bottom: area.bottom, left: area.left }
}

// Whether a rectangle on the grid reaches into a window of pixels.
pub fn touches(edges: Sides<Steps>, window: Sides<Pixel>) -> Bool {
  seen_part(touched_pixels(edges), window) is not none
}

// Moves each edge of a rectangle inward.
pub inline fn inset(edges: Sides<Steps>, depths: Sides<Length>) -> Sides<Steps> {
  Sides {
    top: edges.top + depths.top,
    right: edges.right - depths.right,
    bottom: edges.bottom - depths.bottom,
    left: edges.left + depths.left,
  }
}
