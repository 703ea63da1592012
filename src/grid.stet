// All geometry lies on a grid of 16 steps to a pixel, with a sample in the middle of each cell.
// Whether a sample is inside a shape is then a question about integers, with one exact answer.
//
// Rounding to the grid always sends a tie to the even step. Unlike rounding up, that gives a mirror
// image the mirrored answer.

import ./sides { Sides }

pub const steps_per_pixel = 16

// The largest coordinate or length, in pixels. It keeps every position within a 32-bit vector lane.
pub const max_length = 10_000_000

pub fn to_steps(pixels: F64) -> Int { nearest(pixels * F64(steps_per_pixel)) }

pub fn nearest(length: F64) -> Int {
  length.round_half_even().to_int() else panic("lengths are checked as they come in")
}

pub inline fn divide(dividend: Int, divisor: Int) -> Int {
  require divisor > 0

  quotient = dividend.floor_div(divisor)
  remainder = dividend - quotient * divisor
  quotient + Int(2 * remainder + (quotient & 1) > divisor)
}

// Returns the point that is `part / whole` of the way from `start` to `end`.
pub fn between(start: Int, end: Int, part: Int, whole: Int) -> Int {
  require 0 <= part <= whole, whole > 0

  // The position is rounded, and not the distance from `start`, so that neither end is favored.
  divide(start * (whole - part) + end * part, whole)
}

// These round a position down or up to a pixel's edge. A shift needs no branch for the sign.
pub inline fn pixel_at(steps: Int) -> Int { steps >> 4 }
pub inline fn pixel_from(steps: Int) -> Int { (steps + steps_per_pixel - 1) >> 4 }
pub inline fn pixel_of_half_step(half_steps: Int) -> Int { half_steps >> 5 }

// Returns the pixels that a rectangle on the grid reaches into.
pub inline fn touched_pixels(edges: Sides<Int>) -> Sides<Int> {
  Sides {
    top: pixel_at(edges.top),
    right: pixel_from(edges.right),
    bottom: pixel_from(edges.bottom),
    left: pixel_at(edges.left),
  }
}

// Returns the pixels that are wholly inside a rectangle on the grid. Its edges cross if there are
// none.
pub inline fn whole_pixels(edges: Sides<Int>) -> Sides<Int> {
  Sides {
    top: pixel_from(edges.top),
    right: pixel_at(edges.right),
    bottom: pixel_at(edges.bottom),
    left: pixel_from(edges.left),
  }
}

// Whether a rectangle on the grid reaches into a window of pixels.
pub fn touches(edges: Sides<Int>, window: Sides<Int>) -> Bool {
  sides.overlap(touched_pixels(edges), window) is not none
}
