// What a Gaussian blur makes of one straight edge, averaged over each pixel.

import math { tau }
import ./grid { BlurSize, steps_per_pixel }

// A blurred curve is placed in ticks, since a step is coarse beside a blur of one pixel.
pub const ticks_per_step = 16
pub const ticks_per_pixel = ticks_per_step * steps_per_pixel

// How much of a blurred pixel is beyond an edge.
pub type Level = i32 where 0 <= it <= full_level

pub const full_level = 1 << 12

// The blur is cut off at this many standard deviations, and what's left is scaled up to a whole.
const deviations = 3

// The tails' table has this many entries for each standard deviation.
const resolution = 256
const last_entry = deviations * resolution

// How far past a distance a blur carries a point, on average, counting 0 for any that fall short.
// Its slope is the share that get past, so the difference of two entries gives that share's
// average.
const tails: List<F64> =
  List.filled_by(last_entry + 2, at => tail(F64(min(at, last_entry)) / F64(resolution)))

fn tail(distance: F64) -> F64 {
  (cut, root_2) = (F64(deviations), 2.0.sqrt())
  kept = (cut / root_2).erf()
  beyond = (kept - (distance / root_2).erf()) / 2.0
  (density(distance) - density(cut) - distance * beyond) / kept
}

fn density(distance: F64) -> F64 { (-distance * distance / 2.0).exp() / tau.sqrt() }

// These are in ticks.
pub fn deviation(blur: BlurSize) -> Int { blur * ticks_per_step / 2 }
pub fn reach(blur: BlurSize) -> Int { deviations * deviation(blur) }

// Adds the levels of `count` pixels, of which the first starts `start` ticks beyond an edge. The
// levels on the two sides of an edge add up to exactly a full one, which keeps shadows symmetric.
pub fn add_levels(edit levels: List<Level>, blur: BlurSize, start: Int, count: Size) {
  require blur > 0

  sigma = F64(deviation(blur))
  (entries_per_tick, half) = (F64(resolution) / sigma, F64(full_level / 2))
  var before = distance_after_blur(start, sigma, entries_per_tick)
  for pixel in 1..=count {
    after = distance_after_blur(start + pixel * ticks_per_pixel, sigma, entries_per_tick)
    slope = (after - before) / F64(ticks_per_pixel)
    levels.push(Level((half + (half * slope).round_half_even()).to_int_clamped(0, full_level)))
    before = after
  }
}

// How far a point is from an edge once it's blurred, on average. `sigma` is the standard deviation.
inline fn distance_after_blur(ticks: Int, sigma: F64, entries_per_tick: F64) -> F64 {
  distance = F64(ticks).abs()
  position = min(distance * entries_per_tick, F64(last_entry))
  at = position.to_int_clamped(0, last_entry)
  distance + 2.0 * sigma * (tails[at] + (position - F64(at)) * (tails[at + 1] - tails[at]))
}
