// Works out the colors of a strip of pixels from the curves that cross it.
//
// Going down a column of samples, the color changes by some tint at each curve. So a pixel's color
// is the sum of each curve's tint times the area that the pixel has below that curve. A curve only
// has to visit the rows that it crosses, since each row records how it differs from the one above.

import ./blocks { Block, block_width }
import ./curves { Band, Curve, Depth, Depths, lanes, vectors }
import ./grid { Distance }
import ./pixels { full_coverage }
import ./spans { pixel_width }

// A difference between two colors. Each channel, from the lowest byte up, fills a vector.
type Tint = [[Channel; lanes]; 4]

type Channel = i16 where -255 <= it <= 255

inline fn tint_between(before: u32, after: u32) -> Tint {
  (from, to) = (blocks.halves([before; block_width]), blocks.halves([after; block_width]))
  var blue_red = [Channel(0); lanes], green_alpha = [Channel(0); lanes]
  for k in 0..lanes {
    blue_red[k] = i16(to[k] & 0xff) - i16(from[k] & 0xff)
    green_alpha[k] = i16(to[k] >> 8) - i16(from[k] >> 8)
  }

  var tint = [[Channel(0); lanes]; 4]
  for k in 0..lanes {
    (tint[0][k], tint[2][k]) = (blue_red[k & ~1], blue_red[k | 1])
    (tint[1][k], tint[3][k]) = (green_alpha[k & ~1], green_alpha[k | 1])
  }

  tint
}

// For each channel of each pixel, a sum of colors times their coverages. A change can be negative,
// so these wrap. Once all the changes above a row are added up, they're a true mix of colors again.
type Sums = [[u32; block_width]; 4]

// Where a corner is, in half steps below the strip's top. A bottom corner's curves are upside down.
pub data Place { y: Distance, is_bottom: Bool }

pub type Shader { changes: List<Sums> }

pub fn Shader.new(rows: Size) -> Shader {
  Shader { changes: List.filled(rows, [[u32(0); block_width]; 4]) }
}

// Turns the color `before` into `after`, on the far side of a curve from its corner, in each place.
pub simd fn Shader.add(edit self, curve: Curve, places: [Place], before: u32, after: u32) {
  if before == after { return }
  for place in places { @add_at(curve, place, before, after) }
}

inline fn Shader.add_at(edit self, curve: Curve, place: Place, before: u32, after: u32) {
  (first, end) = @rows_crossed(place, curve.shallowest, curve.deepest)
  if first >= end { return }

  // The rows are shaded from the top down, so they meet a bottom corner's colors in reverse. Its
  // depths become -2 - depth, which wraps `absent` around to itself.
  (above, below) = if place.is_bottom { (after, before) } else { (before, after) }
  flip = -i16(place.is_bottom)
  var depths = [[Depth(0); lanes]; vectors]
  for j in 0..vectors {
    for k in 0..lanes { depths[j][k] = (curve.depths[j][k] ^ flip) +% flip }
  }

  top = i16(first * pixel_width - place.y + 2 * flip)
  tint = tint_between(above, below)
  add_rows(edit @changes[first..end], top, pixel_width, tint, level => total_depth(depths, level))
}

// Turns `before` into `after` within a confined band, which lies in `shallowest..=deepest`.
pub inline fn Shader.add_band(
  edit self,
  band: Band,
  shallowest: Distance,
  deepest: Distance,
  place: Place,
  before: u32,
  after: u32,
) {
  (first, end) = @rows_crossed(place, shallowest, deepest)
  if first >= end { return }

  // In a bottom corner, each row is nearer to the corner than the last, so areas come out negative.
  (from, to) = if place.is_bottom { (after, before) } else { (before, after) }
  down = if place.is_bottom { -1 } else { 1 }
  top = i16(down * (first * pixel_width - place.y))
  add_rows(
    edit @changes[first..end],
    top,
    i16(down * pixel_width),
    tint_between(from, to),
    level => {
      var total = total_depth(band.upper, level)
      below = total_depth(band.lower, level)
      for k in 0..lanes { total[k] = total[k] -% below[k] }
      total
    },
  )
}

// Returns the rows that some depths lie in, and the one after, which may differ from the last of
// them.
inline fn Shader.rows_crossed(
  self,
  place: Place,
  shallowest: Distance,
  deepest: Distance,
) -> (Int, Int) {
  (top, bottom) = if place.is_bottom {
    (place.y - deepest, place.y - shallowest)
  } else {
    (place.y + shallowest, place.y + deepest)
  }

  first = max(grid.pixel_of_half_step(top), 0)
  last = max(grid.pixel_of_half_step(bottom + pixel_width - 1), first)
  (first, min(last + 1, @changes.size))
}

// `top` is the level of the first row's upper edge, and each row's is `step` on from the last.
inline fn add_rows(
  edit changes: [Sums],
  top: i16,
  step: i16,
  tint: Tint,
  total_at: fn(i16) -> [i16; lanes],
) {
  var level = top
  var total_above = total_at(level), area_above = [i16(0); lanes]
  for edit sums in changes {
    level += step
    total = total_at(level)
    var change = [i16(0); lanes]
    for k in 0..lanes {
      area = total[k] -% total_above[k]
      change[k] = area -% area_above[k]
      area_above[k] = area
    }

    total_above = total
    for c in 0..4 {
      for k in 0..block_width {
        both = i32(change[2 * k]) * i32(tint[c][2 * k])
          + i32(change[2 * k + 1]) * i32(tint[c][2 * k + 1])
        sums[c][k] = sums[c][k] +% u32.wrap(both)
      }
    }
  }
}

// Adds up a curve's depths once it's been pushed down to a level. The totals wrap, as only their
// differences are used: that of two levels is the area between them that's below the curve.
inline fn total_depth(depths: Depths, level: i16) -> [i16; lanes] {
  var total = [i16(0); lanes]
  for j in 0..vectors {
    for k in 0..lanes { total[k] = total[k] +% max(depths[j][k], level) }
  }

  total
}

// Passes on each row's pixels from the top down, and is then ready for another strip.
pub inline fn Shader.finish(edit self, visit: fn(Int, Block)) {
  var sums = [[u32(full_coverage / 2); block_width]; 4]
  for row, edit change in @changes {
    var block = [u32(0); block_width]
    for c in 0..4 {
      for k in 0..block_width {
        sums[c][k] = sums[c][k] +% change[c][k]
        change[c][k] = 0
        block[k] |= (sums[c][k] / full_coverage) <<% (8 * c)
      }
    }

    visit(row, block)
  }
}
