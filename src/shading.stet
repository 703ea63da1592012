// Works out the colors of a strip of pixels from the curves that cross it.
//
// Going down a column of samples, the color changes by some tint at each curve. So a pixel's color
// is the sum of each curve's tint times the area that the pixel has below that curve. A curve only
// has to visit the rows that it crosses, since each row records how it differs from the one above.

import ./blocks { Block, block_width }
import ./curves { Curve, Depths, absent, lanes, vectors }
import ./pixels { full_coverage }
import ./spans { pixel_width }

// A difference between two colors, in each channel from the lowest byte up.
pub data Tint { channels: [i16; 4] }

pub inline fn Tint.of(pixel: u32) -> Tint {
  var channels = [i16(0); 4]
  for c in 0..4 { channels[c] = i16((pixel >> (8 * c)) & 0xff) }
  Tint { channels }
}

pub inline fn Tint.minus(self, other: Tint) -> Tint {
  var channels = [i16(0); 4]
  for c in 0..4 { channels[c] = @channels[c] - other.channels[c] }
  Tint { channels }
}

// For each channel of each pixel, a sum of colors times their coverages. A change can be negative,
// so these wrap. Once all the changes above a row are added up, they're a true mix of colors again.
type Sums = [[u32; block_width]; 4]

// Where a corner is, in half steps below the strip's top. A bottom corner's curves are upside down.
pub data Place { y: Int, is_bottom: Bool }

pub type Shader { changes: List<Sums> }

pub fn Shader.new(rows: Size) -> Shader {
  Shader { changes: List.filled(rows, [[u32(0); block_width]; 4]) }
}

// Adds a tint to all that's on the far side of a curve from its corner.
pub simd fn Shader.add(edit self, curve: Curve, place: Place, tint: Tint) {
  var depths = curve.depths, channels = tint.channels
  var top = place.y + curve.shallowest, bottom = place.y + curve.deepest
  if place.is_bottom {
    // The tint is taken to be there already, from the corner above, and this is where it ends.
    (top, bottom) = (place.y - curve.deepest, place.y - curve.shallowest)
    for c in 0..4 { channels[c] = -channels[c] }
    for j in 0..vectors {
      for k in 0..lanes {
        depths[j][k] = if depths[j][k] == absent { absent } else { 0 -% depths[j][k] }
      }
    }
  }

  first = max(top.floor_div(pixel_width), 0)
  end = min(max(bottom.ceil_div(pixel_width), first) + 1, @changes.size)
  if first >= end { return }

  var level = i16(first * pixel_width - place.y)
  var total_above = total_depth(depths, level), area_above = [i16(0); lanes]
  for edit sums in @changes[first..end] {
    level += pixel_width
    total = total_depth(depths, level)
    var change = [i16(0); lanes]
    for k in 0..lanes {
      area = total[k] -% total_above[k]
      change[k] = area -% area_above[k]
      area_above[k] = area
    }

    total_above = total
    for c in 0..4 {
      for k in 0..block_width {
        both = i32(change[2 * k]) * i32(channels[c]) +% i32(change[2 * k + 1]) * i32(channels[c])
        sums[c][k] = sums[c][k] +% u32.wrap(both)
      }
    }
  }
}

// Adds up a curve's depths once it's been pushed down to a level. The totals wrap, as only their
// differences are used: that of two levels is the area between them that's below the curve.
inline fn total_depth(depths: Depths, level: i16) -> [i16; lanes] {
  var total = [i16(0); lanes]
  for j in 0..vectors {
    for k in 0..lanes { total[k] = total[k] +% max(depths[j][k], level) }
  }

  total
}

// Passes on each row's pixels from the top down, and is then ready for another strip.
pub inline fn Shader.finish(edit self, visit: fn(Int, Block)) {
  var sums = [[u32(full_coverage / 2); block_width]; 4]
  for row, edit change in @changes {
    var block = [u32(0); block_width]
    for c in 0..4 {
      for k in 0..block_width {
        sums[c][k] = sums[c][k] +% change[c][k]
        change[c][k] = 0
        block[k] |= (sums[c][k] / full_coverage) <<% (8 * c)
      }
    }

    visit(row, block)
  }
}
