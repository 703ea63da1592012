// Traces the edges in a box's corner across a strip that's one block of pixels wide.
//
// Every corner is measured as if it were the top left one, in half steps from the box's own corner.
// A strip has 128 columns of samples, and a curve is the depth at which it crosses each of them.
// The columns are vector lanes, so there's no branch for a sample, and no sum across a vector.

import ./blocks { block_width }
import ./grid { Distance, steps_per_pixel }
import ./half_plane { HalfPlane }
import ./sides { Sides }
import ./spans { pixel_width }

// Each vector has two neighboring lanes for each pixel.
pub const lanes = 2 * block_width
pub const vectors = steps_per_pixel / 2
pub const strip_width = block_width * pixel_width

// The largest radius, in pixels. Up to here, an F32 holds the square of a radius exactly.
pub const max_radius = 128

// The depth of a curve in a column that it doesn't cross.
pub const absent = 32_767

pub type Depth = i16
pub type Depths = [[Depth; lanes]; vectors]

// Wherever a curve isn't absent, it's within `shallowest..=deepest`.
pub data Curve { depths: Depths, shallowest: Distance, deepest: Distance }

// A strip begins `start` from its corner, and columns beyond `limit` belong to another corner. In a
// corner on the right, the strip's pixels run toward the corner, so it's mirrored.
pub data Strip { start: Distance, limit: Distance, is_mirrored: Bool }

// A quarter of an ellipse that touches the lines `x` and `y`, and the straight edge that follows
// it.
pub data Arc { x: Inset, y: Inset, radius_x: ArcRadius, radius_y: ArcRadius }

// The widest border, in pixels. It keeps a corner's marks within 16-bit lanes.
pub const max_width = 32

// How far an arc is inside its box, and what's left of its corner's radius there.
pub type Inset = Int where 0 <= it <= max_width * pixel_width
pub type ArcRadius = Int where -max_width * pixel_width <= it <= max_radius * pixel_width

// How far each lane's column is from the start of a plain strip, and of a mirrored one.
const offsets = [lane_offsets(false), lane_offsets(true)]
const float_offsets = [as_floats(offsets[0]), as_floats(offsets[1])]

fn lane_offsets(is_mirrored: Bool) -> [[i16; lanes]; vectors] {
  var found = [[i16(0); lanes]; vectors]
  for j in 0..vectors {
    for k in 0..lanes {
      offset = k / 2 * pixel_width + 4 * j + 2 * (k % 2) + 1
      found[j][k] = i16(if is_mirrored { strip_width - offset } else { offset })
    }
  }

  found
}

fn as_floats(whole: [[i16; lanes]; vectors]) -> [[F32; lanes]; vectors] {
  var found = [[F32(0); lanes]; vectors]
  for j in 0..vectors {
    for k in 0..lanes { found[j][k] = F32(whole[j][k]) }
  }

  found
}

inline fn Strip.whole_offset(self, j: Int, k: Int) -> i16 { offsets[Int(@is_mirrored)][j][k] }
inline fn Strip.offset(self, j: Int, k: Int) -> F32 { float_offsets[Int(@is_mirrored)][j][k] }

// The depths of an arc and of a dot's center, and how far an ellipse reaches from its center.
type Near = i16 where 0 <= it <= 2 * max_radius * pixel_width
type Far = i16 where 0 <= it < absent - max_radius * pixel_width
type Height = i16 where -1 <= it <= max_radius * pixel_width

// An estimate of a number of samples has this many bits after its point.
const fraction_bits = 16
const one_sample = 1 << fraction_bits

pub simd fn Strip.trace(self, arc: Arc) -> Curve {
  is_round = arc.radius_x > 0 and arc.radius_y > 0 and @start < arc.x + arc.radius_x
  if not is_round { return @level_line(arc) }

  (center, radius) = (F32(arc.x + arc.radius_x - @start), F32(arc.radius_x))
  stretch = F32(arc.radius_y * one_sample / 2) / radius
  deepest = Near(arc.y + arc.radius_y)

  // An estimate is rounded three times and then cut short, and this is more than its error can be.
  doubt = arc.radius_y / 128 + 2
  bias = i32(u16(one_sample / 2 + doubt))
  var depths = [[Depth(0); lanes]; vectors], closest = [i32(one_sample); lanes]
  for j in 0..vectors {
    var heights = [Height(0); lanes]
    for k in 0..lanes {
      across = center - @offset(j, k)
      room = if across > 0.0 { across } else { 0.0 }

      // This counts the samples between the center's level and the curve. Before the arc begins,
      // the root is NaN, and the count is -1.
      root = (radius * radius - room * room).sqrt()
      estimate = i32((root * stretch).to_int_clamped(-one_sample, 1 << 28)) + bias
      closest[k] = min(closest[k], estimate & (one_sample - 1))
      heights[k] = Height(estimate >> fraction_bits)
    }

    for k in 0..lanes {
      depths[j][k] = if heights[k] < 0 { absent } else { deepest - 2 * heights[k] }
    }
  }

  var doubtful: u32 = 0
  for k in 0..lanes {
    doubtful |= if closest[k] <= i32(2 * doubt) { u32(1) << k } else { 0 }
  }

  if doubtful != 0 { @settle(edit depths, arc, doubtful) }

  // An arc only rises, so its ends bound it.
  (leftmost, rightmost) = (depths[0][0], depths[vectors - 1][lanes - 1])
  (near, far) = if @is_mirrored { (rightmost, leftmost) } else { (leftmost, rightmost) }
  if @start + strip_width > @limit { depths = @between(arc.x, @limit, depths, absent) }
  Curve { depths, shallowest: min(far, deepest), deepest: min(near, deepest) }
}

inline fn Strip.level_line(self, arc: Arc) -> Curve {
  depths = @between(arc.x, @limit, [[Depth(arc.y); lanes]; vectors], absent)
  Curve { depths, shallowest: arc.y, deepest: arc.y }
}

// Returns a curve's depths in the columns from `first` to `end`, and `otherwise` in the rest.
inline fn Strip.between(
  self,
  first: Distance,
  end: Distance,
  depths: Depths,
  otherwise: Depth,
) -> Depths {
  left = i16((first - @start).clamp(0, strip_width))
  right = i16((end - @start).clamp(0, strip_width))
  var kept = [[otherwise; lanes]; vectors]
  for j in 0..vectors {
    for k in 0..lanes {
      x = @whole_offset(j, k)
      kept[j][k] = if (left < x) & (x < right) { depths[j][k] } else { otherwise }
    }
  }

  kept
}

// Decides the close calls in integers, in the lanes whose bits are set. An estimate is never out by
// more than one sample.
fn Strip.settle(self, edit depths: Depths, arc: Arc, doubtful: u32) {
  for k in 0..lanes {
    if (doubtful >> k) & 1 == 0 { continue }
    for j in 0..vectors {
      depth = Int(depths[j][k])
      if depth == absent { continue }
      x = @start + @whole_offset(j, k)
      if arc.encloses(x, depth - 1) {
        depths[j][k] -= 2
      } else if not arc.encloses(x, depth + 1) {
        depths[j][k] += 2
      }
    }
  }
}

fn Arc.encloses(self, x: Int, y: Int) -> Bool {
  require x >= -absent, y >= -absent

  across = max(@x + @radius_x - x, 0) * @radius_y
  down = max(@y + @radius_y - y, 0) * @radius_x
  limit = @radius_x * @radius_y
  across * across + down * down <= limit * limit
}

// Returns the line from the corner through the point (x, y), kept between two curves. A sample
// that's on the line is cut in half, so this is the one curve whose depths can be odd.
pub simd fn Strip.miter(self, x: Inset, y: Inset, upper: Curve, lower: Curve) -> Curve {
  require x > 0

  // A float's quotient is only whole if the true one is, as long as the dividend is exact.
  (first, slope, divisor) = (F32(@start * y + x), F32(y), F32(2 * x))
  var depths = [[Depth(0); lanes]; vectors]
  for j in 0..vectors {
    for k in 0..lanes {
      samples = (first + @offset(j, k) * slope) / divisor
      line = Depth((samples.floor() + samples.ceil() - 1.0).to_int_clamped(0, absent))
      depths[j][k] = max(min(line, lower.depths[j][k]), upper.depths[j][k])
    }
  }

  Curve { depths, shallowest: upper.shallowest, deepest: max(upper.deepest, max(lower.deepest, y)) }
}

// The samples between two depths in each column. A column has none unless `upper` is the smaller.
pub data Band { upper: Depths, lower: Depths }

pub inline fn Band.empty() -> Band {
  Band { upper: [[absent; lanes]; vectors], lower: [[0; lanes]; vectors] }
}

// Returns the circle that fills a square.
pub inline fn Strip.dot(self, square: Sides<Distance>) -> Band {
  center = F32((square.left + square.right) / 2 - @start)
  radius = F32((square.right - square.left) / 2)
  middle = Far((square.top + square.bottom) / 2)
  var band = Band.empty()
  for j in 0..vectors {
    var reaches = [Height(0); lanes]
    for k in 0..lanes {
      // Beyond the circle, the root is NaN, and the reach is -1.
      across = center - @offset(j, k)
      root = (radius * radius - across * across).sqrt()
      reaches[k] = Height(root.to_int_clamped(-1, max_radius * pixel_width))
    }

    // Each end moves to an even depth, so that the band holds whole samples.
    for k in 0..lanes {
      band.upper[j][k] = (middle - reaches[k]) & ~1
      band.lower[j][k] = (middle + reaches[k] + 1) & ~1
    }
  }

  band
}

pub inline fn Strip.rectangle(self, edges: Sides<Distance>) -> Band {
  Band {
    upper: [[Depth(edges.top); lanes]; vectors],
    lower: @between(edges.left, edges.right, [[Depth(edges.bottom); lanes]; vectors], 0),
  }
}

// Removes whatever is outside a half plane, whose line goes through no sample.
pub inline fn Strip.trim(self, edit band: Band, plane: HalfPlane) {
  (point, normal_x, normal_y) = (F32(plane.x - @start), F32(plane.normal_x), F32(plane.normal_y))
  for j in 0..vectors {
    var crossings = [Depth(0); lanes]
    for k in 0..lanes {
      // If the line is upright, this is infinite, and a column is kept or dropped whole.
      samples = (normal_y + (point - @offset(j, k)) * normal_x) / (2.0 * normal_y)
      crossings[k] = Depth((F32(plane.y) + 2.0 * samples.floor()).to_int_clamped(0, absent))
    }

    if plane.normal_y >= 0 {
      for k in 0..lanes { band.upper[j][k] = max(band.upper[j][k], crossings[k]) }
    } else {
      for k in 0..lanes { band.lower[j][k] = min(band.lower[j][k], crossings[k]) }
    }
  }
}

// Keeps only what's between two curves and above a limit. Then an empty column's depths are equal.
pub inline fn Band.confine(edit self, upper: Depths, lower: Depths, limit: Int) {
  floor = Depth(limit)
  for j in 0..vectors {
    for k in 0..lanes {
      @upper[j][k] = max(@upper[j][k], upper[j][k])
      @lower[j][k] = max(min(min(@lower[j][k], floor), lower[j][k]), @upper[j][k])
    }
  }
}

// Grows to take in another band and all that lies between the two. Returns whether they overlapped.
pub inline fn Band.absorb(edit self, other: Band) -> Bool {
  var overlaps = [Depth(0); lanes]
  for j in 0..vectors {
    for k in 0..lanes {
      (upper, lower) = (other.upper[j][k], other.lower[j][k])
      overlaps[k] |= if max(upper, @upper[j][k]) < min(lower, @lower[j][k]) { -1 } else { 0 }
      @upper[j][k] = min(@upper[j][k], if upper < lower { upper } else { absent })
      @lower[j][k] = max(@lower[j][k], if upper < lower { lower } else { 0 })
    }
  }

  overlaps != [0; lanes]
}
