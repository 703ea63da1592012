// The line down the middle of one side's border, from miter to miter. Dots and dashes are spaced
// along it. Its lengths and positions are in half steps.
//
// Floats are only used within a bend, which is measured from its own corner and knows nothing of
// which one that is. So their rounding errors can't make a symmetric box lopsided.

import ./grid { nearest }
import ./outline { Outline }
import ./sides { Corner, Side, Sides }

// A bend's length is measured in this many pieces.
const pieces = 16

// Part of an ellipse, from where the straight part ends (at angle 0) to the miter.
data Bend {
  width: Int,
  neighbor_width: Int,

  // How far from the box's corner the straight part ends.
  setback: Int,
  length: Int = 0,
  radius_along: F64 = 0.0,
  radius_across: F64 = 0.0,
  piece_angle: F64 = 0.0,

  // The length that a piece would have at the pace where each begins, and where the last ends.
  paces: [F64; pieces + 1] = [0.0; pieces + 1],
}

pub type Track {
  pub readonly side: Side,
  first: Bend,
  last: Bend,

  // The straight part runs from `start` to `end`, and its other coordinate is `middle`.
  start: Int,
  end: Int,
  middle: Int,
}

// A point on a track. `thickness` is that of the border there, in steps.
pub data Station { x: Int, y: Int, thickness: Int }

pub fn Track.new(outer: Outline, widths: Sides<Int>, side: Side) -> Track {
  (first_corner, last_corner) = side.corners()
  first = Bend.new(outer, widths, side, first_corner)
  last = Bend.new(outer, widths, side, last_corner)
  Track {
    side,
    first,
    last,
    start: 2 * outer.edges.get(first_corner.neighbor(side)) + first.setback,
    end: 2 * outer.edges.get(last_corner.neighbor(side)) - last.setback,
    middle: 2 * outer.edges.get(side) + side.inward * widths.get(side),
  }
}

// The border's width, in steps.
pub fn Track.width(self) -> Int { @first.width }

pub fn Track.length(self) -> Int { @first.length + @end - @start + @last.length }

// Returns the point that is `distance / divisor` along the track.
pub fn Track.station(self, distance: Int, divisor: Int) -> Station {
  require divisor > 0

  // Where the point would be if the bends were straightened.
  unrolled = (@start - @first.length) * divisor + distance
  if unrolled < @start * divisor {
    @in_bend(@first, @start, -1, F64(@start * divisor - unrolled) / F64(divisor))
  } else if unrolled > @end * divisor {
    @in_bend(@last, @end, 1, F64(unrolled - @end * divisor) / F64(divisor))
  } else {
    @turned(Station { x: grid.divide(unrolled, divisor), y: @middle, thickness: @width() })
  }
}

// The bend leaves the straight part at `joint`, and `outward` is the sign of the way it goes.
fn Track.in_bend(self, bend: Bend, joint: Int, outward: Int, distance: F64) -> Station {
  angle = bend.angle_at(distance)
  (sin, cos) = (angle.sin(), angle.cos())
  (along, across) = (bend.radius_along * cos, bend.radius_across * sin)
  pace = magnitude(along, across)
  @turned(Station {
    x: joint + outward * nearest(bend.radius_along * sin),
    y: @middle + @side.inward * nearest(bend.radius_across * (1.0 - cos)),
    thickness: nearest(
      (F64(bend.width) * cos * along + F64(bend.neighbor_width) * sin * across) / pace
    ),
  })
}

// Stations are worked out as if the side were level.
fn Track.turned(self, station: Station) -> Station {
  if @side.is_level { station } else { Station { ..station, x: station.y, y: station.x } }
}

fn Bend.new(outer: Outline, widths: Sides<Int>, side: Side, corner: Corner) -> Bend {
  (width, neighbor_width) = (widths.get(side), widths.get(corner.neighbor(side)))
  radius = outer.radii.get(corner)
  (outer_along, outer_across) = if side.is_level {
    (radius.x, radius.y)
  } else {
    (radius.y, radius.x)
  }

  radius_along = F64(2 * outer_along - neighbor_width)
  radius_across = F64(2 * outer_across - width)
  if radius_along <= 0.0 or radius_across <= 0.0 {
    return Bend { width, neighbor_width, setback: neighbor_width }
  }

  // The miter is at the angle where own * (1 - sin) == other * (1 - cos).
  (own, other) = (F64(width) * radius_along, F64(neighbor_width) * radius_across)
  shared = (2.0 * own * other).sqrt()
  piece_angle = (own + shared).atan2(other + shared) / F64(pieces)

  (turn_sin, turn_cos) = (piece_angle.sin(), piece_angle.cos())
  var paces = [piece_angle * radius_along; pieces + 1], sin = 0.0, cos = 1.0, length = 0.0
  for piece in 0..pieces {
    (sin, cos) = (sin * turn_cos + cos * turn_sin, cos * turn_cos - sin * turn_sin)
    paces[piece + 1] = piece_angle * magnitude(radius_along * cos, radius_across * sin)
    length += (paces[piece] + paces[piece + 1]) / 2.0
  }

  Bend {
    width,
    neighbor_width,
    setback: 2 * outer_along,
    length: nearest(length),
    radius_along,
    radius_across,
    piece_angle,
    paces,
  }
}

fn Bend.angle_at(self, distance: F64) -> F64 {
  var left = distance
  for piece in 0..pieces {
    (before, after) = (@paces[piece], @paces[piece + 1])
    if left < (before + after) / 2.0 {
      // The pace is taken to change steadily within a piece.
      pace = (before * before + 2.0 * (after - before) * left).sqrt()
      return (F64(piece) + 2.0 * left / (before + pace)) * @piece_angle
    }

    left -= (before + after) / 2.0
  }

  F64(pieces) * @piece_angle
}

fn magnitude(x: F64, y: F64) -> F64 { (x * x + y * y).sqrt() }
