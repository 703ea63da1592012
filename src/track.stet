// The line down the middle of one side's border, from miter to miter. Dots and dashes are spaced
// along it. Its lengths and positions are in half steps.
//
// Floats are only used within a bend, which is measured from its own corner and knows nothing of
// which one that is. So their rounding errors can't make a symmetric box lopsided.

import ./grid { Distance, Length, Steps, nearest }
import ./half_plane { HalfPlane }
import ./outline { Outline }
import ./sides { Corner, Side, Sides }

// A bend's length is measured in this many pieces.
const pieces = 16

// A cut's normal is a pair of whole numbers, which this makes accurate to a tenth of a degree.
const normal_scale = 1024.0

// All that a bend depends on, in steps. The radii are the box's, along its side and across it.
data Turn { width: Length, neighbor_width: Length, outer_along: Length, outer_across: Length }
  where width > 0

// Part of an ellipse, from where the straight part ends (at angle 0) to the miter.
data Bend {
  turn: Turn,

  // How far from the box's corner the straight part ends.
  setback: Steps,
  length: Steps = 0,
  radius_along: F64 = 0.0,
  radius_across: F64 = 0.0,
  piece_angle: F64 = 0.0,

  // The length that a piece would have at the pace where each begins, and where the last ends.
  paces: [F64; pieces + 1] = [0.0; pieces + 1],
}

// Where the straight part meets a bend.
pub type Joint = Int where -(3 << 29) <= it <= 3 << 29

pub type Track {
  pub readonly side: Side,
  first: Bend,
  last: Bend,

  // The straight part runs from `start` to `end`, beside the box's `edge`, which is in steps.
  pub readonly start: Joint,
  pub readonly end: Joint,
  edge: Steps,
}

// No track is longer than three sides of the largest box.
pub type TrackLength = Int where -(6 * grid.longest) <= it <= 6 * grid.longest

// A distance along a track is a fraction, with this below the line.
pub type Divisor = Int where 0 < it <= 1 << 30
pub type Numerator = Int where -(1 << 62) <= it <= 1 << 62

// A point on a track. `thickness` is that of the border there, in steps, and `ahead` is what lies
// beyond a square cut across the track.
pub data Station { x: Distance, y: Distance, thickness: Steps, ahead: HalfPlane, is_straight: Bool }

// Dot or gap i is `(first + i * stride) / divisor` along its track.
// Fractions keep errors from adding up.
pub data Spacing { count: Count, first: First, stride: Stride, divisor: Divisor }
  where -(1 << 61) <= count * stride <= 1 << 61

pub type Count = Int where 0 <= it <= 1 << 29
pub type First = Int where -(1 << 60) <= it <= 1 << 60
pub type Stride = Int where -(1 << 34) <= it <= 1 << 34

pub fn Spacing.lone(twice_distance: First) -> Spacing {
  Spacing { count: 1, first: twice_distance, stride: 0, divisor: 2 }
}

// Returns how far along its track a mark is, times the divisor.
pub fn Spacing.distance(self, index: Int) -> Int {
  require 0 <= index <= @count

  claim -(3 << 60) <= result <= 3 << 60

  @first + index * @stride
}

// Measuring a bend is slow, and a box's are usually all alike, so it may borrow another track's.
pub fn Track.new(
  outer: Outline,
  widths: Sides<Length>,
  side: Side,
  other: read Track? = none,
) -> Track {
  (first_corner, last_corner) = side.corners()
  first_turn = Turn.new(outer, widths, side, first_corner)
  last_turn = Turn.new(outer, widths, side, last_corner)
  first = if other is some(track) and track.first.turn == first_turn {
    track.first
  } else {
    Bend.new(first_turn)
  }

  last = if last_turn == first_turn { first } else { Bend.new(last_turn) }
  Track {
    side,
    first,
    last,
    start: 2 * outer.edges.get(first_corner.neighbor(side)) + first.setback,
    end: 2 * outer.edges.get(last_corner.neighbor(side)) - last.setback,
    edge: outer.edges.get(side),
  }
}

// The border's width, in steps.
pub fn Track.width(self) -> Length { @first.turn.width }

pub fn Track.thickest(self) -> Length { max(@first.thickest(), @last.thickest()) }

// Along a curve, the border thickens or thins toward its neighbor's width.
fn Bend.thickest(self) -> Length {
  if @length > 0 { max(@turn.width, @turn.neighbor_width) } else { @turn.width }
}

// A curve that takes up its whole side passes the middle of a square corner at the other end. The
// straight part then counts against the length, which can even be negative.
pub fn Track.length(self) -> TrackLength { @first.length + @end - @start + @last.length }

pub fn Track.bend_lengths(self) -> (Int, Int) { (@first.length, @last.length) }

// Returns how far from each of the box's corners the straight part ends.
pub fn Track.setbacks(self) -> (Steps, Steps) { (@first.setback, @last.setback) }

// Returns the point that is `distance / divisor` along the track.
pub fn Track.station(self, distance: Numerator, divisor: Divisor) -> Station {
  // Where the point would be if the bends were straightened.
  unrolled = (@start - @first.length) * divisor + distance
  if @first.length > 0 and unrolled < @start * divisor {
    @in_bend(@first, @start, -1, F64(@start * divisor - unrolled) / F64(divisor))
  } else if @last.length > 0 and unrolled > @end * divisor {
    @in_bend(@last, @end, 1, F64(unrolled - @end * divisor) / F64(divisor))
  } else {
    @turned(Station {
      x: grid.divide(unrolled, divisor),
      y: @middle(),
      thickness: @width(),
      ahead: HalfPlane {
        x: grid.divide(unrolled, 2 * divisor),
        y: @edge,
        normal_x: 1,
        normal_y: 0,
      },
      is_straight: true,
    })
  }
}

fn Track.middle(self) -> Int { 2 * @edge + @side.inward * @width() }

// The bend leaves the straight part at `joint`, and `outward` is the sign of the way it goes.
fn Track.in_bend(self, bend: Bend, joint: Joint, outward: Int, distance: F64) -> Station {
  require -1 <= outward <= 1

  angle = bend.angle_at(distance)
  (sin, cos) = (angle.sin(), angle.cos())
  pace = magnitude(bend.radius_along * cos, bend.radius_across * sin)
  (along, across) = (bend.radius_along * cos / pace, bend.radius_across * sin / pace)
  (run, drop) = (bend.radius_along * sin, bend.radius_across * (1.0 - cos))

  // With one part of its normal odd and the other even, the cut can't go through a sample.
  ahead = HalfPlane {
    x: joint / 2 + outward * nearest(run / 2.0),
    y: @edge + @side.inward * nearest((F64(bend.turn.width) + drop) / 2.0),
    normal_x: 2 * nearest(normal_scale * along) + 1,
    normal_y: 2 * nearest(normal_scale * across) * outward * @side.inward,
  }

  @turned(Station {
    x: joint + outward * nearest(run),
    y: @middle() + @side.inward * nearest(drop),
    thickness: nearest(
      F64(bend.turn.width) * cos * along + F64(bend.turn.neighbor_width) * sin * across
    ),
    ahead,
    is_straight: false,
  })
}

// Stations are worked out as if the side were level.
fn Track.turned(self, station: Station) -> Station {
  if @side.is_level { return station }
  HalfPlane { x, y, normal_x, normal_y } = station.ahead
  ahead = HalfPlane { x: y, y: x, normal_x: normal_y, normal_y: normal_x }
  Station { ..station, x: station.y, y: station.x, ahead }
}

fn Turn.new(outer: Outline, widths: Sides<Length>, side: Side, corner: Corner) -> Turn {
  (width, neighbor_width) = (widths.get(side), widths.get(corner.neighbor(side)))
  radius = outer.radii.get(corner)
  (outer_along, outer_across) = if side.is_level {
    (radius.x, radius.y)
  } else {
    (radius.y, radius.x)
  }

  Turn { width, neighbor_width, outer_along, outer_across }
}

fn Bend.new(turn: Turn) -> Bend {
  Turn { width, neighbor_width, outer_along, outer_across } = turn
  radius_along = F64(2 * outer_along - neighbor_width)
  radius_across = F64(2 * outer_across - width)
  if radius_along <= 0.0 or radius_across <= 0.0 { return Bend { turn, setback: neighbor_width } }

  // The miter is at the angle where own * (1 - sin) == other * (1 - cos).
  (own, other) = (F64(width) * radius_along, F64(neighbor_width) * radius_across)
  shared = (2.0 * own * other).sqrt()
  piece_angle = (own + shared).atan2(other + shared) / F64(pieces)

  (turn_sin, turn_cos) = (piece_angle.sin(), piece_angle.cos())
  var paces = [piece_angle * radius_along; pieces + 1], sin = 0.0, cos = 1.0, length = 0.0
  for piece in 0..pieces {
    (sin, cos) = (sin * turn_cos + cos * turn_sin, cos * turn_cos - sin * turn_sin)
    paces[piece + 1] = piece_angle * magnitude(radius_along * cos, radius_across * sin)
    length += (paces[piece] + paces[piece + 1]) / 2.0
  }

  Bend {
    turn,
    setback: 2 * outer_along,
    length: nearest(length),
    radius_along,
    radius_across,
    piece_angle,
    paces,
  }
}

fn Bend.angle_at(self, distance: F64) -> F64 {
  var left = distance
  for piece in 0..pieces {
    (before, after) = (@paces[piece], @paces[piece + 1])
    if left < (before + after) / 2.0 {
      // The pace is taken to change steadily within a piece.
      pace = (before * before + 2.0 * (after - before) * left).sqrt()
      return (F64(piece) + 2.0 * left / (before + pace)) * @piece_angle
    }

    left -= (before + after) / 2.0
  }

  F64(pieces) * @piece_angle
}

pub fn magnitude(x: F64, y: F64) -> F64 { (x * x + y * y).sqrt() }
