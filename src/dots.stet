// Keeps a side's dots in sight, and clear of its neighbors.
//
// Lengths along the track are enough to clear them, unless a side has room for just one dot, or a
// curve runs on past a thick neighbor at the other end and leaves it at a slant.

import ./grid { Length, Steps }
import ./marks { Margin, Spacing }
import ./outline { Outline }
import ./regions
import ./sides { Corner, Sides }
import ./track { Divisor, Numerator, Track, magnitude }

// It's measured from one of the side's corners, and knows nothing of which one that is. So rounding
// errors can't make a symmetric box lopsided.
data Vector { along: F64, across: F64 }

// The track leads away from the corner toward `heading`.
data Dot { center: Vector, radius: F64, heading: Vector }

// The line on which the side's other corner meets the one that's opposite it, in a leaf.
data Divider { start: Vector, direction: Vector }

// The part of the border that belongs to the neighbor in one corner. Lengths are in half steps.
data Neighbor {
  corner: Corner,
  edges: Sides<Steps>,

  // The box's inner corner, which the miter runs through.
  miter: Vector,
  is_square_inside: Bool,

  // How far along the side the corner goes.
  reach: F64,
  divider: Divider?,
}

// If all of a side's dots would be lost in its curves, it has just one, by its straight part.
pub fn spacing(
  outer: Outline,
  widths: Sides<Length>,
  track: Track,
  margins: (Margin, Margin),
) -> Spacing {
  require grid.has_room(outer.edges, widths)

  uncut = uncut_spacing(outer, widths, track, margins)
  if margins == (0, 0) { return uncut }

  // Dots only get deeper and thinner from the straight part, so the nearest two are the best.
  (length, bends) = (track.length(), track.bend_lengths())
  twice_middle = bends.0 + length - bends.1
  index = (twice_middle * uncut.divisor - 2 * uncut.first).floor_div(max(2 * uncut.stride, 1))
  for near in [index, index + 1] {
    distance = uncut.distance(near.clamp(0, uncut.count - 1))
    if shows_dot(outer, widths, track, distance, uncut.divisor) { return uncut }
  }

  (before, after) = clearances(outer, widths, track) else return uncut
  first = twice_middle.clamp(2 * before, 2 * (length - after))
  if shows_dot(outer, widths, track, first, 2) { Spacing.lone(first) } else { uncut }
}

// A dot is lost if it has shrunk to a step across, or its center is in the opposite border.
fn shows_dot(
  outer: Outline,
  widths: Sides<Length>,
  track: Track,
  distance: Numerator,
  divisor: Divisor,
) -> Bool {
  (station, opposite) = (track.station(distance, divisor), track.side.opposite())
  position = if opposite.is_level { station.y } else { station.x }
  height = opposite.inward * (position - 2 * outer.edges.get(opposite))
  station.thickness >= min(2, track.width()) and height > 2 * widths.get(opposite)
}

// If a neighbor would cut a dot, and one fits between the two, the dots at the ends move just far
// enough to clear them.
fn uncut_spacing(
  outer: Outline,
  widths: Sides<Length>,
  track: Track,
  margins: (Margin, Margin),
) -> Spacing {
  require grid.has_room(outer.edges, widths)

  (length, radius) = (track.length(), track.width())
  (mitered, bends) = (track.mitered_lengths(), track.bend_lengths())
  usual = marks.dot_spacing(track, margins, (mitered.0 + radius, mitered.1 + radius))
  is_on_far_curve = margins.0 + bends.1 > length or margins.1 + bends.0 > length
  if usual.count > 1 and not is_on_far_curve { return usual }

  (first, last) = neighbors(outer, widths, track)
  is_cut = (margins.0 > 0 and first.cuts(track, usual.first, usual.divisor))
    or (margins.1 > 0 and last.cuts(track, usual.distance(usual.count - 1), usual.divisor))
  if not is_cut { return usual }
  marks.dot_spacing(track, margins, clearances(outer, widths, track) else return usual)
}

// Returns how near to each end of the track a dot can be, if one fits between the neighbors.
fn clearances(outer: Outline, widths: Sides<Length>, track: Track) -> (Int, Int)? {
  require grid.has_room(outer.edges, widths)

  (first, last) = neighbors(outer, widths, track)
  (before, after) = (try first.clearance(track), try last.clearance(track))
  if before + after <= track.length() { (before, after) } else { none }
}

fn neighbors(outer: Outline, widths: Sides<Length>, track: Track) -> (Neighbor, Neighbor) {
  require grid.has_room(outer.edges, widths)

  (first, last) = track.side.corners()
  (Neighbor.new(outer, widths, track, first, last), Neighbor.new(outer, widths, track, last, first))
}

fn Neighbor.new(
  outer: Outline,
  widths: Sides<Length>,
  track: Track,
  corner: Corner,
  far_corner: Corner,
) -> Neighbor {
  require grid.has_room(outer.edges, widths)

  radius = outer.radii.get(corner)
  miter = turned(track, 2 * widths.get(corner.upright), 2 * widths.get(corner.level))
  curve = turned(track, 2 * radius.x, 2 * radius.y)
  is_square_inside = curve.along <= miter.along or curve.across <= miter.across
  Neighbor {
    corner,
    edges: outer.edges,
    miter,
    is_square_inside,
    reach: if is_square_inside { miter.along } else { curve.along },
    divider: regions.shared_area(outer, widths, far_corner).map(area => Divider {
      start: turned(
        track,
        2 * (area.get(corner.upright) - outer.edges.get(corner.upright)).abs(),
        2 * (area.get(corner.level) - outer.edges.get(corner.level)).abs(),
      ),
      direction: turned(track, area.right - area.left, area.bottom - area.top),
    }),
  }
}

fn turned(track: Track, x: Int, y: Int) -> Vector {
  (along, across) = if track.side.is_level { (x, y) } else { (y, x) }
  Vector { along: F64(along), across: F64(across) }
}

fn Neighbor.is_first(self, track: Track) -> Bool { @corner == track.side.corners().0 }

// Returns the dot that's `distance / divisor` along the track.
fn Neighbor.dot(self, track: Track, distance: Numerator, divisor: Divisor) -> Dot {
  station = track.station(distance, divisor)
  (upright, level) = (@corner.upright, @corner.level)
  away = if @is_first(track) { 1 } else { -1 }
  Dot {
    center: turned(
      track,
      upright.inward * (station.x - 2 * @edges.get(upright)),
      level.inward * (station.y - 2 * @edges.get(level)),
    ),
    radius: F64(min(station.thickness, track.width())),
    heading: turned(
      track,
      away * upright.inward * station.ahead.normal_x,
      away * level.inward * station.ahead.normal_y,
    ),
  }
}

fn Neighbor.cuts(self, track: Track, distance: Numerator, divisor: Divisor) -> Bool {
  @miter.along > 0.0 and @overlaps(@dot(track, distance, divisor))
}

// Returns how near to its end of the track a dot can be and still be clear of it, if any is.
fn Neighbor.clearance(self, track: Track) -> Int? {
  var near = -1, far: Int = track.length()
  if far < 0 or not @is_clear_at(track, far) { return none }
  while far - near > 1 {
    decreases far - near

    middle = (near + far) / 2
    if @is_clear_at(track, middle) { far = middle } else { near = middle }
  }

  far
}

// A dot that's tucked above a square corner's miter is whole, but it isn't between the neighbors.
fn Neighbor.is_clear_at(self, track: Track, from_end: Int) -> Bool {
  dot = @dot(track, if @is_first(track) { from_end } else { track.length() - from_end }, 1)
  is_tucked = @is_square_inside and dot.center.along - dot.radius < @reach
  not is_tucked and not @overlaps(dot)
}

// It has what's below the miter, as far along as the corner goes, and what's below the divider.
fn Neighbor.overlaps(self, dot: Dot) -> Bool {
  if @divider is some(divider) and divider.cuts(dot) { return true }
  if @miter.along > 0.0 {
    tip = Vector { along: @reach, across: @reach * @miter.across / @miter.along }
    beyond = dot.center.minus(tip)
    if beyond.across >= 0.0 { return beyond.along < dot.radius }
    if beyond.is_toward(@miter) { return beyond.length() < dot.radius }
  }

  dot.center.height_above(@miter) < dot.radius
}

// The track can dip below the divider again at its far end, but the neighbor isn't what it meets.
fn Divider.cuts(self, dot: Dot) -> Bool {
  offset = dot.center.minus(@start)
  offset.is_toward(@direction)
    and offset.height_above(@direction) < dot.radius
    and dot.heading.height_above(@direction) > 0.0
}

fn Vector.minus(self, other: Vector) -> Vector {
  Vector { along: @along - other.along, across: @across - other.across }
}

fn Vector.length(self) -> F64 { magnitude(@along, @across) }

fn Vector.is_toward(self, direction: Vector) -> Bool {
  @along * direction.along + @across * direction.across > 0.0
}

// How far it ends from the line that runs in a direction. Above is nearer to the side's own edge.
fn Vector.height_above(self, direction: Vector) -> F64 {
  (@along * direction.across - @across * direction.along) / direction.length()
}
