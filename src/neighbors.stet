// Measures exactly whether a dot overlaps a neighbor's part of the border. dots.stet has the rules.

part of dots

// It's measured from one of the side's corners, and knows nothing of which one that is. So rounding
// errors can't make a symmetric box lopsided.
data Vector { along: F64, across: F64 }

// The track leads away from the corner toward `heading`.
data Dot { center: Vector, radius: F64, heading: Vector }

// The line on which the side's other corner meets the one that's opposite it, in a leaf.
data Divider { start: Vector, direction: Vector }

// The part of the border that belongs to the neighbor in one corner. Lengths are in half steps.
data Neighbor {
  corner: Corner,
  edges: Sides<Steps>,

  // The box's inner corner, which the miter runs through.
  miter: Vector,
  is_square_inside: Bool,

  // How far along the side the corner goes.
  reach: F64,
  divider: Divider?,
}

fn neighbors(figure: Figure, track: Track) -> (Neighbor, Neighbor) {
  (first, last) = track.side.corners()
  (Neighbor.new(figure, track, first, last), Neighbor.new(figure, track, last, first))
}

fn Neighbor.new(figure: Figure, track: Track, corner: Corner, far_corner: Corner) -> Neighbor {
  (outer, widths) = (figure.outer, figure.widths)
  radius = outer.radii.get(corner)
  miter = turned(track, 2 * widths.get(corner.upright), 2 * widths.get(corner.level))
  curve = turned(track, 2 * radius.x, 2 * radius.y)
  is_square_inside = curve.along <= miter.along or curve.across <= miter.across
  Neighbor {
    corner,
    edges: outer.edges,
    miter,
    is_square_inside,
    reach: if is_square_inside { miter.along } else { curve.along },
    divider: regions.shared_area(outer, widths, far_corner).map(area => Divider {
      start: turned(
        track,
        2 * (area.get(corner.upright) - outer.edges.get(corner.upright)).abs(),
        2 * (area.get(corner.level) - outer.edges.get(corner.level)).abs(),
      ),
      direction: turned(track, area.right - area.left, area.bottom - area.top),
    }),
  }
}

fn turned(track: Track, x: Int, y: Int) -> Vector {
  (along, across) = if track.side.is_level { (x, y) } else { (y, x) }
  Vector { along: F64(along), across: F64(across) }
}

fn Neighbor.is_first(self, track: Track) -> Bool { @corner == track.side.corners().0 }

// Returns the dot that's `distance / divisor` along the track.
fn Neighbor.dot(self, track: Track, distance: Numerator, divisor: Divisor) -> Dot {
  station = track.station(distance, divisor)
  (upright, level) = (@corner.upright, @corner.level)
  away = if @is_first(track) { 1 } else { -1 }
  Dot {
    center: turned(
      track,
      upright.inward * (station.x - 2 * @edges.get(upright)),
      level.inward * (station.y - 2 * @edges.get(level)),
    ),
    radius: F64(radius_at(track, station)),
    heading: turned(
      track,
      away * upright.inward * station.ahead.normal_x,
      away * level.inward * station.ahead.normal_y,
    ),
  }
}

fn Neighbor.cuts(self, track: Track, distance: Numerator, divisor: Divisor) -> Bool {
  @miter.along > 0.0 and @overlaps(@dot(track, distance, divisor))
}

// Returns how near to its end of the track a dot can be and still be clear of it, if any is.
fn Neighbor.clearance(self, track: Track) -> Int? {
  var near = -1, far: Int = track.length()
  if far < 0 or not @is_clear_at(track, far) { return none }
  while far - near > 1 {
    decreases far - near

    middle = (near + far) / 2
    if @is_clear_at(track, middle) { far = middle } else { near = middle }
  }

  far
}

// A dot that's tucked above a square corner's miter is whole, but it isn't between the neighbors.
fn Neighbor.is_clear_at(self, track: Track, from_end: Int) -> Bool {
  dot = @dot(track, if @is_first(track) { from_end } else { track.length() - from_end }, 1)
  is_tucked = @is_square_inside and dot.center.along - dot.radius < @reach
  not is_tucked and not @overlaps(dot)
}

// It has what's below the miter, as far along as the corner goes, and what's below the divider.
fn Neighbor.overlaps(self, dot: Dot) -> Bool {
  if @divider is some(divider) and divider.cuts(dot) { return true }
  if @miter.along > 0.0 {
    tip = Vector { along: @reach, across: @reach * @miter.across / @miter.along }
    beyond = dot.center.minus(tip)
    if beyond.across >= 0.0 { return beyond.along < dot.radius }
    if beyond.is_toward(@miter) { return beyond.length() < dot.radius }
  }

  dot.center.height_above(@miter) < dot.radius
}

// The track can dip below the divider again at its far end, but the neighbor isn't what it meets.
fn Divider.cuts(self, dot: Dot) -> Bool {
  offset = dot.center.minus(@start)
  offset.is_toward(@direction)
    and offset.height_above(@direction) < dot.radius
    and dot.heading.height_above(@direction) > 0.0
}

fn Vector.minus(self, other: Vector) -> Vector {
  Vector { along: @along - other.along, across: @across - other.across }
}

fn Vector.length(self) -> F64 { magnitude(@along, @across) }

fn Vector.is_toward(self, direction: Vector) -> Bool {
  @along * direction.along + @across * direction.across > 0.0
}

// How far it ends from the line that runs in a direction. Above is nearer to the side's own edge.
fn Vector.height_above(self, direction: Vector) -> F64 {
  (@along * direction.across - @across * direction.along) / direction.length()
}
