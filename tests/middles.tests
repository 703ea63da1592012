// The line down the middle of a side's border, worked out plainly from the rules in NOTES.md, and
// where its dots and gaps belong. It shares no code with the painters, and rounds nothing.
// Lengths can be in any unit.

import math { pi }

// One end of a side: its corner's radii, along the side and across it, and the neighbor's width.
pub data End { along: F64, across: F64, neighbor: F64, is_neighbor_dotted: Bool }

// A point of the line, `x` along the side and `y` in from it. The line runs toward `(dx, dy)`.
pub data Point { x: F64, y: F64, dx: F64, dy: F64, thickness: F64 }

// Each point has its distance from the first.
pub data Middle { width: F64, ends: List<End>, points: List<Point>, distances: List<F64> }

const pieces = 200

pub fn Middle.new(size: F64, width: F64, take ends: List<End>) -> Middle {
  far = bend(width, ends[1]).map(point => Point { ..point, x: size - point.x, dy: -point.dy })
  points = bend(width, ends[0]).reversed() + far
  var distances: List<F64> = [0.0]
  for at in 1..points.size {
    (a, b) = (points[at - 1], points[at])
    is_straight = at == points.size - far.size
    distances.push(distances[at - 1] + if is_straight { b.x - a.x } else { a.distance(b.x, b.y) })
  }

  Middle { width, ends, points, distances }
}

pub fn Point.distance(self, x: F64, y: F64) -> F64 { (x - @x).hypot(y - @y) }

// How far a point is beyond a square cut through this one.
pub fn Point.lead(self, x: F64, y: F64) -> F64 { (x - @x) * @dx + (y - @y) * @dy }

// Returns the points from where the straight part ends to the miter.
fn bend(width: F64, end: End) -> List<Point> {
  if 2.0 * end.along <= end.neighbor or 2.0 * end.across <= width {
    return [Point { x: end.neighbor / 2.0, y: width / 2.0, dx: 1.0, dy: 0.0, thickness: width }]
  }

  var before = 0.0, beyond = pi / 2.0
  for _ in 0..50 {
    angle = (before + beyond) / 2.0
    point = on_ellipse(width, end, angle)
    if point.x * width > point.y * end.neighbor { before = angle } else { beyond = angle }
  }

  List.filled_by(pieces + 1, at => on_ellipse(width, end, before * F64(at) / F64(pieces)))
}

fn on_ellipse(width: F64, end: End, angle: F64) -> Point {
  (a, b) = (end.along - end.neighbor / 2.0, end.across - width / 2.0)
  (sin, cos) = (angle.sin(), angle.cos())
  pace = (a * cos).hypot(b * sin)
  (dx, dy) = (a * cos / pace, -b * sin / pace)

  // The inner edge is (neighbor * sin, width * cos) from the outer one.
  thickness = width * cos * dx - end.neighbor * sin * dy
  Point { x: end.along - a * sin, y: end.across - b * cos, dx, dy, thickness }
}

pub fn Middle.length(self) -> F64 { @distances[@distances.size - 1] }

pub fn Middle.point(self, distance: F64) -> Point {
  at = @distances[1..].find_where(each => each > distance) else (@points.size - 2)
  (a, b, span) = (@points[at], @points[at + 1], @distances[at + 1] - @distances[at])
  share = if span == 0.0 { 0.0 } else { (distance - @distances[at]) / span }
  Point {
    x: a.x + share * (b.x - a.x),
    y: a.y + share * (b.y - a.y),
    dx: a.dx + share * (b.dx - a.dx),
    dy: a.dy + share * (b.dy - a.dy),
    thickness: a.thickness + share * (b.thickness - a.thickness),
  }
}

// Returns how far along the line its nearest point to (x, y) is.
pub fn Middle.locate(self, x: F64, y: F64) -> F64 {
  nearest_in_each_piece = List.filled_by(@points.size - 1, at => {
    (start, span) = (@points[at], max(@distances[at + 1] - @distances[at], 0.0))
    lead = start.lead(x, y).clamp(0.0, span)
    (start.distance(x - lead * start.dx, y - lead * start.dy), @distances[at] + lead)
  })

  nearest_in_each_piece.min_by(each => each.0)?.1 else panic("a line has two points")
}

// How far the nearest dot's center is from one end of the line.
pub fn Middle.margin(self, end: End) -> F64 {
  if end.is_neighbor_dotted and end.neighbor == @width { return 0.0 }
  is_line = end.neighbor > 0.0 and not end.is_neighbor_dotted
  end.neighbor / 2.0 + if is_line { @width } else { @width / 2.0 }
}

// How much of one end a neighbor takes: half its width, but nothing beyond its corner.
fn Middle.mitered(self, end: End) -> F64 {
  points = bend(@width, end)
  var in_corner = max(end.neighbor - points[0].x, 0.0)
  for at in 1..points.size {
    in_corner += points[at].distance(points[at - 1].x, points[at - 1].y)
  }

  min(end.neighbor / 2.0, in_corner)
}

// Returns the dots' centers. `slack` is added to the length in deciding how many fit.
pub fn Middle.dots(self, slack: F64) -> List<Point> {
  (first, last) = (@margin(@ends[0]), @margin(@ends[1]))
  room = @length() - first - last
  if room + slack < 1.5 * @width and first + last > 0.0 {
    least = @mitered(@ends[0]) + @width / 2.0
    most = @length() - @mitered(@ends[1]) - @width / 2.0
    lone = if least <= most + slack {
      min(max(@length() / 2.0, least), most)
    } else {
      @length() / 2.0
    }

    return [@point(if first == 0.0 { 0.0 } else if last == 0.0 { @length() } else { lone })]
  }

  spaces = max(((room + slack) / (2.0 * @width) + 0.5).to_int_clamped(), 1)
  List.filled_by(spaces + 1, at => @point(first + room * F64(at) / F64(spaces)))
}

// Returns where each gap between two dashes starts and ends.
pub fn Middle.gaps(self, slack: F64) -> List<(Point, Point)> {
  count = ((@length() + slack) / (5.0 * @width) + 0.5).to_int_clamped(0)
  period = @length() / F64(count)
  List.filled_by(count, at => (@point((F64(at) + 0.3) * period), @point((F64(at) + 0.7) * period)))
}
