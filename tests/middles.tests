// The line down the middle of a side's border, worked out plainly from the rules in NOTES.md, and
// where its dots and gaps belong. It shares no code with the painters, and rounds nothing.
// Lengths can be in any unit.

import math { pi }

// One end of a side: its corner's radii, along the side and across it, and the neighbor's width.
// In a leaf, `divider` is the line where the side's other corner meets the one that's opposite it.
pub data End {
  along: F64,
  across: F64,
  neighbor: F64,
  is_neighbor_dotted: Bool,
  divider: Segment? = none,
}

// Its ends are measured from a corner, along the side and across it.
pub data Segment { start: (F64, F64), end: (F64, F64) }

// A point of the line, `x` along the side and `y` in from it. The line runs toward `(dx, dy)`.
// A point that `Middle.point` returns has its distance along the line in `place`.
pub data Point { x: F64, y: F64, dx: F64, dy: F64, thickness: F64, place: F64 = 0.0 }

// Each point has its distance from the first.
pub data Middle {
  size: F64,
  width: F64,
  ends: List<End>,
  points: List<Point>,
  distances: List<F64>,
}

const pieces = 200

pub fn Middle.new(size: F64, width: F64, take ends: List<End>) -> Middle {
  far = bend(width, ends[1]).map(point => Point { ..point, x: size - point.x, dy: -point.dy })
  points = bend(width, ends[0]).reversed() + far
  var distances: List<F64> = [0.0]
  for at in 1..points.size {
    (a, b) = (points[at - 1], points[at])
    is_straight = at == points.size - far.size
    distances.push(distances[at - 1] + if is_straight { b.x - a.x } else { a.distance(b.x, b.y) })
  }

  Middle { size, width, ends, points, distances }
}

pub fn Point.distance(self, x: F64, y: F64) -> F64 { (x - @x).hypot(y - @y) }

// How far a point is beyond a square cut through this one.
pub fn Point.lead(self, x: F64, y: F64) -> F64 { (x - @x) * @dx + (y - @y) * @dy }

// Returns the points from where the straight part ends to the miter.
fn bend(width: F64, end: End) -> List<Point> {
  if 2.0 * end.along <= end.neighbor or 2.0 * end.across <= width {
    return [Point { x: end.neighbor / 2.0, y: width / 2.0, dx: 1.0, dy: 0.0, thickness: width }]
  }

  var before = 0.0, beyond = pi / 2.0
  for _ in 0..50 {
    angle = (before + beyond) / 2.0
    point = on_ellipse(width, end, angle)
    if point.x * width > point.y * end.neighbor { before = angle } else { beyond = angle }
  }

  List.filled_by(pieces + 1, at => on_ellipse(width, end, before * F64(at) / F64(pieces)))
}

fn on_ellipse(width: F64, end: End, angle: F64) -> Point {
  (a, b) = (end.along - end.neighbor / 2.0, end.across - width / 2.0)
  (sin, cos) = (angle.sin(), angle.cos())
  pace = (a * cos).hypot(b * sin)
  (dx, dy) = (a * cos / pace, -b * sin / pace)

  // The inner edge is (neighbor * sin, width * cos) from the outer one.
  thickness = width * cos * dx - end.neighbor * sin * dy
  Point { x: end.along - a * sin, y: end.across - b * cos, dx, dy, thickness }
}

pub fn Middle.length(self) -> F64 { @distances[@distances.size - 1] }

pub fn Middle.point(self, distance: F64) -> Point {
  at = @distances[1..].find_where(each => each > distance) else (@points.size - 2)
  (a, b, span) = (@points[at], @points[at + 1], @distances[at + 1] - @distances[at])
  share = if span == 0.0 { 0.0 } else { (distance - @distances[at]) / span }
  Point {
    x: a.x + share * (b.x - a.x),
    y: a.y + share * (b.y - a.y),
    dx: a.dx + share * (b.dx - a.dx),
    dy: a.dy + share * (b.dy - a.dy),
    thickness: a.thickness + share * (b.thickness - a.thickness),
    place: distance,
  }
}

// At the tip of a very flat corner that's small for its border, the line swings around and the
// border tapers within a hair's breadth. So the least error in a place there changes a dot's size,
// or the slant of a gap's cut. This gives a point there those of one that's `error` further along.
// It returns any other point as it is.
pub fn Middle.swayed(self, point: Point, error: F64) -> Point {
  end = @ends[Int(point.place > @length() - @bend_length(@ends[1]) - error.abs())]
  if not @is_flat_and_small(end) { return point }

  other = @point(max(min(point.place + error, @length()), 0.0))
  swing = (other.dx - point.dx).hypot(other.dy - point.dy)
  if swing * @width < 2.0 * error.abs() { return point }
  Point { ..point, dx: other.dx, dy: other.dy, thickness: other.thickness }
}

// Whether the line's ellipse is at least four times as long as it's wide, and its tip has a radius
// of less than an eighth of the border's width.
fn Middle.is_flat_and_small(self, end: End) -> Bool {
  (a, b) = (end.along - end.neighbor / 2.0, end.across - @width / 2.0)
  (short, long) = (min(a, b), max(a, b))
  short > 0.0 and long >= 4.0 * short and short * short / long < @width / 8.0
}

// Returns how far along the line its nearest point to (x, y) is.
pub fn Middle.locate(self, x: F64, y: F64) -> F64 {
  nearest_in_each_piece = List.filled_by(@points.size - 1, at => {
    (start, span) = (@points[at], max(@distances[at + 1] - @distances[at], 0.0))
    lead = start.lead(x, y).clamp(0.0, span)
    (start.distance(x - lead * start.dx, y - lead * start.dy), @distances[at] + lead)
  })

  nearest_in_each_piece.min_by(each => each.0)?.1 else panic("a line has two points")
}

// How far the nearest dot's center is from one end of the line.
pub fn Middle.margin(self, end: End) -> F64 {
  if end.is_neighbor_dotted and end.neighbor == @width { return 0.0 }
  is_line = end.neighbor > 0.0 and not end.is_neighbor_dotted
  end.neighbor / 2.0 + if is_line { @width } else { @width / 2.0 }
}

fn Middle.bend_length(self, end: End) -> F64 {
  points = bend(@width, end)
  List
    .filled_by(points.size - 1, at => points[at].distance(points[at + 1].x, points[at + 1].y))
    .sum()
}

// How much of one end a neighbor takes: half its width, but nothing beyond its corner.
fn Middle.mitered(self, end: End) -> F64 {
  min(end.neighbor / 2.0, max(end.neighbor - bend(@width, end)[0].x, 0.0) + @bend_length(end))
}

// Returns the dots' centers, if no neighbor makes them move. `slack` is added to the length in
// deciding how many fit.
pub fn Middle.dots(self, slack: F64) -> List<Point> {
  clearances = @ends.map(end => @mitered(end) + @width / 2.0)
  @dots_within(clearances, slack)
}

// No dot is nearer to an end than its clearance, unless it's shared or none fits.
pub fn Middle.dots_within(self, clearances: [F64], slack: F64) -> List<Point> {
  [first, last] = List.filled_by(2, at => {
    margin = @margin(@ends[at])
    if margin == 0.0 { 0.0 } else { max(margin, clearances[at]) }
  }) else panic("two ends")

  room = @length() - first - last
  if room + slack < 1.5 * @width and first + last > 0.0 {
    (least, most) = (clearances[0], @length() - clearances[1])
    lone = if least <= most + slack {
      min(max(@length() / 2.0, least), most)
    } else {
      @length() / 2.0
    }

    return [@point(if first == 0.0 { 0.0 } else if last == 0.0 { @length() } else { lone })]
  }

  spaces = max(((room + slack) / (2.0 * @width) + 0.5).to_int_clamped(), 1)
  List.filled_by(spaces + 1, at => @point(first + room * F64(at) / F64(spaces)))
}

// Whether all the dots could vanish or be centered deeper than `depth`, if they're out by `doubt`.
pub fn Middle.may_lose(self, dots: [Point], depth: F64, doubt: F64) -> Bool {
  @ends.any(end => @margin(end) > 0.0)
    and dots.all(dot => @radius(dot) <= doubt or dot.y + doubt >= depth)
}

// Returns the dot that's as near to the middle of the straight part as the clearances allow.
pub fn Middle.straightest_dot(self, clearances: [F64]) -> Point {
  halfway = (@bend_length(@ends[0]) + @length() - @bend_length(@ends[1])) / 2.0
  @point(min(max(halfway, clearances[0]), @length() - clearances[1]))
}

// Whether a neighbor would cut a dot that has to move for it, if dots were `growth` larger.
pub fn Middle.has_cut_dot(self, dots: [Point], growth: F64) -> Bool {
  is_on_far_curve =
    [0, 1].any(at => @margin(@ends[at]) + @bend_length(@ends[1 - at]) + growth > @length())
  (dots.size == 1 or is_on_far_curve) and [0, 1].any(at => {
    (end, dot) = (@ends[at], @seen_from(at, dots[at * (dots.size - 1)]))
    end.neighbor > 0.0 and @margin(end) > 0.0 and @gap(end, dot) < growth
  })
}

// Returns how near to each end a dot can be and still be `spare` away from the neighbor there.
pub fn Middle.clearances(self, spare: F64) -> List<F64> {
  List.filled_by(2, at => {
    var near = 0.0, far = max(@length(), 0.0)
    if not @is_clear(at, far, spare) { return F64.infinity() }
    for _ in 0..30 {
      middle = (near + far) / 2.0
      if @is_clear(at, middle, spare) { far = middle } else { near = middle }
    }

    far
  })
}

fn Middle.is_clear(self, at: Int, distance: F64, spare: F64) -> Bool {
  end = @ends[at]
  dot = @seen_from(at, @point(if at == 0 { distance } else { @length() - distance }))
  is_beyond = dot.x - @radius(dot) - end.neighbor >= spare
  (is_beyond or not @is_square_inside(end)) and @gap(end, dot) >= spare
}

fn Middle.seen_from(self, at: Int, point: Point) -> Point {
  if at == 0 { point } else { Point { ..point, x: @size - point.x, dy: -point.dy } }
}

fn Middle.radius(self, dot: Point) -> F64 { min(dot.thickness, @width) / 2.0 }

fn Middle.is_square_inside(self, end: End) -> Bool {
  end.along <= end.neighbor or end.across <= @width
}

// How far a dot is from a neighbor's part of the border. It's negative if they overlap.
fn Middle.gap(self, end: End, dot: Point) -> F64 {
  reach = if @is_square_inside(end) { end.neighbor } else { end.along }
  tip = if end.neighbor > 0.0 { (reach, reach * @width / end.neighbor) } else { (0.0, 0.0) }
  miter = Segment { start: (0.0, 0.0), end: tip }
  inner_edge = Segment { start: tip, end: (tip.0, 1e12) }
  var distance = min(miter.distance(dot), inner_edge.distance(dot))
  if dot.x < tip.0 and miter.lean(dot.x, dot.y) < 0.0 { distance = -distance }

  // Only the end of a divider that the line leads away from is the neighbor's.
  if end.divider is some(divider) and divider.lean(dot.dx, dot.dy) > 0.0 {
    (x, y) = (dot.x - divider.start.0, dot.y - divider.start.1)
    if divider.share(dot) > 0.0 { distance = min(distance, divider.lean(x, y)) }
  }

  distance - @radius(dot)
}

fn Segment.size(self) -> (F64, F64) { (@end.0 - @start.0, @end.1 - @start.1) }

// How far a move takes a point across its line, toward the side's edge.
fn Segment.lean(self, x: F64, y: F64) -> F64 {
  (run, drop) = @size()
  (x * drop - y * run) / run.hypot(drop)
}

// How much of it comes before its nearest point to another.
fn Segment.share(self, point: Point) -> F64 {
  (run, drop) = @size()
  if run == 0.0 and drop == 0.0 { return 0.0 }
  lead = (point.x - @start.0) * run + (point.y - @start.1) * drop
  (lead / (run * run + drop * drop)).clamp(0.0, 1.0)
}

fn Segment.distance(self, point: Point) -> F64 {
  ((run, drop), share) = (@size(), @share(point))
  point.distance(@start.0 + share * run, @start.1 + share * drop)
}

// Returns where each gap between two dashes starts and ends.
pub fn Middle.gaps(self, slack: F64) -> List<(Point, Point)> {
  count = ((@length() + slack) / (5.0 * @width) + 0.5).to_int_clamped(0)
  period = @length() / F64(count)
  List.filled_by(count, at => (@point((F64(at) + 0.3) * period), @point((F64(at) + 0.7) * period)))
}
