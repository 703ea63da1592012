// A shape as a polygon, which is close enough that its blur hides the difference.

import ./gaussian { ticks_per_pixel, ticks_per_step }
import ./grid { BlurSize }
import ./shape { Shape }
import ./sides { Corner, Sides }

// In ticks.
pub data Point { x: Int, y: Int }

// Each radius is negative if it points left or up.
data CornerCurve { center: Point, radius_x: F64, radius_y: F64 }

// A point of a curve, and its direction from the center before it was stretched by the radii.
data Stop { point: Point, cosine: F64, sine: F64 }

// A curve is halved at least this often. At the most, its pieces are shorter than a tick.
const least_halvings = 2
const most_halvings = 40

// Returns its vertices, clockwise. They mirror and turn exactly as the shape does.
//
// A piece of a curve that the blur can't carry into the window is left as one chord. That makes no
// difference to the window's pixels, not even in rounding: see blur.stet.
pub fn of(shape: Shape, blur: BlurSize, window: Sides<Int>) -> List<Point> {
  reach = gaussian.reach(blur)
  near = Sides {
    top: window.top * ticks_per_pixel - reach,
    right: window.right * ticks_per_pixel + reach,
    bottom: window.bottom * ticks_per_pixel + reach,
    left: window.left * ticks_per_pixel - reach,
  }

  var points = List<Point>()
  for corner in Corner.all {
    if shape.radii.get(corner).is_square() {
      if not shape.is_cut_off(corner) { points.push(corner_point(shape, corner)) }
      continue
    }

    (curve, opposite) = (CornerCurve.new(shape, corner), CornerCurve.new(shape, corner.opposite()))
    (upright, level) = (curve.stop(1.0, 0.0), curve.stop(0.0, 1.0))
    (start, end) = if corner is :top_left | :bottom_right {
      (upright, level)
    } else {
      (level, upright)
    }

    first = curve.first_inside(opposite, start, end) else return []
    last = curve.first_inside(opposite, end, start) else return []
    points.push(first.point)
    curve.trace(edit points, first, last, gaussian.deviation(blur), near, 0)
  }

  points
}

fn corner_point(shape: Shape, corner: Corner) -> Point {
  Point {
    x: shape.edges.get(corner.upright) * ticks_per_step,
    y: shape.edges.get(corner.level) * ticks_per_step,
  }
}

// A square corner gets radii of one tick, so that it can cut off a curve just as a round one does.
fn CornerCurve.new(shape: Shape, corner: Corner) -> CornerCurve {
  (radius, point) = (shape.radii.get(corner), corner_point(shape, corner))
  (x, y) = if radius.is_square() {
    (1, 1)
  } else {
    (radius.x * ticks_per_step, radius.y * ticks_per_step)
  }

  (across, down) = (corner.upright.inward * x, corner.level.inward * y)
  CornerCurve {
    center: Point { x: point.x + across, y: point.y + down },
    radius_x: F64(-across),
    radius_y: F64(-down),
  }
}

// Returns the first stop from `start` to `end` that's inside the opposite corner's curve and its
// two edges. If there's none, the shape is empty.
fn CornerCurve.first_inside(self, opposite: CornerCurve, start: Stop, end: Stop) -> Stop? {
  if is_inside(@seen_from(opposite, start)) { return start }

  // The curve draws nearer to the opposite center and then away, so only one stretch can be inside.
  var before = start, after = end
  for _ in 0..most_halvings {
    middle = @halfway(before, after)
    (x, y) = @seen_from(opposite, middle)
    step_x = @radius_x * (after.cosine - before.cosine) / opposite.radius_x
    step_y = @radius_y * (after.sine - before.sine) / opposite.radius_y
    is_leaving = x * step_x + y * step_y > 0.0
    if is_inside((x, y)) or is_leaving { after = middle } else { before = middle }
  }

  if is_inside(@seen_from(opposite, after)) { after } else { none }
}

// Returns how far a stop is past another curve's center, across and down, in that curve's radii.
fn CornerCurve.seen_from(self, other: CornerCurve, stop: Stop) -> (F64, F64) {
  (
    max((F64(@center.x - other.center.x) + @radius_x * stop.cosine) / other.radius_x, 0.0),
    max((F64(@center.y - other.center.y) + @radius_y * stop.sine) / other.radius_y, 0.0),
  )
}

fn is_inside(offset: (F64, F64)) -> Bool { offset.0 * offset.0 + offset.1 * offset.1 <= 1.0 }

fn CornerCurve.halfway(self, start: Stop, end: Stop) -> Stop {
  (x, y) = (start.cosine + end.cosine, start.sine + end.sine)
  length = (x * x + y * y).sqrt()
  @stop(x / length, y / length)
}

fn CornerCurve.stop(self, cosine: F64, sine: F64) -> Stop {
  point = Point {
    x: @center.x + nearest(@radius_x * cosine),
    y: @center.y + nearest(@radius_y * sine),
  }

  Stop { point, cosine, sine }
}

fn nearest(ticks: F64) -> Int {
  ticks.round_half_even().to_int(-(1 << 40), 1 << 40) else panic("a radius is far smaller")
}

// Adds the vertices after `start`, up to and including `end`.
fn CornerCurve.trace(
  self,
  edit points: List<Point>,
  start: Stop,
  end: Stop,
  deviation: Int,
  near: Sides<Int>,
  halvings: Size,
) {
  decreases most_halvings - halvings

  (a, b) = (start.point, end.point)
  is_seen = max(a.x, b.x) > near.left
    and min(a.x, b.x) < near.right
    and max(a.y, b.y) > near.top
    and min(a.y, b.y) < near.bottom
  if not is_seen
      or halvings >= most_halvings
      or (halvings >= least_halvings and is_fine(a, b, deviation)) {
    return points.push(b)
  }

  middle = @halfway(start, end)
  @trace(edit points, start, middle, deviation, near, halvings + 1)
  @trace(edit points, middle, end, deviation, near, halvings + 1)
}

// A chord's error depends on the area of the rectangle that it crosses, or as much of that as one
// pixel's blur can take in.
fn is_fine(a: Point, b: Point, deviation: Int) -> Bool {
  // A pixel is at least this soft, since it's an average.
  softness = max(deviation, ticks_per_pixel / 8)
  (width, height) = (min((a.x - b.x).abs(), 8 * softness), min((a.y - b.y).abs(), 8 * softness))
  8 * width * height <= softness * softness
}
