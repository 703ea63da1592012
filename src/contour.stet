// A shape as a polygon, which is close enough that its blur hides the difference.

import ./gaussian { ticks_per_pixel, ticks_per_step }
import ./grid { BlurSize }
import ./shape { Shape }
import ./sides { Corner, Sides }

// In ticks.
pub data Point { x: Int, y: Int }

// A corner's curve. Each radius is negative if it points left or up.
data Arc { center: Point, radius_x: F64, radius_y: F64 }

// A point of an arc, and its direction from the center before it was stretched by the radii.
data Stop { point: Point, cosine: F64, sine: F64 }

// A curve is halved at least this often. At the most, its pieces are shorter than a tick.
const least_halvings = 2
const most_halvings = 40

// Returns its vertices, clockwise. They mirror and turn exactly as the shape does.
//
// A piece of a curve that the blur can't carry into the window is left as one chord. That makes no
// difference to the window's pixels, not even in rounding: see blur.stet.
pub fn of(shape: Shape, blur: BlurSize, window: Sides<Int>) -> List<Point> {
  reach = gaussian.reach(blur)
  near = Sides {
    top: window.top * ticks_per_pixel - reach,
    right: window.right * ticks_per_pixel + reach,
    bottom: window.bottom * ticks_per_pixel + reach,
    left: window.left * ticks_per_pixel - reach,
  }

  var points = List<Point>()
  for corner in Corner.all {
    radius = shape.radii.get(corner)
    (x, y) = (
      shape.edges.get(corner.upright) * ticks_per_step,
      shape.edges.get(corner.level) * ticks_per_step,
    )
    if radius.x == 0 or radius.y == 0 {
      points.push(Point { x, y })
      continue
    }

    across = corner.upright.inward * radius.x * ticks_per_step
    down = corner.level.inward * radius.y * ticks_per_step
    arc = Arc {
      center: Point { x: x + across, y: y + down },
      radius_x: F64(-across),
      radius_y: F64(-down),
    }

    (upright, level) = (arc.stop(1.0, 0.0), arc.stop(0.0, 1.0))
    (start, end) = if corner is :top_left | :bottom_right {
      (upright, level)
    } else {
      (level, upright)
    }

    points.push(start.point)
    arc.trace(edit points, start, end, gaussian.deviation(blur), near, 0)
  }

  points
}

fn Arc.stop(self, cosine: F64, sine: F64) -> Stop {
  point = Point {
    x: @center.x + nearest(@radius_x * cosine),
    y: @center.y + nearest(@radius_y * sine),
  }

  Stop { point, cosine, sine }
}

fn nearest(ticks: F64) -> Int {
  ticks.round_half_even().to_int(-(1 << 40), 1 << 40) else panic("a radius is far smaller")
}

// Adds the vertices after `start`, up to and including `end`.
fn Arc.trace(
  self,
  edit points: List<Point>,
  start: Stop,
  end: Stop,
  deviation: Int,
  near: Sides<Int>,
  halvings: Size,
) {
  decreases most_halvings - halvings

  (a, b) = (start.point, end.point)
  is_seen = max(a.x, b.x) > near.left
    and min(a.x, b.x) < near.right
    and max(a.y, b.y) > near.top
    and min(a.y, b.y) < near.bottom
  if not is_seen
      or halvings >= most_halvings
      or (halvings >= least_halvings and is_fine(a, b, deviation)) {
    return points.push(b)
  }

  (x, y) = (start.cosine + end.cosine, start.sine + end.sine)
  length = (x * x + y * y).sqrt()
  middle = @stop(x / length, y / length)
  @trace(edit points, start, middle, deviation, near, halvings + 1)
  @trace(edit points, middle, end, deviation, near, halvings + 1)
}

// A chord's error depends on the area of the rectangle that it crosses, or as much of that as one
// pixel's blur can take in.
fn is_fine(a: Point, b: Point, deviation: Int) -> Bool {
  // A pixel is at least this soft, since it's an average.
  softness = max(deviation, ticks_per_pixel / 8)
  (width, height) = (min((a.x - b.x).abs(), 8 * softness), min((a.y - b.y).abs(), 8 * softness))
  8 * width * height <= softness * softness
}
