// The dots and gaps that are near a corner, measured from it as its curves are.

import ./curves { Band, Strip }
import ./dots
import ./grid { Distance, Steps }
import ./half_plane { HalfPlane }
import ./marks
import ./pattern { Pattern }
import ./sides { Corner, Sides }

// A dot fills its bounds. A gap is the part of its bounds between its cuts, if it has any.
type StampKind = dot | rectangle | wedge([HalfPlane; 2])

// Below the depth `limit`, it's left to another corner or to the straight part of its side.
// It can only overlap another of its side's if it's crowded.
pub data Stamp {
  is_level: Bool,
  is_crowded: Bool = false,
  bounds: Sides<Distance>,
  limit: Distance,
  kind: StampKind,
}

// Turns positions on the canvas into distances from a corner of a box. Both are in half steps.
data Origin { x: Distance, y: Distance, right: Sign, down: Sign }

type Sign = Int where -1 <= it <= 1

// Adds the marks of one of a corner's sides that touch an area. It and `edges` are in steps.
pub fn add(
  edit stamps: List<Stamp>,
  pattern: Pattern,
  edges: Sides<Steps>,
  corner: Corner,
  area: Sides<Steps>,
) {
  origin = Origin {
    x: 2 * edges.get(corner.upright),
    y: 2 * edges.get(corner.level),
    right: corner.upright.inward,
    down: corner.level.inward,
  }

  is_level = pattern.track.side.is_level
  seen = origin.bounds(area.map(steps => 2 * steps))
  (low, high) = if is_level { (area.left, area.right) } else { (area.top, area.bottom) }
  (first, end) = pattern.indexes(2 * low, 2 * high)
  earlier = stamps.size
  for index in first..end {
    (bounds, kind) = if pattern.is_dotted {
      origin.dot(pattern, index)
    } else {
      origin.gap(pattern, index)
    }

    if sides.overlap(bounds.map(it => Int(it)), seen.map(it => Int(it))) is none { continue }
    stamps.reserve(end - index)
    stamps.push(Stamp { is_level, bounds, limit: seen.bottom, kind })
  }

  if is_crowded(stamps[earlier..]) {
    for edit stamp in stamps[earlier..] { stamp.is_crowded = true }
  }
}

// Whether any stamp so much as touches the rectangle around those before it. A dot includes the
// samples on its rim, so two that only touch can share one.
fn is_crowded(stamps: [Stamp]) -> Bool {
  var around = stamps.first()?.bounds else return false
  for stamp in stamps[1..] {
    Sides { top, right, bottom, left } = stamp.bounds
    if left <= around.right
        and right >= around.left
        and top <= around.bottom
        and bottom >= around.top {
      return true
    }

    around = Sides {
      top: min(around.top, top),
      right: max(around.right, right),
      bottom: max(around.bottom, bottom),
      left: min(around.left, left),
    }
  }

  false
}

inline fn Origin.dot(self, pattern: Pattern, index: Int) -> (Sides<Distance>, StampKind) {
  center = pattern.start(index)
  (x, y, radius) = (center.x, center.y, dots.radius_at(pattern.track, center))
  (
    @bounds(Sides { top: y - radius, right: x + radius, bottom: y + radius, left: x - radius }),
    :dot,
  )
}

inline fn Origin.gap(self, pattern: Pattern, index: Int) -> (Sides<Distance>, StampKind) {
  gap = marks.gap_between(pattern.track, pattern.start(index), pattern.end(index))
  bounds = @bounds(gap.edges.map(steps => 2 * steps))
  cuts = gap.cuts else return (bounds, :rectangle)
  (bounds, :wedge([@cut(cuts[0]), @cut(cuts[1])]))
}

inline fn Origin.bounds(self, edges: Sides<Int>) -> Sides<Distance> {
  (left, right) = (@right * (edges.left - @x), @right * (edges.right - @x))
  (top, bottom) = (@down * (edges.top - @y), @down * (edges.bottom - @y))
  Sides {
    top: min(top, bottom),
    right: max(left, right),
    bottom: max(top, bottom),
    left: min(left, right),
  }
}

// The answer's point is in half steps.
inline fn Origin.cut(self, plane: HalfPlane) -> HalfPlane {
  HalfPlane {
    x: @right * (2 * plane.x - @x),
    y: @down * (2 * plane.y - @y),
    normal_x: @right * plane.normal_x,
    normal_y: @down * plane.normal_y,
  }
}

pub inline fn Stamp.touches(self, strip: Strip) -> Bool {
  (@bounds.right > strip.start) & (@bounds.left < strip.start + curves.strip_width)
}

pub inline fn Stamp.band(self, strip: Strip) -> Band {
  if @kind is :dot { return strip.dot(@bounds) }
  var band = strip.rectangle(@bounds)
  if @kind is :wedge(cuts) {
    for cut in cuts { strip.trim(edit band, cut) }
  }

  band
}
