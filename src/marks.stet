// Lays out the dots of a dotted side, and the gaps of a dashed one.

import ./ellipse { Ellipse }
import ./grid { Distance, Length, Line, Pixel, Steps }
import ./half_plane { HalfPlane }
import ./sides { Side, Sides }
import ./spans { Spans, pixel_width }
import ./track { Divisor, Station, Track, TrackLength }

pub type Shape = dot(Ellipse) | gap(Gap)

// A rectangle in steps. In a bend, the gap is the part of it between two cuts.
pub data Gap { edges: Sides<Steps>, cuts: [HalfPlane; 2]? }

// `bounds` is in pixels.
pub data Mark { side: Side, bounds: Sides<Line>, shape: Shape }

pub inline fn Mark.spans(self, row: Pixel) -> Spans {
  match @shape {
    :dot(dot) => dot.spans(row)
    :gap(gap) => {
      var inside = spans.rectangle(gap.edges, row)
      if gap.cuts is some(cuts) {
        for cut in cuts { cut.trim(edit inside, row) }
      }

      inside
    }
  }
}

// Mark i is `(first + i * stride) / divisor` along its track. Fractions keep errors from adding up.
pub data Spacing { count: Count, first: First, stride: Stride, divisor: Divisor }
  where -(1 << 61) <= count * stride <= 1 << 61

pub type Count = Int where 0 <= it <= 1 << 29
pub type First = Int where -(1 << 60) <= it <= 1 << 60
pub type Stride = Int where -(1 << 34) <= it <= 1 << 34
pub type Margin = Int where 0 <= it <= 3 * grid.longest

pub fn Spacing.lone(twice_distance: First) -> Spacing {
  Spacing { count: 1, first: twice_distance, stride: 0, divisor: 2 }
}

// Returns how far along its track a mark is, times the divisor.
pub fn Spacing.distance(self, index: Int) -> Int {
  require 0 <= index <= @count

  claim -(3 << 60) <= result <= 3 << 60

  @first + index * @stride
}

// Adds the dots that touch the visible pixels.
pub fn add_dots(edit marks: List<Mark>, track: Track, spacing: Spacing, visible: Sides<Pixel>) {
  width = track.width()
  each_nearby(track, spacing, width, visible, (_, station) => {
    // Dots shrink where the border tapers toward a thinner one.
    radius = min(station.thickness, width)
    if radius == 0 { return }
    bounds =
      grid.seen_part(grid.touched_pixels(around(station, station, radius)), visible) else return
    dot = Ellipse { x: i32(station.x), y: station.y, radius_x: radius, radius_y: radius }
    marks.push(Mark {
      side: track.side,
      bounds: bounds.map(pixel => Line(pixel)),
      shape: :dot(dot),
    })
  })
}

// Makes the space between dots as near to their diameter as a whole number of them allows. A margin
// is how far from an end of the track its dot would best be, or 0 if that dot is shared. A
// clearance is how far it has to be, if it's not to be cut.
pub fn dot_spacing(track: Track, margins: (Margin, Margin), clearances: (Int, Int)) -> Spacing {
  (length, diameter) = (track.length(), 2 * track.width())
  before = if margins.0 == 0 { 0 } else { max(margins.0, clearances.0) }
  after = if margins.1 == 0 { 0 } else { max(margins.1, clearances.1) }
  room = length - before - after
  if 2 * room >= 3 * diameter or margins == (0, 0) {
    spaces = max((room + diameter) / (2 * diameter), 1)
    return Spacing { count: spaces + 1, first: before * spaces, stride: room, divisor: spaces }
  }

  // There's room for just one. If a neighbor draws half a dot in a corner, it has to be that one.
  if before == 0 { return Spacing.lone(0) }
  Spacing.lone(if after == 0 { 2 * length } else { lone_dot(length, clearances) })
}

// Returns twice the distance to a side's only dot. It's in the middle of the track, or as near as
// it can be while clear of both neighbors, if it fits between them.
fn lone_dot(length: Int, clearances: (Int, Int)) -> Int {
  (least, most) = (clearances.0, length - clearances.1)
  if least <= most { length.clamp(2 * least, 2 * most) } else { length }
}

// Dashes are about three widths long and gaps two, and each end of the track has half a dash, so
// that a corner is never left open. Each gap runs from three tenths of its period to seven.
pub fn gap_spacing(length: TrackLength, width: Length) -> Spacing {
  require width > 0

  period = dash_period(width)
  count = max((length + period / 2) / period, 0)
  Spacing { count, first: 3 * length, stride: 10 * length, divisor: 10 * max(count, 1) }
}

fn dash_period(width: Length) -> Int { 5 * 2 * width }

// Adds the gaps that touch the visible pixels.
pub fn add_gaps(edit marks: List<Mark>, track: Track, visible: Sides<Pixel>) {
  (length, period) = (track.length(), dash_period(track.width()))
  spacing = gap_spacing(length, track.width())
  each_nearby(track, spacing, 2 * period + 2 * track.thickest(), visible, (distance, start) => {
    gap = gap_between(track, start, track.station(distance + 4 * length, spacing.divisor))
    bounds = grid.seen_part(grid.touched_pixels(gap.edges), visible) else return

    // Next to a much thicker border, a gap is a sliver of a large rectangle.
    if gap.cuts is some(cuts) and not cuts.all(cut => cut.touches(bounds)) { return }
    marks.push(Mark {
      side: track.side,
      bounds: bounds.map(pixel => Line(pixel)),
      shape: :gap(gap),
    })
  })
}

pub fn gap_between(track: Track, start: Station, end: Station) -> Gap {
  cuts = [start.ahead, end.ahead.opposite()]
  if not (start.is_straight and end.is_straight) {
    // This reaches past both edges of the border, however it bulges between the cuts.
    reach = 2 * (max(start.thickness, end.thickness) + track.width())
    return Gap { edges: around(start, end, reach), cuts }
  }

  strip = around(start, end, track.width())
  edges: Sides<Steps> = if track.side.is_level {
    Sides { ..strip, left: cuts[0].x, right: cuts[1].x }
  } else {
    Sides { ..strip, top: cuts[0].y, bottom: cuts[1].y }
  }

  Gap { edges, cuts: none }
}

// Visits each position that's within `reach` of the visible pixels, with its distance along the
// track. A side may have millions of others, so it leaps over as many as can't have come that near.
inline fn each_nearby(
  track: Track,
  spacing: Spacing,
  reach: Size,
  visible: Sides<Pixel>,
  visit: fn(Int, Station),
) {
  // This is generous, to allow for rounding and for the error in a bend's length.
  longest_stride = 2 * spacing.stride.abs() / spacing.divisor + 2
  var index = 0
  while index < spacing.count {
    distance = spacing.distance(index)
    station = track.station(distance, spacing.divisor)
    across = max(visible.left * pixel_width - station.x, station.x - visible.right * pixel_width)
    down = max(visible.top * pixel_width - station.y, station.y - visible.bottom * pixel_width)
    clearance = max(across, down) - reach
    if clearance <= 0 { visit(distance, station) }
    index += if clearance > longest_stride { clearance / longest_stride } else { 1 }
  }
}

// Returns a rectangle in steps that holds all that's within `reach` half steps of two stations.
fn around(a: Station, b: Station, reach: Distance) -> Sides<Steps> {
  Sides {
    top: grid.in_reach((min(a.y, b.y) - reach).floor_div(2)),
    right: grid.in_reach((max(a.x, b.x) + reach).ceil_div(2)),
    bottom: grid.in_reach((max(a.y, b.y) + reach).ceil_div(2)),
    left: grid.in_reach((min(a.x, b.x) - reach).floor_div(2)),
  }
}
