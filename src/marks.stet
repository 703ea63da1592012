// A side's marks are its dots, which dots.stet places, or the gaps between its dashes.

import ./dots
import ./ellipse { Ellipse }
import ./figure { Figure }
import ./grid { Distance, Length, Line, Pixel, Steps }
import ./half_plane { HalfPlane }
import ./sides { Side, Sides }
import ./spans { Spans, pixel_width }
import ./track { Spacing, Station, Track, TrackLength }

pub type MarkKind = dot(Ellipse) | gap(Gap)

// A rectangle in steps. In a bend, the gap is the part of it between two cuts.
pub data Gap { edges: Sides<Steps>, cuts: [HalfPlane; 2]? }

// `bounds` is in pixels.
pub data Mark { side: Side, bounds: Sides<Line>, kind: MarkKind }

pub inline fn Mark.spans(self, row: Pixel) -> Spans {
  match @kind {
    :dot(dot) => dot.spans(row)
    :gap(gap) => {
      var inside = spans.rectangle(gap.edges, row)
      if gap.cuts is some(cuts) {
        for cut in cuts { cut.trim(edit inside, row) }
      }

      inside
    }
  }
}

// The side has to be dotted or dashed.
pub fn spacing_of(figure: Figure, track: Track) -> Spacing {
  is_dotted = figure.inks.get(track.side).style is :dotted
  if is_dotted { dots.spacing(figure, track) } else { gap_spacing(track.length(), track.width()) }
}

// Returns the marks that touch the visible pixels.
pub fn lay_out(figure: Figure, visible: Sides<Pixel>) -> List<Mark> {
  var found = List<Mark>()
  for side in Side.all {
    if not figure.is_marked(side) { continue }
    track = Track.new(figure.outer, figure.widths, side)
    if figure.inks.get(side).style is :dotted {
      add_dots(edit found, track, spacing_of(figure, track), visible)
    } else {
      add_gaps(edit found, track, spacing_of(figure, track), visible)
    }
  }

  found
}

// Adds the dots that touch the visible pixels.
fn add_dots(edit marks: List<Mark>, track: Track, spacing: Spacing, visible: Sides<Pixel>) {
  each_nearby(track, spacing, track.width(), visible, (_, station) => {
    radius = dots.radius_at(track, station)
    if radius == 0 { return }
    bounds =
      grid.seen_part(grid.touched_pixels(around(station, station, radius)), visible) else return
    dot = Ellipse { x: i32(station.x), y: station.y, radius_x: radius, radius_y: radius }
    marks.push(Mark { side: track.side, bounds: bounds.map(pixel => Line(pixel)), kind: :dot(dot) })
  })
}

// Dashes are about three widths long and gaps two, and each end of the track has half a dash, so
// that a corner is never left open. Each gap runs from three tenths of its period to seven.
fn gap_spacing(length: TrackLength, width: Length) -> Spacing {
  require width > 0

  period = dash_period(width)
  count = max((length + period / 2) / period, 0)
  Spacing { count, first: 3 * length, stride: 10 * length, divisor: 10 * max(count, 1) }
}

fn dash_period(width: Length) -> Int { 5 * 2 * width }

// Adds the gaps that touch the visible pixels.
fn add_gaps(edit marks: List<Mark>, track: Track, spacing: Spacing, visible: Sides<Pixel>) {
  (length, period) = (track.length(), dash_period(track.width()))
  each_nearby(track, spacing, 2 * period + 2 * track.thickest(), visible, (distance, start) => {
    gap = gap_between(track, start, track.station(distance + 4 * length, spacing.divisor))
    bounds = grid.seen_part(grid.touched_pixels(gap.edges), visible) else return

    // Next to a much thicker border, a gap is a sliver of a large rectangle.
    if gap.cuts is some(cuts) and not cuts.all(cut => cut.touches(bounds)) { return }
    marks.push(Mark { side: track.side, bounds: bounds.map(pixel => Line(pixel)), kind: :gap(gap) })
  })
}

pub fn gap_between(track: Track, start: Station, end: Station) -> Gap {
  cuts = [start.ahead, end.ahead.opposite()]
  if not (start.is_straight and end.is_straight) {
    // This reaches past both edges of the border, however it bulges between the cuts.
    reach = 2 * (max(start.thickness, end.thickness) + track.width())
    return Gap { edges: around(start, end, reach), cuts }
  }

  strip = around(start, end, track.width())
  edges: Sides<Steps> = if track.side.is_level {
    Sides { ..strip, left: cuts[0].x, right: cuts[1].x }
  } else {
    Sides { ..strip, top: cuts[0].y, bottom: cuts[1].y }
  }

  Gap { edges, cuts: none }
}

// Visits each position that's within `reach` of the visible pixels, with its distance along the
// track. A side may have millions of others, so it leaps over as many as can't have come that near.
inline fn each_nearby(
  track: Track,
  spacing: Spacing,
  reach: Size,
  visible: Sides<Pixel>,
  visit: fn(Int, Station),
) {
  // This is generous, to allow for rounding and for the error in a bend's length.
  longest_stride = 2 * spacing.stride.abs() / spacing.divisor + 2
  var index = 0
  while index < spacing.count {
    distance = spacing.distance(index)
    station = track.station(distance, spacing.divisor)
    across = max(visible.left * pixel_width - station.x, station.x - visible.right * pixel_width)
    down = max(visible.top * pixel_width - station.y, station.y - visible.bottom * pixel_width)
    way_to_go = max(across, down) - reach
    if way_to_go <= 0 { visit(distance, station) }
    index += if way_to_go > longest_stride { way_to_go / longest_stride } else { 1 }
  }
}

// Returns a rectangle in steps that holds all that's within `reach` half steps of two stations.
fn around(a: Station, b: Station, reach: Distance) -> Sides<Steps> {
  Sides {
    top: grid.in_reach((min(a.y, b.y) - reach).floor_div(2)),
    right: grid.in_reach((max(a.x, b.x) + reach).ceil_div(2)),
    bottom: grid.in_reach((max(a.y, b.y) + reach).ceil_div(2)),
    left: grid.in_reach((min(a.x, b.x) - reach).floor_div(2)),
  }
}
