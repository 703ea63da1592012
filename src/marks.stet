// Lays out the dots of a dotted side.

import ./ellipse { Ellipse }
import ./sides { Side, Sides }
import ./spans { Spans, pixel_width }
import ./track { Station, Track }

// `bounds` is in pixels.
pub data Mark { side: Side, bounds: Sides<Int>, dot: Ellipse }

pub inline fn Mark.spans(self, row: Int) -> Spans { @dot.spans(row) }

// Mark i is `(first + i * stride) / divisor` along its track. Fractions keep errors from adding up.
data Spacing { count: Int, first: Int, stride: Int, divisor: Int }

// Adds the dots that touch the visible pixels. A margin is the distance from an end of the track to
// the center of the nearest dot.
pub fn add_dots(edit marks: List<Mark>, track: Track, margins: (Int, Int), visible: Sides<Int>) {
  width = track.width()
  spacing = dot_spacing(track.length(), 2 * width, margins)
  each_nearby(track, spacing, width, visible, (_, station) => {
    // Dots shrink where the border tapers toward a thinner one.
    radius = min(station.thickness, width)
    if radius == 0 { return }
    bounds = sides.overlap(pixels_around(station, radius), visible) else return
    dot = Ellipse { x: station.x, y: station.y, radius_x: radius, radius_y: radius }
    marks.push(Mark { side: track.side, bounds, dot })
  })
}

// Makes the space between dots as near to their diameter as a whole number of them allows.
fn dot_spacing(length: Int, diameter: Int, margins: (Int, Int)) -> Spacing {
  room = length - margins.0 - margins.1
  if 2 * room >= 3 * diameter or margins == (0, 0) {
    spaces = max((room + diameter) / (2 * diameter), 1)
    return Spacing { count: spaces + 1, first: margins.0 * spaces, stride: room, divisor: spaces }
  }

  // There's room for just one. If a neighbor draws half a dot in a corner, it has to be that one.
  first = if margins.0 == 0 { 0 } else if margins.1 == 0 { 2 * length } else { length }
  Spacing { count: 1, first, stride: 0, divisor: 2 }
}

// Visits each position that's within `reach` of the visible pixels, with its distance along the
// track. A side may have millions of others, so it leaps over as many as can't have come that near.
fn each_nearby(
  track: Track,
  spacing: Spacing,
  reach: Int,
  visible: Sides<Int>,
  visit: fn(Int, Station),
) {
  // This is generous, to allow for rounding and for the error in a bend's length.
  longest_stride = 2 * spacing.stride / spacing.divisor + 2
  var index = 0
  while index < spacing.count {
    distance = spacing.first + index * spacing.stride
    station = track.station(distance, spacing.divisor)
    across = max(visible.left * pixel_width - station.x, station.x - visible.right * pixel_width)
    down = max(visible.top * pixel_width - station.y, station.y - visible.bottom * pixel_width)
    clearance = max(across, down) - reach
    if clearance <= 0 { visit(distance, station) }
    index += if clearance > longest_stride { clearance / longest_stride } else { 1 }
  }
}

fn pixels_around(station: Station, reach: Int) -> Sides<Int> {
  Sides {
    top: (station.y - reach).floor_div(pixel_width),
    right: (station.x + reach).ceil_div(pixel_width),
    bottom: (station.y + reach).ceil_div(pixel_width),
    left: (station.x - reach).floor_div(pixel_width),
  }
}
