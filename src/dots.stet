// Where a side's dots go, and how large they are. Both painters get them from here.
//
// Three kinds of distance keep a dot from an end of its track. They're all in half steps.
// - A margin is where it would best be.
// - An allowance is a quick estimate of how near it can be, going by lengths along the track.
// - A clearance is exactly how near it can be. Finding one takes a search, in neighbors.stet.

part neighbors

import ./figure { Figure }
import ./grid { Length, Steps }
import ./regions
import ./sides { Corner, Side, Sides }
import ./track { Divisor, Numerator, Spacing, Station, Track, magnitude }

// A margin of 0 means that the dot is shared with the neighbor.
type Margin = Int where 0 <= it <= 3 * grid.longest

// A dot is as wide as its border, and shrinks where that tapers toward a thinner one.
pub inline fn radius_at(track: Track, station: Station) -> Int {
  min(station.thickness, track.width())
}

// Applies the rules in order. Each one's functions follow, in the same order.
pub fn spacing(figure: Figure, track: Track) -> Spacing {
  // 1. Each end of the side shares a dot with its neighbor, or else stops short of it.
  (first, last) = track.side.corners()
  margins = (margin(figure, track.side, first), margin(figure, track.side, last))

  // 2. The dots are spaced evenly between the two ends. If both are shared, that's all.
  if margins == (0, 0) { return evenly(track, margins, (0, 0)) }
  var dots = evenly(track, margins, allowances(figure, track))

  // 3. If a neighbor would cut one, and one fits between the two, the ends move just clear of them.
  if is_cut(figure, track, margins, dots) and clearances(figure, track) is some(exact) {
    dots = evenly(track, margins, exact)
  }

  // 4. If they'd all be lost in the side's curves, it has just one, by its straight part.
  if are_lost(figure, track, dots) and straightest_dot(figure, track) is some(lone) { return lone }
  dots
}

// Two sides with dots of one size share a dot on their miter. Otherwise a side's last dot stands
// clear of its neighbor, so that the miter doesn't cut it.
inline fn margin(figure: Figure, side: Side, corner: Corner) -> Margin {
  neighbor = corner.neighbor(side)
  (width, neighbor_width) = (figure.widths.get(side), figure.widths.get(neighbor))
  if neighbor_width > 0 and figure.inks.get(neighbor).style is not :dotted {
    return neighbor_width + 2 * width
  }

  if neighbor_width == width { 0 } else { neighbor_width + width }
}

// Allows for a dot's radius, and for the part of each end that's alongside a miter.
inline fn allowances(figure: Figure, track: Track) -> (Int, Int) {
  ((first, last), side) = (track.side.corners(), track.side)
  (bends, setbacks) = (track.bend_lengths(), track.setbacks())
  (
    track.width() + mitered_length(figure.widths.get(first.neighbor(side)), bends.0, setbacks.0),
    track.width() + mitered_length(figure.widths.get(last.neighbor(side)), bends.1, setbacks.1),
  )
}

// That's half the neighbor's width, unless the corner ends sooner.
inline fn mitered_length(neighbor_width: Length, bend_length: Int, setback: Steps) -> Length {
  min(neighbor_width, bend_length + max(2 * neighbor_width - setback, 0))
}

// Makes the space between dots as near to their diameter as a whole number of them allows. A dot
// that isn't shared is no nearer to its end than `least`, which are allowances or clearances.
pub fn evenly(track: Track, margins: (Margin, Margin), least: (Int, Int)) -> Spacing {
  (length, diameter) = (track.length(), 2 * track.width())
  before = if margins.0 == 0 { 0 } else { max(margins.0, least.0) }
  after = if margins.1 == 0 { 0 } else { max(margins.1, least.1) }
  room = length - before - after
  if 2 * room >= 3 * diameter or margins == (0, 0) {
    spaces = max((room + diameter) / (2 * diameter), 1)
    return Spacing { count: spaces + 1, first: before * spaces, stride: room, divisor: spaces }
  }

  // There's room for just one. If a neighbor draws half a dot in a corner, it has to be that one.
  if before == 0 { return Spacing.lone(0) }
  if after == 0 { return Spacing.lone(2 * length) }

  // It's as near to the middle as it can be. One that doesn't fit stays there, and is cut.
  (nearest, furthest) = (least.0, length - least.1)
  Spacing.lone(if nearest <= furthest { length.clamp(2 * nearest, 2 * furthest) } else { length })
}

// Allowances are enough, unless there's just one dot, or a curve runs on past a thick neighbor at
// the side's other end and leaves it at a slant.
inline fn is_cut(figure: Figure, track: Track, margins: (Margin, Margin), dots: Spacing) -> Bool {
  (length, bends) = (track.length(), track.bend_lengths())
  is_on_far_curve = margins.0 + bends.1 > length or margins.1 + bends.0 > length
  if dots.count > 1 and not is_on_far_curve { return false }

  (first, last) = neighbors(figure, track)
  (margins.0 > 0 and first.cuts(track, dots.first, dots.divisor))
    or (margins.1 > 0 and last.cuts(track, dots.distance(dots.count - 1), dots.divisor))
}

// Returns none if no dot fits between the neighbors.
fn clearances(figure: Figure, track: Track) -> (Int, Int)? {
  (first, last) = neighbors(figure, track)
  (before, after) = (try first.clearance(track), try last.clearance(track))
  if before + after <= track.length() { (before, after) } else { none }
}

// Dots only get deeper and thinner from the straight part, so the two nearest its middle decide.
inline fn are_lost(figure: Figure, track: Track, dots: Spacing) -> Bool {
  index = (twice_straight_middle(track) * dots.divisor - 2 * dots.first).floor_div(
    max(2 * dots.stride, 1)
  )
  [index, index + 1].all(near => {
    is_lost(figure, track, dots.distance(near.clamp(0, dots.count - 1)), dots.divisor)
  })
}

// A dot is lost if it has shrunk to a step across, or its center is in the opposite border.
fn is_lost(figure: Figure, track: Track, distance: Numerator, divisor: Divisor) -> Bool {
  (station, opposite) = (track.station(distance, divisor), track.side.opposite())
  position = if opposite.is_level { station.y } else { station.x }
  height = opposite.inward * (position - 2 * figure.outer.edges.get(opposite))
  radius_at(track, station) < min(2, track.width()) or height <= 2 * figure.widths.get(opposite)
}

// Returns one dot, as near to the middle of the straight part as the neighbors allow, unless none
// fits or that one would be lost too.
fn straightest_dot(figure: Figure, track: Track) -> Spacing? {
  (before, after) = try clearances(figure, track)
  twice_distance = twice_straight_middle(track).clamp(2 * before, 2 * (track.length() - after))
  if is_lost(figure, track, twice_distance, 2) { none } else { Spacing.lone(twice_distance) }
}

fn twice_straight_middle(track: Track) -> Int {
  bends = track.bend_lengths()
  bends.0 + track.length() - bends.1
}
