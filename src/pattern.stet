// A side's dots or gaps, by number. Those on the straight part are placed by arithmetic alone, and
// only the few in its bends need a station. Positions are in half steps along the side.

import ./figure { Figure }
import ./grid { Distance }
import ./marks
import ./sides { Side }
import ./track { Joint, Spacing, Station, Stride, Track }

type Origin = Int where -(1 << 61) <= it <= 1 << 61

pub type Pattern {
  pub readonly track: Track,
  pub readonly is_dotted: Bool,
  spacing: Spacing,

  // With the bends straightened, where the track starts and how long each one is. These are
  // multiplied by the spacing's divisor. A dot is taken to be just its center.
  origin: Origin,
  span: Stride,

  // The marks before `straight_first` start in the first bend. Those from `straight_end` on end in
  // the last one. Neither kind reaches into `steady_first..steady_end`.
  straight_first: Size,
  straight_end: Size,
  pub readonly steady_first: Distance = 0,
  pub readonly steady_end: Distance = 0,
} where straight_first <= spacing.count and straight_end <= spacing.count

// The side has to be dotted or dashed, and its two corners mustn't overlap. `other` is a track
// of the same box, whose bends may save measuring this one's.
pub fn Pattern.new(figure: Figure, side: Side, other: read Track? = none) -> Pattern {
  track = Track.new(figure.outer, figure.widths, side, other)
  is_dotted = figure.inks.get(side).style is :dotted
  spacing = marks.spacing_of(figure, track)
  (first_bend, last_bend) = track.bend_lengths()
  var pattern = Pattern {
    track,
    is_dotted,
    spacing,
    origin: (track.start - first_bend) * spacing.divisor,
    span: if is_dotted { 0 } else { 4 * track.length() },
    straight_first: 0,
    straight_end: spacing.count,
  }

  if first_bend > 0 { pattern.pass_first_bend() }
  if last_bend > 0 { pattern.pass_last_bend() }
  pattern.find_steady_part()
  pattern
}

fn Pattern.pass_first_bend(edit self) {
  joint = @track.start * @spacing.divisor
  while @straight_first < @spacing.count and @unrolled(@straight_first) < joint {
    @straight_first += 1
  }
}

fn Pattern.pass_last_bend(edit self) {
  joint = @track.end * @spacing.divisor
  while @straight_end > 0 and @unrolled(@straight_end - 1) + @span > joint { @straight_end -= 1 }
}

// A mark that's wholly in a bend stays within `reach` of it. A gap that leaves one stops at its
// cut.
fn Pattern.find_steady_part(edit self) {
  reach = if @is_dotted { @track.width() } else { 2 * (@track.thickest() + @track.width()) }
  (@steady_first, @steady_end) = (@track.start, @track.end)
  if @straight_first > 0 {
    if @unrolled(0) + @span < @track.start * @spacing.divisor { @steady_first += reach }
    cut = (@unrolled(@straight_first - 1) + @span).ceil_div(@spacing.divisor)
    @steady_first = max(@steady_first, cut + 1)
  }

  if @straight_end < @spacing.count {
    if @unrolled(@spacing.count - 1) > @track.end * @spacing.divisor { @steady_end -= reach }
    cut = @unrolled(@straight_end).floor_div(@spacing.divisor)
    @steady_end = min(@steady_end, cut - 1)
  }
}

inline fn Pattern.unrolled(self, index: Int) -> Int { @origin + @spacing.distance(index) }

// Returns a range of indexes that has every mark which touches `low..high`. If that's within the
// steady part, they're all straight.
pub fn Pattern.indexes(self, low: Joint, high: Joint) -> (Int, Int) {
  Spacing { count, stride, divisor, .. } = @spacing
  var first = 0, end: Int = count
  if stride > 0 {
    // This allows for a dot's radius, and for rounding.
    margin = 1 + if @is_dotted { @track.width() } else { 0 }
    first = ((low - margin) * divisor - @span - @unrolled(0)).ceil_div(stride)
    end = ((high + margin) * divisor - @unrolled(0)).ceil_div(stride)
  }

  (
    if low < @steady_first { 0 } else { min(max(first, @straight_first), @straight_end) },
    if high > @steady_end { count } else { max(min(end, @straight_end), @straight_first) },
  )
}

// Returns where a dot's center is, or where a gap starts.
pub fn Pattern.start(self, index: Int) -> Station {
  @track.station(@spacing.distance(index), @spacing.divisor)
}

pub fn Pattern.end(self, index: Int) -> Station {
  @track.station(@spacing.distance(index) + @span, @spacing.divisor)
}

pub inline fn Pattern.straight_center(self, index: Int) -> Int {
  grid.divide(@unrolled(index), @spacing.divisor)
}

// Returns the ends of a straight gap, in whole steps.
pub inline fn Pattern.straight_gap(self, index: Int) -> (Int, Int) {
  (start, divisor) = (@unrolled(index), 2 * @spacing.divisor)
  (grid.divide(start, divisor), grid.divide(start + @span, divisor))
}
