// Rectangles with elliptical corners, measured in grid steps.

must only panic explicitly

import ./ellipse { Ellipse }
import ./grid { Distance, Length, Pixel, Steps, WideLength }
import ./sides { Corner, Corners, Side, Sides }
import ./spans { Spans, lines }

// A corner's horizontal and vertical radius. Only a shadow's can be more than a `Length`.
pub data Radius { x: WideLength, y: WideLength }

pub fn Radius.is_square(self) -> Bool { @x == 0 or @y == 0 }

// A box's own radii.
pub type Radii = Corners<Radius> where are_lengths(it)

inline fn are_lengths(radii: Corners<Radius>) -> Bool {
  radii.top_left.is_length()
    and radii.top_right.is_length()
    and radii.bottom_right.is_length()
    and radii.bottom_left.is_length()
}

inline fn Radius.is_length(self) -> Bool { @x <= grid.longest and @y <= grid.longest }

pub data Outline { edges: Sides<Steps>, radii: Radii } where grid.is_box(edges)

data Proportion { part: WideLength, whole: Int } where part <= whole and 0 < whole < 1 << 30

pub fn Outline.new(edges: Sides<Steps>, radii: Radii) -> Outline {
  require grid.is_box(edges)

  spec width = edges.right - edges.left
  spec height = edges.bottom - edges.top
  claim radii_fit(result.radii, width, height)
  claim if radii_fit(radii, width, height) { result.radii == radii }

  Outline { edges, radii: fit_radii(radii, edges.right - edges.left, edges.bottom - edges.top) }
}

// Shrinks all the radii by one proportion, just enough that no two on a side overlap.
pub fn fit_radii(radii: Corners<Radius>, width: WideLength, height: WideLength) -> Corners<Radius> {
  claim radii_fit(result, width, height)
  claim if radii_fit(radii, width, height) { result == radii }
  claim if are_lengths(radii) { are_lengths(result) }

  spec shared = tightest_proportion(radii, width, height)
  claim is_scaled(result.top_left, radii.top_left, shared)
  claim is_scaled(result.top_right, radii.top_right, shared)
  claim is_scaled(result.bottom_right, radii.bottom_right, shared)
  claim is_scaled(result.bottom_left, radii.bottom_left, shared)

  proportion = tightest_proportion(radii, width, height)
  if proportion.part == proportion.whole { return radii }

  // Rounding down only shrinks the two radii on each side further.
  proof pair_fits(radii.top_left.x, radii.top_right.x, width, proportion)
  proof pair_fits(radii.bottom_left.x, radii.bottom_right.x, width, proportion)
  proof pair_fits(radii.top_left.y, radii.bottom_left.y, height, proportion)
  proof pair_fits(radii.top_right.y, radii.bottom_right.y, height, proportion)
  Corners {
    top_left: proportion.scale(radii.top_left),
    top_right: proportion.scale(radii.top_right),
    bottom_right: proportion.scale(radii.bottom_right),
    bottom_left: proportion.scale(radii.bottom_left),
  }
}

fn tightest_proportion(
  radii: Corners<Radius>,
  width: WideLength,
  height: WideLength,
) -> Proportion {
  claim (radii.top_left.x + radii.top_right.x) * result.part <= width * result.whole
  claim (radii.bottom_left.x + radii.bottom_right.x) * result.part <= width * result.whole
  claim (radii.top_left.y + radii.bottom_left.y) * result.part <= height * result.whole
  claim (radii.top_right.y + radii.bottom_right.y) * result.part <= height * result.whole

  // The radii shrink no more than they have to: before rounding, some side is exactly filled.
  claim result.part == result.whole
    or (radii.top_left.x + radii.top_right.x) * result.part == width * result.whole
    or (radii.bottom_left.x + radii.bottom_right.x) * result.part == width * result.whole
    or (radii.top_left.y + radii.bottom_left.y) * result.part == height * result.whole
    or (radii.top_right.y + radii.bottom_right.y) * result.part == height * result.whole

  Proportion { part: 1, whole: 1 }
    .at_most(width, radii.top_left.x + radii.top_right.x)
    .at_most(width, radii.bottom_left.x + radii.bottom_right.x)
    .at_most(height, radii.top_left.y + radii.bottom_left.y)
    .at_most(height, radii.top_right.y + radii.bottom_right.y)
}

fn Proportion.at_most(self, room: WideLength, needed: Int) -> Proportion {
  require 0 <= needed < 1 << 30

  if room * @whole < needed * @part { Proportion { part: room, whole: needed } } else { self }
}

fn Proportion.scale(self, radius: Radius) -> Radius {
  Radius { x: radius.x * @part / @whole, y: radius.y * @part / @whole }
}

spec fn radii_fit(radii: Corners<Radius>, width: Int, height: Int) -> Bool {
  radii.top_left.x + radii.top_right.x <= width
    and radii.bottom_left.x + radii.bottom_right.x <= width
    and radii.top_left.y + radii.bottom_left.y <= height
    and radii.top_right.y + radii.bottom_right.y <= height
}

// Whether `after` is that proportion of `before`, rounded down to a step.
spec fn is_scaled(after: Radius, before: Radius, by: Proportion) -> Bool {
  after.x * by.whole <= before.x * by.part < (after.x + 1) * by.whole
    and after.y * by.whole <= before.y * by.part < (after.y + 1) * by.whole
}

proof fn pair_fits(first: WideLength, second: WideLength, room: WideLength, by: Proportion) {
  require (first + second) * by.part <= room * by.whole

  claim first * by.part / by.whole + second * by.part / by.whole <= room
}

// Narrows any two opposite borders that would overlap, so that they meet.
pub fn Outline.fit_widths(self, widths: Sides<Length>) -> Sides<Length> {
  claim grid.has_room(@edges, result)

  (left, right) = fit_pair(@edges.left, @edges.right, widths.left, widths.right)
  (top, bottom) = fit_pair(@edges.top, @edges.bottom, widths.top, widths.bottom)
  Sides { top, right, bottom, left }
}

fn fit_pair(start: Steps, end: Steps, first: Length, second: Length) -> (Length, Length) {
  require 0 <= end - start <= grid.longest

  claim result.0 + result.1 == min(first + second, end - start)

  if first + second <= end - start { return (first, second) }
  meeting_widths(start, end, first, second)
}

// Scales two opposite borders by one proportion, so that they just meet. One of width 0 stays so.
pub fn meeting_widths(start: Steps, end: Steps, first: Length, second: Length) -> (Length, Length) {
  require 0 <= end - start <= grid.longest, first + second > 0

  claim result.0 + result.1 == end - start

  meeting = grid.between(start, end, first, first + second)
  (meeting - start, end - meeting)
}

// Returns the inner edge of a border. Its ellipses keep their centers, so it's inside this outline.
// Its radii aren't fitted again, so a curve may be cut short by an edge or by the opposite curve.
pub fn Outline.inset(self, widths: Sides<Length>) -> Outline {
  require grid.has_room(@edges, widths)

  Outline {
    edges: grid.inset(@edges, widths),
    radii: Corners {
      top_left: @radii.top_left.inset(widths.left, widths.top),
      top_right: @radii.top_right.inset(widths.right, widths.top),
      bottom_right: @radii.bottom_right.inset(widths.right, widths.bottom),
      bottom_left: @radii.bottom_left.inset(widths.left, widths.bottom),
    },
  }
}

fn Radius.inset(self, x: Length, y: Length) -> Radius {
  Radius { x: max(@x - x, 0), y: max(@y - y, 0) }
}

// Returns an outline that's the same within some pixels, without the curves that don't reach them.
pub fn Outline.seen_through(self, window: Sides<Pixel>) -> Outline {
  radii = Corners {
    top_left: @radius_seen(:top_left, window),
    top_right: @radius_seen(:top_right, window),
    bottom_right: @radius_seen(:bottom_right, window),
    bottom_left: @radius_seen(:bottom_left, window),
  }

  Outline { edges: @edges, radii }
}

inline fn Outline.radius_seen(self, corner: Corner, window: Sides<Pixel>) -> Radius {
  radius = @radii.get(corner)
  if radius.x + radius.y == 0 { return radius }
  is_seen = grid.touches(@corner_area(corner, radius.x, radius.y), window)
  if is_seen { radius } else { Radius { x: 0, y: 0 } }
}

// Returns a rectangle of the given size, tucked into a corner.
pub fn Outline.corner_area(self, corner: Corner, width: Length, height: Length) -> Sides<Steps> {
  (left, right) = @extent(corner.upright, width)
  (top, bottom) = @extent(corner.level, height)
  Sides { top, right, bottom, left }
}

// Returns the coordinates of an edge and of a line that's `depth` inside it, the smaller first.
pub fn Outline.extent(self, side: Side, depth: Steps) -> (Int, Int) {
  edge = @edges.get(side)
  if side.inward > 0 { (edge, edge + depth) } else { (edge - depth, edge) }
}

// Returns what the outline encloses in a row of pixels.
pub simd fn Outline.spans(self, row: Pixel) -> Spans {
  var inside = spans.rectangle(@edges, row)
  cut_corner(edit inside, @edges, @radii, :top_left, row)
  cut_corner(edit inside, @edges, @radii, :top_right, row)
  cut_corner(edit inside, @edges, @radii, :bottom_right, row)
  cut_corner(edit inside, @edges, @radii, :bottom_left, row)
  inside
}

// Takes what's beyond a corner's curve out of a rectangle's spans.
pub inline fn cut_corner(
  edit inside: Spans,
  edges: Sides<Steps>,
  radii: Corners<Radius>,
  corner: Corner,
  row: Pixel,
) {
  require (edges.get(corner.upright) + corner.upright.inward * radii.get(corner).x).abs() < 1 << 29

  radius = radii.get(corner)
  center_x = edges.get(corner.upright) + corner.upright.inward * radius.x
  center_y = edges.get(corner.level) + corner.level.inward * radius.y
  (top, bottom) = if corner.level is :top {
    (Int(edges.top), center_y)
  } else {
    (center_y, Int(edges.bottom))
  }

  (first_line, end_line) = (i32(top - row * lines), i32(bottom - row * lines))
  if end_line <= 0 or first_line >= lines or radius.is_square() { return }

  ellipse = Ellipse {
    x: i32(2 * center_x),
    y: 2 * center_y,
    radius_x: 2 * radius.x,
    radius_y: 2 * radius.y,
  }

  curve = ellipse.spans(row)
  for k in 0..lines {
    is_curved = (first_line <= i32(k)) & (i32(k) < end_line)
    (start, end) = (inside.starts[k], inside.ends[k])
    if corner.upright is :left {
      inside.starts[k] = if is_curved { max(start, curve.starts[k]) } else { start }
    } else {
      inside.ends[k] = if is_curved { min(end, curve.ends[k]) } else { end }
    }
  }
}

// Returns the rectangle that's between the top corners and the bottom ones. Its edges may cross.
pub inline fn waist(edges: Sides<Distance>, radii: Corners<Radius>) -> Sides<Int> {
  Sides {
    top: edges.top + max(radii.top_left.y, radii.top_right.y),
    right: edges.right,
    bottom: edges.bottom - max(radii.bottom_left.y, radii.bottom_right.y),
    left: edges.left,
  }
}

// Returns the first row of pixels after this one whose spans may be different.
pub fn Outline.next_change(self, row: Pixel) -> Int {
  claim result > row

  Sides { top, bottom, .. } = waist(@edges.map(edge => Distance(edge)), @radii)
  if row * lines < top { row + 1 } else { max(bottom.floor_div(lines), row + 1) }
}
