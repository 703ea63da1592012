// The plain painter, which asks of every sample in every pixel what color it is. It shares no code
// with the real ones. It puts dots and dashes where middles.tests says, to within rounding.
// comparisons.tests has the tests that use it.

import boxpaint { Border, RoundedBox, Shadow, Style }
import colors { Color }
import ./blurs { Rounded }
import ./middles { End, Middle, Point, Segment }

// Lengths are in 32nds of a pixel. Sides go clockwise from the top, and corners from the top left.
pub data Geometry { edges: [Int; 4], radii: List<(Int, Int)>, widths: List<Int> }

const top = 0
const right = 1
const bottom = 2
const left = 3

// The upright and the level side that meet in each corner.
const corner_sides = [(left, top), (right, top), (right, bottom), (left, bottom)]

pub fn sixteenths(pixels: F64) -> Int {
  (pixels * 16.0).round_half_even().to_int() else panic("not finite")
}

fn borders_of(box: RoundedBox) -> [Border; 4] {
  [box.borders.top, box.borders.right, box.borders.bottom, box.borders.left]
}

pub fn geometry_of(box: RoundedBox) -> Geometry {
  (rect, corners) = (box.rect, box.radii)
  edges = [rect.y, rect.x + rect.width, rect.y + rect.height, rect.x].map(sixteenths)
  (width, height) = (edges[right] - edges[left], edges[bottom] - edges[top])
  radii = [corners.top_left, corners.top_right, corners.bottom_right, corners.bottom_left].map(
    radius => (sixteenths(radius.x), sixteenths(radius.y))
  )

  var widths = borders_of(box).map(border => sixteenths(border.width))
  for (near, far, size) in [(left, right, rect.width), (top, bottom, rect.height)] {
    lines = [borders_of(box)[near], borders_of(box)[far]].map(border => if border.style is :dotted {
      0.0
    } else {
      border.width
    })

    is_filled = lines.sum() > 0.0 and lines.sum() >= size
    if is_filled and widths[near] + widths[far] == 0 {
      (widths[near], widths[far]) = (Int(lines[0] >= lines[1]), Int(lines[1] >= lines[0]))
    }

    (room, needed) = (edges[far] - edges[near], widths[near] + widths[far])
    if needed <= room and not is_filled { continue }
    meeting = sixteenths((F64(edges[near]) + F64(room * widths[near]) / F64(needed)) / 16.0)
    widths[near] = meeting - edges[near]
    widths[far] = edges[far] - meeting
  }

  Geometry {
    widths: widths.map(steps => 2 * steps),
    edges: [2 * edges[0], 2 * edges[1], 2 * edges[2], 2 * edges[3]],
    radii: fitted(radii, width, height),
  }
}

// It's given sixteenths, and returns 32nds.
fn fitted(radii: [(Int, Int)], width: Int, height: Int) -> List<(Int, Int)> {
  crowded = [
    (width, radii[0].0 + radii[1].0),
    (height, radii[1].1 + radii[2].1),
    (width, radii[2].0 + radii[3].0),
    (height, radii[3].1 + radii[0].1),
  ].filter(((room, needed)) => needed > room)

  (part, whole) = crowded.min_by(((room, needed)) => F64(room) / F64(needed)) else (1, 1)
  radii.map(((x, y)) => (2 * (x * part / whole), 2 * (y * part / whole)))
}

// Returns an outer shadow's shape or an inner one's hole, if that has any width and height.
pub fn Geometry.for_shadow(self, shadow: Shadow) -> Geometry? {
  insets = if shadow.is_inner { @widths } else { List.filled(4, 0) }
  growth = 2 * sixteenths(shadow.spread) * if shadow.is_inner { -1 } else { 1 }
  (x, y) = (2 * sixteenths(shadow.offset_x), 2 * sixteenths(shadow.offset_y))
  edges = [
    @edges[top] + insets[top] + y - growth,
    @edges[right] - insets[right] + x + growth,
    @edges[bottom] - insets[bottom] + y + growth,
    @edges[left] + insets[left] + x - growth,
  ]

  (width, height) = (edges[right] - edges[left], edges[bottom] - edges[top])
  if width <= 0 or height <= 0 { return none }
  radii = List.filled_by(4, corner => {
    (upright, level) = corner_sides[corner]
    both = [@radii[corner].0 - insets[upright], @radii[corner].1 - insets[level]].map(
      radius => if radius > 0 { max(radius + growth, 0) / 2 } else { 0 }
    )
    (both[0], both[1])
  })

  // A hole's radii are left as they are, and its far sides cut off a curve that's too long.
  Geometry {
    edges,
    radii: if shadow.is_inner {
      radii.map(((across, down)) => (2 * across, 2 * down))
    } else {
      fitted(radii, width / 2, height / 2)
    },
    widths: List.filled(4, 0),
  }
}

pub fn Geometry.in_pixels(self) -> Rounded {
  Rounded {
    edges: @edges.map(edge => F64(edge) / 32.0),
    radii: @radii.map(((x, y)) => (F64(x) / 32.0, F64(y) / 32.0)),
  }
}

// A shadow as one pixel sees it. If it's blurred, `cover` is how much of the pixel its shape
// covers.
pub data Shade { color: List<Int>, is_inner: Bool, shape: Geometry?, cover: Int? }

// The lowest is first.
pub fn shades_at(box: RoundedBox, shape: Geometry, column: Int, row: Int) -> List<Shade> {
  box.shadows.reversed().map(shadow => {
    (cast, blur) = (shape.for_shadow(shadow), F64(sixteenths(shadow.blur)) / 16.0)
    cover = if blur > 0.0 and cast is some(found) {
      (255.0 * found.in_pixels().blurred(blur, column, row)).round().to_int()
    } else {
      none
    }

    Shade { color: premultiplied(shadow.color), is_inner: shadow.is_inner, shape: cast, cover }
  })
}

// Lays the inner shadows or the outer ones over a sample.
fn shaded(take below: List<Int>, shades: [Shade], is_inner: Bool, x: Int, y: Int) -> List<Int> {
  for shade in shades {
    if shade.is_inner != is_inner { continue }
    is_inside = shade.shape is some(cast) and cast.encloses(cast.depths(x, y), [0, 0, 0, 0])
    cover = shade.cover else if is_inside { 255 } else { 0 }
    alpha = if is_inner { 255 - cover } else { cover }
    if alpha > 0 {
      below = over(shade.color.map(channel => times(channel, alpha)), below)
    }
  }

  below
}

// How far a point is inside each edge.
fn Geometry.depths(self, x: Int, y: Int) -> [Int; 4] {
  [y - @edges[top], @edges[right] - x, @edges[bottom] - y, x - @edges[left]]
}

// Whether a point is inside the outline that's drawn `insets` in from the outer one.
fn Geometry.encloses(self, depths: [Int; 4], insets: [Int]) -> Bool {
  for side in 0..4 {
    if depths[side] < insets[side] { return false }
  }

  for corner, (upright, level) in corner_sides {
    (radius_x, radius_y) = @radii[corner]
    (x, y) = (radius_x - depths[upright], radius_y - depths[level])
    if x <= 0 or y <= 0 { continue }
    (a, b) = (i128(radius_x - insets[upright]), i128(radius_y - insets[level]))
    if b * b * x * x + a * a * y * y > a * a * b * b { return false }
  }

  true
}

// How far a point is from leaving a corner's rectangle, across and down.
fn Geometry.room_in(self, corner: Int, depths: [Int; 4]) -> (Int, Int)? {
  (upright, level) = corner_sides[corner]
  (across, down) =
    (@room(upright, @radii[corner].0, depths), @room(level, @radii[corner].1, depths))
  if across > 0 and down > 0 { (across, down) } else { none }
}

fn Geometry.room(self, side: Int, radius: Int, depths: [Int; 4]) -> Int {
  opposite = (side + 2) % 4
  min(max(radius, @widths[side]) - depths[side], depths[opposite] - @widths[opposite])
}

// Returns the side that a point of the border belongs to. A tie is settled by moving the point
// slightly to the left (-1) or the right (1).
fn Geometry.owner(self, depths: [Int; 4], nudge: Int) -> Int {
  for corner, (upright, level) in corner_sides {
    (across, down) = @room_in(corner, depths) else continue
    deeper = if upright == left { nudge } else { -nudge }
    if @room_in((corner + 2) % 4, depths) is some((other_across, other_down)) {
      if (across * down, -deeper) < (other_across * other_down, 0) { continue }
    }

    // It goes to the side that it's nearer to, in proportion to their widths.
    is_upright = (depths[upright] * @widths[level], deeper) < (depths[level] * @widths[upright], 0)
    return if is_upright { upright } else { level }
  }

  [top, right, bottom, left].find_where(side => depths[side] < @widths[side]) else panic("a gap")
}

// The width of each line of a double border.
fn third(width: Int) -> Int {
  if width >= 96 { (width + 32) / 96 * 32 } else { (width + 2) / 6 * 2 }
}

fn Geometry.is_between_lines(self, depths: [Int; 4]) -> Bool {
  @encloses(depths, @widths.map(third))
    and not @encloses(depths, @widths.map(width => width - third(width)))
}

fn times(a: Int, b: Int) -> Int { (a * b + 127) / 255 }

// Channels go from the lowest byte of a pixel, so alpha is last.
fn premultiplied(color: Color) -> List<Int> {
  [color.blue(), color.green(), color.red(), 255].map(channel => times(channel, color.alpha()))
}

pub fn over(source: [Int], backdrop: [Int]) -> List<Int> {
  List.filled_by(4, i => source[i] + times(backdrop[i], 255 - source[3]))
}

// A side's dots and the gaps between its dashes. The painters round their positions, so a sample
// that's within `doubt` of a mark's edge may go either way.
pub data Marks {
  width: F64,
  doubt: F64,
  dots: List<Point> = [],
  gaps: List<(Point, Point)> = [],

  // If one is at the tip of a very flat corner, these are the same marks with that one at each
  // extreme of its size or slant. A sample that they disagree on may go either way too.
  extremes: List<Marks> = [],
}

// The corners at each side's ends, from left to right or from top to bottom.
const side_corners = [[0, 1], [1, 2], [3, 2], [0, 3]]

// Returns the line where one of a side's corners meets the opposite one, if they overlap. It's
// measured from the side's other corner, where `neighbor` is.
fn Geometry.divider(self, corner: Int, side: Int, neighbor: Int) -> Segment? {
  [along, across] = [(neighbor + 2) % 4, side].map(edge => {
    (facing, size) = ((edge + 2) % 4, (@edges[(edge + 2) % 4] - @edges[edge]).abs())
    radii =
      [@radii[corner], @radii[(corner + 2) % 4]].map(((x, y)) => if edge % 2 == 0 { y } else { x })
    own = min(max(radii[0], @widths[edge]), size - @widths[facing])
    opposite = min(max(radii[1], @widths[facing]), size - @widths[edge])
    if edge == side { (size - opposite, own) } else { (size - own, opposite) }
  }) else panic("two ways")

  if along.0 >= along.1 or across.0 >= across.1 { return none }
  Segment { start: (F64(along.0), F64(across.0)), end: (F64(along.1), F64(across.1)) }
}

fn middle_of(box: RoundedBox, shape: Geometry, side: Int) -> Middle {
  is_level = side % 2 == 0
  ends = List.filled_by(2, at => {
    corner = side_corners[side][at]
    (x, y) = shape.radii[corner]
    neighbor = if is_level { corner_sides[corner].0 } else { corner_sides[corner].1 }
    End {
      along: F64(if is_level { x } else { y }),
      across: F64(if is_level { y } else { x }),
      neighbor: F64(shape.widths[neighbor]),
      is_neighbor_dotted: borders_of(box)[neighbor].style is :dotted,
      divider: shape.divider(side_corners[side][1 - at], side, neighbor),
    }
  })

  (near, far) = if is_level { (left, right) } else { (top, bottom) }
  Middle(F64(shape.edges[far] - shape.edges[near]), F64(shape.widths[side]), ends)
}

// Returns each way to mark a side. There are several if it's nearly a tie between them.
pub fn marks_of(box: RoundedBox, shape: Geometry, side: Int) -> List<Marks> {
  (style, width) = (borders_of(box)[side].style, F64(shape.widths[side]))
  if width == 0.0 or style is :solid | :double { return [Marks { width, doubt: 0.0 }] }

  // The painters measure a bend in 16 pieces, so its error grows with its size.
  middle = middle_of(box, shape, side)
  doubt = 2.0 + middle.ends.sum(end => max(end.along, end.across)) / 1000.0
  opposite = (side + 2) % 4
  depth = (shape.edges[opposite] - shape.edges[side]).abs() - shape.widths[opposite]
  var ways = List<Marks>()
  for slack in [doubt, -doubt] {
    found = if style is :dotted {
      dot_layouts(middle, F64(depth), doubt, slack)
    } else {
      [Marks { width, doubt, gaps: middle.gaps(slack) }]
    }

    for marks in found { ways.push_unique(marks.with_extremes(middle)) }
  }

  ways
}

// The painters round a bend's length to a 32nd of a pixel, and estimate places within it.
const place_error = 1.0

fn Marks.with_extremes(self, middle: Middle) -> Marks {
  extremes = [-place_error, place_error].map(error => Marks {
    ..self,
    dots: @dots.map(dot => middle.swayed(dot, error)),
    gaps: @gaps.map(((start, end)) => (middle.swayed(start, error), middle.swayed(end, error))),
  })

  Marks { ..self, extremes: extremes.filter(extreme => extreme != self) }
}

// `depth` is how far in from the side's edge the opposite border begins.
fn dot_layouts(middle: Middle, depth: F64, doubt: F64, slack: F64) -> List<Marks> {
  usual = Marks { width: middle.width, doubt, dots: middle.dots(slack) }
  may_be_cut = middle.has_cut_dot(usual.dots, doubt)
  if not (may_be_cut or middle.may_lose(usual.dots, depth, doubt)) { return [usual] }

  // A dot that leaves its neighbor at a slant has to go a long way to clear it by a little more.
  (least, most) = (middle.clearances(-doubt), middle.clearances(doubt))
  if least.sum() > middle.length() + doubt { return [usual] }
  play = max(min(most[0], middle.length()) - least[0], min(most[1], middle.length()) - least[1])
  moved = Marks { width: middle.width, doubt: doubt + play }

  var ways = List<Marks>()
  has_to_move = middle.has_cut_dot(usual.dots, -doubt) and most.sum() <= middle.length() - doubt
  if not has_to_move { ways.push(usual) }
  if may_be_cut {
    for more in [-doubt - 2.0 * play, doubt] {
      ways.push(Marks { ..moved, dots: middle.dots_within(least, more) })
    }
  }

  if ways.any(way => middle.may_lose(way.dots, depth, way.doubt)) {
    ways.push(Marks { ..moved, dots: [middle.straightest_dot(least)] })
  }

  ways
}

// Returns how far a point is inside the nearest mark, or a negative number if it's in none.
fn Marks.depth(self, x: F64, y: F64) -> F64 {
  var deepest = -F64.infinity()
  for dot in @dots {
    deepest = max(deepest, min(dot.thickness, @width) / 2.0 - dot.distance(x, y))
  }

  for (start, end) in @gaps {
    // A gap's cuts stop soon after the border, or they could reach the far end of a U.
    reach = max(start.thickness, end.thickness) + @width
    beyond = max(
      max(min(start.x, end.x) - x, x - max(start.x, end.x)),
      max(min(start.y, end.y) - y, y - max(start.y, end.y)),
    )

    deepest = max(deepest, min(min(start.lead(x, y), -end.lead(x, y)), reach - beyond))
  }

  deepest
}

// Returns whether a point is in a mark, or none if it's too close to call.
fn Marks.covers(self, x: F64, y: F64) -> Bool? {
  depth = @depth(x, y)
  is_inside = depth > 0.0
  if depth.abs() <= @doubt { return none }
  if @extremes.all(extreme => extreme.covers(x, y) == is_inside) { is_inside } else { none }
}

// Returns the marks that are near a point.
fn Marks.near(self, x: F64, y: F64) -> Marks {
  alone = Marks { width: @width, doubt: @doubt }
  Marks {
    ..alone,
    dots: @dots.filter(dot => Marks { ..alone, dots: [dot] }.depth(x, y) > -32.0 - @doubt),
    gaps: @gaps.filter(gap => Marks { ..alone, gaps: [gap] }.depth(x, y) > -32.0 - @doubt),
    extremes: @extremes.map(extreme => extreme.near(x, y)),
  }
}

// Returns how far a point is along a side, and how far in from it.
fn seen_from(side: Int, depths: [Int; 4]) -> (F64, F64) {
  (F64(depths[if side % 2 == 0 { left } else { top }]), F64(depths[side]))
}

// Returns none if it's too close to call.
fn has_ink(style: Style, shape: Geometry, side: Int, marks: Marks, depths: [Int; 4]) -> Bool? {
  match style {
    :solid => true
    :double => not shape.is_between_lines(depths)
    :dotted | :dashed => {
      (x, y) = seen_from(side, depths)
      (try marks.covers(x, y)) == (style is :dotted)
    }
  }
}

// Returns the colors that lie inside the borders and under them.
fn backgrounds(box: RoundedBox) -> (List<Int>, List<Int>) {
  (color, clear) = (premultiplied(box.background), List.filled(4, 0))
  if box.background_edge is :outer { return (color, color) }

  borders = borders_of(box)
  is_full = [(left, right, box.rect.width), (top, bottom, box.rect.height)].any(
    ((near, far, size)) => {
      total = borders[near].width + borders[far].width
      total > 0.0 and total >= size
    }
  )

  drawn = borders.filter(border => sixteenths(border.width) > 0)
  is_opaque =
    color[3] == 255 and drawn.all(border => border.style is :solid and border.color.alpha() == 255)
  (if is_full and not is_opaque { clear } else { color }, clear)
}

// Returns the least and the most that each channel of a box's pixel can be, before it's blended.
// They're equal unless a mark's edge crosses the pixel.
pub fn plain_source(
  box: RoundedBox,
  shape: Geometry,
  marks: [Marks],
  column: Int,
  row: Int,
) -> (List<Int>, List<Int>) {
  (background, beneath) = backgrounds(box)
  borders = borders_of(box)
  inks = borders.map(border => over(premultiplied(border.color), beneath))
  nearby = List.filled_by(4, side => {
    (x, y) = seen_from(side, shape.depths(32 * column + 16, 32 * row + 16))
    marks[side].near(x, y)
  })

  shades = shades_at(box, shape, column, row)
  var least = [0; 4], most = [0; 4]
  for y in 32 * row + 1..32 * row + 32 by 2 {
    for x in 32 * column + 1..32 * column + 32 by 2 {
      depths = shape.depths(x, y)
      is_outside = not shape.encloses(depths, [0, 0, 0, 0])
      if is_outside or shape.encloses(depths, shape.widths) {
        color =
          shaded(if is_outside { [0, 0, 0, 0] } else { background }, shades, not is_outside, x, y)
        for i in 0..4 {
          least[i] += 2 * color[i]
          most[i] += 2 * color[i]
        }

        continue
      }

      for nudge in [-1, 1] {
        side = shape.owner(depths, nudge)
        is_inked = has_ink(borders[side].style, shape, side, nearby[side], depths)
        for i in 0..4 {
          one = if is_inked == false { beneath[i] } else { inks[side][i] }
          other = if is_inked == true { inks[side][i] } else { beneath[i] }
          least[i] += min(one, other)
          most[i] += max(one, other)
        }
      }
    }
  }

  (least.map(sum => (sum + 256) / 512), most.map(sum => (sum + 256) / 512))
}
