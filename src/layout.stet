// Decides whether a box can be painted in slices, where to cut it, and what each corner colors.

must only panic explicitly

import ./axis { Axis, Extent, whole_blocks }
import ./blocks
import ./curves
import ./figure { Figure }
import ./grid { Distance, Length, Pixel, Steps, steps_per_pixel }
import ./pattern { Pattern }
import ./sides { Corner, Corners, Side, Sides }

// The largest corner, in pixels. The slices blend all of a corner's pixels, so beyond this the
// general painter is faster, since it only visits the edge.
const max_reach = min(80, curves.max_radius)

// Up to this height, a bare rectangle takes the general painter less time than a picture would.
const hairline_rows = 2

// The size of the rectangle that holds a corner's curves and its miter, in steps.
data Reach { across: Length, down: Length }

pub type Layout {
  reaches: Corners<Reach>,
  pub readonly columns: Axis,
  pub readonly rows: Axis,

  // The pixels that have nothing in them but background, if the corners were square.
  pub readonly fill: Sides<Distance>,
  pub readonly background: u32,

  // One for each dotted or dashed side that can be seen.
  pub readonly patterns: List<Pattern>,
}
  claim @columns.is_in_blocks()
  claim min(@fill.left, @columns.first + @columns.size()) <= @columns.head_end()
  claim if @columns.is_mirrored { @columns.size() >= blocks.block_width }
  claim if @columns.is_mirrored and not @patterns.is_empty() {
    2 * @fill.left <= 2 * @columns.first + @columns.size()
  }
  claim if @rows.is_mirrored { @rows.tail <= @rows.head }

// Returns none if the box is one for the general painter.
pub inline fn Layout.new(figure: Figure, visible: Sides<Pixel>) -> Layout? {
  proved require visible.left < visible.right, visible.top < visible.bottom

  claim if result is some(layout) {
    layout.visible() == visible and layout.has_room(figure.outer.edges)
  }

  reaches = Corners {
    top_left: reach(figure, :top_left),
    top_right: reach(figure, :top_right),
    bottom_right: reach(figure, :bottom_right),
    bottom_left: reach(figure, :bottom_left),
  }

  if not is_ordinary(figure, reaches) { return none }

  depths: Sides<Length> = Sides {
    top: max(reaches.top_left.down, reaches.top_right.down),
    right: max(reaches.top_right.across, reaches.bottom_right.across),
    bottom: max(reaches.bottom_left.down, reaches.bottom_right.down),
    left: max(reaches.top_left.across, reaches.bottom_left.across),
  }

  fill = grid.whole_pixels(grid.inset(figure.outer.edges, figure.widths))
  var steady = grid.whole_pixels(grid.inset(figure.outer.edges, depths))
  var patterns = List<Pattern>()
  if figure.has_marks() {
    // A straight side is painted by itself, so it can't share a pixel with the opposite one.
    if fill.left > fill.right or fill.top > fill.bottom { return none }
    add_patterns(edit patterns, edit steady, figure, visible)
  }

  across = Extent {
    first: visible.left,
    steady_first: steady.left,
    steady_end: steady.right,
    end: visible.right,
  }

  down = Extent {
    first: visible.top,
    steady_first: steady.top,
    steady_end: steady.bottom,
    end: visible.bottom,
  }

  Layout {
    reaches,
    columns: Axis.of_columns(across, figure.is_symmetric(:left, :right, visible)),
    rows: Axis.of_rows(down, figure.is_symmetric(:top, :bottom, visible)),
    fill,
    background: figure.background,
    patterns,
  }
}

pub inline fn Layout.visible(self) -> Sides<Pixel> {
  Sides {
    top: @rows.first,
    right: @columns.first + @columns.size(),
    bottom: @rows.first + @rows.size(),
    left: @columns.first,
  }
}

// Whether each side of a box is long enough for its two corners.
pub spec fn Layout.has_room(self, edges: Sides<Steps>) -> Bool {
  Corners { top_left, top_right, bottom_right, bottom_left } = @reaches
  grid.is_box(edges)
    and max(top_left.across + top_right.across, bottom_left.across + bottom_right.across)
      <= edges.right - edges.left
    and max(top_left.down + bottom_left.down, top_right.down + bottom_right.down)
      <= edges.bottom - edges.top
}

inline fn reach(figure: Figure, corner: Corner) -> Reach {
  radius = figure.outer.radii.get(corner)
  Reach {
    across: max(radius.x, figure.widths.get(corner.upright)),
    down: max(radius.y, figure.widths.get(corner.level)),
  }
}

// Whether the corners are of a size that suits the slices, and no two of them overlap.
inline fn is_ordinary(figure: Figure, reaches: Corners<Reach>) -> Bool {
  (edges, widths) = (figure.outer.edges, figure.widths)
  (width, height) = (edges.right - edges.left, edges.bottom - edges.top)
  Corners { top_left, top_right, bottom_right, bottom_left } = reaches

  var largest = 0
  for each in [top_left, top_right, bottom_right, bottom_left] {
    largest = max(largest, max(each.across, each.down))
  }

  if largest == 0 and height <= hairline_rows * steps_per_pixel { return false }

  widest = max(max(widths.top, widths.bottom), max(widths.left, widths.right))
  largest <= max_reach * steps_per_pixel
    and widest <= curves.max_width * steps_per_pixel
    and max(top_left.across + top_right.across, bottom_left.across + bottom_right.across) <= width
    and max(top_left.down + bottom_left.down, top_right.down + bottom_right.down) <= height
    and (top_left.across + bottom_right.across <= width
      or top_left.down + bottom_right.down <= height)
    and (top_right.across + bottom_left.across <= width
      or top_right.down + bottom_left.down <= height)
}

// `steady` begins as the pixels that no corner reaches, and loses those that a bend's marks may.
fn add_patterns(
  edit patterns: List<Pattern>,
  edit steady: Sides<Distance>,
  figure: Figure,
  visible: Sides<Pixel>,
) {
  claim steady.left >= old steady.left

  is_seen = Sides {
    top: visible.top < steady.top,
    right: visible.right > steady.right,
    bottom: visible.bottom > steady.bottom,
    left: visible.left < steady.left,
  }

  patterns.reserve(4)
  for side in Side.all {
    if not (figure.is_marked(side) and is_seen.get(side)) { continue }
    pattern =
      Pattern.new(figure, side, if patterns.first() is some(first) { first.track } else { none })
    first = grid.pixel_of_half_step(pattern.steady_first + 2 * steps_per_pixel - 1)
    end = grid.pixel_of_half_step(pattern.steady_end)
    if side.is_level {
      (steady.left, steady.right) = (max(steady.left, first), min(steady.right, end))
    } else {
      (steady.top, steady.bottom) = (max(steady.top, first), min(steady.bottom, end))
    }

    patterns.push(pattern)
  }
}

// The number of columns that are shaded. Any others are stretched or mirrored from them.
pub inline fn Layout.shaded_width(self) -> Size {
  width = @columns.head + @columns.tail
  whole_blocks(if @columns.is_mirrored { width.ceil_div(2) } else { width })
}

// The head's rows are shaded, then one for the middle if there is any, and then the tail's.
pub inline fn Layout.shaded_height(self) -> Size {
  @rows.head + min(@rows.middle, 1) + if @rows.is_mirrored { 0 } else { @rows.tail }
}

// Returns the line, in steps, where a corner's share of one of its sides ends. The two corners of a
// side meet at the head's end if they can, and leave the middle to neither of them.
pub inline fn Layout.limit(self, edges: Sides<Steps>, corner: Corner, side: Side) -> Steps {
  proved require @has_room(edges)

  (first, last) = side.corners()
  cuts = if side.is_level { @columns } else { @rows }
  cut = steps_per_pixel * if corner == first { cuts.head_end() } else { cuts.tail_start() }
  if side.is_level {
    cut.clamp(edges.left + @reaches.get(first).across, edges.right - @reaches.get(last).across)
  } else {
    cut.clamp(edges.top + @reaches.get(first).down, edges.bottom - @reaches.get(last).down)
  }
}

pub inline fn Layout.shades_bottom(self, edges: Sides<Steps>) -> Bool {
  proved require @has_room(edges)

  highest = min(@limit(edges, :bottom_left, :left), @limit(edges, :bottom_right, :right))
  highest < steps_per_pixel * @shaded_bottom()
}

inline fn Layout.shaded_bottom(self) -> Int {
  @rows.first + if @rows.is_mirrored { @rows.head } else { @rows.size() }
}

// Returns the part of a corner's share that's shaded, in steps.
pub inline fn Layout.area(self, edges: Sides<Steps>, corner: Corner) -> Sides<Steps>? {
  proved require @has_room(edges)

  (x, y) = (@limit(edges, corner, corner.level), @limit(edges, corner, corner.upright))
  share: Sides<Int> = Sides {
    top: if corner.level is :top { edges.top } else { y },
    right: if corner.upright is :left { x } else { edges.right },
    bottom: if corner.level is :top { y } else { edges.bottom },
    left: if corner.upright is :left { edges.left } else { x },
  }

  shaded: Sides<Int> = Sides {
    top: @rows.first,
    right: @columns.first + if @columns.is_mirrored { @shaded_width() } else { @columns.size() },
    bottom: @shaded_bottom(),
    left: @columns.first,
  }

  Sides { top, right, bottom, left } =
    try sides.overlap(share, shaded.map(pixel => pixel * steps_per_pixel))
  Sides { top, right, bottom, left }
}

// Returns the pixels of a side's border that are in the middle, and so in no corner's share.
pub fn Layout.straight_area(self, side: Side) -> Sides<Pixel>? {
  Sides { top, right, bottom, left } = @visible()
  border: Sides<Int> = match side {
    :top => Sides {
      top,
      right: @columns.tail_start(),
      bottom: @fill.top,
      left: @columns.head_end(),
    }
    :bottom => Sides {
      top: @fill.bottom,
      right: @columns.tail_start(),
      bottom,
      left: @columns.head_end(),
    }
    :left => Sides { top: @rows.head_end(), right: @fill.left, bottom: @rows.tail_start(), left }
    :right => Sides { top: @rows.head_end(), right, bottom: @rows.tail_start(), left: @fill.right }
  }

  grid.seen_part(border, @visible())
}
