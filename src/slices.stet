// Paints an ordinary box in nine slices. It first shades a small picture of the box, with its
// middle rows and columns squeezed out, and then stretches that over the canvas, a row at a time.
// Dots and dashes can't be stretched, so the straight parts of their sides are painted afterward.

import ./axis { whole_blocks }
import ./blocks { block_width }
import ./curves { Strip, strip_width }
import ./figure { Figure }
import ./layout { Layout }
import ./quadrant { Quadrant }
import ./shading { Place, Shader }
import ./sides { Corner, Corners, Sides }
import ./spans { pixel_width }
import ./stamps { Stamp }
import ./straights

// How many rows ahead the canvas is fetched.
const rows_ahead = 2

// It has the layout's shaded rows, and in each of them the head's columns and then the tail's.
data Picture { stride: Size, sources: List<u32> }

// The left or the right side's two corners.
data Half {
  top: Quadrant,
  bottom: Quadrant,
  top_stamps: List<Stamp> = [],
  bottom_stamps: List<Stamp> = [],
}

// Paints just what `painter.paint` would, or changes nothing and returns false if the box is too
// large in its corners or too cramped.
pub simd fn paint(figure: Figure, edit canvas: [u32], stride: Size, visible: Sides<Int>) -> Bool {
  layout = Layout.new(figure, visible) else return false
  picture_stride = whole_blocks(layout.columns.head) + layout.columns.tail
  var picture = Picture {
    stride: picture_stride,
    sources: List.filled(picture_stride * layout.shaded_height(), u32(0)),
  }

  if not picture.shade(figure, layout) { return false }

  if layout.patterns.is_empty() {
    picture.stretch(layout, visible, edit canvas, stride)
  } else {
    unmarked = picture.clear_straights(layout, visible)
    picture.stretch(layout, unmarked, edit canvas, stride)
    paint_straights(figure, layout, edit canvas, stride)
  }

  true
}

// Returns false if two of a side's marks overlap.
inline fn Picture.shade(edit self, figure: Figure, layout: Layout) -> Bool {
  (edges, columns, rows) = (figure.outer.edges, layout.columns, layout.rows)
  left = Half.new(figure, layout, :top_left, :bottom_left)
  right = Half.new(figure, layout, :top_right, :bottom_right)

  // Corners that are far above the picture color it just as nearer ones would.
  top = max(2 * edges.top - rows.first * pixel_width, -curves.absent / 2)
  bottom = 2 * edges.bottom - (rows.first + max(rows.middle - 1, 0)) * pixel_width
  places = [Place { y: top, is_bottom: false }, Place { y: bottom, is_bottom: true }]
  shown = if layout.shades_bottom(edges) { places[..] } else { places[..1] }

  width = columns.head + columns.tail
  var shader = Shader(layout.shaded_height())
  for at in 0..layout.shaded_width() by block_width {
    x = (columns.first + at + if at < columns.head { 0 } else { columns.middle }) * pixel_width
    if not left.shade(edit shader, x - 2 * edges.left, false, shown) { return false }
    if not right.shade(edit shader, 2 * edges.right - x - strip_width, true, shown) { return false }

    shader.finish((row, shaded) => {
      block = blocks.first_pixels(shaded, width - at)
      blocks.store(edit @sources, row * @stride + at, block)
      if columns.is_mirrored {
        twin = width - at - block_width
        blocks.store(edit @sources, row * @stride + twin, blocks.reversed(block))
      }
    })
  }

  true
}

inline fn Half.new(figure: Figure, layout: Layout, top: Corner, bottom: Corner) -> Half {
  edges = figure.outer.edges
  var half = Half {
    top: Quadrant.new(figure, top, layout.limit(edges, top, :top)),
    bottom: Quadrant.new(figure, bottom, layout.limit(edges, bottom, :bottom)),
  }

  if not layout.patterns.is_empty() {
    add_stamps(edit half.top_stamps, layout, edges, top)
    add_stamps(edit half.bottom_stamps, layout, edges, bottom)
  }

  half
}

// Those of the level side come first.
fn add_stamps(edit found: List<Stamp>, layout: Layout, edges: Sides<Int>, corner: Corner) {
  area = layout.area(edges, corner) else return
  for side in [corner.level, corner.upright] {
    if layout.patterns.first_where(pattern => pattern.track.side == side) is some(pattern) {
      stamps.add(edit found, pattern, edges, corner, area)
    }
  }
}

// Adds its corners to the strip that begins `start` from them. If they're alike, they share curves.
inline fn Half.shade(
  self,
  edit shader: Shader,
  start: Int,
  is_mirrored: Bool,
  places: [Place],
) -> Bool {
  are_alike =
    places.size == 1 or (@top == @bottom and @top_stamps.is_empty() and @bottom_stamps.is_empty())
  if start < @top.limit {
    strip = Strip { start, limit: @top.limit, is_mirrored }
    if not @top.shade(
      edit shader,
      strip,
      if are_alike { places } else { places[..1] },
      @top_stamps,
    ) {
      return false
    }
  }

  if are_alike or start >= @bottom.limit { return true }
  strip = Strip { start, limit: @bottom.limit, is_mirrored }
  @bottom.shade(edit shader, strip, places[1..], @bottom_stamps)
}

// Clears the dotted and dashed borders out of the middle row, and returns the pixels inside them.
fn Picture.clear_straights(edit self, layout: Layout, visible: Sides<Int>) -> Sides<Int> {
  var unmarked = visible
  for pattern in layout.patterns {
    match pattern.track.side {
      :top => unmarked.top = layout.fill.top
      :right => unmarked.right = layout.fill.right.clamp(visible.left, visible.right)
      :bottom => unmarked.bottom = layout.fill.bottom
      :left => unmarked.left = layout.fill.left.clamp(visible.left, visible.right)
    }
  }

  if layout.rows.middle > 0 {
    edit row = @sources[layout.rows.head * @stride..][..layout.columns.head + layout.columns.tail]
    row[..unmarked.left - visible.left].fill(0)
    row.last_items(visible.right - unmarked.right).fill(0)
  }

  unmarked
}

// The middle columns are only filled in the rows of `unmarked`.
simd fn Picture.stretch(
  self,
  layout: Layout,
  unmarked: Sides<Int>,
  edit canvas: [u32],
  stride: Size,
) {
  (columns, rows) = (layout.columns, layout.rows)
  head = whole_blocks(columns.head)
  size = rows.size()

  // In the middle rows, only the blocks that hold a border need blending.
  (middle_head, middle_tail) = if columns.middle == 0 {
    (head, columns.tail)
  } else {
    (
      whole_blocks(max(layout.fill.left - columns.first, 0)),
      whole_blocks(max(columns.first + columns.size() - layout.fill.right, 0)),
    )
  }

  for y in 0..size {
    start = (rows.first + y) * stride + columns.first
    ahead = if y + rows_ahead < size { rows_ahead * stride } else { 0 }
    is_middle = rows.head <= y < size - rows.tail
    row = if y < size - rows.tail {
      min(y, rows.head)
    } else if rows.is_mirrored {
      size - 1 - y
    } else {
      y - max(rows.middle - 1, 0)
    }

    sources = @sources[row * @stride..][..@stride]
    (left, right) = if is_middle { (middle_head, middle_tail) } else { (head, columns.tail) }
    end = start + columns.size()
    blocks.blend(edit canvas, start, sources[..left], ahead)
    if start + left < end - right and unmarked.top <= rows.first + y < unmarked.bottom {
      blocks.fill(edit canvas, start + left, end - right, sources[head - 1], ahead)
    }

    blocks.blend(edit canvas, end - right, sources[@stride - right..], ahead)
  }
}

// Two sides that mirror each other are painted together.
fn paint_straights(figure: Figure, layout: Layout, edit canvas: [u32], stride: Size) {
  for pattern in layout.patterns {
    side = pattern.track.side
    across = if side.is_level { layout.rows } else { layout.columns }
    if across.is_mirrored and side.inward < 0 { continue }
    area = layout.straight_area(side) else continue
    mirror = if across.is_mirrored { some(2 * across.first + across.size() - 1) } else { none }
    straights.paint(figure, pattern, area, mirror, edit canvas, stride)
  }
}
