// Paints an ordinary box in nine slices. It first shades a small picture of the box, with its
// middle rows and columns squeezed out, and then stretches that over the canvas, a row at a time.

import ./axis { Axis, Extent, whole_blocks }
import ./blocks { block_width }
import ./curves { Strip, strip_width }
import ./figure { Figure }
import ./grid { steps_per_pixel }
import ./quadrant { Quadrant }
import ./shading { Place, Shader }
import ./sides { Corner, Corners, Side, Sides }
import ./spans { pixel_width }

// The widest border, in pixels. With `curves.max_radius`, it keeps a corner within 16-bit lanes.
const max_width = 32

// How many rows ahead the canvas is fetched.
const rows_ahead = 2

// The size of the rectangle that holds a corner's curves and its miter, in steps.
data Reach { across: Int, down: Int }

// Its rows are the head's, one for the middle if there is any, and the tail's unless that's a
// mirror image. Its columns are the head's and then the tail's.
data Picture { columns: Axis, rows: Axis, stride: Size, sources: List<u32> }

// Paints just what `painter.paint` would, or changes nothing and returns false if the box is too
// large in its corners or too cramped.
pub simd fn paint(figure: Figure, edit canvas: [u32], stride: Size, visible: Sides<Int>) -> Bool {
  if Side.all.any(side => figure.inks.get(side).style is :dotted | :dashed) { return false }

  reaches = Corners {
    top_left: reach(figure, :top_left),
    top_right: reach(figure, :top_right),
    bottom_right: reach(figure, :bottom_right),
    bottom_left: reach(figure, :bottom_left),
  }

  if not is_ordinary(figure, reaches) { return false }

  var picture = Picture.new(figure, steady_pixels(figure.outer.edges, reaches), visible)
  picture.shade(figure, reaches)
  picture.stretch(figure, edit canvas, stride)
  true
}

inline fn reach(figure: Figure, corner: Corner) -> Reach {
  radius = figure.outer.radii.get(corner)
  Reach {
    across: max(radius.x, figure.widths.get(corner.upright)),
    down: max(radius.y, figure.widths.get(corner.level)),
  }
}

// Whether the corners are small enough for the curves' arithmetic, and no two of them overlap.
inline fn is_ordinary(figure: Figure, reaches: Corners<Reach>) -> Bool {
  (edges, widths) = (figure.outer.edges, figure.widths)
  (width, height) = (edges.right - edges.left, edges.bottom - edges.top)
  Corners { top_left, top_right, bottom_right, bottom_left } = reaches

  var largest = 0
  for each in [top_left, top_right, bottom_right, bottom_left] {
    largest = max(largest, max(each.across, each.down))
  }

  widest = max(max(widths.top, widths.bottom), max(widths.left, widths.right))
  largest <= curves.max_radius * steps_per_pixel
    and widest <= max_width * steps_per_pixel
    and max(top_left.across + top_right.across, bottom_left.across + bottom_right.across) <= width
    and max(top_left.down + bottom_left.down, top_right.down + bottom_right.down) <= height
    and (top_left.across + bottom_right.across <= width
      or top_left.down + bottom_right.down <= height)
    and (top_right.across + bottom_left.across <= width
      or top_right.down + bottom_left.down <= height)
}

// Returns the columns and the rows that no corner reaches into. There may be none of either.
inline fn steady_pixels(edges: Sides<Int>, reaches: Corners<Reach>) -> Sides<Int> {
  Corners { top_left, top_right, bottom_right, bottom_left } = reaches
  grid.whole_pixels(Sides {
    top: edges.top + max(top_left.down, top_right.down),
    right: edges.right - max(top_right.across, bottom_right.across),
    bottom: edges.bottom - max(bottom_left.down, bottom_right.down),
    left: edges.left + max(top_left.across, bottom_left.across),
  })
}

inline fn Picture.new(figure: Figure, steady: Sides<Int>, visible: Sides<Int>) -> Picture {
  columns = Axis.of_columns(
    Extent {
      first: visible.left,
      steady_first: steady.left,
      steady_end: steady.right,
      end: visible.right,
    },
    figure.is_symmetric(:left, :right, visible),
  )

  rows = Axis.of_rows(
    Extent {
      first: visible.top,
      steady_first: steady.top,
      steady_end: steady.bottom,
      end: visible.bottom,
    },
    figure.is_symmetric(:top, :bottom, visible),
  )

  stride = whole_blocks(columns.head) + columns.tail
  Picture { columns, rows, stride, sources: List.filled(stride * shaded_rows(rows), u32(0)) }
}

inline fn shaded_rows(rows: Axis) -> Size {
  rows.head + min(rows.middle, 1) + if rows.is_mirrored { 0 } else { rows.tail }
}

inline fn Picture.shade(edit self, figure: Figure, reaches: Corners<Reach>) {
  edges = figure.outer.edges
  height = shaded_rows(@rows)

  // Each level side is divided between its two corners, at the head's end if it can be.
  head_end = @columns.head_end() * steps_per_pixel
  top_split =
    head_end.clamp(edges.left + reaches.top_left.across, edges.right - reaches.top_right.across)
  bottom_split = head_end.clamp(
    edges.left + reaches.bottom_left.across,
    edges.right - reaches.bottom_right.across,
  )
  top_left = Quadrant.new(figure, :top_left, top_split)
  top_right = Quadrant.new(figure, :top_right, top_split)
  bottom_right = Quadrant.new(figure, :bottom_right, bottom_split)
  bottom_left = Quadrant.new(figure, :bottom_left, bottom_split)

  // Corners that are far above the picture color it just as nearer ones would.
  top = max(2 * edges.top - @rows.first * pixel_width, -curves.absent / 2)
  bottom = 2 * edges.bottom - (@rows.first + max(@rows.middle - 1, 0)) * pixel_width
  places = [Place { y: top, is_bottom: false }, Place { y: bottom, is_bottom: true }]
  deepest = 2 * max(reaches.bottom_left.down, reaches.bottom_right.down)
  shown = if bottom - deepest < height * pixel_width { places[..] } else { places[..1] }

  width = @columns.head + @columns.tail
  shaded_width = if @columns.is_mirrored { width.ceil_div(2) } else { width }
  var shader = Shader(height)
  for at in 0..shaded_width by block_width {
    x = (@columns.first + at + if at < @columns.head { 0 } else { @columns.middle }) * pixel_width
    shade_side(edit shader, top_left, bottom_left, x - 2 * edges.left, false, shown)
    shade_side(edit shader, top_right, bottom_right, 2 * edges.right - x - strip_width, true, shown)

    shader.finish((row, shaded) => {
      block = blocks.first_pixels(shaded, width - at)
      blocks.store(edit @sources, row * @stride + at, block)
      if @columns.is_mirrored {
        blocks.store(
          edit @sources,
          row * @stride + width - at - block_width,
          blocks.reversed(block),
        )
      }
    })
  }
}

// Adds the two corners of the left or the right side. They share their curves if they're alike.
inline fn shade_side(
  edit shader: Shader,
  top: Quadrant,
  bottom: Quadrant,
  start: Int,
  is_mirrored: Bool,
  places: [Place],
) {
  are_alike = places.size == 1 or top == bottom
  if start < top.limit {
    top.shade(
      edit shader,
      Strip { start, limit: top.limit, is_mirrored },
      if are_alike { places } else { places[..1] },
    )
  }

  if not are_alike and start < bottom.limit {
    bottom.shade(edit shader, Strip { start, limit: bottom.limit, is_mirrored }, places[1..])
  }
}

inline fn Picture.stretch(self, figure: Figure, edit canvas: [u32], stride: Size) {
  (columns, rows) = (@columns, @rows)
  head = whole_blocks(columns.head)
  size = rows.size()

  // In the middle rows, only the blocks that hold a border need blending.
  fill = grid.whole_pixels(figure.outer.inset(figure.widths).edges)
  (middle_head, middle_tail) = if columns.middle == 0 {
    (head, columns.tail)
  } else {
    (
      whole_blocks(max(fill.left - columns.first, 0)),
      whole_blocks(max(columns.first + columns.size() - fill.right, 0)),
    )
  }

  for y in 0..size {
    start = (rows.first + y) * stride + columns.first
    ahead = if y + rows_ahead < size { rows_ahead * stride } else { 0 }
    is_middle = rows.head <= y < size - rows.tail
    row = if y < size - rows.tail {
      min(y, rows.head)
    } else if rows.is_mirrored {
      size - 1 - y
    } else {
      y - max(rows.middle - 1, 0)
    }

    sources = @sources[row * @stride..][..@stride]
    (left, right) = if is_middle { (middle_head, middle_tail) } else { (head, columns.tail) }
    end = start + columns.size()
    blocks.blend(edit canvas, start, sources[..left], ahead)
    if start + left < end - right {
      blocks.fill(edit canvas, start + left, end - right, sources[head - 1], ahead)
    }

    blocks.blend(edit canvas, end - right, sources[@stride - right..], ahead)
  }
}
