// Paints an ordinary box in nine slices. It first shades a small picture of the box, with its
// middle rows and columns squeezed out, and then stretches that over the canvas, a row at a time.
// Dots and dashes can't be stretched, so the straight parts of their sides are painted afterward.

must only panic explicitly

import ./blocks { block_width }
import ./bounds { fits, is_same_outside }
import ./curves { Strip, strip_width }
import ./figure { Figure }
import ./grid { Distance, Pixel, Steps }
import ./layout { Layout }
import ./picture { Picture }
import ./quadrant { Quadrant }
import ./shading { Place, Shader }
import ./sides { Corner, Corners, Sides }
import ./spans { pixel_width }
import ./stamps { Stamp }
import ./straights

// The left or the right side's two corners.
data Half {
  top: Quadrant,
  bottom: Quadrant,
  top_stamps: List<Stamp> = [],
  bottom_stamps: List<Stamp> = [],
}

// Paints just what `painter.paint` would, or changes nothing and returns false if the box isn't
// an ordinary one.
pub simd fn paint(figure: Figure, edit canvas: [u32], stride: Size, visible: Sides<Pixel>) -> Bool {
  proved require fits(visible, stride, canvas.size), visible.top < visible.bottom

  claim is_same_outside(canvas, old canvas, stride, visible)
  claim if not result { canvas == old canvas }

  layout = Layout.new(figure, visible) else return false
  var picture = Picture.new(layout)
  if not shade(edit picture, figure, layout) { return false }

  if layout.patterns.is_empty() {
    picture.stretch(layout, visible.map(pixel => Distance(pixel)), edit canvas, stride)
  } else {
    unmarked = picture.clear_straights(layout, visible)
    picture.stretch(layout, unmarked, edit canvas, stride)
    paint_straights(figure, layout, edit canvas, stride)
  }

  true
}

// Returns false if two of a side's marks overlap.
inline fn shade(edit picture: Picture, figure: Figure, layout: Layout) -> Bool {
  proved require picture.suits(layout), layout.has_room(figure.outer.edges)

  claim picture.suits(layout)

  (edges, columns, rows) = (figure.outer.edges, layout.columns, layout.rows)
  left = Half.new(figure, layout, :top_left, :bottom_left)
  right = Half.new(figure, layout, :top_right, :bottom_right)

  // Corners that are far above the picture color it just as nearer ones would.
  top = max(2 * edges.top - rows.first * pixel_width, -curves.absent / 2)
  bottom = 2 * edges.bottom - (rows.first + max(rows.middle - 1, 0)) * pixel_width
  places = [Place { y: top, is_bottom: false }, Place { y: bottom, is_bottom: true }]
  shown = if layout.shades_bottom(edges) { places[..] } else { places[..1] }

  var shader = Shader(layout.shaded_height())
  for at in 0..layout.shaded_width() by block_width {
    x = (columns.first + at + if at < columns.head { 0 } else { columns.middle }) * pixel_width
    if not left.shade(edit shader, x - 2 * edges.left, false, shown) { return false }
    if not right.shade(edit shader, 2 * edges.right - x - strip_width, true, shown) { return false }

    picture.take_strip(edit shader, at, columns)
  }

  true
}

inline fn Half.new(figure: Figure, layout: Layout, top: Corner, bottom: Corner) -> Half {
  proved require layout.has_room(figure.outer.edges)

  edges = figure.outer.edges
  var half = Half {
    top: Quadrant.new(figure, top, layout.limit(edges, top, :top)),
    bottom: Quadrant.new(figure, bottom, layout.limit(edges, bottom, :bottom)),
  }

  if not layout.patterns.is_empty() {
    add_stamps(edit half.top_stamps, layout, edges, top)
    add_stamps(edit half.bottom_stamps, layout, edges, bottom)
  }

  half
}

// Those of the level side come first.
simd fn add_stamps(edit found: List<Stamp>, layout: Layout, edges: Sides<Steps>, corner: Corner) {
  proved require layout.has_room(edges)

  area = layout.area(edges, corner) else return
  for side in [corner.level, corner.upright] {
    if layout.patterns.first_where(pattern => pattern.track.side == side) is some(pattern) {
      stamps.add(edit found, pattern, edges, corner, area)
    }
  }
}

// Adds its corners to the strip that begins `start` from them. If they're alike, they share curves.
inline fn Half.shade(
  self,
  edit shader: Shader,
  start: Int,
  is_mirrored: Bool,
  places: [Place],
) -> Bool {
  are_alike =
    places.size == 1 or (@top == @bottom and @top_stamps.is_empty() and @bottom_stamps.is_empty())
  if start < @top.limit {
    strip = Strip { start, limit: @top.limit, is_mirrored }
    if not @top.shade(
      edit shader,
      strip,
      if are_alike { places } else { places[..1] },
      @top_stamps,
    ) {
      return false
    }
  }

  if are_alike or start >= @bottom.limit { return true }
  strip = Strip { start, limit: @bottom.limit, is_mirrored }
  @bottom.shade(edit shader, strip, places[1..], @bottom_stamps)
}

// Two sides that mirror each other are painted together.
fn paint_straights(figure: Figure, layout: Layout, edit canvas: [u32], stride: Size) {
  proved require fits(layout.visible(), stride, canvas.size)

  claim is_same_outside(canvas, old canvas, stride, layout.visible())

  for pattern in layout.patterns {
    side = pattern.track.side
    across = if side.is_level { layout.rows } else { layout.columns }
    if across.is_mirrored and side.inward < 0 { continue }
    area = layout.straight_area(side) else continue
    straights.paint(
      figure,
      pattern,
      area,
      across.is_mirrored,
      edit canvas,
      stride,
      layout.visible(),
    )
  }
}
