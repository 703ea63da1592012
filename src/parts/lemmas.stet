// The private terms of the claims on where a box is painted, and the lemmas behind those claims.

part of boxpaint

spec fn Clip.sides(self) -> Sides<Int> {
  Sides { top: @y, right: @x + @width, bottom: @y + @height, left: @x }
}

// Whether an area is the smallest that's enough for a box with these edges and shadows.
spec fn is_least_area(area: Sides<Int>, edges: Edges, shadows: [Shadow]) -> Bool {
  is_enough(area, edges, shadows) and every other: Sides<Int> {
    if is_enough(other, edges, shadows) { sides.holds(other, area) }
  }
}

spec fn is_enough(area: Sides<Int>, edges: Edges, shadows: [Shadow]) -> Bool {
  16 * area.top <= edges.top
    and edges.bottom <= 16 * area.bottom
    and 16 * area.left <= edges.left
    and edges.right <= 16 * area.right
    and every shadow in shadows { shadow.is_inner or holds_shadow(area, edges, shadow) }
}

// Whether an outer shadow's shape is empty, or is in an area once it's grown by 1.5 times its blur.
spec fn holds_shadow(area: Sides<Int>, edges: Edges, shadow: Shadow) -> Bool {
  (x, y) = (sixteenths(shadow.offset_x), sixteenths(shadow.offset_y))
  (spread, blur) = (sixteenths(shadow.spread), sixteenths(shadow.blur))
  (left, right) = (edges.left + x - spread, edges.right + x + spread)
  (top, bottom) = (edges.top + y - spread, edges.bottom + y + spread)
  left >= right
    or top >= bottom
    or (32 * area.top <= 2 * top - 3 * blur
      and 2 * bottom + 3 * blur <= 32 * area.bottom
      and 32 * area.left <= 2 * left - 3 * blur
      and 2 * right + 3 * blur <= 32 * area.right)
}

// The pixels of a window that a rectangle reaches into. Their edges cross if there are none.
spec fn Rect.visible(self, window: Sides<Pixel>) -> Sides<Pixel> {
  Sides {
    top: sixteenths(@y).floor_div(16).clamp(window.top, grid.last_pixel),
    right: (sixteenths(@x + @width) + 15).floor_div(16).clamp(0, window.right),
    bottom: (sixteenths(@y + @height) + 15).floor_div(16).clamp(0, window.bottom),
    left: sixteenths(@x).floor_div(16).clamp(window.left, grid.last_pixel),
  }
}

spec data Edges { top: Int, right: Int, bottom: Int, left: Int }

// Its edges in steps, as `to_grid` rounds them.
spec fn Rect.edges(self) -> Edges {
  (left, right) = rounded_pair(@x, @x + @width)
  (top, bottom) = rounded_pair(@y, @y + @height)
  Edges { top, right, bottom, left }
}

spec fn rounded_pair(start: F64, end: F64) -> (Int, Int) {
  (first, last, sum) = (sixteenths(start), sixteenths(end), start + end)
  if (sum - sum.round_half_even()).abs() > float_error { return (first, last) }
  (max(first, sixteenths(sum) - last), min(last, sixteenths(sum) - first))
}

// The pixels that those edges reach into.
spec fn Rect.own_pixels(self) -> Sides<Int> {
  Edges { top, right, bottom, left } = @edges()
  Sides {
    top: top.floor_div(16),
    right: (right + 15).floor_div(16),
    bottom: (bottom + 15).floor_div(16),
    left: left.floor_div(16),
  }
}

proof fn area_is_reported(box: RoundedBox, area: Sides<Int>, stride: Size, size: Int) {
  require is_valid(box), is_least_area(area, box.rect.edges(), box.shadows)

  claim if painted_area(box) returns reported {
    every at in 0..size {
      if is_within(at, stride, area) { reported.has(at % stride, at / stride) }
    }
  }
}

proof fn box_is_exposed(frame: Frame, rect: Rect, clip: Clip?, window: Sides<Int>, size: Int) {
  require window == frame.window(clip)

  claim every at in 0..size {
    if is_within(at, frame.stride, window) { is_exposed(frame, clip, at) }
  }

  claim every at in 0..size {
    if is_within(at, frame.stride, window) and is_within(at, frame.stride, rect.own_pixels()) {
      may_change(frame, rect, clip, at)
    }
  }
}
