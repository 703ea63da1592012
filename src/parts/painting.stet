// Finds the pixels that a valid box may change, and hands them to a painter.

part of boxpaint

fn Frame.window(self, clip: Clip?) -> Sides<Int> {
  area = clip else Clip { x: 0, y: 0, width: @width, height: @height }
  Sides {
    top: area.y.clamp(0, @height),
    right: (min(area.x, @width) + area.width).clamp(0, @width),
    bottom: (min(area.y, @height) + area.height).clamp(0, @height),
    left: area.x.clamp(0, @width),
  }
}

fn RoundedBox.touched_pixels(self) -> Sides<Int> {
  claim is_least_area(result, @rect.edges(), @shadows)
  claim result.right < spans.far and result.bottom < spans.far
  claim if every shadow in @shadows { shadow.is_inner } { result == @rect.own_pixels() }

  edges = @rect.to_grid()
  var area = grid.touched_pixels(edges)
  for at, shadow in @shadows {
    invariant is_least_area(area, @rect.edges(), @shadows[..at])

    if not shadow.is_inner and shadow.to_grid().touched_pixels(edges) is some(cast) {
      area = sides.hull(area, cast)
    }
  }

  area
}

// None of these four tests can be predicted, but their outcome can, so they share one branch.
fn Rect.misses(self, window: Sides<Pixel>) -> Bool {
  (@x >= F64(window.right))
    | (@x + @width <= F64(window.left))
    | (@y >= F64(window.bottom))
    | (@y + @height <= F64(window.top))
}

// Paints it without its shadows: in slices if it's an ordinary box, and else by the general
// painter.
simd fn RoundedBox.paint_within(self, edit pixels: [u32], stride: Size, window: Sides<Pixel>) {
  proved require window.right <= stride
  proved require window.bottom == 0 or (window.bottom - 1) * stride + window.right <= pixels.size

  claim is_same_outside(pixels, old pixels, stride, @rect.visible(window))
  claim is_same_outside(pixels, old pixels, stride, @rect.own_pixels())

  figure = @figure()
  visible = grid.seen_part(grid.touched_pixels(figure.outer.edges), window) else return
  prove sides.holds(@rect.visible(window), visible)
  prove every at in 0..pixels.size {
    if is_within(at, stride, visible) { is_within(at, stride, @rect.own_pixels()) }
  }

  if not slices.paint(figure, edit pixels, stride, visible) {
    painter.paint(figure, edit pixels, stride, visible)
  }
}

// `area` is the painted area.
fn RoundedBox.paint_with_shadows(
  self,
  edit pixels: [u32],
  stride: Size,
  window: Sides<Int>,
  area: Sides<Int>,
) {
  proved require 0 <= window.top, 0 <= window.left, window.right <= stride
  proved require window.bottom == 0 or (window.bottom - 1) * stride + window.right <= pixels.size
  proved require area.right < spans.far, area.bottom < spans.far

  claim is_same_outside(pixels, old pixels, stride, window)
  claim is_same_outside(pixels, old pixels, stride, area)

  visible = sides.overlap(area, window) else return
  figure = @figure()
  var casts = @shadows.map(shadow => shadow.to_grid())
  casts.retain(cast => cast.may_show(figure.outer.edges, visible))

  clear = shadowed.clear_part(figure, casts, visible)
  if clear is some(part) { @paint_within(edit pixels, stride, grid.near_part(part)) }
  if clear != visible {
    shadowed.paint(figure, casts, edit pixels, stride, visible, clear)
  }
}
