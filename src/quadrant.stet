// One corner of a box and the borders that lead away from it, measured as the curves are.

import ./curves { Arc, Strip }
import ./figure { Figure }
import ./shading { Place, Shader }
import ./sides { Corner }

// Lengths are in half steps. `limit` is how far across it reaches, before the next corner's begins.
pub data Quadrant {
  radius_x: Int,
  radius_y: Int,
  upright_width: Int,
  level_width: Int,
  limit: Int,
  background: u32,
  color: u32,
}

// `split` is where the box's left half meets its right one, in steps.
pub inline fn Quadrant.new(figure: Figure, corner: Corner, split: Int) -> Quadrant {
  radius = figure.outer.radii.get(corner)
  Quadrant {
    radius_x: 2 * radius.x,
    radius_y: 2 * radius.y,
    upright_width: 2 * figure.widths.get(corner.upright),
    level_width: 2 * figure.widths.get(corner.level),
    limit: 2 * corner.upright.inward * (split - figure.outer.edges.get(corner.upright)),
    background: figure.background,
    color: figure.inks.top.color,
  }
}

// Adds its colors to a strip, at each of the places where a corner is just like it.
pub simd fn Quadrant.shade(self, edit shader: Shader, strip: Strip, places: [Place]) {
  outer = strip.trace(@arc(0, 0))
  if @upright_width == 0 and @level_width == 0 {
    for place in places { shader.add(outer, place, 0, @background) }
    return
  }

  inner = strip.trace(@arc(@upright_width, @level_width))
  for place in places {
    shader.add(outer, place, 0, @color)
    shader.add(inner, place, @color, @background)
  }
}

// Returns the curve that's some way inside the box's outer edge.
inline fn Quadrant.arc(self, x: Int, y: Int) -> Arc {
  Arc { x, y, radius_x: @radius_x - x, radius_y: @radius_y - y }
}
