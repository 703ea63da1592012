// One corner of a box and the borders that lead away from it, measured as the curves are.

import ./curves { Arc, ArcRadius, Band, Curve, Inset, Strip }
import ./figure { Figure, Ink }
import ./grid { Distance, Steps }
import ./ring
import ./shading { Place, Shader }
import ./sides { Corner }
import ./stamps { Stamp }

pub type CornerRadius = ArcRadius where it >= 0

// Lengths are in half steps. `limit` is how far across it reaches, before the next corner's begins.
pub data Quadrant {
  radius_x: CornerRadius,
  radius_y: CornerRadius,
  upright_width: Inset,
  level_width: Inset,
  limit: Distance,
  background: u32,
  underlay: u32,
  upright: Ink,
  level: Ink,
}

// `limit` is in steps, on the canvas.
pub inline fn Quadrant.new(figure: Figure, corner: Corner, limit: Steps) -> Quadrant {
  radius = figure.outer.radii.get(corner)
  (upright_width, level_width) =
    (figure.widths.get(corner.upright), figure.widths.get(corner.level))

  // A side with no width gets none of the corner. Giving it its neighbor's ink saves a miter.
  Quadrant {
    radius_x: 2 * radius.x,
    radius_y: 2 * radius.y,
    upright_width: 2 * upright_width,
    level_width: 2 * level_width,
    limit: 2 * corner.upright.inward * (limit - figure.outer.edges.get(corner.upright)),
    background: figure.background,
    underlay: figure.underlay,
    upright: figure.inks.get(if upright_width > 0 { corner.upright } else { corner.level }),
    level: figure.inks.get(if level_width > 0 { corner.level } else { corner.upright }),
  }
}

// Adds its colors to a strip, at each of the places where a corner is just like it. The stamps are
// for the first place. Returns false if two of a side's stamps overlap, since they'd be counted
// twice.
pub simd fn Quadrant.shade(
  self,
  edit shader: Shader,
  strip: Strip,
  places: [Place],
  stamps: [Stamp],
) -> Bool {
  outer = strip.trace(@arc(0, 0))
  if @upright_width == 0 and @level_width == 0 {
    shader.add(outer, places, 0, @background)
    return true
  }

  // A column meets the level border first, then the upright one, and then the background.
  inner = strip.trace(@arc(@upright_width, @level_width))
  upright = if @has_upright_in(strip) { @upright } else { @level }
  (level_color, upright_color) = (@unmarked(@level), @unmarked(upright))
  shader.add(outer, places, 0, level_color)
  shader.add(inner, places, upright_color, @background)
  if @level.style is :double or upright.style is :double {
    @clear_channel(edit shader, strip, places, upright)
  }

  if upright_color == level_color and stamps.is_empty() { return true }

  miter = if @has_upright_in(strip) and @upright_width > 0 {
    @miter(strip, outer, inner)
  } else {
    inner
  }

  shader.add(miter, places, level_color, upright_color)
  level_count = stamps.count(stamp => stamp.is_level)
  @add_stamps(edit shader, strip, places[0], stamps[..level_count], @level, outer, miter)
    and @add_stamps(edit shader, strip, places[0], stamps[level_count..], @upright, miter, inner)
}

// A border's color where it has no dot or gap, and where it has one.
fn Quadrant.unmarked(self, ink: Ink) -> u32 {
  if ink.style is :dotted { @underlay } else { ink.color }
}

fn Quadrant.marked(self, ink: Ink) -> u32 {
  if ink.style is :dotted { ink.color } else { @underlay }
}

// Adds the stamps of one side, whose border lies between two curves.
simd fn Quadrant.add_stamps(
  self,
  edit shader: Shader,
  strip: Strip,
  place: Place,
  stamps: [Stamp],
  ink: Ink,
  upper: Curve,
  lower: Curve,
) -> Bool {
  first = stamps.find_where(stamp => stamp.touches(strip)) else return true
  var taken = Band.empty()
  for stamp in stamps[first..] {
    if not stamp.touches(strip) { continue }
    var band = stamp.band(strip)
    band.confine(upper.depths, lower.depths, stamp.limit)
    if stamp.is_crowded and taken.absorb(band) { return false }

    shallowest = max(stamp.bounds.top, upper.shallowest)
    deepest = min(stamp.bounds.bottom, if stamp.is_level { lower.deepest } else { stamp.limit })
    shader.add_band(band, shallowest, deepest, place, @unmarked(ink), @marked(ink))
  }

  true
}

fn Quadrant.has_upright_in(self, strip: Strip) -> Bool {
  strip.start < max(@radius_x, @upright_width)
}

// Turns the space between a double border's two lines back into the underlay.
simd fn Quadrant.clear_channel(
  self,
  edit shader: Shader,
  strip: Strip,
  places: [Place],
  upright: Ink,
) {
  (x, y) = (2 * ring.line_width(@upright_width / 2), 2 * ring.line_width(@level_width / 2))
  outer = strip.trace(@arc(x, y))
  inner = strip.trace(@arc(@upright_width - x, @level_width - y))

  // These are the colors that each side has to give up. A single line gives up nothing.
  level_color = if @level.style is :double { @level.color } else { @underlay }
  upright_color = if upright.style is :double { upright.color } else { @underlay }
  shader.add(outer, places, level_color, @underlay)
  if upright_color != level_color {
    shader.add(@miter(strip, outer, inner), places, upright_color, level_color)
  }

  shader.add(inner, places, @underlay, upright_color)
}

inline fn Quadrant.miter(self, strip: Strip, upper: Curve, lower: Curve) -> Curve {
  strip.miter(@upright_width, @level_width, upper, lower)
}

// Returns the curve that's some way inside the box's outer edge.
inline fn Quadrant.arc(self, x: Inset, y: Inset) -> Arc {
  Arc { x, y, radius_x: @radius_x - x, radius_y: @radius_y - y }
}
