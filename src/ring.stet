// The ring that a box's four borders make, and which parts of a row each of them colors.

import ./figure { Ink }
import ./grid { Length, Pixel, steps_per_pixel }
import ./outline { Outline }
import ./pixels { Coverage }
import ./regions { Region }
import ./sides { Side, Sides }
import ./spans { Columns, Spans, lines }
import ./stencil { Stencil }

// A part of a row that belongs to one side. No two of a row's patches overlap.
pub data Patch { spans: Spans, columns: Columns, side: Side, ink: Ink }

// Returns how much of a pixel the patch colors. The stencil has to be at that pixel.
pub inline fn Patch.coverage(self, stencil: Stencil, column: Pixel) -> Coverage {
  match @ink.style {
    :solid | :double => @spans.coverage(column)
    :dotted => stencil.coverage(@side, @spans, column)
    :dashed => @spans.coverage(column) - stencil.coverage(@side, @spans, column)
  }
}

// The edges of the space between a double border's two lines.
data Channel { outer: Outline, inner: Outline }

pub type Ring {
  pub readonly inner: Outline,
  channel: Channel?,
  inks: Sides<Ink>,
  regions: List<Region>,
}

// The widths have to fit the box. The ring is only right within `window`, which is in pixels.
pub fn Ring.new(
  outer: Outline,
  widths: Sides<Length>,
  inks: Sides<Ink>,
  window: Sides<Pixel>,
) -> Ring {
  require grid.has_room(outer.edges, widths)

  var parts = divide(outer, widths, inks)
  parts.retain(region => grid.touches(region.bounds, window))
  has_double = Side.all.any(side => inks.get(side).style is :double)
  Ring {
    inner: outer.inset(widths).seen_through(window),
    channel: if has_double { Channel.new(outer, widths, window) } else { none },
    inks,
    regions: parts,
  }
}

fn Channel.new(outer: Outline, widths: Sides<Length>, window: Sides<Pixel>) -> Channel {
  require grid.has_room(outer.edges, widths)

  Channel {
    outer: outer.inset(widths.map(line_width)).seen_through(window),
    inner: outer.inset(widths.map(width => width - line_width(width))).seen_through(window),
  }
}

// Each line is about a third of its border. Whole pixels keep it sharp, if there's room for them.
pub fn line_width(border_width: Length) -> Length {
  claim result <= border_width

  unit = if border_width >= 3 * steps_per_pixel { steps_per_pixel } else { 1 }
  (border_width + unit) / (3 * unit) * unit
}

fn divide(outer: Outline, widths: Sides<Length>, inks: Sides<Ink>) -> List<Region> {
  require grid.has_room(outer.edges, widths)

  drawn = Side.all.filter(side => widths.get(side) > 0)
  first = drawn.first() else return []

  // Most borders look the same all the way around, and need no miters.
  is_unbroken = inks.get(first).style is :solid | :double
  if is_unbroken and drawn.all(side => inks.get(side) == inks.get(first)) {
    return [Region { side: first, bounds: outer.edges }]
  }

  var found = List<Region>()
  for side in drawn { found.extend(regions.of_side(outer, widths, side)) }
  found
}

// Returns the first row after this one in which the border may be laid out differently.
pub fn Ring.next_change(self, row: Pixel) -> Int { @inner.next_change(row) }

// `inside` is what the whole box covers in the row.
pub simd fn Ring.add_patches(self, edit patches: List<Patch>, inside: Spans, row: Pixel) {
  if @regions.is_empty() { return }
  hole = @inner.spans(row)
  channel = @channel.map(edges => (edges.outer.spans(row), edges.inner.spans(row)))
  for region in @regions {
    if region.bounds.bottom <= row * lines or region.bounds.top >= (row + 1) * lines { continue }
    area = region.spans(row).intersection(inside)
    ink = @inks.get(region.side)
    if ink.style is :double and channel is some((outer_edge, inner_edge)) {
      add_around(edit patches, area, outer_edge, region.side, ink)
      add_around(edit patches, area.intersection(inner_edge), hole, region.side, ink)
    } else {
      add_around(edit patches, area, hole, region.side, ink)
    }
  }
}

inline fn add_around(edit patches: List<Patch>, area: Spans, hole: Spans, side: Side, ink: Ink) {
  add_patch(edit patches, area.before(hole), side, ink)
  add_patch(edit patches, area.after(hole), side, ink)
}

inline fn add_patch(edit patches: List<Patch>, spans: Spans, side: Side, ink: Ink) {
  if spans.is_empty() { return }
  patches.push(Patch { spans, columns: spans.columns(), side, ink })
}
