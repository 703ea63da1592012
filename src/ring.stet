// The ring that a box's four borders make, and which parts of a row each of them colors.

import ./grid { steps_per_pixel }
import ./outline { Outline }
import ./regions { Region }
import ./sides { Side, Sides }
import ./spans { Columns, Spans, lines }

pub type Style = solid | double

// How a side looks. Its color is a pixel, and has already been laid over the background.
pub data Ink { color: u32, style: Style }

// A part of a row that has one color. No two of a row's patches overlap.
pub data Patch { spans: Spans, columns: Columns, color: u32 }

// The edges of the space between a double border's two lines.
data Channel { outer: Outline, inner: Outline }

pub type Ring { inner: Outline, channel: Channel?, inks: Sides<Ink>, regions: List<Region> }

pub fn Ring.new(outer: Outline, wanted_widths: Sides<Int>, inks: Sides<Ink>) -> Ring {
  widths = outer.fit_widths(wanted_widths)
  has_double = Side.all.any(side => inks.get(side).style is :double)
  Ring {
    inner: outer.inset(widths),
    channel: if has_double { Channel.new(outer, widths) } else { none },
    inks,
    regions: divide(outer, widths, inks),
  }
}

fn Channel.new(outer: Outline, widths: Sides<Int>) -> Channel {
  Channel {
    outer: outer.inset(widths.map(line_width)),
    inner: outer.inset(widths.map(width => width - line_width(width))),
  }
}

// Each line is about a third of its border. Whole pixels keep it sharp, if there's room for them.
fn line_width(border_width: Int) -> Int {
  unit = if border_width >= 3 * steps_per_pixel { steps_per_pixel } else { 1 }
  (border_width + unit) / (3 * unit) * unit
}

fn divide(outer: Outline, widths: Sides<Int>, inks: Sides<Ink>) -> List<Region> {
  drawn = Side.all.filter(side => widths.get(side) > 0)
  first = drawn.first() else return []

  // Most borders look the same all the way around, and need no miters.
  if drawn.all(side => inks.get(side) == inks.get(first)) {
    return [Region { side: first, bounds: outer.edges }]
  }

  var found = List<Region>()
  for side in drawn { found.extend(regions.of_side(outer, widths, side)) }
  found
}

// Returns the first row after this one in which the border may be laid out differently.
pub fn Ring.next_change(self, row: Int) -> Int { @inner.next_change(row) }

// `inside` is what the whole box covers in the row.
pub simd fn Ring.add_patches(self, edit patches: List<Patch>, inside: Spans, row: Int) {
  if @regions.is_empty() { return }
  hole = @inner.spans(row)
  channel = @channel.map(edges => (edges.outer.spans(row), edges.inner.spans(row)))
  for region in @regions {
    if region.bounds.bottom <= row * lines or region.bounds.top >= (row + 1) * lines { continue }
    area = region.spans(row).intersection(inside)
    ink = @inks.get(region.side)
    if ink.style is :double and channel is some((outer_edge, inner_edge)) {
      add_around(edit patches, area, outer_edge, ink)
      add_around(edit patches, area.intersection(inner_edge), hole, ink)
    } else {
      add_around(edit patches, area, hole, ink)
    }
  }
}

inline fn add_around(edit patches: List<Patch>, area: Spans, hole: Spans, ink: Ink) {
  add_patch(edit patches, area.before(hole), ink)
  add_patch(edit patches, area.after(hole), ink)
}

inline fn add_patch(edit patches: List<Patch>, spans: Spans, ink: Ink) {
  if spans.is_empty() { return }
  patches.push(Patch { spans, columns: spans.columns(), color: ink.color })
}
