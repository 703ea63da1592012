// The ring that a box's four borders make, and which parts of a row each of them colors.

import ./outline { Outline }
import ./regions { Region }
import ./sides { Side, Sides }
import ./spans { Columns, Spans, lines }

// How a side looks. Its color is a pixel, and has already been laid over the background.
pub data Ink { color: u32 }

// A part of a row that has one color. No two of a row's patches overlap.
pub data Patch { spans: Spans, columns: Columns, color: u32 }

pub type Ring { inner: Outline, inks: Sides<Ink>, regions: List<Region> }

pub fn Ring.new(outer: Outline, wanted_widths: Sides<Int>, inks: Sides<Ink>) -> Ring {
  widths = outer.fit_widths(wanted_widths)
  Ring { inner: outer.inset(widths), inks, regions: divide(outer, widths, inks) }
}

fn divide(outer: Outline, widths: Sides<Int>, inks: Sides<Ink>) -> List<Region> {
  drawn = Side.all.filter(side => widths.get(side) > 0)
  first = drawn.first() else return []

  // Most borders look the same all the way around, and need no miters.
  if drawn.all(side => inks.get(side) == inks.get(first)) {
    return [Region { side: first, bounds: outer.edges }]
  }

  var found = List<Region>()
  for side in drawn { found.extend(regions.of_side(outer, widths, side)) }
  found
}

// Returns the first row after this one in which the border may be laid out differently.
pub fn Ring.next_change(self, row: Int) -> Int { @inner.next_change(row) }

// `inside` is what the whole box covers in the row.
pub simd fn Ring.add_patches(self, edit patches: List<Patch>, inside: Spans, row: Int) {
  if @regions.is_empty() { return }
  hole = @inner.spans(row)
  for region in @regions {
    if region.bounds.bottom <= row * lines or region.bounds.top >= (row + 1) * lines { continue }
    add_ring(edit patches, region.spans(row).intersection(inside), hole, @inks.get(region.side))
  }
}

inline fn add_ring(edit patches: List<Patch>, area: Spans, hole: Spans, ink: Ink) {
  add_patch(edit patches, area.before(hole), ink)
  add_patch(edit patches, area.after(hole), ink)
}

inline fn add_patch(edit patches: List<Patch>, spans: Spans, ink: Ink) {
  if spans.is_empty() { return }
  patches.push(Patch { spans, columns: spans.columns(), color: ink.color })
}
