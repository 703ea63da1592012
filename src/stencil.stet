// Sweeps over a box's marks, from the top row down and from left to right in each row, so that a
// pixel only looks at the marks that are near it.

must only panic explicitly

import ./grid { Pixel }
import ./marks { Mark }
import ./pixels { Coverage }
import ./sides { Side }
import ./spans { Columns, Spans, far, lines }

// A mark's part of the current row.
data MarkSlice { side: Side, spans: Spans, columns: Columns }

pub type Stencil {
  // The marks that are further down, with the highest last.
  waiting: List<Mark>,

  // The marks in the current row, in order of their left edges, and a slice of each.
  active: List<Mark> = [],
  slices: List<MarkSlice> = [],

  // Only the slices in `passed..reached` can touch the current pixel.
  passed: Size = 0,
  reached: Size = 0,
} where passed <= reached <= active.size and slices.size == active.size

pub fn Stencil.new(take marks: List<Mark>) -> Stencil {
  marks.sort_by(mark => -mark.bounds.top)
  Stencil { waiting: marks }
}

// Moves down to a row, and returns the next row that may be marked differently.
pub simd fn Stencil.move_to_row(edit self, row: Pixel) -> Int {
  claim result > row

  if @active.is_empty() and @waiting.is_empty() { return far }
  @active.retain(mark => mark.bounds.bottom > row)
  kept = @active.size
  while next_top(@waiting) <= row and @waiting.pop() is some(mark) { @active.push(mark) }
  if @active.size > kept { @active.sort_by(mark => mark.bounds.left) }

  @slices.clear()
  for mark in @active {
    spans = mark.spans(row)
    @slices.push(MarkSlice { side: mark.side, spans, columns: spans.columns() })
  }

  @passed = 0
  @reached = 0
  if @active.is_empty() { next_top(@waiting) } else { row + 1 }
}

fn next_top(waiting: [Mark]) -> Int { waiting.last()?.bounds.top else far }

// Moves right to a column, and returns the next column that may be marked differently.
pub inline fn Stencil.move_to_column(edit self, column: Pixel) -> Int {
  claim result > column

  while @reached < @active.size and @active[@reached].bounds.left <= column { @reached += 1 }
  while @passed < @reached and @slices[@passed].columns.end <= column { @passed += 1 }

  var next = @active.get(@reached)?.bounds.left else far
  for slice in @slices[@passed..@reached] { next = min(next, slice.columns.next_change(column)) }
  next
}

// Returns how much of an area is under a side's marks, in the current pixel. Marks can overlap in a
// cramped box, so their samples are merged and then counted.
pub inline fn Stencil.coverage(self, side: Side, area: Spans, column: Pixel) -> Coverage {
  if @passed == @reached { return 0 }

  var marked = [u32(0); lines]
  for slice in @slices[@passed..@reached] {
    if slice.side != side { continue }
    bits = slice.spans.bits(column)
    for k in 0..lines { marked[k] |= bits[k] }
  }

  covered = area.bits(column)
  var total: u32 = 0
  for k in 0..lines { total += u32((marked[k] & covered[k]).count_ones()) }
  total
}
