// What a convex shape covers in one row of pixels. The row has 16 lines of samples, and the shape
// covers one span of each. The lines are the lanes of a vector, so they're all worked on at once.

must only panic explicitly

import ./grid { Line, Steps, steps_per_pixel }
import ./pixels { Coverage }
import ./sides { Sides }

pub const lines = steps_per_pixel

// Positions along a line are in half steps, so that the samples are at the odd ones.
pub const pixel_width = 2 * steps_per_pixel
pub const far = (1 << 30) - 1

pub type Position = i32 where -far <= it <= far

// A span is empty unless its start is less than its end.
pub data Spans { starts: [Position; lines], ends: [Position; lines] }

pub const nothing = Spans { starts: [0; lines], ends: [0; lines] }

// The edges are in steps.
pub inline fn rectangle(edges: Sides<Steps>, row: Line) -> Spans {
  start = Position(2 * edges.left)
  end = Position(2 * edges.right)
  first_line = i32(edges.top - row * lines)
  end_line = i32(edges.bottom - row * lines)

  var ends = [start; lines]
  for k in 0..lines {
    ends[k] = if (first_line <= i32(k)) & (i32(k) < end_line) { end } else { start }
  }

  Spans { starts: [start; lines], ends }
}

pub inline fn Spans.is_empty(self) -> Bool {
  var used: u32 = 0
  for k in 0..lines {
    used |= if @starts[k] < @ends[k] { u32(1) << k } else { 0 }
  }

  used == 0
}

pub inline fn Spans.intersection(self, other: Spans) -> Spans {
  var both = self
  for k in 0..lines { both.starts[k] = max(@starts[k], other.starts[k]) }
  for k in 0..lines { both.ends[k] = min(@ends[k], other.ends[k]) }
  both
}

// Returns what's to the left of a hole, and all of any line that the hole misses.
pub inline fn Spans.before(self, hole: Spans) -> Spans {
  var rest = self
  for k in 0..lines {
    rest.ends[k] = min(@ends[k], if hole.starts[k] < hole.ends[k] { hole.starts[k] } else { far })
  }

  rest
}

// Returns what's to the right of a hole.
pub inline fn Spans.after(self, hole: Spans) -> Spans {
  var rest = self
  for k in 0..lines {
    rest.starts[k] = max(@starts[k], if hole.starts[k] < hole.ends[k] { hole.ends[k] } else { far })
  }

  rest
}

pub inline fn Spans.coverage(self, column: Line) -> Coverage {
  left = Position(column * pixel_width)
  var total: i32 = 0
  for k in 0..lines {
    start = (@starts[k] - left).clamp(0, pixel_width)
    end = (@ends[k] - left).clamp(0, pixel_width)
    total += max(end - start, 0)
  }

  total
}

// Returns a bit for each half sample that's covered in a pixel.
pub inline fn Spans.bits(self, column: Line) -> [u32; lines] {
  left = Position(column * pixel_width)
  var found = [u32(0); lines]
  for k in 0..lines {
    found[k] = bits_from(@starts[k] - left) & ~bits_from(@ends[k] - left)
  }

  found
}

inline fn bits_from(first: i32) -> u32 {
  if first >= pixel_width { 0 } else { u32(0xffff_ffff) <<% max(first, 0) }
}

// The pixels that some spans touch. All of those in `steady_first..steady_end` are covered alike.
pub data Columns { first: Int, steady_first: Int, steady_end: Int, end: Int }

pub const no_columns: Columns = nothing.columns()

pub inline fn Columns.has(self, column: Int) -> Bool { @first <= column < @end }

pub inline fn Spans.columns(self) -> Columns {
  claim result.end < far

  var first_start: i32 = far, last_start: i32 = -far, first_end: i32 = far, last_end: i32 = -far
  for k in 0..lines {
    is_used = @starts[k] < @ends[k]
    first_start = min(first_start, if is_used { @starts[k] } else { far })
    last_start = max(last_start, if is_used { @starts[k] } else { -far })
    first_end = min(first_end, if is_used { @ends[k] } else { far })
    last_end = max(last_end, if is_used { @ends[k] } else { -far })
  }

  Columns {
    first: Int(first_start).floor_div(pixel_width),
    steady_first: Int(last_start).ceil_div(pixel_width),
    steady_end: Int(first_end).floor_div(pixel_width),
    end: Int(last_end).ceil_div(pixel_width),
  }
}

// Returns the first column after this one that may be covered differently.
pub inline fn Columns.next_change(self, column: Int) -> Int {
  claim if column < far { result > column }

  if column >= @end {
    far
  } else if column < @first {
    @first
  } else if @steady_first <= column < @steady_end {
    @steady_end
  } else {
    column + 1
  }
}
