import ./figure { Ink, Style }
import ./fixtures { equal_corners }
import ./outline { Outline, Radii }
import ./sides { Sides }

fn top_pattern(size: Int, radii: Radii, width: Int, neighbor_width: Int, style: Style) -> Pattern {
  ink = Ink { color: 0, style }
  figure = Figure {
    outer: Outline.new(Sides { top: 0, right: size - 99, bottom: 999, left: -99 }, radii),
    background: 0,
    underlay: 0,
    widths: Sides { top: width, right: neighbor_width, bottom: 0, left: neighbor_width },
    inks: Sides { top: ink, right: ink, bottom: ink, left: ink },
  }

  Pattern.new(figure, :top)
}

// Returns how far a mark reaches each way, and whether it's straight, going by its stations.
fn Pattern.plain_extent(self, index: Int) -> (Int, Int, Bool) {
  (start, end) = (@start(index), @end(index))
  if @is_dotted {
    return (start.x - @track.width(), start.x + @track.width(), start.is_straight)
  }

  edges = marks.gap_between(@track, start, end).edges
  (
    2 * if start.is_straight { start.ahead.x } else { edges.left },
    2 * if end.is_straight { end.ahead.x } else { edges.right },
    start.is_straight and end.is_straight,
  )
}

test "a range of indexes misses no mark" (
  size: u8,
  x: u8,
  y: u8,
  widths: [u8; 2],
  low: u8,
  room: u8,
) {
  (width, neighbor_width) = (Int(widths[0]) % 64 + 1, Int(widths[1]) % 64)
  pattern = top_pattern(
    600 + 4 * Int(size),
    equal_corners(x, y),
    width,
    neighbor_width,
    each(:dotted, :dashed),
  )
  (from, to) = (8 * Int(low) - 200, 8 * Int(low) - 199 + Int(room))
  (first, end) = pattern.indexes(from, to)
  is_steady = pattern.steady_first <= from and to <= pattern.steady_end
  for index in 0..pattern.spacing.count {
    (left, right, is_straight) = pattern.plain_extent(index)
    if left < to and right > from { expect first <= index < end }
    if is_steady and first <= index < end { expect is_straight }
    if is_straight and pattern.is_dotted {
      expect 2 * pattern.straight_center(index) == left + right
    }

    if is_straight and not pattern.is_dotted {
      expect pattern.straight_gap(index) == (left / 2, right / 2)
    }
  }
}
