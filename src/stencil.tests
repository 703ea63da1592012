import ./ellipse { Ellipse }
import ./sides { Sides }

data Dot { is_top: Bool, x: u8, y: u8, radius: u8 }

fn Dot.mark(self) -> Mark {
  (x, y, radius) = (Int(@x), Int(@y), Int(@radius) + 1)
  Mark {
    side: if @is_top { :top } else { :left },
    bounds: Sides {
      top: (y - radius).floor_div(32),
      right: (x + radius).ceil_div(32),
      bottom: (y + radius).ceil_div(32),
      left: (x - radius).floor_div(32),
    },
    kind: :dot(Ellipse { x: i32(x), y, radius_x: radius, radius_y: radius }),
  }
}

fn plain_coverage(dots: [Dot], column: Int, row: Int) -> Int {
  var total = 0
  for y in 32 * row + 1..32 * row + 32 by 2 {
    for x in 32 * column + 1..32 * column + 32 by 2 {
      if dots.any(dot => (x - dot.x).pow(2) + (y - dot.y).pow(2) <= (Int(dot.radius) + 1).pow(2)) {
        total += 2
      }
    }
  }

  total
}

test "a sweep that only stops at changes finds all of one side's marks" (dots: [Dot; 5]) {
  top_dots = dots.filter(dot => dot.is_top)
  var stencil = Stencil.new(dots.map(dot => dot.mark())), found = [0; 9], next_row = 0
  for row in 0..9 {
    if row == next_row {
      next_row = stencil.move_to_row(row)
      var column = 0
      while column < 9 {
        end = min(stencil.move_to_column(column), 9)
        found[column..end].fill(
          stencil.coverage(
            :top,
            spans.rectangle(Sides { top: 0, right: 999, bottom: 999, left: 0 }, row),
            column,
          )
        )
        column = end
      }
    }

    for column in 0..9 {
      expect found[column] == plain_coverage(top_dots, column, row)
    }
  }
}
