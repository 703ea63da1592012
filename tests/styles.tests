// What each style of border looks like.

import boxpaint { Border, Borders, Rect, RoundedBox, Style }
import ./pictures { painted, size, white }

fn framed(width: F64, height: F64, border_width: F64, style: Style) -> RoundedBox {
  RoundedBox {
    rect: Rect { x: 0.0, y: 0.0, width, height },
    borders: Borders.all(Border { width: border_width, color: white, style }),
  }
}

// Shows a row's pixels as opaque (#), clear (.) or in between (+).
fn row_text(box: RoundedBox, row: Int) -> Text {
  painted(box)[row * size..(row + 1) * size]
    .map(pixel => match pixel >> 24 {
      255 => "#"
      0 => "."
      else => "+"
    })
    .join("")
}

test "a double border's lines are whole pixels" {
  expect row_text(framed(16.0, 16.0, 3.0, :double), 8) == "#.#..........#.#"
  expect row_text(framed(16.0, 16.0, 4.0, :double), 8) == "#..#........#..#"
  expect row_text(framed(16.0, 16.0, 5.0, :double), 8) == "##.##......##.##"
  expect row_text(framed(16.0, 16.0, 5.0, :double), 3) == "##.##########.##"
}
