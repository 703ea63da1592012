// Examples of corners, and of how borders divide a box between them or fill it.

import boxpaint { Border, Borders, Radii, Radius, Rect, RoundedBox, Shadow, Style }
import ./pictures { black, blank_page, blue, page, painted_in, red, uneven, white, with_area }

test "a square corner's other radius counts toward shrinking" {
  box = RoundedBox { rect: Rect { x: 0.0, y: 0.0, width: 40.0, height: 20.0 }, background: white }
  crowded = Radii { top_left: Radius { x: 0.0, y: 30.0 }, bottom_left: Radius { x: 10.0, y: 10.0 } }
  halved = Radii { bottom_left: Radius { x: 5.0, y: 5.0 } }
  expect painted_in(page, RoundedBox { ..box, radii: crowded })
    == painted_in(page, RoundedBox { ..box, radii: halved })
}

fn painted_square(borders: Borders) -> List<u32> {
  painted_in(page, RoundedBox { rect: Rect { x: 0.0, y: 0.0, width: 16.0, height: 16.0 }, borders })
}

const red_top = Borders { top: Border { width: 4.0, color: red } }

test "two borders divide their corner along its miter" {
  pixels = painted_square(Borders { ..red_top, left: Border { width: 4.0, color: blue } })
  expect pixels[1 * page.width + 2] == 0xffff_0000
  expect pixels[2 * page.width + 1] == 0xff00_00ff
  expect pixels[1 * page.width + 1] == 0xff80_0080
}

test "a side of width 0 gets none of its corner" {
  expect painted_square(Borders { ..red_top, left: Border { width: 0.0, color: blue } })
    == with_area(blank_page(), 0, 0, 16, 4, 0xffff_0000)
}

test "each line of a 2-pixel double border is eleven sixteenths wide" {
  pixels = painted_square(Borders.all(Border { width: 2.0, color: white, style: :double }))
  expect pixels[8 * page.width..][..3] == [0xafaf_afaf, 0xafaf_afaf, 0]
}

// Its last row of pixels is ten sixteenths high.
fn bar(border_width: F64) -> RoundedBox {
  RoundedBox {
    rect: uneven,
    background_edge: each(boxpaint.BackgroundEdge.all),
    borders: Borders { top: Border { width: border_width, color: black } },
  }
}

const in_last_row = 23 * page.width + 30

test "one border that fills its box leaves no seam inside a ring" {
  ring = Shadow { color: black, spread: 2.0 }
  inner = Shadow { color: red, spread: 2.0, is_inner: true }
  shadows: List<Shadow> = each([ring], [ring, inner])
  expect painted_in(page, RoundedBox { ..bar(13.4), shadows }, 0xffff_ffff)[in_last_row]
    == 0xff00_0000
}

test "one border that fills its box hides the background, and a narrower one doesn't" {
  expect painted_in(page, RoundedBox { ..bar(13.4), background: red })[in_last_row] == 0x9f00_0000
  expect painted_in(page, RoundedBox { ..bar(13.375), background: red })[in_last_row] == 0x9f10_0000
}

test "one border that fills its box is widened to cover it, in any style but dotted" {
  (style, alike) = each((Style.double, 20.0), (Style.dashed, 20.0), (Style.dotted, 13.375))
  pictures = [13.4, alike].map(width => {
    borders = Borders { top: Border { width, color: black, style } }
    painted_in(page, RoundedBox { rect: uneven, borders }, 0xff00_00ff)
  })

  expect pictures[0] == pictures[1]
}
