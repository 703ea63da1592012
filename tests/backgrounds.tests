// Examples of backgrounds, most of which stop at the borders' inner edge.

import boxpaint {
  Border, Borders, Clip, Radii, Rect, RoundedBox, Shadow, Style, painted_area, transparent,
}
import colors
import ./pictures { black, blank_page, page, painted_in, red, uneven, white, with_area }

const half_black = black.with_alpha(128)

const black_pixel: u32 = 0xff00_0000
const blue_pixel: u32 = 0xff00_00ff
const dark_blue_pixel: u32 = 0xff00_007f
const red_pixel: u32 = 0xffff_0000
const white_pixel: u32 = 0xffff_ffff

fn on_blue(box: RoundedBox) -> List<u32> { painted_in(page, box, blue_pixel) }

fn stopped_card(borders: Borders) -> RoundedBox {
  RoundedBox {
    rect: Rect { x: 10.0, y: 10.0, width: 40.0, height: 20.0 },
    background: white,
    background_edge: :inner,
    borders,
  }
}

// The same box, but it doesn't say where its background stops.
fn with_default_edge(box: RoundedBox) -> RoundedBox {
  RoundedBox { rect: box.rect, background: white, borders: box.borders, shadows: box.shadows }
}

// The frame, with all 800 pixels of the box in one color.
fn plain(color: u32) -> List<u32> { with_area(blank_page(blue_pixel), 10, 10, 40, 20, color) }

test "a translucent background is blended over a translucent frame" {
  box = RoundedBox {
    rect: Rect { x: 0.0, y: 0.0, width: 16.0, height: 16.0 },
    background: colors.rgb(255, 100, 0).with_alpha(128),
  }

  expect painted_in(page, box, 0x8040_2010)[8 * page.width + 8] == 0xc0a0_4208
}

test "a translucent border is blended straight over the frame" {
  box = stopped_card(Borders.all(Border { width: 2.0, color: half_black }))
  expect on_blue(box) == with_area(plain(dark_blue_pixel), 12, 12, 36, 16, white_pixel)
  expect on_blue(with_default_edge(box))
    == with_area(plain(0xff7f_7f7f), 12, 12, 36, 16, white_pixel)
}

test "the background follows the inner edge's curves" {
  box = RoundedBox {
    ..stopped_card(Borders.all(Border { width: 4.0, color: transparent })),
    radii: Radii.all(10.0),
  }

  smaller = RoundedBox {
    rect: Rect { x: 14.0, y: 14.0, width: 32.0, height: 12.0 },
    radii: Radii.all(6.0),
    background: white,
  }

  expect on_blue(box) == on_blue(smaller)
}

test "the frame shows between a double border's lines" {
  box = stopped_card(Borders.all(Border { width: 3.0, color: red, style: :double }))
  expect on_blue(box)[20 * page.width..][10..14] == [red_pixel, blue_pixel, red_pixel, white_pixel]
  expect on_blue(with_default_edge(box))[20 * page.width + 11] == white_pixel
}

test "the frame shows between dashes and dots, which don't move if the background stops" {
  style: Style = each(:dashed, :dotted)
  box = stopped_card(Borders.all(Border { width: 2.0, color: half_black, style }))
  bare = on_blue(RoundedBox { ..with_default_edge(box), background: transparent })
  expect on_blue(box) == with_area(bare, 12, 12, 36, 16, white_pixel)
}

test "the background reaches the edge of a side with no width" {
  box = stopped_card(Borders { left: Border { width: 4.0, color: half_black } })
  expect on_blue(box) == with_area(plain(dark_blue_pixel), 14, 10, 36, 20, white_pixel)
}

test "no background shows if the borders fill the box" {
  half = Border { width: 20.0, color: half_black }
  expect on_blue(stopped_card(Borders { left: half, right: half })) == plain(dark_blue_pixel)
}

test "neither kind of shadow shows behind a border, and the painted area is the same" {
  box = RoundedBox {
    ..stopped_card(Borders.all(Border { width: 2.0, color: transparent })),
    shadows: [
      Shadow { color: black, spread: 2.0 },
      Shadow { color: red, offset_y: 3.0, is_inner: true },
    ],
  }

  pixels = on_blue(box)
  column = List.filled_by(page.height, row => pixels[row * page.width + 30])
  expect column[8..12] == [black_pixel, black_pixel, blue_pixel, blue_pixel]
  expect column[12..16] == [red_pixel, red_pixel, red_pixel, white_pixel]
  expect painted_area(each(box, with_default_edge(box)))
    == Clip { x: 8, y: 8, width: 44, height: 24 }
}

test "no background shows in the sliver that rounding leaves beside borders that fill the box" {
  dots = Border { width: 6.7, color: red, style: :dotted }
  whole = Border { width: 13.4, color: half_black }
  box = RoundedBox {
    ..stopped_card(each(Borders { top: dots, bottom: dots }, Borders { top: whole })),
    rect: uneven,
  }

  expect on_blue(box) == on_blue(RoundedBox { ..with_default_edge(box), background: transparent })
}

test "an opaque box keeps its background in a sliver, so no backdrop shows inside its ring" {
  unseen = Border { width: 0.02, color: black, style: :dotted }
  box = RoundedBox {
    ..stopped_card(Borders { top: Border { width: 13.38, color: black }, bottom: unseen }),
    rect: uneven,
    shadows: [Shadow { color: black, spread: 2.0 }],
  }

  expect on_blue(box)[23 * page.width + 30] == 0xff10_1010
}

test "a box with no borders isn't filled by them, however thin it is" {
  // Its edges are on either side of a tie, so it's a sixteenth wide.
  box = RoundedBox {
    ..stopped_card(Borders {}),
    rect: Rect { ..uneven, x: 10.03125, width: 1e-7 },
    background: half_black,
  }

  expect on_blue(box)[20 * page.width + 10] == 0xff00_00f7
}
