// Paints a gallery of boxes, and saves it as gallery.png.

import boxpaint { Border, Borders, Frame, Radii, Radius, Rect, RoundedBox, Shadow, Style }
import colors { Color }
import io
import ./png

const white = colors.rgb(255, 255, 255)
const gray = colors.rgb(148, 163, 184)
const navy = colors.rgb(30, 41, 89)
const blue = colors.rgb(59, 130, 246)
const green = colors.rgb(16, 163, 110)
const amber = colors.rgb(245, 170, 20)
const red = colors.rgb(229, 62, 84)

// The gallery is a grid of five columns and eight rows.
const cell_width = 170
const cell_height = 120
const margin = 15
const frame = Frame(5 * cell_width + 2 * margin, 8 * cell_height + 2 * margin)

fn place(column: Int, row: Int, width: F64 = 140.0, height: F64 = 90.0) -> Rect {
  x = F64(margin + column * cell_width) + (F64(cell_width) - width) / 2.0
  y = F64(margin + row * cell_height) + (F64(cell_height) - height) / 2.0
  Rect { x, y, width, height }
}

fn line(width: F64, color: Color, style: Style = :solid) -> Border {
  Border { width, color, style }
}

fn controls() -> List<RoundedBox> {
  hairline = Borders.all(line(1.0, gray))
  button = RoundedBox {
    rect: place(0, 0, height: 44.0),
    radii: Radii.all(10.0),
    background: blue,
    borders: Borders { bottom: line(4.0, navy.with_alpha(110)) },
  }

  field = RoundedBox {
    rect: place(1, 0, height: 36.0),
    radii: Radii.all(6.0),
    background: white,
    borders: hairline,
  }

  card = RoundedBox {
    rect: place(2, 0),
    radii: Radii.all(14.0),
    background: white,
    borders: Borders { ..hairline, left: line(8.0, amber) },
  }

  // A radius that's too large makes a pill, or a circle.
  toggle = RoundedBox { rect: place(3, 0, 80.0, 40.0), radii: Radii.all(9999.0), background: green }
  knob = RoundedBox {
    ..toggle,
    rect: Rect { x: toggle.rect.x + 44.0, y: toggle.rect.y + 4.0, width: 32.0, height: 32.0 },
    background: white,
  }

  focused = RoundedBox {
    ..field,
    rect: place(4, 0, height: 36.0),
    borders: Borders.all(line(1.0, navy, :dotted)),
  }

  [button, field, card, toggle, knob, focused]
}

fn shadowed_controls() -> List<RoundedBox> {
  shade = navy.with_alpha(90)
  raised = RoundedBox {
    rect: place(0, 5, height: 44.0),
    radii: Radii.all(10.0),
    background: blue,
    shadows: [Shadow { color: shade, offset_y: 3.0, blur: 6.0 }],
  }

  sunken = RoundedBox {
    rect: place(1, 5, height: 36.0),
    radii: Radii.all(6.0),
    background: white,
    borders: Borders.all(line(1.0, gray)),
    shadows: [Shadow { color: shade, offset_y: 2.0, blur: 4.0, is_inner: true }],
  }

  card = RoundedBox {
    rect: place(2, 5, 130.0, 80.0),
    radii: Radii.all(14.0),
    background: white,
    shadows: [
      Shadow { color: shade, offset_y: 1.0, blur: 2.0 },
      Shadow { color: shade, offset_y: 8.0, spread: -2.0, blur: 16.0 },
    ],
  }

  focused = RoundedBox {
    ..raised,
    rect: place(3, 5, 130.0, 44.0),
    shadows: [Shadow { color: white, spread: 2.0 }, Shadow { color: navy, spread: 4.0 }],
  }

  glass = RoundedBox {
    rect: place(4, 5, 130.0, 80.0),
    radii: Radii.all(14.0),
    background: white.with_alpha(100),
    borders: Borders.all(line(3.0, navy, :dashed)),
    shadows: [Shadow { color: amber, offset_x: 8.0, offset_y: 8.0 }],
  }

  [raised, sunken, card, focused, glass]
}

// These lie across a stripe, which shows through their borders. The first is there to compare with
// the second: it's the same menu, but its background reaches the outer edge.
fn stopped_backgrounds() -> List<RoundedBox> {
  stripe = RoundedBox { rect: place(2, 7, F64(frame.width), 40.0), background: amber }
  menu = RoundedBox {
    rect: place(1, 7),
    radii: Radii.all(10.0),
    background: white,
    background_edge: :inner,
    borders: Borders.all(line(2.0, navy.with_alpha(70))),
  }

  usual_menu = RoundedBox { ..menu, rect: place(0, 7), background_edge: :outer }
  drop_zone = RoundedBox {
    ..menu,
    rect: place(2, 7),
    borders: Borders.all(line(4.0, blue, :dashed)),
  }

  dotted = RoundedBox {
    ..menu,
    rect: place(3, 7),
    radii: Radii.all(9999.0),
    borders: Borders.all(line(6.0, navy, :dotted)),
  }

  dialog = RoundedBox {
    ..menu,
    rect: place(4, 7),
    radii: Radii.all(20.0),
    borders: Borders.all(line(9.0, green, :double)),
    shadows: [
      Shadow { color: navy.with_alpha(90), offset_y: 3.0, blur: 6.0 },
      Shadow { color: navy.with_alpha(90), offset_y: 2.0, blur: 4.0, is_inner: true },
    ],
  }

  [stripe, usual_menu, menu, drop_zone, dotted, dialog]
}

// These are shown on each shape.
const glows: List<Shadow> = [
  Shadow { color: green, offset_x: 4.0, offset_y: 4.0, blur: 12.0, is_inner: true },
  Shadow { color: red, spread: 1.0, blur: 8.0 },
]

fn shapes() -> [Radii; 5] {
  (wide, tall) = (Radius { x: 60.0, y: 24.0 }, Radius { x: 24.0, y: 50.0 })
  whole = Radius { x: 140.0, y: 90.0 }
  [
    Radii {},
    Radii.all(24.0),
    Radii { top_left: whole, top_right: whole, bottom_right: whole, bottom_left: whole },
    Radii { top_left: wide, top_right: tall, bottom_right: wide, bottom_left: tall },
    Radii { top_left: whole, bottom_right: whole },
  ]
}

// Each of these borders is shown on each shape.
fn trimmings() -> [Borders; 4] {
  [
    Borders {
      top: line(6.0, red),
      right: line(12.0, amber),
      bottom: line(18.0, green),
      left: line(10.0, blue),
    },
    Borders.all(line(6.0, navy, :dotted)),
    Borders.all(line(4.0, blue, :dashed)),
    Borders {
      top: line(7.0, red, :dotted),
      right: line(4.0, navy, :dashed),
      bottom: line(9.0, green, :double),
      left: line(7.0, amber),
    },
  ]
}

fn gallery() -> List<u32> {
  var pixels = List.filled(frame.width * frame.height, u32(0xffe8_ecf2))
  for box in controls() + shadowed_controls() + stopped_backgrounds() {
    boxpaint.paint(edit pixels, frame, box)
  }

  for row, borders in trimmings() {
    for column, radii in shapes() {
      box = RoundedBox { rect: place(column, row + 1), radii, background: white, borders }
      boxpaint.paint(edit pixels, frame, box)
    }
  }

  for column, radii in shapes() {
    box = RoundedBox { rect: place(column, 6), radii, background: white, shadows: copy glows }
    boxpaint.paint(edit pixels, frame, box)
  }

  pixels
}

fn main() {
  io.save("gallery.png", png.encode(gallery(), frame.width, frame.height))
  Console.print("wrote gallery.png")
}
