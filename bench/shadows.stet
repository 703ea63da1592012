// Times a button, a card and a panel, without shadows and with them.

import boxpaint { Border, Borders, Clip, Frame, Radii, Rect, RoundedBox, Shadow }
import colors
import extra/timing

const shade = colors.rgb(0, 0, 0).with_alpha(80)
const blue = colors.rgb(59, 130, 246)

fn kinds(blur: F64) -> List<(Text, List<Shadow>)> {
  soft = Shadow { color: shade, offset_y: blur / 4.0, blur }
  [
    ("no shadow", []),
    ("soft", [soft]),
    ("two soft", [Shadow { color: shade, offset_y: 1.0, blur: 2.0 }, soft]),
    ("soft inner", [Shadow { ..soft, is_inner: true }]),
    ("ring", [Shadow { color: blue, spread: 3.0 }]),
  ]
}

fn time_size(width: Size, height: Size, radius: F64, blur: Size) {
  margin = 2 * blur
  frame = Frame(width + 2 * margin, height + 2 * margin)
  plain = RoundedBox {
    rect: Rect { x: F64(margin), y: F64(margin), width: F64(width), height: F64(height) },
    radii: Radii.all(radius),
    background: colors.rgb(255, 255, 255),
    borders: Borders.all(Border { width: 1.0, color: blue }),
  }

  corner = Clip { x: margin + width - 16, y: margin + height - 16, width: 32, height: 32 }
  var pixels = List.filled(frame.width * frame.height, u32(0xffff_ffff))
  report = timing.run(timing.Options { time_per_case: 200ms, rounds: 20 }, (edit bench) => {
    for (name, shadows) in kinds(F64(blur)) {
      bench.time(name, timing.inputs([RoundedBox { ..plain, shadows }]), box => {
        boxpaint.paint(edit pixels, frame, box)
        pixels[pixels.size / 2]
      })
    }

    soft = RoundedBox { ..plain, shadows: kinds(F64(blur))[1].1 }
    bench.time("soft, in a small clip", timing.inputs([soft]), box => {
      boxpaint.paint(edit pixels, frame, box, corner)
      pixels[pixels.size / 2]
    })
  })

  Console.print("{width} x {height}, radius {radius}, blur {blur}")
  Console.print(report.comparison_text("no shadow"))
}

fn main() {
  time_size(120, 36, 8.0, 4)
  time_size(600, 400, 16.0, 16)
  time_size(1920, 1080, 24.0, 48)
}
