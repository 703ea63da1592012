// Times boxes of several kinds, beside a plain copy of as many pixels.

import boxpaint { Border, Borders, Frame, Radii, Rect, RoundedBox, Style }
import colors
import extra/timing

const blue = colors.rgb(59, 130, 246)
const navy = colors.rgb(30, 41, 89)

fn kinds(plain: RoundedBox, width: F64) -> List<(Text, RoundedBox)> {
  four_colors = Borders {
    top: Border { width, color: colors.rgb(255, 0, 0) },
    right: Border { width, color: colors.rgb(0, 255, 0) },
    bottom: Border { width, color: colors.rgb(0, 0, 255) },
    left: Border { width, color: navy },
  }

  var boxes: List<(Text, RoundedBox)> = [
    ("no border", plain),
    ("translucent", RoundedBox { ..plain, background: blue.with_alpha(128) }),
    ("four colors", RoundedBox { ..plain, borders: four_colors }),
  ]

  for style in Style.all {
    borders = Borders.all(Border { width, color: navy, style })
    boxes.push((style.name, RoundedBox { ..plain, borders }))
  }

  hairline = Borders.all(Border { width, color: navy.with_alpha(128) })
  boxes.push(
    ("background stops", RoundedBox { ..plain, borders: hairline, background_edge: :inner })
  )
  boxes
}

fn time_size(frame: Frame, radius: F64, border_width: F64) {
  rect = Rect { x: 0.0, y: 0.0, width: F64(frame.width), height: F64(frame.height) }
  plain = RoundedBox { rect, radii: Radii.all(radius), background: blue }
  source = List.filled_by(frame.width * frame.height, at => u32(at))
  var pixels = List.filled(source.size, u32(0))

  report = timing.run(timing.Options { time_per_case: 200ms, rounds: 20 }, (edit bench) => {
    bench.time("copy", timing.inputs([source.size / 2]), middle => {
      pixels.copy_from(source)
      pixels[middle]
    })

    for (name, kind) in kinds(plain, border_width) {
      bench.time(name, timing.inputs([kind]), box => {
        boxpaint.paint(edit pixels, frame, box)
        pixels[pixels.size / 2]
      })
    }
  })

  Console.print("{frame.width} x {frame.height}, radius {radius}, border {border_width}")
  Console.print(report.comparison_text("copy"))
}

fn main() {
  time_size(Frame(120, 36), 8.0, 1.0)
  time_size(Frame(600, 400), 16.0, 2.0)
  time_size(Frame(1920, 1080), 24.0, 3.0)
  time_size(Frame(3840, 2160), 48.0, 6.0)
}
