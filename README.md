# boxpaint
A Stet package that paints interface boxes, such as buttons, cards and text fields. A box has four elliptical corners, a background, and a width, color and style for each side: solid, double, dotted or dashed. Curves and dots get 256 samples a pixel, and everything else is filled in bulk.

## Using it
Add it to your program with `stet add PATH-TO-THIS-FOLDER ui/boxpaint`.

```stet
import colors
import ui/boxpaint { Border, Borders, Frame, Radii, Radius, Rect, RoundedBox }

fn main() {
  frame = Frame(200, 100)
  var pixels = List.filled(frame.width * frame.height, u32(0xffff_ffff))

  navy = colors.rgb(30, 41, 89)
  card = RoundedBox {
    rect: Rect { x: 20.0, y: 20.0, width: 160.0, height: 60.0 },
    radii: Radii { ..Radii.all(12.0), top_right: Radius { x: 50.0, y: 25.0 } },
    background: colors.rgb(59, 130, 246),
    borders: Borders {
      ..Borders.all(Border { width: 2.0, color: navy }),
      bottom: Border { width: 4.0, color: navy, style: :dotted },
    },
  }

  boxpaint.paint(edit pixels, frame, card)
  Console.print(pixels[50 * frame.width + 100].hex(8))  // ff3b82f6
}
```

- **Pixels** are yours, and the box is blended over them. Each is 0xAARRGGBB with premultiplied alpha. If your rows are padded, pass `Frame { width, height, stride }`.
- **Lengths** are in pixels, and are rounded to sixteenths. Borders lie inside the rectangle, which may reach beyond the frame.
- **To repaint part of a frame,** pass a `Clip { x, y, width, height }` as the last argument.
- **`paint` fails** with `InvalidBox` if a number is NaN or infinite, a length is negative, or anything but a radius is beyond 10,000,000 pixels. It panics if `pixels` is too short for the frame.

[demo/main.stet](demo/main.stet) paints a gallery of boxes into gallery.png:

    stet build demo/main.stet -o tmp/demo && tmp/demo

## Speed
These times are from [bench/main.stet](bench/main.stet), on one core of a Xeon. Its boxes are symmetric, apart from the one with four colors, so only a quarter of their curves and dots are worked out.

| Box | Copying its pixels | Solid border | Four colors | Dotted border | Translucent fill |
|-|-:|-:|-:|-:|-:|
| 120 × 36 | 0.1 µs | 2.6 µs | 8.6 µs | 15 µs | 2.4 µs |
| 600 × 400 | 37 µs | 32 µs | 44 µs | 95 µs | 59 µs |
| 1920 × 1080 | 720 µs | 410 µs | 420 µs | 660 µs | 520 µs |
| 3840 × 2160 | 3.4 ms | 1.6 ms | 1.6 ms | 2.1 ms | 2.1 ms |

## What's proved
- A call that fails changes no pixel.
- Fitting the radii to a box multiplies them all by one proportion, rounding down to a sixteenth. Afterward no two on a side overlap, and radii that already fit are unchanged. Turning your numbers into sixteenths, and painting with the fitted radii, are only tested.
- When one pixel is blended over another, an opaque one replaces it and a clear one leaves it alone.

## What's only tested
These are tested on generated boxes, from slivers up to the largest allowed:
- Nothing is painted outside the box or the clip, and a clip doesn't change what's inside it.
- No backdrop shows between opaque borders and their fill.
- A symmetric box has exactly symmetric pixels, across, down, about a diagonal or by a quarter turn.
- With solid and double borders, every pixel equals that of a plain painter, which looks at each sample in turn.

The size and spacing of dots and dashes are measured in painted rectangles and circles. Indexes and arithmetic that the compiler can't prove safe are checked at run time. Speed is only measured by hand.
